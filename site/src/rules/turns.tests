// This checks the wait against devices that are watched a minute at a time.
import ./analysis { analyze }
import ./cases { Case }
import ./devices { Hours }
import ./fixtures { around_the_clock, gadget, history_of, jan, wait_of, with_off }
import ./minutes { hour }
import ./ticket { ticket_lines }

// Times are in steps of six hours, so that they often tie. Step 0 is when the quiet can first
// begin.
type Quarter = Int where 0 <= it < 4
type Step = Int where -2 <= it <= 34
type Weekday = Int where 0 <= it < 7

data Routine {
  days: (Weekday, Weekday),
  from: Quarter,
  until: Quarter,
  off: (Step, Step),
  on: (Step, Step),
}

fn time_of(step: Int) -> Minute { jan("04 12:00") + step * 6 * hour }

fn Routine.as_entered(self, id: Int) -> Device {
  days = [0, 1, 2, 3, 4, 5, 6].filter(it => min(@days.0, @days.1) <= it <= max(@days.0, @days.1))
  hours = Hours { days, from: @from * 6 * hour, until: @until * 6 * hour }
  var device = gadget(id, hours, 1, none)
  if @off.0 < @off.1 {
    device.schedule.known_off.push(Span { from: time_of(@off.0), until: time_of(@off.1) })
  }

  if @on.0 < @on.1 {
    device.schedule.also_on.push(Span { from: time_of(@on.0), until: time_of(@on.1) })
  }

  device
}

fn end_of_turn(device: Device, quiet_from: Minute) -> Minute? {
  var minutes_on = 0, was_seen_waking = not device.schedule.is_awake(quiet_from - 1)
  for now in quiet_from..=quiet_from + week + day {
    if minutes_on == day { return now }
    if device.schedule.is_awake(now) {
      if minutes_on == 0 and now >= quiet_from + week { return none }
      minutes_on += 1
    } else {
      if minutes_on > 0 and was_seen_waking { return now }
      minutes_on = 0
      was_seen_waking = true
    }
  }

  none
}

// The first device explains both lockouts, and would lock the account twice more within two hours.
fn switched_off_at(off_at: Minute, others: [Device]) -> Case {
  case = Case {
    id: 1,
    history: history_of(["04 08:00", "04 09:00"], "04 09:00"),
    devices: [gadget(1, around_the_clock, 5, hour)] + others,
  }

  with_off(case, [1], off_at)
}

test "the wait ends when the last device has had its turn, and the note names those that get none" (
  first: Routine,
  second: Routine,
  start: Quarter,
) {
  set_time_limit(120s)
  quiet_from = time_of(start)
  var case = switched_off_at(quiet_from, [first.as_entered(2), second.as_entered(3)])
  ends = case.devices.map(device => end_of_turn(device, quiet_from))
  due = ends.filter_map(end => end).max() else panic("the first device is always on")
  wait = wait_of(case)
  last = ends.find(due) else panic("one of them is the latest")
  expect wait.last_turn() == some((case.devices[last].name, due - quiet_from))
  for checked_until in [due - 1, due] {
    case.history.set_checked_until(checked_until)
    note = ticket_lines(case, analyze(case))
    expect note.any(line => line.contains("The fix is confirmed")) == (checked_until == due)
    untested = note.first_where(line => line.starts_with("Untested:")) else ""
    expect case.devices.map(device => untested.contains(device.name))
      == ends.map(end => end is none)
  }
}

test "a waking counts from the first minute of quiet to the last minute of its seventh day" {
  quiet_from = jan("04 12:00")
  (wakes, lasts, expected) = each(
    (-1, day, none),
    (-1, day + 1, some(day)),
    (0, 1, some(1)),
    (week - 1, 2 * day, some(week - 1 + day)),
    (week, hour, none),
  )
  on = Span { from: quiet_from + wakes, until: quiet_from + wakes + lasts }
  device = Device { ..gadget(1, around_the_clock, 1, none), schedule: Schedule { also_on: [on] } }
  expect first_turn(device, quiet_from).span.map(span => span.until - quiet_from) == expected
}
