// What the tests share: times, devices and cases, then ways to change a case, and to read its
// findings.
import ./analysis { analyze }
import ./cases { Case, SwitchOff }
import ./catalog { App, new_device }
import ./confirmation { Verdict, Wait }
import ./devices { Device, Habit, Hours, Interval, Schedule, Source, Tries }
import ./example { example_case }
import ./history { History }
import ./minutes { Minute, Span, parse_clock, parse_field }
import ./policy { Policy }
import ./ranking { Strength, all_theories, rank, strength }
import ./suspects { Suspect }
import ./theories { Evidence, Theory, replay_period }

// A time in January 2027, such as "04 09:30". The 4th is a Monday.
pub fn jan(text: Str) -> Minute {
  parse_field("2027-01-{text.replace(" ", "T")}") else panic("not a time")
}

// A time in February 2027. The 15th is a Monday.
pub fn feb(text: Str) -> Minute { jan(text) + 31 * 1440 }

pub fn between(from: Str, until: Str) -> Span { Span { from: jan(from), until: jan(until) } }

pub fn weekdays(from: Str, until: Str) -> Hours {
  Hours {
    days: [0, 1, 2, 3, 4],
    from: parse_clock(from) else panic("not a time"),
    until: parse_clock(until) else panic("not a time"),
  }
}

// A device with one source, which has the same id.
pub fn gadget(id: Int, hours: Hours, tries: Tries, interval: Interval?) -> Device {
  Device {
    id,
    kind: :other,
    name: "device {id}",
    schedule: Schedule { usual: [hours] },
    sources: [Source { id, name: "App", habit: Habit { tries, interval } }],
  }
}

pub const hourly_three = gadget(1, weekdays("09:00", "10:30"), 3, 60)
pub const late_four = gadget(2, weekdays("10:10", "12:00"), 4, none)
pub const evening_five = gadget(3, weekdays("19:00", "21:00"), 5, none)
pub const morning_five = gadget(4, weekdays("10:05", "12:00"), 5, none)

// This fails at 09:00, 09:10 and so on, and so reaches the limit at 09:40.
pub const steady = gadget(1, weekdays("09:00", "11:00"), 1, 10)

// The password was changed on Monday at 08:00.
pub fn history_of(lockouts: [Str], checked_until: Str) -> History {
  var history = History(jan("04 08:00"))
  for at in lockouts { history.add(jan(at)) }
  history.set_checked_until(jan(checked_until))
  history
}

// Five failures lock the account for 30 minutes, and 30 quiet minutes reset the count.
pub fn evidence_of(history: History, devices: [Device]) -> Evidence {
  suspects = devices.map(device => Suspect(device, device.sources[0], [], replay_period(history)))
  Evidence { policy: Policy {}, history, suspects, sign_ins: [], tolerance: 15 }
}

pub const around_the_clock = Hours { days: [0, 1, 2, 3, 4, 5, 6], from: 0, until: 0 }

// A new case, in which the phone and the work laptop have their starting answers.
pub fn new_case(changed_at: Minute, lockouts: [Minute]) -> Case {
  var history = History(changed_at)
  for at in lockouts { history.add(at) }
  Case { id: 1, history, devices: [new_device(:phone, 1), new_device(:work_laptop, 2)] }
}

// A new case in which the work laptop is the only device. The password changed on the 15th at
// 09:15.
pub fn laptop_case(lockouts: [Str]) -> Case {
  var case = new_case(feb("15 09:15"), lockouts.map(feb))
  case.remove_device(1)
  case
}

// What the laptop's mapped drive causes, if it makes five tries every four hours.
pub const four_lockouts: [Str] = ["15 13:00", "16 09:00", "16 13:00", "17 09:00"]
pub const five_every_4_h = Habit { tries: 5, interval: 240 }

// The phone fits these, and the laptop was awake for all of them.
pub fn locked_on_friday() -> Case {
  times: [Str] = ["19 10:00", "19 11:30", "19 13:00", "19 14:30", "19 16:00"]
  new_case(feb("19 09:00"), times.map(feb))
}

// The phone is the culprit, with five tries every four hours from 01:37. The laptop wakes at 09:30.
pub fn locked_off_the_hour(count: Size) -> Case {
  times: [Str] = ["15 09:37", "15 13:37", "15 17:37", "15 21:37"]
  var case = new_case(feb("15 09:15"), times[..count].map(feb))
  case.devices[1].schedule.usual = [weekdays("09:30", "17:00")]
  for id in [1, 2] { case.set_habit(id, Habit { tries: 5, interval: 240 }) }
  case
}

// Something on the laptop makes five tries every four hours, and the times are up to 22 minutes
// late. They can't tell its mapped drive from its Outlook. All three habits are the starting
// guesses.
pub fn locked_by_drive_or_outlook() -> Case {
  times: [Str] = [
    "15 13:22", "16 09:21", "16 13:21", "17 09:04", "17 13:04", "18 09:12", "18 13:12",
  ]
  var case = new_case(feb("15 09:15"), times.map(feb))
  case.devices[1].sources.push(App.outlook.source(3))
  case
}

// The laptop has only its mapped drive, and five tries every four hours give these to the minute.
pub fn locked_by_drive_on_the_hour(count: Size) -> Case {
  new_case(feb("15 09:15"), four_lockouts[..count].map(feb))
}

// Five tries every two hours would fit the laptop, and the phone too.
pub fn locked_all_monday() -> Case {
  times: [Str] = ["15 09:00", "15 11:00", "15 13:00", "15 15:00"]
  new_case(feb("15 08:00"), times.map(feb))
}

// The laptop is the only device. Its mapped drive caused four of these, and the caller the second
// and the fifth, which aren't marked yet.
pub fn locked_by_drive_and_caller(count: Size) -> Case {
  times: [Str] = ["15 13:00", "16 08:20", "16 09:00", "16 13:00", "17 08:10", "17 09:00"]
  laptop_case(times[..count])
}

// The phone is the only device, with five tries every four hours from 01:37. The caller caused the
// first lockout.
pub fn locked_by_the_caller_first() -> Case {
  times: [Str] = ["15 10:20", "15 13:37", "15 17:37", "15 21:37"]
  var case = new_case(feb("15 10:00"), times.map(feb))
  case.remove_device(2)
  case.set_habit(1, Habit { tries: 5, interval: 240 })
  case
}

// The work laptop's mapped drive causes the lockouts by day, and the home laptop's VPN the rest.
pub fn locked_by_two_laptops() -> Case {
  times: [Str] = [
    "15 13:00", "15 19:00", "16 09:00", "16 13:00", "16 19:00", "17 09:00", "17 13:00", "17 19:00",
  ]
  devices: List<Device> = [new_device(:work_laptop, 2), new_device(:home_laptop, 3)]
  Case { ..new_case(feb("15 09:15"), times.map(feb)), devices }
}

// The laptop causes all but the second lockout, which is marked, and was over at 09:05.
pub fn locked_just_after_a_mistake(mistake_at: Str, next_at: Str) -> Case {
  times: [Str] = ["15 13:00", mistake_at, next_at, "16 13:00"]
  var case = marked(new_case(feb("15 09:15"), times.map(feb)), [2])
  if feb(mistake_at) + 30 > feb("16 09:05") {
    case.history.set_unlock(feb(mistake_at), feb("16 09:05"))
  }

  case
}

// The worked example, in the week of 4 January.
pub const dana = example_case(1, jan("04 00:00"))

// The id of her mapped drive.
pub const mapped_drive = 2

// Marks the lockouts that have these numbers in the list as the caller's mistakes.
pub fn marked(take case: Case, numbers: [Int]) -> Case {
  for number in numbers {
    case.history.set_mistake(case.history.lockouts[number - 1].at, true)
  }

  case
}

// Records a test of each of these sources. They're still off, unless there's an `until`.
pub fn with_off(take case: Case, sources: [Int], from: Minute, until: Minute? = none) -> Case {
  for source in sources { case.switch_offs.push(SwitchOff { source, from, until }) }
  case
}

// It's none unless the verdict is to wait.
pub fn wait_in(verdict: Verdict?) -> Wait? {
  :waiting(wait) = (try verdict) else return none
  wait
}

// The wait for the case's first test, or the one at `position`, which has to be running.
pub fn wait_of(case: Case, position: Size = 0) -> Wait {
  wait_in(analyze(case).trials[position].verdict) else panic("not waiting")
}

// The lineup, with the habits and timings as they are.
pub fn ranked(evidence: Evidence) -> List<Theory> {
  theories = all_theories(evidence)
  rank(evidence, theories, theories)
}

// There's one for each source, which is none if no habit was worked out for it.
pub fn worked_out_habits(case: Case) -> List<Habit?> {
  analyze(case).worked_out_evidence.suspects.map(suspect => suspect.worked_out)
}

// The first entries in the lineup: who, with what worked-out habit, how many lockouts it explains,
// how many it wrongly predicts, and its strength.
pub fn lineup(case: Case, count: Size) -> List<(List<Size>, Habit?, Int, Int, Strength)> {
  analyze(case).ranking[..count].map(it => {
    (it.members, it.worked_out, it.explained_count(), it.false_alarm_count(), strength(it))
  })
}
