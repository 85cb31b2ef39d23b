import ./analysis { analyze }
import ./confirmation { Wait }
import ./devices { Hours }
import ./fixtures {
  around_the_clock, dana, feb, gadget, history_of, jan, locked_all_monday,
  locked_by_drive_or_outlook, mapped_drive, wait_in, wait_of, weekdays, with_off,
}
import ./policy { Policy }
import ./ticket { ticket_lines }

fn waits(case: Case) -> List<Wait> {
  analyze(case).trials.filter_map(trial => wait_in(trial.verdict))
}

fn test_lines(case: Case) -> List<Text> {
  ticket_lines(case, analyze(case)).filter(line => line.starts_with("Test:"))
}

// Outlook is known to try just once, so it would never lock the account, and is given a week.
fn with_harmless_outlook() -> Case {
  var case = locked_by_drive_or_outlook()
  case.devices[1].sources[1].is_known = true
  case
}

test "tests that began on the same minute share the longest wait, in either order" {
  case = with_off(with_harmless_outlook(), each([2, 3], [3, 2]), feb("18 14:00"))
  expect waits(case).map(wait => wait.due()) == [feb("25 14:00"), feb("25 14:00")]
  expect test_lines(case).size == 1
}

test "tests that began a minute apart keep their own waits" {
  case = with_off(with_off(with_harmless_outlook(), [2], feb("18 14:00")), [3], feb("18 14:01"))
  expect waits(case).map(wait => wait.due()) == [feb("20 05:26"), feb("25 14:01")]
  expect test_lines(case).size == 2
}

test "a source that's back on no longer lengthens the wait" {
  var case = with_off(with_harmless_outlook(), [3, 2], feb("18 14:00"))
  case.switch_offs[0].until = feb("18 15:00")
  expect waits(case).map(wait => wait.due()) == [feb("20 06:26")]
  expect test_lines(case).map(line => line.contains(" was switched off")) == [true, true]
}

test "if the longest wait would run past the case, so does the shared one" {
  var case = with_harmless_outlook()
  at = case.history.last_minute() - 6 * day
  case = with_off(case, [2], at)
  expect waits(case).size == 1
  case = with_off(case, [3], at)
  expect analyze(case).trials.all(trial => trial.verdict == some(:out_of_time))
}

test "the forecast for several sources is the wait that they then share" {
  var case = locked_by_drive_or_outlook()
  case.history.set_checked_until(feb("18 14:00"))
  if each(true, false) { case.devices[1].sources[1].is_known = true }
  expect analyze(case).forecast(case, [2, 3])
    == analyze(with_off(case, [2, 3], feb("18 14:00"))).trials[0].verdict
}

test "a weekend doesn't confirm the fix of something that's only on at work" {
  var case = with_off(dana, [mapped_drive], jan("08 17:00"))
  case.history.set_checked_until(jan("11 20:29"))
  wait = wait_of(case)
  expect wait.from + wait.replayed == jan("11 17:05")

  // The home laptop's turn comes later still.
  case.history.set_checked_until(jan("11 20:30"))
  expect analyze(case).trials[0].verdict is some(:confirmed(_))
}

test "the wait keeps the replay's rhythm for a device that never sleeps" {
  var case = Case {
    id: 1,
    history: history_of(["04 14:00", "04 21:00", "05 04:00"], "05 05:00"),
    devices: [
      gadget(2, weekdays("06:00", "07:00"), 5, none),
      gadget(1, around_the_clock, 5, 7 * hour),
    ],
  }

  case = with_off(case, [1], jan("05 05:00"))
  expect analyze(case).ranking[0].explained_count() == 3

  // It would have locked the account at 11:00 and 18:00, and the tolerance is 15 minutes.
  wait = wait_of(case)
  expect wait.from + wait.replayed == jan("05 18:15")
}

// This locks the account at 09:00 on each of `days`, and is switched off on Tuesday the 12th at
// noon.
fn wait_on_days(days: List<Int>, policy: Policy) -> Int {
  var history = history_of(["05 09:00", "12 09:00"], "12 12:00")
  history.set_unlock(jan("12 09:00"), jan("12 09:10"))
  case = Case {
    id: 1,
    history,
    policy,
    devices: [gadget(1, Hours { days, from: 9 * hour, until: 10 * hour }, 5, none)],
  }

  wait_of(with_off(case, [1], jan("12 12:00"))).replayed
}

test "the wait allows for two more lockouts, even where a lock has to be ended by hand" {
  expect wait_on_days([1, 2, 3], Policy { lock_minutes: each(0, 30) }) == 45 * hour + 15
}

test "a source that wouldn't lock twice in a week is given the whole week" {
  expect wait_on_days([1], Policy {}) == week
}

test "a wait isn't put back when the quiet clears the suspect's partner" {
  var case = Case {
    id: 1,
    history: history_of(["04 09:00", "04 10:00", "04 11:00", "04 12:00"], "04 12:30"),
    devices: [
      gadget(1, weekdays("09:00", "11:30"), 5, 60),
      gadget(2, weekdays("12:00", "23:00"), 5, 60),
    ],
  }

  case = with_off(case, [1], jan("04 12:30"))

  // The suspect is asleep until the morning, when it would lock the account at 09:00 and 10:00.
  case.history.set_checked_until(jan(each("04 12:30", "04 14:30", "05 10:14")))
  wait = wait_of(case)
  expect (wait.from + wait.replayed, wait.due()) == (jan("05 10:15"), jan("05 23:00"))
}

test "a weekend doesn't clear an office laptop that fits as well as what was switched off" {
  var history = history_of(["08 10:00", "08 12:00", "08 14:00", "08 16:00"], "08 21:00")
  history.set_changed_at(jan("08 09:00"))
  case = Case {
    id: 1,
    history,
    devices: [gadget(1, around_the_clock, 5, 120), gadget(2, weekdays("10:00", "17:00"), 5, 120)],
  }

  wait = wait_of(with_off(case, [1], jan("08 17:00")))
  expect (wait.from + wait.replayed, wait.due()) == (jan("11 12:15"), jan("11 17:00"))
}

test "the wait uses the worked-out habit, and its timing" {
  var case = locked_all_monday()
  case.remove_device(2)
  case = with_off(case, [1], feb("15 16:00"))

  // It would have locked the account at 17:00 and 19:00, and the tolerance is 15 minutes.
  wait = wait_of(case)
  expect wait.from + wait.replayed == feb("15 19:15")
}
