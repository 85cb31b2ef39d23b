import ./analysis { analyze }
import ./confirmation { Wait }
import ./fixtures { feb, locked_by_drive_or_outlook, wait_in, with_off }
import ./ticket { ticket_lines }

fn waits(case: Case) -> List<Wait> {
  analyze(case).trials.filter_map(trial => wait_in(trial.verdict))
}

fn test_lines(case: Case) -> List<Text> {
  ticket_lines(case, analyze(case)).filter(line => line.starts_with("Test:"))
}

// Outlook is known to try just once, so it would never lock the account, and is given a week.
fn with_harmless_outlook() -> Case {
  var case = locked_by_drive_or_outlook()
  case.devices[1].sources[1].is_known = true
  case
}

test "tests that began on the same minute share the longest wait, in either order" {
  case = with_off(with_harmless_outlook(), each([2, 3], [3, 2]), feb("18 14:00"))
  expect waits(case).map(wait => wait.due()) == [feb("25 14:00"), feb("25 14:00")]
  expect test_lines(case).size == 1
}

test "tests that began a minute apart keep their own waits" {
  case = with_off(with_off(with_harmless_outlook(), [2], feb("18 14:00")), [3], feb("18 14:01"))
  expect waits(case).map(wait => wait.due()) == [feb("20 05:26"), feb("25 14:01")]
  expect test_lines(case).size == 2
}

test "a source that's back on no longer lengthens the wait" {
  var case = with_off(with_harmless_outlook(), [3, 2], feb("18 14:00"))
  case.switch_offs[0].until = feb("18 15:00")
  expect waits(case).map(wait => wait.due()) == [feb("20 06:26")]
  expect test_lines(case).map(line => line.contains(" was switched off")) == [true, true]
}

test "if the longest wait would run past the case, so does the shared one" {
  var case = with_harmless_outlook()
  at = case.history.last_minute() - 6 * day
  case = with_off(case, [2], at)
  expect waits(case).size == 1
  case = with_off(case, [3], at)
  expect analyze(case).trials.all(trial => trial.verdict == some(:out_of_time))
}

test "the forecast for several sources is the wait that they then share" {
  var case = locked_by_drive_or_outlook()
  case.history.set_checked_until(feb("18 14:00"))
  if each(true, false) { case.devices[1].sources[1].is_known = true }
  expect analyze(case).forecast(case, [2, 3])
    == analyze(with_off(case, [2, 3], feb("18 14:00"))).trials[0].verdict
}
