import ./analysis { analyze }
import ./example { example_case }
import ./fixtures { feb, with_off }

// In the worked example, the mapped drive is switched off on Thursday evening.
const example_under_test = with_off(example_case(1, feb("15 00:00")), [2], feb("18 18:00"))

fn last_line(case: Case) -> Text? { ticket_lines(case, analyze(case)).last() }

test "while the account is locked, the note says to unlock it" {
  var case = example_under_test
  case.policy.lock_minutes = 0
  expect last_line(case) == "Next: Unlock the account."
}

test "after a single lockout, the note says to watch for another" {
  var case = example_under_test
  for lockout in example_under_test.history.lockouts[1..] { case.history.remove(lockout.at) }
  expect last_line(case) == "Next: Watch for another lockout."
}

type Obstacle = nothing | unchecked | still_locked | locked_again | back_on | one_lockout | too_late

test "the note says that the fix is confirmed only once it is" {
  var case = example_under_test
  case.history.set_checked_until(feb("22 20:30"))
  obstacle = Obstacle.all[each(0..Obstacle.all.size)]
  match obstacle {
    :nothing => {}
    :unchecked => case.history.set_checked_until(feb("22 20:29"))
    :still_locked => case.policy.lock_minutes = 0
    :locked_again => case.history.add(feb("22 20:30"))
    :back_on => case.switch_offs[0].until = feb("22 20:00")
    :one_lockout => {
      for lockout in example_under_test.history.lockouts[1..] { case.history.remove(lockout.at) }
    }
    :too_late => case.switch_offs[0].from = case.history.last_minute()
  }

  note = ticket_lines(case, analyze(case)).join("\n").replace("can't be confirmed", "")
  expect note.contains("confirmed") == (obstacle == :nothing)
}

test "the advice names everything that's switched off" {
  var case = example_under_test
  case.history.add(feb("19 12:50"))
  case = with_off(case, [1], feb("19 13:00"))
  case.history.set_checked_until(feb("28 12:00"))
  expect last_line(case)
    == "Next: The fix is confirmed. Update the password saved for Mapped drive on Work laptop and Mail on Phone before switching back on."
}

test "the note names each device that gets no turn" {
  var case = example_under_test
  for edit device in case.devices[2..] { device.schedule.usual = [] }
  expect ticket_lines(case, analyze(case)).has(
    "Untested: Home laptop and Tablet. They have no turn in the first seven days of quiet, and may still have the old password."
  )
}
