import ./fixtures { history_of, jan, wait_in }
import ./minutes { day }

fn due(found: Verdict) -> Minute? { wait_in(found)?.due() }

test "the wait is twice the usual gap, from when the account reopened" {
  lockouts: [Str] = ["04 09:00", "04 12:00", "04 15:00"]
  expect due(verdict(history_of(lockouts, "04 21:29"), Policy {}, jan("04 15:10"), _ => 0))
    == jan("04 21:30")
  expect verdict(history_of(lockouts, "04 21:30"), Policy {}, jan("04 15:10"), _ => 0)
    is :confirmed(_)
}

test "a quiet night doesn't confirm a fix, if the nights were quiet before" {
  history = history_of(["04 15:00", "04 16:00", "05 09:00", "05 10:00"], "06 08:00")
  expect due(verdict(history, Policy {}, jan("05 17:00"), _ => 0)) == jan("06 11:00")
}

test "the replay can make the wait longer" {
  history = history_of(["04 09:00", "04 12:00"], "05 12:00")
  expect due(verdict(history, Policy {}, jan("04 13:00"), _ => 48 * hour)) == jan("06 13:00")
}

test "a lockout after the switch-off fails the test, however late it comes" {
  history = history_of(["04 09:00", "04 10:00", "20 10:00"], "31 00:00")
  expect verdict(history, Policy {}, jan("04 10:00"), _ => 0) == :locked_again(jan("20 10:00"))
}

test "no quiet spell confirms anything after a single lockout, or on a locked account" {
  expect verdict(history_of(["04 09:00"], "31 00:00"), Policy {}, jan("04 10:00"), _ => 0)
    == :no_usual_gap
  history = history_of(["04 09:00", "04 10:00"], "31 00:00")
  expect verdict(history, Policy { lock_minutes: 0 }, jan("04 11:00"), _ => 0) == :still_locked
}

test "an account that had to be unlocked by hand wasn't quiet until then, whatever the policy" {
  var history = history_of(["04 09:00", "04 11:00"], "05 09:01")
  history.set_unlock(jan("04 11:00"), jan("05 09:00"))
  expect due(verdict(history, Policy {}, jan("04 12:00"), _ => 0)) == jan("05 13:00")
}

type Weeks = Int where 1 <= it <= 4
type Nudge = Int where -1 <= it <= 1
type Cause = long_gaps | long_replay | late_unlock

test "a wait is announced just when its end can be entered as quiet, and that confirms it" (
  weeks: Weeks,
  nudge: Nudge,
  cause: Cause,
) {
  var history = history_of(["04 09:00"], "04 09:00")
  gap = weeks * 7 * day
  last = jan("04 09:00") + gap
  history.add(last)

  // The wait ends within a minute of the case's last.
  end = jan("04 08:00") + 90 * day + nudge
  off_at = if cause == :long_gaps { end - 2 * gap } else { last + hour }
  replayed = if cause == :long_replay { end - off_at } else { 0 }
  if cause == :late_unlock { history.set_unlock(last, end - 2 * gap) }
  expect due(verdict(history, Policy {}, off_at, _ => replayed))
    == if nudge <= 0 { some(end) } else { none }

  history.set_checked_until(end - max(nudge, 0))
  found = verdict(history, Policy {}, off_at, _ => replayed)
  expect if nudge <= 0 { found is :confirmed(_) } else { found == :out_of_time }
}

// The usual gap is three hours, and the caller locks the account at 18:00.
fn with_a_mistake(checked_until: Str) -> History {
  var history = history_of(["04 09:00", "04 12:00", "04 18:00"], checked_until)
  history.set_mistake(jan("04 18:00"), true)
  history
}

test "the caller's mistake doesn't fail a test, and the wait starts when the account reopens" {
  off_at = jan("04 13:00")
  expect due(verdict(with_a_mistake("05 00:29"), Policy {}, off_at, _ => 0)) == jan("05 00:30")
  var history = with_a_mistake("05 00:30")
  expect verdict(history, Policy {}, off_at, _ => 0) is :confirmed(_)
  history.add(jan("04 20:00"))
  expect verdict(history, Policy {}, off_at, _ => 0) == :locked_again(jan("04 20:00"))
}

test "an account that the caller left locked confirms nothing" {
  var history = with_a_mistake("31 00:00")
  history.set_unlock(jan("04 12:00"), jan("04 12:10"))
  expect verdict(history, Policy { lock_minutes: 0 }, jan("04 13:00"), _ => 0) == :still_locked
}
