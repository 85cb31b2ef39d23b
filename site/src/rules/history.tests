import ./fixtures { history_of, jan }

test "lockouts are kept in order, and a later one moves the end of what's known" {
  var history = history_of(["05 09:00", "04 10:00"], "05 12:00")
  history.add(jan("06 07:00"))
  expect history.lockouts.map(lockout => lockout.at)
    == [jan("04 10:00"), jan("05 09:00"), jan("06 07:00")]
  expect history.checked_until == jan("06 07:00")
}

test "times that contradict the rest are refused" {
  var history = history_of(["04 10:00", "05 09:00"], "05 12:00")
  expect history.add(jan("04 07:59")) fails Refusal.before_change
  expect history.add(jan("04 10:00")) fails Refusal.already_listed
  expect history.add(jan("04 08:01") + 90 * day) fails Refusal.too_long
  expect history.set_changed_at(jan("04 10:01")) fails Refusal.after_a_lockout
  expect history.set_checked_until(jan("05 08:59")) fails Refusal.before_a_lockout
  expect history.set_unlock(jan("04 10:00"), jan("04 09:59")) fails Refusal.unlock_too_early
  expect history.set_unlock(jan("04 10:00"), jan("05 09:01")) fails Refusal.unlock_too_late
}

test "an account reopens when it's unlocked or its lock runs out, whichever is first" {
  expect Lockout { at: 100, unlocked_at: 110 }.reopened_at(Policy {}) == 110
  expect Lockout { at: 100, unlocked_at: 200 }.reopened_at(Policy {}) == 130
  expect Lockout { at: 100, unlocked_at: 200 }.reopened_at(Policy { lock_minutes: 0 }) == 200
  expect Lockout { at: 100 }.reopened_at(Policy { lock_minutes: 0 }) is none
}

test "a lockout inside the previous lock shows that an unlock is missing" {
  history = history_of(["04 10:00", "04 10:29", "04 10:59"], "04 12:00")
  expect [0, 1, 2].map(i => history.lacks_unlock(i, Policy {})) == [true, false, false]
}

test "the usual gap is the median, and takes two lockouts" {
  expect history_of(["04 10:00"], "09 00:00").usual_gap() is none
  expect history_of(["04 10:00", "04 12:00", "05 12:00", "05 13:00"], "09 00:00").usual_gap() == 120
  expect history_of(["04 10:00", "04 13:00", "04 14:00"], "09 00:00").usual_gap() == 180
}

test "correcting a time doesn't leave unchecked time marked as checked" {
  var history = History(jan("11 00:00"))
  history.set_changed_at(jan("04 08:00"))
  history.add(jan("04 10:00"))
  expect history.checked_until == jan("04 10:00")
  history.add(jan("24 11:00"))
  history.remove(jan("24 11:00"))
  expect history.checked_until == jan("04 10:00")
}

type Delay = Int where 0 <= it <= 60

test "the time shown as locked is the real lock" (locked_after: Delay, unlocked_after: Delay) {
  at = jan("04 09:10") + locked_after
  var history = history_of([], "04 12:00")
  history.add(at)
  history.set_unlock(at, at + unlocked_after)
  expect history.locked_spans(Policy {}) == [Span { from: at, until: at + min(unlocked_after, 30) }]
}

test "a missing unlock is taken as at once, and a lock that nobody ended lasts to the last check" {
  history = history_of(["04 10:00", "04 11:00"], "04 12:00")
  expect history.locked_spans(Policy { lock_minutes: 0 }).map(span => span.length()) == [0, 61]
}

test "removing a mistyped lockout keeps the check of the log that was made before it" {
  var history = history_of(["04 10:00"], "06 12:00")
  history.add(jan("24 11:00"))
  history.remove(jan("24 11:00"))
  expect history.checked_until == jan("06 12:00")
}

type Hour = Int where 0 <= it <= 7
type Edit = add(Hour) | remove(Hour) | check(Hour)

test "what's known always runs to the last lockout or the last check" (edits: List<Edit>) {
  var history = History(0), last_check = 0
  for step in edits {
    match step {
      :add(hour) => history.add(hour * 60) catch _ { continue }
      :remove(hour) => history.remove(hour * 60)
      :check(hour) => {
        history.set_checked_until(hour * 60) catch _ { continue }
        last_check = hour * 60
      }
    }

    expect history.checked_until == max(last_check, history.lockouts.last()?.at else 0)
  }
}

test "the gaps are between unmarked lockouts, and a usual gap takes two of them" {
  var history = history_of(["04 09:00", "04 10:00", "04 12:00", "04 15:00", "05 09:00"], "09 00:00")
  for at in ["04 09:00", "04 12:00", "05 09:00"] { history.set_mistake(jan(at), true) }
  expect (history.gaps(), history.usual_gap()) == ([300], some(300))
  history.set_mistake(jan("04 15:00"), true)
  expect history.gaps() == [] and history.usual_gap() is none
}
