import ./devices { Device }
import ./fixtures { between, evidence_of, gadget, history_of, jan, steady, weekdays }
import ./history { History }
import ./policy { Policy, ResetFrom }
import ./theories { Theory }

fn lateness(theory: Theory) -> List<Int?> {
  theory.stretches.map(stretch => stretch.minutes_late())
}

fn false_alarms(theory: Theory) -> List<Minute> {
  theory.stretches.flat_map(stretch => stretch.false_alarms.map(lock => lock.at()))
}

test "a lockout is explained up to the tolerance, and no further" {
  (at, late) =
    each(("04 09:24", none), ("04 09:25", some(15)), ("04 09:55", some(-15)), ("04 09:56", none))
  expect lateness(evidence_of(history_of([at], at), [steady]).judge([0])) == [late, none]
}

test "the replay starts afresh when the real account reopened" {
  theory = evidence_of(history_of(["04 09:30"], "04 12:00"), [steady]).judge([0])
  expect false_alarms(theory) == [jan("04 10:40")]
  expect theory.blame(0) == 5
}

test "an early unlock brings the next lockout forward" {
  var history = history_of(["04 09:40", "04 10:30"], "04 12:00")
  history.set_unlock(jan("04 09:40"), jan("04 09:45"))
  expect lateness(evidence_of(history, [steady]).judge([0])) == [some(0), some(0), none]
}

test "an account that nobody has unlocked can't lock again" {
  var evidence = evidence_of(history_of(["04 09:40"], "08 12:00"), [steady])
  evidence.policy.lock_minutes = 0
  expect evidence.judge([0]).false_alarm_count() == 0
}

test "a good sign-in puts the lockout off" {
  var evidence = evidence_of(history_of(["04 10:10"], "04 10:10"), [steady])
  evidence.sign_ins = [jan("04 09:30")]
  expect lateness(evidence.judge([0])) == [some(0), none]
}

test "one burst doesn't explain two lockouts" {
  burst = gadget(1, weekdays("09:00", "11:00"), 5, none)
  theory = evidence_of(history_of(["04 08:50", "04 08:55"], "04 12:00"), [burst]).judge([0])
  expect theory.explained_count() == 1
}

test "the tolerance doesn't blame a device for a lockout while it was known to be off" {
  (at, off) = each(
    ("04 08:55", between("04 08:00", "04 09:00")),
    ("04 09:10", between("04 09:05", "04 12:00")),
  )
  var burst = gadget(1, weekdays("09:00", "11:00"), 5, none)
  expect evidence_of(history_of([at], "04 12:00"), [burst]).judge([0]).blame(0) == 5
  burst.schedule.known_off.push(off)
  expect evidence_of(history_of([at], "04 12:00"), [burst]).judge([0]).blame(0) == 0
}

test "a device that was known to be off raises no false alarm" {
  var device = steady
  device.schedule.known_off.push(between("04 09:35", "04 10:00"))
  theory = evidence_of(history_of([], "04 12:00"), [device]).judge([0])
  expect false_alarms(theory) == [jan("04 10:40")]
}

// The caller caused the lockouts at `mistakes`, and the log was checked up to noon.
fn judge_with_mistakes(device: Device, mistakes: [Str], others: [Str] = []) -> Theory {
  var history = history_of(mistakes + others, "04 12:00")
  for at in mistakes { history.set_mistake(jan(at), true) }
  evidence_of(history, [device]).judge([0])
}

test "the replay starts afresh after the caller's mistake, since the account really was locked" {
  theory = judge_with_mistakes(steady, ["04 09:30"], others: ["04 10:40"])
  expect lateness(theory) == [none, some(0), none] and false_alarms(theory) == []
  expect (theory.explained_count(), theory.lockout_count()) == (1, 1)
}

test "a replayed lockout that's near the caller's mistake counts neither way" {
  burst = gadget(1, weekdays("09:00", "11:00"), 5, none)
  (at, alarm_count) =
    each(("04 08:30", 1), ("04 08:31", 0), ("04 09:00", 0), ("04 09:15", 0), ("04 09:16", 1))
  theory = judge_with_mistakes(burst, [at])
  expect (theory.explained_count(), theory.blame(0), theory.lockout_count()) == (0, 0, 0)
  expect theory.false_alarm_count() == alarm_count and not theory.never_locks
}

test "a mistake sets aside only the nearest replayed lockout" {
  var history = history_of(["04 10:05"], "04 10:05")
  history.set_mistake(jan("04 10:05"), true)
  var evidence = evidence_of(history, [gadget(1, weekdays("09:00", "11:00"), 5, 30)])
  evidence.tolerance = 240
  expect false_alarms(evidence.judge([0])) == [jan("04 09:00"), jan("04 09:30")]
}

test "a mistake doesn't take the replayed lockout that explains the next one" {
  var history = history_of(["04 08:50", "04 09:02"], "04 12:00")
  history.set_mistake(jan("04 08:50"), true)
  history.set_unlock(jan("04 08:50"), jan("04 08:55"))
  theory = evidence_of(history, [gadget(1, weekdays("09:00", "11:00"), 5, none)]).judge([0])
  expect lateness(theory) == [none, some(-2), none]
}

type Few = Int where 1 <= it <= 6
type Pause = Int where 1 <= it <= 40
data DrawnLockout { after: Pause, unlocked_after: Few?, is_mistake: Bool }
type DrawnLockouts = List<DrawnLockout> where 2 <= it.size <= 8

fn history_from(drawn: [DrawnLockout]) -> History {
  var history = history_of([], "04 15:00"), at = jan("04 08:45")
  for lockout in drawn {
    at += lockout.after
    history.add(at)
    history.set_mistake(at, lockout.is_mistake)
    if lockout.unlocked_after is some(minutes) { history.set_unlock(at, at + minutes - 1) }
  }

  history
}

test "a lockout just after the caller's mistakes is explained if it would be without them" (
  drawn: DrawnLockouts,
  habits: (Few, Pause, Few, Pause),
  off: (Pause, Few),
  rules: (Few, Pause, ResetFrom, Pause),
  tolerance: Pause,
) {
  history = history_from(drawn)
  var first = gadget(1, weekdays("09:00", "15:00"), habits.0, habits.1)
  off_from = jan("04 09:00") + off.0
  first.schedule.known_off.push(Span { from: off_from, until: off_from + off.1 })
  policy = Policy {
    limit: rules.0,
    reset_minutes: rules.1,
    reset_from: rules.2,
    lock_minutes: rules.3 - 1,
  }

  devices = [first, gadget(2, weekdays("09:10", "15:00"), habits.2, habits.3)]
  evidence = Evidence { ..evidence_of(history, devices), policy, tolerance }
  members = each<List<Size>>([0], [0, 1])
  theory = evidence.judge(members)
  for i, lockout in history.lockouts {
    if i == 0 or lockout.is_mistake or not history.lockouts[i - 1].is_mistake { continue }
    if lockout.at - history.locked_spans(policy)[i - 1].until > tolerance { continue }
    var without = copy evidence
    for earlier in reverse history.lockouts[..i] {
      if not earlier.is_mistake { break }
      without.history.remove(earlier.at)
    }

    if without.judge(members).explains(lockout.at) { expect theory.explains(lockout.at) }
  }

  // No replayed lockout explains two real ones, or is also said not to have happened.
  scored = theory.stretches.filter_map(stretch => stretch.ending.explanation()?.at())
    + false_alarms(theory)
  expect Set.of(scored).size == scored.size
}

test "the replay looks past the caller's mistakes only within the tolerance of the reopening" {
  var history = history_of(["04 09:12", "04 09:14", "04 09:40"], "04 09:40")
  for at in ["04 09:12", "04 09:14"] { history.set_mistake(jan(at), true) }
  (unlocked_at, late) = each(("04 09:25", some(0)), ("04 09:24", none))
  history.set_unlock(jan("04 09:14"), jan(unlocked_at))
  expect lateness(evidence_of(history, [steady]).judge([0])) == [none, none, late, none]
}

test "a replayed lockout that explains the one after a mistake isn't also a false alarm" {
  var history = history_of(["04 09:02", "04 09:10"], "04 09:10")
  history.set_mistake(jan("04 09:02"), true)
  history.set_unlock(jan("04 09:02"), jan("04 09:05"))

  // It was off when the caller locked the account, so its lockout at 09:00 isn't set aside.
  var burst = gadget(1, weekdays("09:00", "11:00"), 5, none)
  burst.schedule.known_off.push(between("04 09:01", "04 09:03"))
  theory = evidence_of(history, [burst]).judge([0])
  expect lateness(theory) == [none, some(-10), none] and false_alarms(theory) == []
}
