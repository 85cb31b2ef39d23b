import ./fixtures { evidence_of, gadget, history_of, weekdays }
import ./policy { ResetFrom }
import ./theories { Evidence }

test "there are 50 common habits, less those with more tries than it takes to lock at one go" {
  (limit, count) = each((1, 10), (4, 40), (5, 40), (6, 50), (999, 50))
  expect common_habits(Policy { limit }).size == count
}

type Few = Int where 1 <= it <= 10
type Pause = Int where 1 <= it <= 60

test "tries beyond the limit change nothing in a source's entry" (
  limit: Few,
  extra: Few,
  interval: Pause?,
  rules: (Pause, ResetFrom, Pause),
) {
  history = history_of(["04 09:05", "04 10:00", "04 10:20"], "04 14:00")
  policy = Policy { limit, reset_minutes: rules.0, reset_from: rules.1, lock_minutes: rules.2 - 1 }
  theories = [limit, limit + extra].map(tries => {
    device = gadget(1, weekdays("09:00", "12:00"), tries, interval)
    Evidence { ..evidence_of(history, [device]), policy }.judge([0])
  })

  expect theories[0] == theories[1]
}
