const three_in_ten = Policy { limit: 3, reset_minutes: 10, lock_minutes: 30 }

fn failures(times: [Int]) -> List<Attempt> {
  times.map(at => Attempt.failure(Failure { at, suspect: 0 }))
}

fn lock_times(rules: Policy, attempts: [Attempt]) -> List<Int> {
  replay(rules, attempts).map(lock => lock.at())
}

test "the failure that reaches the limit locks the account" {
  expect lock_times(three_in_ten, failures([0, 1])).is_empty()
  expect lock_times(three_in_ten, failures([0, 1, 2])) == [2]
  expect lock_times(Policy { limit: 1 }, failures([7])) == [7]
}

test "the count resets on the very minute that the reset time is up" {
  expect lock_times(three_in_ten, failures([0, 9, 18])) == [18]
  expect lock_times(three_in_ten, failures([0, 9, 19])).is_empty()
}

test "each way of resetting gives its own answer" {
  attempts = failures([0, 8, 12, 16, 20])
  expect lock_times(three_in_ten, attempts) == [12]
  expect lock_times(Policy { ..three_in_ten, reset_from: :each_failure }, attempts) == [16]
  expect lock_times(Policy { ..three_in_ten, reset_from: :first_failure }, attempts) == [20]
}

test "attempts on a locked account aren't counted, and don't prolong the lock" {
  attempts = failures([0, 0, 0, 28, 29, 30, 31, 32])
  expect lock_times(three_in_ten, attempts) == [0, 32]
  expect lock_times(Policy { ..three_in_ten, lock_minutes: 0 }, attempts) == [0]
}

test "a good sign-in clears the count only if the policy says so" {
  attempts = failures([0, 1]) + [Attempt.sign_in(2)] + failures([3])
  expect lock_times(three_in_ten, attempts).is_empty()
  expect lock_times(Policy { ..three_in_ten, sign_in_resets: false }, attempts) == [3]
}

type Small = Int where 0 <= it <= 5

// This model has no timestamps. It runs a countdown for each failure, and one for the lock.
test "the replay agrees with a set of kitchen timers" (
  limit: Small,
  reset: Small,
  lock_minutes: Small,
  reset_from: ResetFrom,
  sign_in_resets: Bool,
  steps: List<(Small, Small)>,
) {
  rules = Policy {
    limit: limit + 1,
    reset_minutes: reset + 1,
    reset_from,
    lock_minutes,
    sign_in_resets,
  }

  var attempts = List<Attempt>(), expected = List<Int>(), timers = List<Int>()
  var now = 0, lock_timer = 0
  for (pause, kind) in steps {
    now += pause
    lock_timer -= pause
    timers = timers.map(left => left - pause).filter(left => left > 0)
    attempts.push(if kind == 0 { :sign_in(now) } else { :failure(Failure { at: now, suspect: 0 }) })
    if lock_timer > 0 { continue }
    if kind == 0 {
      if sign_in_resets { timers.clear() }
      continue
    }

    timers.push(reset + 1)
    if reset_from == :last_failure { timers.fill(reset + 1) }
    if reset_from == :first_failure { timers = List.filled(timers.size, timers[0]) }
    if timers.size > limit {
      expected.push(now)
      timers.clear()
      lock_timer = if lock_minutes == 0 { 1_000_000 } else { lock_minutes }
    }
  }

  expect lock_times(rules, attempts) == expected
}
