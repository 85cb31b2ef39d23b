// What a policy means. None of this runs: it's what the replay in policy.stet is proved to equal.
import ./policy { Attempt, Failure, Policy }

// The failures that still count at `now`.
pub spec fn after_waiting(rules: Policy, failures: [Failure], now: Int) -> [Failure] {
  if failures.is_empty() { return [] }
  (first, last) = (failures[0], failures[failures.size - 1])
  if failures.size == rules.limit {
    is_still_locked = rules.lock_minutes == 0 or now < last.at + rules.lock_minutes
    return if is_still_locked { failures } else { [] }
  }

  match rules.reset_from {
    :last_failure => if now < last.at + rules.reset_minutes { failures } else { [] }
    :first_failure => if now < first.at + rules.reset_minutes { failures } else { [] }
    :each_failure => failures.filter(failure => now - failure.at < rules.reset_minutes)
  }
}

// A locked account ignores every attempt, whether its password is right or wrong.
pub spec fn after_attempt(rules: Policy, failures: [Failure], attempt: Attempt) -> [Failure] {
  standing = after_waiting(rules, failures, attempt.at())
  if standing.size == rules.limit { return standing }
  match attempt {
    :failure(failure) => standing + [failure]
    :sign_in(_) => if rules.sign_in_resets { [] } else { standing }
  }
}

pub spec fn is_last_straw(rules: Policy, failures: [Failure], attempt: Attempt) -> Bool {
  attempt is :failure(_) and after_waiting(rules, failures, attempt.at()).size == rules.limit - 1
}

// The failures that count once all of these attempts have been made.
pub spec fn counted(rules: Policy, attempts: [Attempt]) -> [Failure] {
  last = attempts.last() else return []
  after_attempt(rules, counted(rules, attempts[..attempts.size - 1]), last)
}

// The failures that counted each time that the account locked.
pub spec fn locks(rules: Policy, attempts: [Attempt]) -> [[Failure]] {
  last = attempts.last() else return []
  earlier = attempts[..attempts.size - 1]
  if not is_last_straw(rules, counted(rules, earlier), last) { return locks(rules, earlier) }
  locks(rules, earlier) + [counted(rules, attempts)]
}
