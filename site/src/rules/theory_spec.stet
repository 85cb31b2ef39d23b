// What a theory has to report of its replay. None of this runs: every theory is proved to meet it.
import ./blame_spec
import ./policy { Attempt, Lock }
import ./policy_spec
import ./replay_spec
import ./theories { Evidence, Stretch, Theory }

// These are the lockouts that the policy gives for all the attempts in `from..until`, in order.
pub spec fn are_the_locks(
  locks: [Lock],
  evidence: Evidence,
  members: [Size],
  from: Int,
  until: Int,
) -> Bool {
  opaque

  any attempts: List<Attempt> {
    replay_spec.are_all(attempts, evidence, members, from, until)
      and replay_spec.are_in_order(attempts)
      and locks.map(lock => lock.blamed[..]) == policy_spec.locks(evidence.policy, attempts)
  }
}

spec fn distance(lock: Lock, lockout_at: Int) -> Int {
  (lock.blamed[lock.blamed.size - 1].at - lockout_at).abs()
}

spec fn could_match(evidence: Evidence, lock: Lock, lockout_at: Int) -> Bool {
  distance(lock, lockout_at) <= evidence.tolerance
    and blame_spec.ignores_no_alibi(evidence.suspects, lock.blamed, lockout_at)
}

spec fn match_of(stretch: Stretch) -> Lock? {
  if stretch.is_mistake { stretch.set_aside } else { stretch.explanation }
}

// A real lockout is matched with the nearest of `locks` that could match it, if there is one.
pub spec fn is_best_match(evidence: Evidence, found: Lock?, locks: [Lock], at: Int) -> Bool {
  best = found else return every lock in locks { not could_match(evidence, lock, at) }
  locks.has(best) and could_match(evidence, best, at) and every lock in locks {
    if could_match(evidence, lock, at) { distance(best, at) <= distance(lock, at) }
  }
}

// The match is one of the stretch's own `locks` if it can be. Failing that, it's from a second
// replay, where there is one.
pub spec fn is_matched(
  evidence: Evidence,
  members: [Size],
  stretch: Stretch,
  locks: [Lock],
  second_start: Int?,
) -> Bool {
  found = match_of(stretch)
  at = stretch.lockout_at else return found is none and not stretch.looks_past_mistakes
  if second_start is some(start) and is_best_match(evidence, none, locks, at) {
    stretch.looks_past_mistakes == (found is not none) and any others: List<Lock> {
      are_the_locks(others, evidence, members, start, last_minute(evidence, stretch) + 1)
        and is_best_match(evidence, found, others, at)
    }
  } else {
    not stretch.looks_past_mistakes and is_best_match(evidence, found, locks, at)
  }
}

// The stretch runs to its real lockout, or to the match if that's later. Every other lockout that
// the replay has by then is a false alarm. The match explains it, unless it's the caller's mistake.
pub spec fn reports(evidence: Evidence, stretch: Stretch, locks: [Lock]) -> Bool {
  end = stretch.lockout_at else evidence.history.checked_until
  matched_at = match_of(stretch)?.at()
  (if stretch.is_mistake { stretch.explanation is none } else { stretch.set_aside is none })
    and stretch.span.until == max(stretch.span.from, max(end, matched_at else end) + 1)
    and stretch.false_alarms
      == locks.filter(lock => lock.at() < stretch.span.until and matched_at != lock.at())
}

spec fn last_minute(evidence: Evidence, stretch: Stretch) -> Int {
  at = stretch.lockout_at else return evidence.history.checked_until
  if stretch.is_mistake { at } else { at + evidence.tolerance }
}

pub spec fn is_replayed_stretch(
  evidence: Evidence,
  members: [Size],
  stretch: Stretch,
  second_start: Int?,
) -> Bool {
  opaque

  any locks: List<Lock> {
    are_the_locks(locks, evidence, members, stretch.span.from, last_minute(evidence, stretch) + 1)
      and is_matched(evidence, members, stretch, locks, second_start)
      and reports(evidence, stretch, locks)
  }
}

// When the account reopened after the lockout at `position`, if the one at `next` came next. It's
// none if that takes an unlock that wasn't entered.
spec fn reopening(evidence: Evidence, position: Int, next: Int) -> Int? {
  (history, lock_minutes) = (evidence.history, evidence.policy.lock_minutes)
  lockout = history.lockouts[position]
  expiry = if lock_minutes > 0 {
    lockout.at + lock_minutes
  } else {
    lockout.unlocked_at else (history.checked_until + 1)
  }

  reopened = min(expiry, lockout.unlocked_at else expiry)
  if history.lockouts.get(next) is some(later) and later.at < reopened { none } else { reopened }
}

// After the stretch at `position`, the replay skips only the time for which the real account is
// known to have stayed locked.
spec fn restart(evidence: Evidence, stretches: [Stretch], position: Int, next: Int) -> Int {
  ended = stretches[position].span.until
  max(ended, reopening(evidence, position, next) else ended)
}

pub spec fn start_of(evidence: Evidence, stretches: [Stretch], position: Int) -> Int {
  if position == 0 { return evidence.history.changed_at }
  restart(evidence, stretches, position - 1, position)
}

// An unmarked lockout that follows a marked one, within the tolerance of the account's reopening,
// has a second replay. That starts where the first would have, with that run of marked ones
// removed.
pub spec fn second_start(evidence: Evidence, stretches: [Stretch], position: Int) -> Int? {
  lockouts = evidence.history.lockouts
  if not (0 < position < lockouts.size) { return none }
  (mistake, lockout) = (lockouts[position - 1], lockouts[position])
  reopened = reopening(evidence, position - 1, position) else mistake.at
  if not mistake.is_mistake or lockout.is_mistake or lockout.at > reopened + evidence.tolerance {
    return none
  }

  previous = lockouts[..position].find_last_where(it => not it.is_mistake)
    else return evidence.history.changed_at
  restart(evidence, stretches, previous, position)
}

// There's a stretch for each real lockout, and one for the time since the last.
pub spec fn are_replayed(evidence: Evidence, members: [Size], stretches: [Stretch]) -> Bool {
  history = evidence.history
  stretches.size == history.lockouts.size + 1 and every i, stretch in stretches {
    stretch.lockout_at == history.lockouts.get(i)?.at
      and stretch.is_mistake == (history.lockouts.get(i)?.is_mistake else false)
      and stretch.span.from == start_of(evidence, stretches, i)
      and is_replayed_stretch(evidence, members, stretch, second_start(evidence, stretches, i))
  }
}

// They're as `found`, but a lockout that a second replay matched isn't a false alarm as well.
pub spec fn is_scored_once(scored: [Stretch], found: [Stretch]) -> Bool {
  matched = found.filter(it => it.looks_past_mistakes).map(it => it.explanation?.at())
  scored.size == found.size and every i, stretch in scored {
    Stretch { ..stretch, false_alarms: found[i].false_alarms } == found[i]
      and stretch.false_alarms == found[i].false_alarms.filter(alarm => not matched.has(alarm.at()))
  }
}

pub spec fn is_replayed(evidence: Evidence, theory: Theory) -> Bool {
  opaque

  history = evidence.history
  (any found: List<Stretch> {
    are_replayed(evidence, theory.members, found) and is_scored_once(theory.stretches, found)
  })
    and if theory.never_locks {
      are_the_locks([], evidence, theory.members, history.changed_at, history.checked_until + 241)
    }
}
