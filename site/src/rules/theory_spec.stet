// What a theory has to report of its replay. None of this runs: every theory is proved to meet it.
import ./blame_spec
import ./policy { Attempt, Lock }
import ./policy_spec
import ./replay_spec
import ./theories { Evidence, Stretch, Theory }

// These are the lockouts that the policy gives for all the attempts in `from..until`, in order.
pub spec fn are_the_locks(
  locks: [Lock],
  evidence: Evidence,
  members: [Size],
  from: Int,
  until: Int,
) -> Bool {
  opaque

  any attempts: List<Attempt> {
    replay_spec.are_all(attempts, evidence, members, from, until)
      and replay_spec.are_in_order(attempts)
      and locks.map(lock => lock.blamed[..]) == policy_spec.locks(evidence.policy, attempts)
  }
}

spec fn distance(lock: Lock, lockout_at: Int) -> Int {
  (lock.blamed[lock.blamed.size - 1].at - lockout_at).abs()
}

spec fn could_match(evidence: Evidence, lock: Lock, lockout_at: Int) -> Bool {
  distance(lock, lockout_at) <= evidence.tolerance
    and blame_spec.ignores_no_alibi(evidence.suspects, lock.blamed, lockout_at)
}

spec fn match_of(stretch: Stretch) -> Lock? {
  if stretch.is_mistake { stretch.set_aside } else { stretch.explanation }
}

// A real lockout is matched with the nearest of `locks` that could match it, if there is one.
spec fn has_best_match(evidence: Evidence, stretch: Stretch, locks: [Lock]) -> Bool {
  at = stretch.lockout_at else return match_of(stretch) is none
  best = match_of(stretch) else return every lock in locks { not could_match(evidence, lock, at) }
  locks.has(best) and could_match(evidence, best, at) and every lock in locks {
    if could_match(evidence, lock, at) { distance(best, at) <= distance(lock, at) }
  }
}

// The stretch runs to its real lockout, or to the match if that's later. Every other lockout that
// the replay has by then is a false alarm. The match explains it, unless it's the caller's mistake.
pub spec fn reports(evidence: Evidence, stretch: Stretch, locks: [Lock]) -> Bool {
  end = stretch.lockout_at else evidence.history.checked_until
  matched_at = match_of(stretch)?.at()
  has_best_match(evidence, stretch, locks)
    and (if stretch.is_mistake { stretch.explanation is none } else { stretch.set_aside is none })
    and stretch.span.until == max(stretch.span.from, max(end, matched_at else end) + 1)
    and stretch.false_alarms
      == locks.filter(lock => lock.at() < stretch.span.until and matched_at != lock.at())
}

pub spec fn is_replayed_stretch(evidence: Evidence, members: [Size], stretch: Stretch) -> Bool {
  opaque

  last = if stretch.lockout_at is some(at) {
    if stretch.is_mistake { at } else { at + evidence.tolerance }
  } else {
    evidence.history.checked_until
  }

  any locks: List<Lock> {
    are_the_locks(locks, evidence, members, stretch.span.from, last + 1)
      and reports(evidence, stretch, locks)
  }
}

// After a stretch has `ended`, the replay skips only the time for which the real account is known
// to have stayed locked.
pub spec fn restart(evidence: Evidence, position: Int, ended: Int) -> Int {
  (history, lock_minutes) = (evidence.history, evidence.policy.lock_minutes)
  lockout = history.lockouts[position]
  expiry = if lock_minutes > 0 {
    lockout.at + lock_minutes
  } else {
    lockout.unlocked_at else (history.checked_until + 1)
  }

  reopened = min(expiry, lockout.unlocked_at else expiry)
  if history.lockouts.get(position + 1) is some(next) and next.at < reopened {
    ended
  } else {
    max(ended, reopened)
  }
}

pub spec fn start_of(evidence: Evidence, stretches: [Stretch], position: Int) -> Int {
  if position == 0 { return evidence.history.changed_at }
  restart(evidence, position - 1, stretches[position - 1].span.until)
}

// There's a stretch for each real lockout, and one for the time since the last.
pub spec fn is_replayed(evidence: Evidence, theory: Theory) -> Bool {
  opaque

  history = evidence.history
  theory.stretches.size == history.lockouts.size + 1
    and (every i, stretch in theory.stretches {
      stretch.lockout_at == history.lockouts.get(i)?.at
        and stretch.is_mistake == (history.lockouts.get(i)?.is_mistake else false)
        and stretch.span.from == start_of(evidence, theory.stretches, i)
        and is_replayed_stretch(evidence, theory.members, stretch)
    })
    and if theory.never_locks {
      are_the_locks([], evidence, theory.members, history.changed_at, history.checked_until + 241)
    }
}
