// What a theory has to report of its replay. None of this runs: every theory is proved to meet it.
import ./blame_spec
import ./policy { Attempt, Lock }
import ./policy_spec
import ./replay_spec
import ./stretches { Ending, Run, Stretch }
import ./theories { Evidence, Theory }

// These are the lockouts that the policy gives for all the attempts in `from..until`, in order.
pub spec fn are_the_locks(
  locks: [Lock],
  evidence: Evidence,
  members: [Size],
  from: Int,
  until: Int,
) -> Bool {
  opaque

  any attempts: List<Attempt> {
    replay_spec.are_all(attempts, evidence, members, from, until)
      and replay_spec.are_in_order(attempts)
      and locks.map(lock => lock.blamed[..]) == policy_spec.locks(evidence.policy, attempts)
  }
}

spec fn distance(lock: Lock, lockout_at: Int) -> Int {
  (lock.blamed[lock.blamed.size - 1].at - lockout_at).abs()
}

spec fn could_match(evidence: Evidence, lock: Lock, lockout_at: Int) -> Bool {
  distance(lock, lockout_at) <= evidence.tolerance
    and blame_spec.ignores_no_alibi(evidence.suspects, lock.blamed, lockout_at)
}

// A real lockout is matched with the nearest of `locks` that could match it, if there is one.
pub spec fn is_best_match(evidence: Evidence, found: Lock?, locks: [Lock], at: Int) -> Bool {
  best = found else return every lock in locks { not could_match(evidence, lock, at) }
  locks.has(best) and could_match(evidence, best, at) and every lock in locks {
    if could_match(evidence, lock, at) { distance(best, at) <= distance(lock, at) }
  }
}

// The match is one of the run's own lockouts if it can be. Failing that, it's from a second replay,
// where there is one.
spec fn is_matched(evidence: Evidence, members: [Size], run: Run, second_start: Int?) -> Bool {
  match run.ending {
    :explained(at, lock) => is_best_match(evidence, lock, run.locks, at)
    :explained_past_mistakes(at, lock) => is_best_match(evidence, none, run.locks, at)
      and second_start is some(start)
      and is_second_match(evidence, members, lock, start, at)
    :unexplained(at) => is_best_match(evidence, none, run.locks, at)
      and if second_start is some(start) { is_second_match(evidence, members, none, start, at) }
    :mistake(at, set_aside) => is_best_match(evidence, set_aside, run.locks, at)
    :last_check => true
  }
}

spec fn is_second_match(
  evidence: Evidence,
  members: [Size],
  found: Lock?,
  start: Int,
  at: Int,
) -> Bool {
  any locks: List<Lock> {
    are_the_locks(locks, evidence, members, start, at + evidence.tolerance + 1)
      and is_best_match(evidence, found, locks, at)
  }
}

spec fn match_time(ending: Ending) -> Int? {
  match ending {
    :explained(_, lock) | :explained_past_mistakes(_, lock) | :mistake(_, some(lock)) => lock.at()
    else => none
  }
}

spec fn second_match_time(ending: Ending) -> Int? {
  if ending is :explained_past_mistakes(_, _) { match_time(ending) } else { none }
}

spec fn last_minute(evidence: Evidence, ending: Ending) -> Int {
  at = ending.lockout_at() else return evidence.history.checked_until
  if ending is :mistake(_, _) { at } else { at + evidence.tolerance }
}

// The run's span goes to its real lockout, or to the match if that's later.
pub spec fn is_replayed_run(
  evidence: Evidence,
  members: [Size],
  run: Run,
  second_start: Int?,
) -> Bool {
  opaque

  end = run.ending.lockout_at() else evidence.history.checked_until
  are_the_locks(run.locks, evidence, members, run.span.from, last_minute(evidence, run.ending) + 1)
    and is_matched(evidence, members, run, second_start)
    and run.span.until == max(run.span.from, max(end, match_time(run.ending) else end) + 1)
}

// When the account reopened after the lockout at `position`, if the one at `next` came next. It's
// none if that takes an unlock that wasn't entered.
spec fn reopening(evidence: Evidence, position: Int, next: Int) -> Int? {
  (history, lock_minutes) = (evidence.history, evidence.policy.lock_minutes)
  lockout = history.lockouts[position]
  expiry = if lock_minutes > 0 {
    lockout.at + lock_minutes
  } else {
    lockout.unlocked_at else (history.checked_until + 1)
  }

  reopened = min(expiry, lockout.unlocked_at else expiry)
  if history.lockouts.get(next) is some(later) and later.at < reopened { none } else { reopened }
}

// After the run at `position`, the replay skips only the time for which the real account is
// known to have stayed locked.
spec fn restart(evidence: Evidence, runs: [Run], position: Int, next: Int) -> Int {
  ended = runs[position].span.until
  max(ended, reopening(evidence, position, next) else ended)
}

pub spec fn start_of(evidence: Evidence, runs: [Run], position: Int) -> Int {
  if position == 0 { return evidence.history.changed_at }
  restart(evidence, runs, position - 1, position)
}

// An unmarked lockout that follows a marked one, within the tolerance of the account's reopening,
// has a second replay. That starts where the first would have, with that run of marked ones
// removed.
pub spec fn second_start(evidence: Evidence, runs: [Run], position: Int) -> Int? {
  lockouts = evidence.history.lockouts
  if not (0 < position < lockouts.size) { return none }
  (mistake, lockout) = (lockouts[position - 1], lockouts[position])
  reopened = reopening(evidence, position - 1, position) else mistake.at
  if not mistake.is_mistake or lockout.is_mistake or lockout.at > reopened + evidence.tolerance {
    return none
  }

  previous = lockouts[..position].find_last_where(it => not it.is_mistake)
    else return evidence.history.changed_at
  restart(evidence, runs, previous, position)
}

// The run at `position` ends at that real lockout, or at the last check if there's none.
pub spec fn is_in_place(evidence: Evidence, members: [Size], runs: [Run], position: Int) -> Bool {
  run = runs.get(position) else return false
  lockout = evidence.history.lockouts.get(position)
  position <= evidence.history.lockouts.size
    and run.ending.lockout_at() == lockout?.at
    and (run.ending is :mistake(_, _)) == (lockout?.is_mistake else false)
    and run.span.from == start_of(evidence, runs, position)
    and is_replayed_run(evidence, members, run, second_start(evidence, runs, position))
}

// Every lockout that a run has within its span is a false alarm, unless it's on the minute of its
// match, or of any second replay's.
pub spec fn are_scored(stretches: [Stretch], runs: [Run]) -> Bool {
  second_matches = runs.filter_map(run => second_match_time(run.ending))
  stretches.size == runs.size and every i, run in runs {
    stretches[i].span == run.span
      and stretches[i].ending == run.ending
      and stretches[i].false_alarms == run.locks.filter(lock => {
        lock.at() < run.span.until
          and match_time(run.ending) != lock.at()
          and not second_matches.has(lock.at())
      })
  }
}

// There's a stretch for each real lockout, and one for the time since the last.
pub spec fn are_the_stretches(stretches: [Stretch], evidence: Evidence, members: [Size]) -> Bool {
  any runs: List<Run> {
    runs.size == evidence.history.lockouts.size + 1
      and (every i in 0..runs.size { is_in_place(evidence, members, runs, i) })
      and are_scored(stretches, runs)
  }
}

pub spec fn is_replayed(evidence: Evidence, theory: Theory) -> Bool {
  opaque

  history = evidence.history
  are_the_stretches(theory.stretches, evidence, theory.members)
    and if theory.never_locks {
      are_the_locks([], evidence, theory.members, history.changed_at, history.checked_until + 241)
    }
}
