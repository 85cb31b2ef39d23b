// Compares the replay with the real lockouts, one stretch at a time. The count is known to be zero
// whenever the real account reopened, so the replay starts afresh there. That keeps a small error
// on Monday from throwing off the rest of the week.
import ./blame_spec
import ./history { Lockout }
import ./minutes { Minute, Span }
import ./policy { Lock }
import ./replay_spec
import ./theories { Evidence }
import ./theory_spec

// What a stretch leads up to. `at` is the time of a real lockout, and a Lock is the replay's match.
pub type Ending =
  | explained(at: Minute, lock: Lock)
  // The match is from a second replay, without the caller's mistakes that came just before.
  | explained_past_mistakes(at: Minute, lock: Lock)
  | unexplained(at: Minute)
  // The caller may just have got there first, so a match counts neither way.
  | mistake(at: Minute, set_aside: Lock?)
  | last_check

// The replay of the time that led up to one real lockout, or of the time since the last.
pub data Stretch {
  span: Span,
  ending: Ending,
  // The replay also made these lockouts, and the real account didn't.
  false_alarms: List<Lock>,
}

// A stretch with all the lockouts of its own replay. Which of those are false alarms isn't known
// until the end, since a later second replay may match one.
pub data Run { span: Span, ending: Ending, locks: List<Lock> }

// There's one for each real lockout, and one for the time since the last.
pub fn replay_stretches(evidence: Evidence, members: [Size]) -> List<Stretch> {
  proved require replay_spec.are_members(members)
  claim theory_spec.are_the_stretches(result, evidence, members)
  claim every stretch in result {
    blame_spec.is_fair_stretch(evidence.suspects, members, stretch)
  }

  claim every i, stretch in result {
    blame_spec.is_no_mistake(evidence.history, i, stretch.ending)
  }

  var runs = List<Run>()
  for position, lockout in evidence.history.lockouts {
    invariant runs.size == position
    invariant every i in 0..runs.size { theory_spec.is_in_place(evidence, members, runs, i) }
    invariant every run in runs { blame_spec.is_fair_run(evidence.suspects, members, run) }

    (from, second_from) = (first_start(evidence, runs), second_start(evidence, runs))
    runs.push(run_up_to(evidence, members, lockout, from, second_from))
  }

  runs.push(run_to_last_check(evidence, members, first_start(evidence, runs)))
  second_matches = runs.filter_map(run => run.ending.second_match_at())
  stretches = runs.map(run => run.scored(second_matches))
  prove every i in 0..runs.size { theory_spec.is_in_place(evidence, members, runs, i) }
  prove theory_spec.are_scored(stretches, runs)
  stretches
}

// Where the run after `done` starts, if the lockout at `previous` is the last one before it.
fn start_after(evidence: Evidence, done: [Run], previous: Size?) -> Minute {
  position = previous else return evidence.history.changed_at
  max(
    done[position].span.until,
    evidence.history.locked_until(position, done.size, evidence.policy),
  )
}

fn first_start(evidence: Evidence, done: [Run]) -> Minute {
  start_after(evidence, done, if done.is_empty() { none } else { done.size - 1 })
}

// Hours are rough, so the tries behind a lockout that comes just after the account reopened may lie
// before that in the replay. If it was the caller who had locked it, starting afresh mustn't lose
// them. This gives where the next run would then have started, without those mistakes.
fn second_start(evidence: Evidence, done: [Run]) -> Minute? {
  lockout = evidence.history.lockouts[done.size]
  earlier = evidence.history.lockouts[..done.size]
  if lockout.is_mistake or not (try earlier.last()).is_mistake { return none }
  reopened_at = evidence.history.locked_until(done.size - 1, done.size, evidence.policy)
  if lockout.at - reopened_at > evidence.tolerance { return none }
  start_after(evidence, done, earlier.find_last_where(it => not it.is_mistake))
}

fn run_up_to(
  evidence: Evidence,
  members: [Size],
  lockout: Lockout,
  from: Minute,
  second_from: Minute?,
) -> Run {
  proved require replay_spec.are_members(members)
  claim blame_spec.is_fair_run(evidence.suspects, members, result)
  claim theory_spec.is_replayed_run(evidence, members, result, second_from)
  claim result.span.from == from and result.ending.lockout_at() == lockout.at
  claim (result.ending is :mistake(_, _)) == lockout.is_mistake

  // Once the caller has locked the account, no later try can be the cause.
  at = lockout.at
  until = if lockout.is_mistake { at + 1 } else { at + evidence.tolerance + 1 }
  locks = evidence.locks(members, Span { from, until })
  ending: Ending = if lockout.is_mistake {
    :mistake(at, nearest_match(evidence, locks, at))
  } else if nearest_match(evidence, locks, at) is some(lock) {
    :explained(at, lock)
  } else if second_from is some(start)
      and nearest_match(evidence, evidence.locks(members, Span { from: start, until }), at)
        is some(lock) {
    :explained_past_mistakes(at, lock)
  } else {
    :unexplained(at)
  }

  last_minute = max(at, ending.matched_at() else at)
  Run { span: Span { from, until: max(from, last_minute + 1) }, ending, locks }
}

fn run_to_last_check(evidence: Evidence, members: [Size], from: Minute) -> Run {
  proved require replay_spec.are_members(members)
  claim blame_spec.is_fair_run(evidence.suspects, members, result)
  claim theory_spec.is_replayed_run(evidence, members, result, none)
  claim result.span.from == from and result.ending is :last_check

  until = evidence.history.period().until
  locks = evidence.locks(members, Span { from, until })
  Run { span: Span { from, until: max(from, until) }, ending: :last_check, locks }
}

fn nearest_match(evidence: Evidence, locks: [Lock], lockout_at: Minute) -> Lock? {
  claim theory_spec.is_best_match(evidence, result, locks, lockout_at)

  candidates = locks.filter(lock => could_explain(evidence, lock, lockout_at))
  copy candidates.min_by(lock => (lock.at() - lockout_at).abs())
}

// The tolerance must not carry the blame across a time when a suspect was known to be off. So the
// last straw, and any failure that the replay puts after the real lockout, needs a suspect that
// wasn't off at the real time.
fn could_explain(evidence: Evidence, lock: Lock, lockout_at: Minute) -> Bool {
  (lock.at() - lockout_at).abs() <= evidence.tolerance
    and not has_alibi(evidence, lock.last_straw().suspect, lockout_at)
    and lock.blamed.all(
      failure => failure.at < lockout_at or not has_alibi(evidence, failure.suspect, lockout_at)
    )
}

fn has_alibi(evidence: Evidence, suspect: Size, at: Minute) -> Bool {
  evidence.suspects[suspect].schedule.is_known_off(at)
}

// A replayed lockout is a false alarm unless it's on the minute of a match.
fn Run.scored(self, second_matches: [Minute]) -> Stretch {
  matched_at = @ending.matched_at()
  false_alarms = @locks.filter(lock => {
    at = lock.at()
    at < @span.until and matched_at != at and not second_matches.has(at)
  })

  Stretch { span: @span, ending: @ending, false_alarms }
}

pub fn Ending.lockout_at(self) -> Minute? {
  match self {
    :explained(at, _) | :explained_past_mistakes(at, _) | :unexplained(at) | :mistake(at, _) => at
    :last_check => none
  }
}

pub fn Ending.explanation(self) -> read Lock? {
  // A match that's set aside explains nothing.
  claim if self is (:explained(_, lock) | :explained_past_mistakes(_, lock)) {
    result == lock
  } else {
    result is none
  }

  match self {
    :explained(_, lock) | :explained_past_mistakes(_, lock) => lock
    :unexplained(_) | :mistake(_, _) | :last_check => none
  }
}

// When the replay's match locks, whether it explains the real lockout or is set aside.
pub fn Ending.matched_at(self) -> Minute? {
  match self {
    :explained(_, lock) | :explained_past_mistakes(_, lock) | :mistake(_, some(lock)) => lock.at()
    :unexplained(_) | :mistake(_, none) | :last_check => none
  }
}

fn Ending.second_match_at(self) -> Minute? {
  if self is :explained_past_mistakes(_, lock) { lock.at() } else { none }
}

pub fn Stretch.is_mistake(self) -> Bool { @ending is :mistake(_, _) }

pub fn Stretch.is_explained(self) -> Bool {
  claim result == (@ending.explanation() is not none)

  @ending is (:explained(_, _) | :explained_past_mistakes(_, _))
}

// It ends in a lockout that a source is expected to explain.
pub fn Stretch.is_scored(self) -> Bool { @ending is not (:mistake(_, _) | :last_check) }

// How much later than the real lockout the replay locked.
pub fn Stretch.minutes_late(self) -> Int? {
  (try @ending.explanation()).at() - (try @ending.lockout_at())
}
