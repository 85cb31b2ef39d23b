// A theory says which suspects have the old password. It's judged by replaying their attempts, and
// comparing the lockouts that come out with the ones that really happened.
import ./blame_spec
import ./devices { Habit, Tries }
import ./habit_spec
import ./history { History }
import ./minutes { Minute, Span }
import ./policy { Attempt, Failure, Lock, Policy, replay }
import ./replay_spec
import ./stretches { Stretch, replay_stretches }
import ./suspects { Suspect }
import ./theory_spec

const max_tolerance = 240

pub type Tolerance = Int where 0 <= it <= max_tolerance, "Enter from 0 to 240 minutes."

// The suspects' attempts have to go on past the history, since its last lockout may be matched
// late.
pub fn replay_period(history: History) -> Span {
  Span { from: history.changed_at, until: history.period().until + max_tolerance }
}

pub type TimesInOrder = List<Minute> where every i in 1..it.size { it[i - 1] <= it[i] }

pub data Evidence {
  policy: Policy,
  history: History,
  suspects: List<Suspect>,
  // When the new password was typed.
  sign_ins: TimesInOrder,
  // How far a replayed lockout may be from a real one, and still explain it.
  tolerance: Tolerance,
}

pub type Theory {
  pub readonly members: List<Size>,
  // These members are timed from the first lockout, so matching that one came free.
  pub readonly timed: List<Size>,
  // The habit that its one member is replayed with, if that isn't the one entered.
  pub readonly worked_out: Habit?,
  pub readonly stretches: List<Stretch>,
  // These suspects don't reach the limit even if no real lockout interrupts their count.
  pub readonly never_locks: Bool,
}
  claim replay_spec.are_members(@members)

// The attempts in `span`, in order. Within a minute, a good sign-in comes first.
pub fn Evidence.attempts(self, members: [Size], span: Span) -> List<Attempt> {
  proved require replay_spec.are_members(members)
  claim replay_spec.are_all(result, self, members, span.from, span.until)
  claim replay_spec.are_in_order(result)
  claim every attempt in result {
    if attempt is :failure(failure) { blame_spec.was_possible(@suspects, members, failure) }
  }

  var attempts = within(@sign_ins, span).map(at => Attempt.sign_in(at))
  for i, suspect in members {
    invariant replay_spec.are_all(attempts, self, members[..i], span.from, span.until)

    // Each source goes after those before it, and the sort keeps that order within a minute.
    invariant every attempt in attempts {
      every member in members[i..] { replay_spec.turn(attempt) < member }
    }

    invariant attempts.sorted((a, b) => replay_spec.turn(a) < replay_spec.turn(b))

    bursts = within(@suspects[suspect].bursts, span)
    attempts.append(failures_of(suspect, bursts, @suspects[suspect].habit().tries))
  }

  attempts.sort_by(attempt => attempt.at())
  attempts
}

fn failures_of(suspect: Size, bursts: [Minute], tries: Tries) -> List<Attempt> {
  proved require habit_spec.is_ascending(bursts)
  claim every attempt in result {
    attempt is :failure(failure) and failure.suspect == suspect and bursts.has(failure.at)
  }

  claim every at in bursts { result.count_of(:failure(Failure { at, suspect })) == tries }

  var failures = List<Attempt>()
  for at in bursts {
    for _ in 0..tries { failures.push(:failure(Failure { at, suspect })) }
  }

  failures
}

fn within(times: [Minute], span: Span) -> [Minute] {
  proved require times.sorted((a, b) => a < b)
  claim result == times.filter(at => span.has(at))

  later = times[times.partition_point(at => at < span.from)..]
  later[..later.partition_point(at => at < span.until)]
}

// The lockouts that `members` would cause during `span`, starting from a count of zero.
pub fn Evidence.locks(self, members: [Size], span: Span) -> List<Lock> {
  proved require replay_spec.are_members(members)
  claim theory_spec.are_the_locks(result, self, members, span.from, span.until)
  claim every lock in result {
    span.has(lock.at()) and blame_spec.is_fair_lock(@suspects, members, lock)
  }

  replay(@policy, @attempts(members, span))
}

pub fn Evidence.judge(self, members: List<Size>) -> Theory {
  proved require replay_spec.are_members(members)
  claim result.members == members
  claim if members.size == 1 { result.worked_out == @suspects[members[0]].worked_out }
  claim if result.worked_out is not none {
    any member in members { @suspects[member].worked_out is not none }
  }

  claim blame_spec.is_fair(@suspects, result)
  claim blame_spec.explains_no_mistake(@history, result)
  claim theory_spec.is_replayed(self, result)

  stretches = replay_stretches(self, members)
  never_locks = stretches.all(it => it.ending.matched_at() is none and it.false_alarms.is_empty())
    and @locks(members, replay_period(@history)).is_empty()
  timed = members.filter(member => @suspects[member].timed_from is not none)
  worked_out = members.filter_map(member => @suspects[member].worked_out).first()
  Theory { members, timed, worked_out, stretches, never_locks }
}

pub fn Theory.has_free_match(self) -> Bool { not @timed.is_empty() }

// The caller's mistakes aren't counted.
pub fn Theory.lockout_count(self) -> Int { @stretches.count(stretch => stretch.is_scored()) }

pub fn Theory.explained_count(self) -> Int { @stretches.count(stretch => stretch.is_explained()) }

pub fn Theory.explains(self, lockout_at: Minute) -> Bool {
  claim result == any stretch in @stretches {
    stretch.ending.lockout_at() == lockout_at and stretch.is_explained()
  }

  @stretches.any(stretch => stretch.ending.lockout_at() == lockout_at and stretch.is_explained())
}

pub fn Theory.false_alarm_count(self) -> Int {
  @stretches.sum(stretch => stretch.false_alarms.size)
}

// How many of the failures behind the lockouts that it explains were this suspect's.
pub fn Theory.blame(self, suspect: Size) -> Int {
  @stretches.sum(
    stretch => stretch.ending.explanation()?.blamed.count(failure => failure.suspect == suspect)
      else 0
  )
}
