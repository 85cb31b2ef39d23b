// A theory says which suspects have the old password. It's judged by replaying their attempts, and
// comparing the lockouts that come out with the ones that really happened.
import ./blame_spec
import ./devices { Habit, Tries }
import ./habit_spec
import ./history { History, Lockout }
import ./minutes { Minute, Span }
import ./policy { Attempt, Failure, Lock, Policy, replay }
import ./replay_spec
import ./suspects { Suspect }
import ./theory_spec

const max_tolerance = 240

pub type Tolerance = Int where 0 <= it <= max_tolerance, "Enter from 0 to 240 minutes."

// The suspects' attempts have to go on past the history, since its last lockout may be matched
// late.
pub fn replay_period(history: History) -> Span {
  Span { from: history.changed_at, until: history.period().until + max_tolerance }
}

pub type TimesInOrder = List<Minute> where every i in 1..it.size { it[i - 1] <= it[i] }

pub data Evidence {
  policy: Policy,
  history: History,
  suspects: List<Suspect>,
  // When the new password was typed.
  sign_ins: TimesInOrder,
  // How far a replayed lockout may be from a real one, and still explain it.
  tolerance: Tolerance,
}

// The replay of the time that led up to one real lockout, or of the time since the last.
pub data Stretch {
  span: Span,
  lockout_at: Minute?,
  is_mistake: Bool,
  explanation: Lock?,
  // The explanation comes from a second replay, without the caller's mistakes that came just
  // before.
  looks_past_mistakes: Bool = false,
  // This would have explained the lockout, but that was the caller's mistake. The caller may just
  // have got there first, so it counts neither way.
  set_aside: Lock?,
  // The replay also made these lockouts, and the real account didn't.
  false_alarms: List<Lock>,
}

pub type Theory {
  pub readonly members: List<Size>,
  // These members are timed from the first lockout, so matching that one came free.
  pub readonly timed: List<Size>,
  // The habit that its one member is replayed with, if that isn't the one entered.
  pub readonly worked_out: Habit?,
  pub readonly stretches: List<Stretch>,
  // These suspects don't reach the limit even if no real lockout interrupts their count.
  pub readonly never_locks: Bool,
}
  claim replay_spec.are_members(@members)

// The attempts in `span`, in order. Within a minute, a good sign-in comes first.
pub fn Evidence.attempts(self, members: [Size], span: Span) -> List<Attempt> {
  proved require replay_spec.are_members(members)
  claim replay_spec.are_all(result, self, members, span.from, span.until)
  claim replay_spec.are_in_order(result)
  claim every attempt in result {
    if attempt is :failure(failure) { blame_spec.was_possible(@suspects, members, failure) }
  }

  var attempts = within(@sign_ins, span).map(at => Attempt.sign_in(at))
  for i, suspect in members {
    invariant replay_spec.are_all(attempts, self, members[..i], span.from, span.until)
    invariant every attempt in attempts {
      every member in members[i..] { replay_spec.turn(attempt) < member }
    }

    invariant attempts.sorted((a, b) => replay_spec.turn(a) < replay_spec.turn(b))

    bursts = within(@suspects[suspect].bursts, span)
    attempts.append(failures_of(suspect, bursts, @suspects[suspect].habit().tries))
  }

  attempts.sort_by(attempt => attempt.at())
  attempts
}

fn failures_of(suspect: Size, bursts: [Minute], tries: Tries) -> List<Attempt> {
  proved require habit_spec.is_ascending(bursts)
  claim every attempt in result {
    attempt is :failure(failure) and failure.suspect == suspect and bursts.has(failure.at)
  }

  claim every at in bursts { result.count_of(:failure(Failure { at, suspect })) == tries }

  var failures = List<Attempt>()
  for at in bursts {
    for _ in 0..tries { failures.push(:failure(Failure { at, suspect })) }
  }

  failures
}

fn within(times: [Minute], span: Span) -> [Minute] {
  proved require times.sorted((a, b) => a < b)
  claim result == times.filter(at => span.has(at))

  later = times[times.partition_point(at => at < span.from)..]
  later[..later.partition_point(at => at < span.until)]
}

// The lockouts that `members` would cause during `span`, starting from a count of zero.
pub fn Evidence.locks(self, members: [Size], span: Span) -> List<Lock> {
  proved require replay_spec.are_members(members)
  claim theory_spec.are_the_locks(result, self, members, span.from, span.until)
  claim every lock in result {
    span.has(lock.at()) and blame_spec.is_fair_lock(@suspects, members, lock)
  }

  replay(@policy, @attempts(members, span))
}

// The count is known to be zero whenever the real account reopened, so the replay starts afresh
// there. That keeps a small error on Monday from throwing off the rest of the week.
pub fn Evidence.judge(self, members: List<Size>) -> Theory {
  proved require replay_spec.are_members(members)
  claim result.members == members
  claim if members.size == 1 { result.worked_out == @suspects[members[0]].worked_out }
  claim if result.worked_out is not none {
    any member in members { @suspects[member].worked_out is not none }
  }

  claim blame_spec.is_fair(@suspects, result)
  claim blame_spec.explains_no_mistake(@history, result)
  claim theory_spec.is_replayed(self, result)

  var stretches = List<Stretch>()
  for position, lockout in @history.lockouts {
    invariant stretches.size == position
    invariant every i, done in stretches {
      done.lockout_at == @history.lockouts[i].at
        and done.is_mistake == @history.lockouts[i].is_mistake
        and (not done.is_mistake or done.explanation is none)
        and done.span.from == theory_spec.start_of(self, stretches, i)
    }

    invariant every i, done in stretches {
      theory_spec.is_replayed_stretch(
        self,
        members,
        done,
        theory_spec.second_start(self, stretches, i),
      )
    }

    stretches.push(
      @replay_up_to(members, @first_start(stretches), lockout, @second_start(stretches))
    )
  }

  stretches.push(@replay_the_rest(members, @first_start(stretches)))
  never_locks = stretches.all(
    it => it.explanation is none and it.set_aside is none and it.false_alarms.is_empty()
  ) and @locks(members, replay_period(@history)).is_empty()
  timed = members.filter(member => @suspects[member].timed_from is not none)
  worked_out = members.filter_map(member => @suspects[member].worked_out).first()
  Theory { members, timed, worked_out, stretches: scored_once(stretches), never_locks }
}

// Where the stretch after `done` starts, if the lockout at `previous` is the last one before it.
fn Evidence.start_after(self, done: [Stretch], previous: Size?) -> Minute {
  position = previous else return @history.changed_at
  max(done[position].span.until, @history.locked_until(position, done.size, @policy))
}

fn Evidence.first_start(self, done: [Stretch]) -> Minute {
  @start_after(done, if done.is_empty() { none } else { done.size - 1 })
}

// Hours are rough, so the tries behind a lockout that comes just after the account reopened may lie
// before that in the replay. If it was the caller who had locked it, starting afresh mustn't lose
// them. This gives where the next stretch would then have started, without those mistakes.
fn Evidence.second_start(self, done: [Stretch]) -> Minute? {
  claim result == theory_spec.second_start(self, done, done.size)

  lockout = @history.lockouts[done.size]
  earlier = @history.lockouts[..done.size]
  mistake = try earlier.last()
  if lockout.is_mistake or not mistake.is_mistake { return none }
  if lockout.at - @history.locked_until(done.size - 1, done.size, @policy) > @tolerance {
    return none
  }

  @start_after(done, earlier.find_last_where(it => not it.is_mistake))
}

// A second replay may explain a lockout with one that the first took for a false alarm.
fn scored_once(take stretches: List<Stretch>) -> List<Stretch> {
  claim theory_spec.is_scored_once(result, stretches)

  matched = stretches.filter(it => it.looks_past_mistakes).map(it => it.explanation?.at())
  if matched.is_empty() { return stretches }
  stretches.map(stretch => Stretch {
    ..stretch,
    false_alarms: stretch.false_alarms.filter(alarm => not matched.has(alarm.at())),
  })
}

fn Evidence.replay_up_to(
  self,
  members: [Size],
  from: Minute,
  lockout: Lockout,
  second_start: Minute?,
) -> Stretch {
  proved require replay_spec.are_members(members)
  claim blame_spec.is_fair_stretch(@suspects, members, result)
  claim theory_spec.is_replayed_stretch(self, members, result, second_start)
  claim result.span.from == from and result.lockout_at == lockout.at
  claim result.is_mistake == lockout.is_mistake
  claim if lockout.is_mistake { result.explanation is none }

  // Once the caller has locked the account, no later try can be the cause.
  (lockout_at, is_mistake) = (lockout.at, lockout.is_mistake)
  last = if is_mistake { lockout_at } else { lockout_at + @tolerance }
  locks = @locks(members, Span { from, until: last + 1 })
  afresh = @nearest_match(locks, lockout_at)
  second_look = if afresh is none and second_start is some(start) {
    @nearest_match(@locks(members, Span { from: start, until: last + 1 }), lockout_at)
  } else {
    none
  }

  nearest = if afresh is none { second_look } else { afresh }
  matched_at = nearest?.at()
  span = Span { from, until: max(from, max(lockout_at, matched_at else lockout_at) + 1) }
  stretch = Stretch {
    span,
    lockout_at,
    is_mistake,
    explanation: if is_mistake { none } else { nearest },
    looks_past_mistakes: second_look is not none,
    set_aside: if is_mistake { nearest } else { none },
    false_alarms: locks.filter(lock => span.has(lock.at()) and matched_at != lock.at()),
  }

  stretch
}

fn Evidence.replay_the_rest(self, members: [Size], from: Minute) -> Stretch {
  proved require replay_spec.are_members(members)
  claim blame_spec.is_fair_stretch(@suspects, members, result)
  claim theory_spec.is_replayed_stretch(self, members, result, none)
  claim result.span.from == from and result.lockout_at is none and not result.is_mistake

  until = @history.period().until
  false_alarms = @locks(members, Span { from, until })
  Stretch {
    span: Span { from, until: max(from, until) },
    lockout_at: none,
    is_mistake: false,
    explanation: none,
    set_aside: none,
    false_alarms,
  }
}

fn Evidence.nearest_match(self, locks: [Lock], lockout_at: Minute) -> Lock? {
  claim theory_spec.is_best_match(self, result, locks, lockout_at)

  candidates = locks.filter(lock => @could_explain(lock, lockout_at))
  copy candidates.min_by(lock => (lock.at() - lockout_at).abs())
}

// The tolerance must not carry the blame across a time when a suspect was known to be off. So the
// last straw, and any failure that the replay puts after the real lockout, needs a suspect that
// wasn't off at the real time.
fn Evidence.could_explain(self, lock: Lock, lockout_at: Minute) -> Bool {
  (lock.at() - lockout_at).abs() <= @tolerance
    and not @has_alibi(lock.last_straw().suspect, lockout_at)
    and lock.blamed.all(
      failure => failure.at < lockout_at or not @has_alibi(failure.suspect, lockout_at)
    )
}

fn Evidence.has_alibi(self, suspect: Size, at: Minute) -> Bool {
  @suspects[suspect].schedule.is_known_off(at)
}

pub fn Theory.has_free_match(self) -> Bool { not @timed.is_empty() }

// The caller's mistakes aren't counted.
pub fn Theory.lockout_count(self) -> Int { @stretches.count(stretch => stretch.is_scored()) }

pub fn Theory.explained_count(self) -> Int {
  @stretches.count(stretch => stretch.explanation is not none)
}

pub fn Theory.explains(self, lockout_at: Minute) -> Bool {
  claim result == any stretch in @stretches {
    stretch.lockout_at == lockout_at and stretch.explanation is not none
  }

  @stretches.any(stretch => stretch.lockout_at == lockout_at and stretch.explanation is not none)
}

pub fn Theory.false_alarm_count(self) -> Int {
  @stretches.sum(stretch => stretch.false_alarms.size)
}

// How many of the failures behind the lockouts that it explains were this suspect's.
pub fn Theory.blame(self, suspect: Size) -> Int {
  @stretches.sum(
    stretch => stretch.explanation?.blamed.count(failure => failure.suspect == suspect) else 0
  )
}

// It ends in a lockout that a source is expected to explain.
pub fn Stretch.is_scored(self) -> Bool { @lockout_at is not none and not @is_mistake }

// How much later than the real lockout the replay locked.
pub fn Stretch.minutes_late(self) -> Int? { (try @explanation).at() - (try @lockout_at) }
