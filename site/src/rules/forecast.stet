// A quiet weekend says nothing about a laptop that's only used at work. So this replays the coming
// week, to see how long a test has to go on.
import ./cases { Case, SwitchOff }
import ./devices { Habit }
import ./history { max_days }
import ./minutes { Minute, Span, day, hour, week }
import ./policy { Lock }
import ./ranking { fit_at_last_lockout, is_worth_listing }
import ./replay_spec
import ./theories { Evidence, Theory }

// An entry in the lineup as it stood at the last lockout. Later quiet can reorder the real lineup,
// and that mustn't move the end of a wait.
pub type Contender { members: List<Size>, fit: Int, worked_out: Habit?, timed: List<Size> }
  claim replay_spec.are_members(@members)

pub fn contenders_among(theories: [Theory], as_entered: [Theory]) -> List<Contender> {
  theories.filter_map(theory => {
    if not is_worth_listing(theory, as_entered, fit_at_last_lockout) { return none }
    Contender {
      members: theory.members,
      fit: fit_at_last_lockout(theory),
      worked_out: theory.worked_out,
      timed: theory.timed,
    }
  })
}

// The lockouts that it would cause, with the habit and the timings that it has in the lineup.
// `evidence` is made afresh for the coming week, so it has neither yet.
fn Contender.locks(self, evidence: Evidence, span: Span) -> List<Lock> {
  suspects = @members.map(member => {
    entered = evidence.suspects[member]
    suspect = match @worked_out {
      none => entered
      some(_) if entered.source.is_known => panic("only a guessed habit is worked out")
      some(habit) => entered.with_worked_out(habit)
    }

    if not @timed.has(member) { return suspect }
    suspect.with_timing(evidence.history.unmarked()[0].at)
  })

  Evidence { ..evidence, suspects }.locks(List.filled_by(suspects.size, i => Size(i)), span)
}

// Tests that run together share the longest of their waits.
pub fn replayed_wait(
  case: Case,
  contenders: [Contender],
  switch_off: SwitchOff,
  from: Minute,
) -> Int {
  var longest = 0
  for off in case.switch_offs {
    if not off.runs_with(switch_off) { continue }
    suspect = case.source_ids().find(off.source) else continue
    left_on = Case { ..copy case, switch_offs: case.switch_offs.filter(other => other != off) }
    longest = max(longest, time_to_lock_twice(left_on, contenders, suspect, from))
  }

  longest
}

// The time by which each contender that the test is about would have locked the account twice. If
// the suspect wouldn't lock it at all, it's given a whole week's routine.
fn time_to_lock_twice(case: Case, contenders: [Contender], suspect: Size, from: Minute) -> Int {
  coming_week = Span { from, until: from + week }

  // A device that never sleeps gets its rhythm from the start of the case. A wait that begins after
  // the case's last day can't be confirmed, so it needn't look all the way back.
  start = max(case.history.changed_at, from - max_days * day)
  var evidence = case.evidence(Span { ..coming_week, from: start })

  // Someone would have to unlock the account between the two.
  if evidence.policy.lock_minutes == 0 { evidence.policy.lock_minutes = hour }
  var longest = 0, would_show_itself = false
  for contender in at_issue(contenders, suspect) {
    locks = contender.locks(evidence, coming_week)
    if locks.is_empty() { continue }
    if contender.members.has(suspect) { would_show_itself = true }
    second_at = locks.get(1)?.at() else coming_week.until
    longest = max(longest, second_at + case.tolerance - from)
  }

  if would_show_itself { min(longest, week) } else { week }
}

// The suspect's best entries, and the suspect alone if that explains any lockout. Quiet would also
// clear the rivals, so those that fit at least as well have to have their chance.
fn at_issue(contenders: [Contender], suspect: Size) -> List<Contender> {
  own = contenders.filter(it => it.members.has(suspect))
  best_fit = own.map(it => it.fit).max() else panic("every suspect is a contender")
  rivals =
    contenders.filter(it => not it.members.has(suspect) and it.fit > 0 and it.fit >= best_fit)
  own.filter(it => it.fit == best_fit or (it.members.size == 1 and it.fit > 0)) + rivals
}
