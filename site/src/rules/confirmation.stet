// Decides when a quiet spell, after something has been switched off, confirms the fix.
import ./devices { Device }
import ./history { History }
import ./minutes { Minute, hour }
import ./policy { Policy }
import ./turn_spec
import ./turns { Turn, first_turn }

pub data Wait {
  // The quiet spell begins once the suspect is off and the account is open. It begins again if
  // another source comes back on, since that one's being off may have been what kept it quiet.
  // So it does after a mistake of the caller's, since a locked account hides every device's tries.
  from: Minute,
  // The minutes of it that have been checked.
  quiet: Int,
  usual_gap: Int,
  longest_gap: Int,
  // How long the suspect has to be given to show itself, going by the replay.
  replayed: Int,
  // There's one for each device, in the order listed.
  turns: List<Turn>,
}

// The extra hour also covers a night on which the clocks go forward.
pub fn Wait.past_longest_gap(self) -> Int { @longest_gap + hour }

pub fn Wait.twice_usual_gap(self) -> Int { 2 * @usual_gap }

// The device whose turn ends last, and how long that takes. On a tie, it's the first listed.
pub fn Wait.last_turn(self) -> (Text, Int)? {
  lengths = @turns.filter_map(turn => (turn.device_name, (try turn.span).until - @from))
  lengths.max_by(((_, length)) => length)
}

pub fn Wait.untested(self) -> List<Text> {
  @turns.filter(turn => turn.span is none).map(turn => turn.device_name)
}

pub fn Wait.needed(self) -> Int {
  for_gaps = max(@twice_usual_gap(), @past_longest_gap())
  max(max(for_gaps, @replayed), @last_turn()?.1 else 0)
}

pub fn Wait.due(self) -> Minute { @from + @needed() }

pub type Verdict =
  | locked_again(Minute)
  | still_locked
  | no_usual_gap
  // The wait would end after the case's last minute, so there's no time to give.
  | out_of_time
  | waiting(Wait)
  | confirmed(Wait)

// `replayed_wait` is given the start of the quiet spell. It can only make the wait longer.
pub fn verdict(
  history: History,
  policy: Policy,
  off_at: Minute,
  replayed_wait: fn(Minute) -> Int,
  others_back_on: [Minute] = [],
  devices: [Device] = [],
) -> Verdict {
  // A quiet spell shorter than the usual gap never confirms a fix.
  claim if result is :confirmed(_) {
    history.usual_gap() is some(gap) and gap > 0 and was_quiet_for(history, policy, off_at, 2 * gap)
  }

  // Nor does a lull that's no longer than one the employee had while the trouble was still going
  // on.
  claim if result is :confirmed(_) {
    every gap in history.gaps() { was_quiet_for(history, policy, off_at, gap + 60) }
  }

  // Nor does quiet from before another source came back on.
  claim if result is :confirmed(_) {
    every back_on in others_back_on { is_quiet_enough(history, policy, back_on) }
  }

  // All of the wait was quiet, and each device had a turn within it or is listed as untested.
  claim if result is :confirmed(wait) {
    was_quiet_for(history, policy, off_at, history.checked_until - wait.from)
      and every back_on in others_back_on { back_on <= wait.from }
  }

  claim if result is :confirmed(wait) {
    every device in devices { is_accounted_for(device, wait, history.checked_until) }
  }

  // It's confirmed just when the log has been checked up to this verdict's own due time. That stays
  // put from one check to the next only if `replayed_wait` does.
  claim if result is :waiting(wait) { history.checked_until < wait.due() }
  claim if result is :confirmed(wait) { history.checked_until >= wait.due() }

  // Any later lockout fails the test, unless it was the caller's mistake.
  claim (result is :locked_again(_))
    == any lockout in history.lockouts { lockout.at > off_at and not lockout.is_mistake }

  claim if result is :locked_again(at) { is_unmarked_lockout(history, at) }

  // A wait is announced only if the log can be checked up to its end.
  claim if result is :waiting(wait) { wait.due() <= history.changed_at + 90 * 1440 }

  if history.unmarked().first_where(lockout => lockout.at > off_at) is some(lockout) {
    return :locked_again(lockout.at)
  }

  usual_gap = history.usual_gap() else return :no_usual_gap
  longest_gap = history.gaps().max() else return :no_usual_gap
  last = history.lockouts[history.lockouts.size - 1]
  prove every lockout in history.lockouts { lockout.at <= last.at }
  reopened_at = last.reopened_at(policy) else return :still_locked

  // An account that someone had to unlock was locked until then, whatever the policy says.
  last_unlock = history.lockouts.map(lockout => lockout.unlocked_at else lockout.at).max()

  // The last lockout is later than the switch-off if it was the caller's mistake.
  open_from = max(last.at, max(reopened_at, last_unlock else reopened_at))
  from = max(open_from, max(off_at, others_back_on.max() else off_at))
  quiet = max(history.checked_until - from, 0)
  turns = devices.map(device => first_turn(device, from))
  wait = Wait { from, quiet, usual_gap, longest_gap, replayed: replayed_wait(from), turns }
  if wait.due() > history.last_minute() { return :out_of_time }
  if quiet >= wait.needed() { :confirmed(wait) } else { :waiting(wait) }
}

pub spec fn is_unmarked_lockout(history: History, at: Minute) -> Bool {
  any lockout in history.lockouts { lockout.at == at and not lockout.is_mistake }
}

pub spec fn is_accounted_for(device: Device, wait: Wait, checked_until: Minute) -> Bool {
  turn_spec.has_turn_within(device.schedule, wait.from, checked_until)
    or (turn_spec.gets_no_turn(device.schedule, wait.from) and wait.untested().has(device.name))
}

// The quiet has lasted for twice the usual gap, and for an hour longer than every gap.
pub spec fn is_quiet_enough(history: History, policy: Policy, off_at: Minute) -> Bool {
  usual_gap = history.usual_gap() else return false
  was_quiet_for(history, policy, off_at, 2 * usual_gap)
    and every gap in history.gaps() { was_quiet_for(history, policy, off_at, gap + 60) }
}

// For the last `length` minutes that were checked, the suspect was off and the account stayed open.
pub spec fn was_quiet_for(history: History, policy: Policy, off_at: Minute, length: Int) -> Bool {
  start = history.checked_until - length
  last = history.lockouts.last() else return false
  was_unlocked = last.unlocked_at is some(at) and at <= start
  had_run_out = policy.lock_minutes > 0 and last.at + policy.lock_minutes <= start
  off_at <= start and (was_unlocked or had_run_out) and every lockout in history.lockouts {
    lockout.at <= start and if lockout.unlocked_at is some(unlock) { unlock <= start }
  }
}
