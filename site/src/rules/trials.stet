// A trial is what the page calls a test: one source is switched off, to see whether the lockouts
// stop. This gives each its verdict.
import ./cases { Case, SwitchOff }
import ./confirmation { Verdict, is_accounted_for, is_quiet_enough, verdict, was_quiet_for }
import ./forecast { Contender, replayed_wait }
import ./suspects { Suspect }

// A trial has no verdict if the suspect was switched back on, and no lockout had failed it.
pub data Trial { suspect: Size, switch_off: SwitchOff, verdict: Verdict? }

// The suspect is off, and there has been no lockout since, but for the caller's mistakes.
pub fn Trial.is_standing(self) -> Bool { @verdict is some(found) and found is not :locked_again(_) }

pub fn judge_trials(case: Case, suspects: [Suspect], contenders: [Contender]) -> List<Trial> {
  claim every trial in result { is_justified(case, trial.switch_off, trial.verdict) }
  claim every trial in result { gives_every_turn(case, trial.switch_off, trial.verdict) }
  claim every trial in result { is_failed_fairly(case, trial.verdict) }
  claim share_their_waits(result)
  claim every trial in result {
    case.switch_offs.has(trial.switch_off)
      and suspects.get(trial.suspect)?.source.id == trial.switch_off.source
  }

  var trials = List<Trial>()
  for switch_off in case.switch_offs {
    suspect = suspects.find_where(it => it.source.id == switch_off.source) else continue
    found = match trials.first_where(it => it.switch_off.runs_with(switch_off)) {
      some(earlier) => earlier.verdict
      none => judge_trial(case, contenders, switch_off)
    }

    trials.push(Trial { suspect, switch_off, verdict: found })
  }

  trials
}

pub fn judge_trial(case: Case, contenders: [Contender], switch_off: SwitchOff) -> Verdict? {
  claim is_justified(case, switch_off, result)
  claim gives_every_turn(case, switch_off, result)
  claim is_failed_fairly(case, result)

  found = verdict(
    case.history,
    case.policy,
    switch_off.from,
    from => replayed_wait(case, contenders, switch_off, from),
    others_back_on: case.switch_offs.filter_map(other => other.until),
    devices: case.devices,
  )
  back_on = switch_off.until else return found
  if found is :locked_again(at) and at < back_on { found } else { none }
}

pub spec fn is_failed_fairly(case: Case, found: Verdict?) -> Bool {
  if found is some(:locked_again(at)) { confirmation.is_unmarked_lockout(case.history, at) }
}

// The quiet counts only while the suspect was off, and all that's now back on was on.
pub spec fn is_justified(case: Case, switch_off: SwitchOff, found: Verdict?) -> Bool {
  if found is not some(:confirmed(_)) { return true }
  switch_off.until is none
    and is_quiet_enough(case.history, case.policy, switch_off.from)
    and every other in case.switch_offs {
      if other.until is some(back_on) { is_quiet_enough(case.history, case.policy, back_on) }
    }
}

// The turns lie in a time when the suspect was off, the account was open, and nothing came back on.
pub spec fn gives_every_turn(case: Case, switch_off: SwitchOff, found: Verdict?) -> Bool {
  some(:confirmed(wait)) = found else return true
  was_quiet_for(case.history, case.policy, switch_off.from, case.history.checked_until - wait.from)
    and (every other in case.switch_offs { (other.until else wait.from) <= wait.from })
    and every device in case.devices { is_accounted_for(device, wait, case.history.checked_until) }
}

pub spec fn share_their_waits(trials: [Trial]) -> Bool {
  every a in trials {
    every b in trials {
      are_both_off = a.switch_off.until is none and b.switch_off.until is none
      if are_both_off and a.switch_off.from == b.switch_off.from { a.verdict == b.verdict }
    }
  }
}
