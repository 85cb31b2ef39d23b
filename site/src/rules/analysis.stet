// All that the page concludes from a case.
import ./blame_spec
import ./cases { Case, SwitchOff }
import ./confirmation { Verdict }
import ./forecast { Contender, contenders_among }
import ./minutes { Span, no_end }
import ./ranking { all_theories, rank }
import ./suggestion { is_out_of_action, suggest }
import ./theories { Evidence, Theory, replay_period }
import ./theory_spec
import ./timing { with_best_timing }
import ./trials {
  Trial, gives_every_turn, is_failed_fairly, is_justified, judge_trial, judge_trials,
  share_their_waits,
}
import ./working_out {
  differs_only_in_guesses, names_its_habit, with_worked_out_habit, work_out_habits,
}

pub data Analysis {
  // This has the habits that were entered, which are all that pairs use.
  evidence: Evidence,
  // This has each worked-out habit in place of the guess.
  worked_out_evidence: Evidence,
  // Each suspect alone, with the habit that was entered.
  as_entered: List<Theory>,
  ranking: List<Theory>,
  contenders: List<Contender>,
  trials: List<Trial>,
}

pub fn analyze(case: Case) -> Analysis {
  // The replay works from all that was entered, up to 240 minutes past the end of the history.
  claim case.is_given_in_full(
    result.evidence,
    case.history.changed_at,
    case.history.checked_until + 241,
  )

  // A known habit is never replaced. An entry is replayed with just the habits entered, unless it's
  // one guessed source, and names the habit that was worked out for it.
  claim every suspect in result.evidence.suspects { suspect.worked_out is none }
  claim differs_only_in_guesses(result.worked_out_evidence, result.evidence)
  claim every theory in result.ranking { names_its_habit(result.worked_out_evidence, theory) }

  // A source counts from its waking, unless that's only assumed and it's timed from the first
  // lockout.
  claim every suspect in result.evidence.suspects { timing.is_allowed(case.history, suspect) }
  claim every suspect in result.worked_out_evidence.suspects {
    timing.is_allowed(case.history, suspect)
  }

  // Every source is in the lineup, and each entry shows just what the policy makes of its attempts.
  claim every suspect in 0..result.evidence.suspects.size {
    any theory in result.ranking { theory.members == [suspect] }
  }

  claim every theory in result.ranking {
    theory_spec.is_replayed(result.evidence_for(theory), theory)
  }

  // A device is never blamed for attempts made while it was known to be off.
  claim every theory in result.ranking { blame_spec.is_fair(result.evidence.suspects, theory) }
  claim every suspect in result.evidence.suspects { case.knows_when_on_and_off(suspect) }

  // No source is said to explain the caller's mistake, and no test is failed by one.
  claim every theory in result.ranking { blame_spec.explains_no_mistake(case.history, theory) }
  claim every trial in result.trials { is_failed_fairly(case, trial.verdict) }

  // A quiet spell shorter than the usual gap never confirms a fix.
  claim every trial in result.trials { is_justified(case, trial.switch_off, trial.verdict) }

  // A fix is never confirmed until each device has had its turn, or is named as untested.
  claim every trial in result.trials { gives_every_turn(case, trial.switch_off, trial.verdict) }

  // Tests that began on the same minute, and are still running, share one verdict and so one wait.
  claim share_their_waits(result.trials)

  // A verdict is about a switch-off that was entered, and names the source that was switched off.
  claim every trial in result.trials {
    case.switch_offs.has(trial.switch_off)
      and result.evidence.suspects.get(trial.suspect)?.source.id == trial.switch_off.source
  }

  // What's listed as off for a test counts as off, so it's never suggested.
  claim every suspect in result.switched_off() { is_out_of_action(result.evidence, suspect) }

  entered = case.evidence(replay_period(case.history))
  evidence = Evidence {
    ..entered,
    suspects: entered.suspects.map(it => with_best_timing(entered, it)),
  }

  worked_out_evidence = work_out_habits(evidence)
  entered_theories = all_theories(evidence)
  as_entered = entered_theories[..evidence.suspects.size].list()
  theories =
    entered_theories.map(theory => with_worked_out_habit(evidence, worked_out_evidence, theory))
  ranking = rank(evidence, theories, as_entered)
  contenders = contenders_among(theories, as_entered)
  trials = judge_trials(case, evidence.suspects, contenders)
  prove every trial in trials {
    evidence.suspects[trial.suspect].test_spans.has(Span {
      from: trial.switch_off.from,
      until: trial.switch_off.until else no_end,
    })
  }

  Analysis { evidence, worked_out_evidence, as_entered, ranking, contenders, trials }
}

// What this entry in the lineup was replayed from.
pub fn Analysis.evidence_for(self, theory: Theory) -> read Evidence {
  if theory.worked_out is none { @evidence } else { @worked_out_evidence }
}

// The wait that there would be if these sources were switched off at the last check of the log.
pub fn Analysis.forecast(self, case: Case, sources: [Int]) -> Verdict? {
  planned = sources.map(source => SwitchOff { source, from: case.history.checked_until })
  judge_trial(
    Case { ..case, switch_offs: case.switch_offs + planned },
    @contenders,
    try planned.first(),
  )
}

pub fn Analysis.switched_off(self) -> List<Size> {
  @trials.filter(trial => trial.switch_off.until is none).map(trial => trial.suspect)
}

pub fn Analysis.suggestion(self) -> List<Size> { suggest(@evidence, @ranking) }

pub fn Analysis.source_ids(self, members: [Size]) -> List<Int> {
  members.map(member => @evidence.suspects[member].source.id)
}

pub fn Analysis.names(self, members: [Size]) -> Text {
  members.map(member => @evidence.suspects[member].name()).join(" and ")
}

pub fn Analysis.current_trial(self) -> Trial? { @trials.last_where(trial => trial.is_standing()) }

// The tests that share this one's wait, including itself.
pub fn Analysis.sharing(self, trial: Trial) -> List<Trial> {
  if not trial.is_standing() { return [trial] }
  @trials.filter(other => other.switch_off.runs_with(trial.switch_off))
}

// A shared wait is reported once, by the last of its tests.
pub fn Analysis.trials_to_report(self) -> List<Trial> {
  @trials.filter(trial => @sharing(trial).last() == trial)
}
