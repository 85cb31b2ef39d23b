// The case in plain text, for whoever picks up the ticket next.
import ./advice { cleanup_text, leave_off_text, out_of_time_text, trial_text, untested_text }
import ./analysis { Analysis }
import ./cases { Case }
import ./minutes { time_text }
import ./ranking { strength }
import ./wording {
  mark_text, only_mistakes_text, policy_text, remarks, score_text, strength_text, worked_out_text,
}

pub fn ticket_lines(case: Case, analysis: Analysis) -> List<Text> {
  history = case.history
  facts: List<Text> = [
    "Repeated lockouts: {case.caller()}",
    "Password changed: {time_text(history.changed_at)}",
    "Lockouts: {history.lockouts.map(it => time_text(it.at) + mark_text(it.is_mistake)).join("; ")}",
    "Checked up to: {time_text(history.checked_until)}",
    "Policy: {policy_text(case.policy)}",
    "Likeliest: {likeliest(analysis)}",
  ]
  var tests = analysis.trials_to_report().map(trial => "Test: {trial_text(analysis, trial)}")
  if analysis.current_trial() is some(trial) and untested_text(trial) is some(line) {
    tests.push(line)
  }

  facts + tests + ["Next: {next_step(analysis)}"]
}

fn likeliest(analysis: Analysis) -> Text {
  if analysis.evidence.history.has_only_mistakes() {
    return "{only_mistakes_text}, so nothing points to a device."
  }

  best = analysis.ranking.first() else return "No device has been entered yet."
  if best.explained_count() > 0 {
    habit = worked_out_text(best).map(text => ", with {text}") else ""
    summary: List<Text> = [
      "{analysis.names(best.members)}{habit}.",
      "{strength_text(strength(best))}.",
      score_text(analysis, best),
    ]
    return (summary + remarks(analysis, best)).join(" ")
  }

  "Nothing explains these lockouts yet."
}

fn next_step(analysis: Analysis) -> Text {
  trial = analysis.current_trial() else {
    if analysis.evidence.history.has_only_mistakes() { return "Watch for another lockout." }
    if analysis.ranking.is_empty() { return "Ask about the devices." }
    suspects = analysis.suggestion()
    if suspects.is_empty() { return "Ask about other devices." }
    leave_off = leave_off_text(analysis).map(text => " {text}") else ""
    return "Switch off {analysis.names(suspects)}.{leave_off}"
  }

  match trial.verdict {
    some(:confirmed(_)) => "The fix is confirmed. {cleanup_text(analysis, trial)}"
    some(:waiting(wait)) => "Check the log again after {time_text(wait.due())}."
    some(:still_locked) => "Unlock the account."
    some(:out_of_time) => "{out_of_time_text}. Watch for another lockout."
    else => "Watch for another lockout."
  }
}
