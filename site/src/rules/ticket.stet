// The case in plain text, for whoever picks up the ticket next.
import ./advice { cleanup_text, leave_off_text, out_of_time_text, trial_text, untested_text }
import ./analysis { Analysis }
import ./cases { Case }
import ./minutes { time_text }
import ./progress { next_step, stage }
import ./ranking { strength }
import ./wording {
  mark_text, only_mistakes_text, policy_text, remarks, score_text, strength_text, worked_out_text,
}

// The page shows the note only once a lockout is listed.
pub fn ticket_lines(case: Case, analysis: Analysis) -> List<Text> {
  history = case.history
  facts: List<Text> = [
    "Repeated lockouts: {case.caller()}",
    "Password changed: {time_text(history.changed_at)}",
    "Lockouts: {history.lockouts.map(it => time_text(it.at) + mark_text(it.is_mistake)).join("; ")}",
    "Checked up to: {time_text(history.checked_until)}",
    "Policy: {policy_text(case.policy)}",
    "Likeliest: {likeliest_text(analysis)}",
  ]
  var tests = analysis.trials_to_report().map(trial => "Test: {trial_text(analysis, trial)}")
  if analysis.current_trial() is some(trial) and untested_text(trial) is some(line) {
    tests.push(line)
  }

  facts + tests + ["Next: {next_step_text(analysis)}"]
}

fn likeliest_text(analysis: Analysis) -> Text {
  match stage(analysis) {
    :no_lockouts => "No lockout has been entered yet."
    :only_mistakes => "{only_mistakes_text}, so nothing points to a device."
    :no_devices => "No device has been entered yet."
    :unexplained(_) => "Nothing explains these lockouts yet."
    :explained(best) => {
      habit = worked_out_text(best.worked_out).map(text => ", with {text}") else ""
      summary: List<Text> = [
        "{analysis.names(best.members)}{habit}.",
        "{strength_text(strength(best))}.",
        score_text(analysis, best),
      ]
      (summary + remarks(analysis, best)).join(" ")
    }
  }
}

fn next_step_text(analysis: Analysis) -> Text {
  match next_step(analysis) {
    :enter_lockouts => "Enter the lockouts."
    :watch_for_lockout => "Watch for another lockout."
    :ask_about_devices => "Ask about the devices."
    :switch_off(suspects) => {
      leave_off = leave_off_text(analysis).map(text => " {text}") else ""
      "Switch off {analysis.names(suspects)}.{leave_off}"
    }
    :ask_about_other_devices => "Ask about other devices."
    :follow_test(trial) => match trial.verdict {
      some(:confirmed(_)) => "The fix is confirmed. {cleanup_text(analysis, trial)}"
      some(:waiting(wait)) => "Check the log again after {time_text(wait.due())}."
      some(:still_locked) => "Unlock the account."
      some(:out_of_time) => "{out_of_time_text}. Watch for another lockout."
      some(:no_usual_gap) => "Watch for another lockout."
      some(:locked_again(_)) | none => panic("only a standing test is followed")
    }
  }
}
