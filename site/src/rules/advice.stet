// What to tell the technician about each test.
import ./analysis { Analysis }
import ./confirmation { Wait }
import ./history { History }
import ./minutes { length_text, time_text }
import ./trials { Trial }

pub const out_of_time_text = "The fix can't be confirmed within the case's 90 days"

pub fn trial_text(analysis: Analysis, trial: Trial) -> Text {
  suspects = analysis.sharing(trial).map(it => it.suspect)
  verb = if suspects.size == 1 { "was" } else { "were" }
  began = "{analysis.names(suspects)} {verb} switched off on {time_text(trial.switch_off.from)}"
  ended = trial.switch_off.until.map(at => ", until {time_text(at)}") else ""
  "{began}{ended}. {outcome_text(analysis.evidence.history, trial)}"
}

fn outcome_text(history: History, trial: Trial) -> Text {
  verdict = trial.verdict else return "Since it's back on, the test confirms nothing."
  match verdict {
    :locked_again(at) =>
      "The account locked again on {time_text(at)}, so something else is trying the old password."
    :still_locked => "The account is still locked, so the wait hasn't begun."
    :no_usual_gap => "It takes two {kind_of_lockout(history)}s to know the usual gap, so no quiet spell can confirm this fix."
    :out_of_time => "The wait would run past the end of the case."
    :waiting(wait) => "{restart_text(history, trial)}It has been quiet for {length_text(wait.quiet)} of the {length_text(wait.needed())} needed."
    :confirmed(wait) => "It has been quiet for {length_text(wait.quiet)}, and the usual gap was {length_text(wait.usual_gap)}."
  }
}

// Once some are marked, the number that count isn't the number listed.
pub fn kind_of_lockout(history: History) -> Str {
  if history.lockouts.any(lockout => lockout.is_mistake) { "unmarked lockout" } else { "lockout" }
}

// Only the caller's mistakes can come during a test that's still standing.
fn restart_text(history: History, trial: Trial) -> Text {
  mistake =
    history.lockouts.last_where(lockout => lockout.at > trial.switch_off.from) else return ""
  "The wait started again after the caller's mistake on {time_text(mistake.at)}. "
}

// The wait is the longest of these.
pub fn reasons(wait: Wait) -> List<(Text, Int)> {
  var lengths: List<(Text, Int)> = [
    ("Twice the usual gap of {length_text(wait.usual_gap)}", wait.twice_usual_gap()),
    ("An hour past the longest gap", wait.past_longest_gap()),
    ("Time to lock twice more, up to a week", wait.replayed),
  ]
  if wait.last_turn() is some((name, length)) {
    lengths.push(("Time for each device's turn, with {name} last", length))
  }

  lengths
}

pub fn untested_text(trial: Trial) -> Text? {
  (:waiting(wait) | :confirmed(wait)) = (try trial.verdict) else return none
  names = wait.untested()
  if names.is_empty() { return none }
  subject = if names.size == 1 { "It has" } else { "They have" }
  "Untested: {names.join(" and ")}. {subject} no turn in the first seven days of quiet, and may still have the old password."
}

// This goes with each suggestion. With two culprits, it's quiet only once both are off.
pub fn leave_off_text(analysis: Analysis) -> Text? {
  off = analysis.switched_off()
  if off.is_empty() { none } else { "Leave {analysis.names(off)} off." }
}

// Switching off half of a pair stops the lockouts, but leaves the other half failing.
pub fn cleanup_text(analysis: Analysis, trial: Trial) -> Text {
  off = analysis.switched_off()
  advice = "Update the password saved for {analysis.names(off)} before switching back on."
  tested = analysis.sharing(trial).map(it => it.suspect)
  theory = analysis.ranking.first_where(it => it.members.any(member => tested.has(member)))
    else return advice
  partners = theory.members.filter(member => not off.has(member))
  if partners.is_empty() { return advice }
  "{advice} {analysis.names(partners)} probably has the old one too."
}
