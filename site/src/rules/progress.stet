// How far a case has got, and what to do next. The page and the ticket note each word these in
// their own way. Both match on every case, so a new one doesn't compile until both have words.
import ./analysis { Analysis }
import ./theories { Theory }
import ./trials { Trial }

// What can be said of the cause. The last two hold the first entry in the lineup.
pub type Stage =
  | no_lockouts
  | only_mistakes
  | no_devices
  | unexplained(first: Theory)
  | explained(likeliest: Theory)

pub fn stage(analysis: Analysis) -> Stage {
  history = analysis.evidence.history
  if history.lockouts.is_empty() { return :no_lockouts }
  if history.lockouts.all(lockout => lockout.is_mistake) { return :only_mistakes }
  first = analysis.ranking.first() else return :no_devices
  if first.explained_count() == 0 { :unexplained(first) } else { :explained(first) }
}

pub type NextStep =
  | enter_lockouts
  | watch_for_lockout
  | ask_about_devices
  | switch_off(suspects: List<Size>)
  | ask_about_other_devices
  // This test is standing, and its verdict says how the wait is going.
  | follow_test(Trial)

pub fn next_step(analysis: Analysis) -> NextStep {
  if analysis.current_trial() is some(trial) { return :follow_test(trial) }
  match stage(analysis) {
    :no_lockouts if analysis.trials.is_empty() => :enter_lockouts
    :no_lockouts => :ask_about_other_devices
    :only_mistakes => :watch_for_lockout
    :no_devices => :ask_about_devices
    :unexplained(_) | :explained(_) => {
      suspects = analysis.suggestion()
      if suspects.is_empty() { :ask_about_other_devices } else { :switch_off(suspects) }
    }
  }
}
