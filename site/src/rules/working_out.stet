// Callers know when their devices are on, but never how often an app retries. Where a habit is only
// a guess, this works it out from the lockouts.
import ./blame_spec
import ./devices { Habit }
import ./habit_search { Standing, common_habits, standing }
import ./ranking { fit_at_last_lockout, partial_fit }
import ./suspects { Suspect }
import ./theories { Evidence, Theory }
import ./theory_spec
import ./timing { judge_alone, with_best_timing }

// Any fewer could be matched by luck, with so many habits to pick from.
const fewest_explained = 3

pub fn work_out_habits(entered: Evidence) -> Evidence {
  proved require every suspect in entered.suspects { timing.is_allowed(entered.history, suspect) }
  claim differs_only_in_guesses(result, entered)
  claim every suspect in result.suspects { timing.is_allowed(entered.history, suspect) }

  Evidence { ..entered, suspects: entered.suspects.map(it => work_out(entered, it) else it) }
}

// Only the habits that were worked out, and their timings, are different.
pub spec fn differs_only_in_guesses(worked_out_evidence: Evidence, entered: Evidence) -> Bool {
  Evidence { ..worked_out_evidence, suspects: entered.suspects } == entered
    and worked_out_evidence.suspects.size == entered.suspects.size
    and every i, suspect in entered.suspects {
      worked_out_evidence.suspects[i].is_same_source_as(suspect)
    }
}

// Gives the suspect with the best habit that qualifies, if one does. As with its timing, quiet
// after the last lockout has no say, or checking the log could move the end of a wait.
pub fn work_out(evidence: Evidence, entered: Suspect) -> Suspect? {
  claim if entered.source.is_known { result is none }
  claim if result is some(found) { is_worked_out_from(evidence, entered, found) }

  if entered.source.is_known { return none }
  entered_fit = fit_at_last_lockout(judge_alone(evidence, entered))
  qualified = common_habits(evidence.policy)
    .filter_map(habit => try_as_worked_out(evidence, entered, habit, entered_fit))
  prove every found in qualified { is_worked_out_from(evidence, entered, found.suspect) }
  qualified.min_by(candidate => candidate.standing)?.suspect
}

pub spec fn is_worked_out_from(evidence: Evidence, entered: Suspect, found: Suspect) -> Bool {
  opaque

  found.is_same_source_as(entered)
    and found.worked_out is not none
    and timing.is_allowed(evidence.history, found)
}

data Candidate { suspect: Suspect, standing: Standing }

// It's none if the habit doesn't qualify.
fn try_as_worked_out(
  evidence: Evidence,
  entered: Suspect,
  habit: Habit,
  fit_to_beat: Int,
) -> Candidate? {
  proved require not entered.source.is_known
  claim if result is some(found) { is_worked_out_from(evidence, entered, found.suspect) }

  suspect = with_best_timing(evidence, entered.with_worked_out(habit))
  theory = judge_alone(evidence, suspect)
  if theory.explained_count() < fewest_explained { return none }
  fit = fit_at_last_lockout(theory)
  if fit < partial_fit or fit <= fit_to_beat { return none }
  Candidate { suspect, standing: standing(theory, fit) }
}

// A source's own entry is replayed again if a habit was worked out for it. A pair never is.
pub fn with_worked_out_habit(
  entered: Evidence,
  worked_out_evidence: Evidence,
  theory: Theory,
) -> Theory {
  proved require differs_only_in_guesses(worked_out_evidence, entered)
  claim result.members == theory.members
  claim result == theory
    or (result.worked_out is not none
      and names_its_habit(worked_out_evidence, result)
      and theory_spec.is_replayed(worked_out_evidence, result)
      and blame_spec.is_fair(entered.suspects, result)
      and blame_spec.explains_no_mistake(entered.history, result))

  [only] = theory.members else return theory
  if worked_out_evidence.suspects[only].worked_out is none {
    theory
  } else {
    worked_out_evidence.judge([only])
  }
}

pub spec fn names_its_habit(worked_out_evidence: Evidence, theory: Theory) -> Bool {
  habit = theory.worked_out else return true
  theory.members.size == 1
    and worked_out_evidence.suspects.get(theory.members[0]) is some(suspect)
    and suspect.worked_out == habit
    and not suspect.source.is_known
}
