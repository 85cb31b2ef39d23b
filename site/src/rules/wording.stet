// The sentences in which the page reports its findings.
import ./analysis { Analysis }
import ./devices { Habit }
import ./minutes { length_text }
import ./ranking { Strength, awake_count, fit_equally, is_only_together }
import ./theories { Theory }

pub table strength_text(strength: Strength) -> Str {
  :strong   => "Strong fit"
  :partial  => "Partial fit"
  :weak     => "Weak fit"
  :no_match => "No match"
}

pub fn habit_text(habit: Habit) -> Text {
  tries = habit.tries.with_noun("try", "tries")
  interval = habit.interval else return "{tries} on waking"
  "{tries} every {length_text(interval)}"
}

pub fn score_text(analysis: Analysis, theory: Theory) -> Text {
  lockouts = theory.lockout_count().with_noun("lockout", "lockouts")
  if theory.never_locks() {
    return "Never locks it alone. Awake for {awake_count(analysis.evidence, theory.members)} of {lockouts}."
  }

  explains = "Explains {theory.explained_count()} of {lockouts}"
  if theory.false_alarm_count() == 0 { return "{explains}, and predicts no others." }
  "{explains}, and predicts {theory.false_alarm_count()} that didn't happen."
}

// What else the technician should know about the likeliest theory.
pub fn remarks(analysis: Analysis, best: Theory) -> List<Text> {
  var sentences = List<Text>()
  if is_only_together(analysis.ranking, best) {
    sentences.push(
      "Neither locks the account alone. Only together do they reach the limit of {analysis.evidence.policy.limit}."
    )
  } else if best.members.size == 2 {
    sentences.push("The two fit better together than either does alone.")
  }

  if analysis.ranking.get(1) is some(next) and fit_equally(best, next) {
    sentences.push(
      "The times fit {analysis.names(next.members)} just as well, so only a test can tell."
    )
  }

  sentences
}
