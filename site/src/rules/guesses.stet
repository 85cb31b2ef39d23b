// Nobody knows just how often an app retries, so this looks for a habit that would fit better.
import ./blame_spec
import ./devices { Habit, Interval, Source, Tries }
import ./ranking { fit }
import ./theories { Evidence, Theory }
import ./theory_spec
import ./timing { with_best_timing }

pub const common_tries: List<Tries> = [1, 2, 3, 5, 10]
pub const common_intervals: List<Interval?> = [none, 240, 120, 60, 45, 30, 20, 15, 10, 5]

pub data Guess { key suspect: Size, habit: Habit, theory: Theory }

// Each suspect's best common habit, if that would beat `likeliest` alone. The best comes first.
pub fn better_habits(evidence: Evidence, likeliest: Theory) -> List<Guess> {
  // An offer blames only its own suspect, and never for a time when that was known to be off, or
  // for the caller's mistake.
  claim every guess in result { is_fair(evidence, guess) }
  claim every guess in result { is_replayed(evidence, guess) }
  claim every guess in result { fit(guess.theory) > fit(likeliest) }

  var guesses = List<Guess>()
  for suspect in 0..evidence.suspects.size {
    if best_habit(evidence, suspect, fit(likeliest)) is some(guess) { guesses.push(guess) }
  }

  guesses.sorted_by(guess => standing(guess.theory))
}

// The lowest is best. As in the lineup, a free match ranks below an equal fit without one.
fn standing(theory: Theory) -> (Int, Bool) { (-fit(theory), theory.has_free_match()) }

// The mildest habits are tried first, so they win a tie.
fn best_habit(evidence: Evidence, suspect: Size, fit_to_beat: Int) -> Guess? {
  claim if result is some(guess) { is_fair(evidence, guess) and is_replayed(evidence, guess) }
  claim if result is some(guess) { fit(guess.theory) > fit_to_beat }

  var supposed = copy evidence
  var best: Guess? = none
  for tries in common_tries {
    invariant differs_only_in(supposed, evidence, suspect)

    for interval in common_intervals {
      habit = Habit { tries, interval }
      supposed.suspects[suspect] =
        with_best_timing(evidence, evidence.suspects[suspect].with_habit(habit))
      theory = supposed.judge([suspect])
      if fit(theory) <= fit_to_beat { continue }
      if best is some(earlier) and standing(earlier.theory) <= standing(theory) { continue }
      best = Guess { suspect, habit, theory }
    }
  }

  best
}

pub spec fn is_fair(evidence: Evidence, guess: Guess) -> Bool {
  guess.theory.members == [guess.suspect]
    and blame_spec.is_fair(evidence.suspects, guess.theory)
    and blame_spec.explains_no_mistake(evidence.history, guess.theory)
}

// Its score comes from a replay with the habit that it offers, at a timing that's allowed, and with
// all else as it was entered.
pub spec fn is_replayed(evidence: Evidence, guess: Guess) -> Bool {
  any supposed: Evidence {
    differs_only_in(supposed, evidence, guess.suspect)
      and supposed.suspects.get(guess.suspect) is some(changed)
      and changed.source.habit == guess.habit
      and timing.is_allowed(evidence.history, changed)
      and theory_spec.is_replayed(supposed, guess.theory)
  }
}

// They're the same, apart from the habit and timing of the suspect at `position`.
spec fn differs_only_in(supposed: Evidence, evidence: Evidence, position: Size) -> Bool {
  Evidence { ..supposed, suspects: evidence.suspects } == evidence
    and supposed.suspects.size == evidence.suspects.size
    and every i, entered in evidence.suspects {
      other = supposed.suspects[i]
      if i != position {
        other == entered
      } else {
        other.schedule == entered.schedule
          and other.period == entered.period
          and Source { ..other.source, habit: entered.source.habit } == entered.source
      }
    }
}
