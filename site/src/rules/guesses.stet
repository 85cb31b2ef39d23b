// Nobody knows just how often an app retries, so this looks for a habit that would fit better.
import ./devices { Habit, Interval, Tries }
import ./ranking { fit }
import ./theories { Evidence, Theory }

const common_tries: List<Tries> = [1, 2, 3, 5, 10]
const common_intervals: List<Interval?> = [none, 240, 120, 60, 45, 30, 20, 15, 10, 5]

pub data Guess { key suspect: Size, habit: Habit, theory: Theory }

// Each suspect's best common habit, if that would beat `likeliest` alone. The best comes first.
pub fn better_habits(evidence: Evidence, likeliest: Theory) -> List<Guess> {
  var guesses = List<Guess>()
  for suspect in 0..evidence.suspects.size {
    if best_habit(evidence, suspect, fit(likeliest)) is some(guess) { guesses.push(guess) }
  }

  guesses.sorted_by(guess => -fit(guess.theory))
}

// The mildest habits are tried first, so they win a tie.
fn best_habit(evidence: Evidence, suspect: Size, fit_to_beat: Int) -> Guess? {
  var supposed = copy evidence, best_fit = fit_to_beat
  var best: Guess? = none
  for tries in common_tries {
    for interval in common_intervals {
      habit = Habit { tries, interval }
      supposed.suspects[suspect] = evidence.suspects[suspect].with_habit(habit)
      theory = supposed.judge([suspect])
      if fit(theory) <= best_fit { continue }
      best_fit = fit(theory)
      best = Guess { suspect, habit, theory }
    }
  }

  best
}
