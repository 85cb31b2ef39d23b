// Nobody knows just how often an app retries, so two searches try the common habits on a source.
// Each chooses the timing afresh for each habit, and keeps the best standing. They differ in this:
//
//                       working_out.stet                 offers.stet
//   It runs             unasked, for guessed sources     on request, for every source
//   The habit is        kept beside the one entered      put in place of the one entered
//   The fit is taken    at the last lockout              at the last check of the log
//   It has to beat      the source's own entered habit   the likeliest entry in the lineup
//   It also needs       three lockouts, and 40%          nothing more
import ./devices { Habit, Interval, Tries }
import ./policy { Policy }
import ./theories { Theory }

const common_tries: List<Tries> = [1, 2, 3, 5, 10]
const common_intervals: List<Interval?> = [none, 240, 120, 60, 45, 30, 20, 15, 10, 5]

// Fewer tries come first, and then longer intervals, so the mildest habit wins a tie.
pub fn common_habits(policy: Policy) -> List<Habit> {
  var habits = List<Habit>()
  for tries in common_tries {
    for interval in common_intervals { habits.push(Habit { tries, interval }) }

    // These tries already lock the account at one go, so more would give just the same lockouts.
    if tries >= policy.limit { break }
  }

  habits
}

// The lowest is best. As in the lineup, a free match ranks below an equal fit without one.
pub type Standing = (Int, Bool)

pub fn standing(theory: Theory, fit: Int) -> Standing { (-fit, theory.has_free_match()) }
