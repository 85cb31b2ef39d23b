// What "Try other habits" offers: habits that would fit better, if they were entered.
import ./blame_spec
import ./devices { Habit, Source }
import ./habit_search { Standing, common_habits, standing }
import ./ranking { fit }
import ./theories { Evidence, Theory }
import ./theory_spec
import ./timing { with_best_timing }

pub data Offer { key suspect: Size, habit: Habit, theory: Theory }

fn Offer.standing(self) -> Standing { standing(@theory, fit(@theory)) }

// Each suspect's best common habit, if that would beat `likeliest` alone. The best comes first.
pub fn better_habits(evidence: Evidence, likeliest: Theory) -> List<Offer> {
  // An offer blames only its own suspect, and never for a time when that was known to be off, or
  // for the caller's mistake.
  claim every offer in result { is_fair(evidence, offer) }
  claim every offer in result { is_replayed(evidence, offer) }
  claim every offer in result { fit(offer.theory) > fit(likeliest) }

  var offers = List<Offer>()
  for suspect in 0..evidence.suspects.size {
    qualified = common_habits(evidence.policy)
      .filter_map(habit => try_as_entered(evidence, suspect, habit, fit(likeliest)))
    if qualified.min_by(offer => offer.standing()) is some(best) { offers.push(best) }
  }

  offers.sorted_by(offer => offer.standing())
}

// It's none if the habit doesn't qualify.
fn try_as_entered(evidence: Evidence, suspect: Size, habit: Habit, fit_to_beat: Int) -> Offer? {
  claim if result is some(offer) { is_fair(evidence, offer) and is_replayed(evidence, offer) }
  claim if result is some(offer) { fit(offer.theory) > fit_to_beat }

  var supposed = copy evidence
  supposed.suspects[suspect] =
    with_best_timing(evidence, evidence.suspects[suspect].with_habit(habit))
  theory = supposed.judge([suspect])
  if fit(theory) > fit_to_beat { Offer { suspect, habit, theory } } else { none }
}

pub spec fn is_fair(evidence: Evidence, offer: Offer) -> Bool {
  offer.theory.members == [offer.suspect]
    and blame_spec.is_fair(evidence.suspects, offer.theory)
    and blame_spec.explains_no_mistake(evidence.history, offer.theory)
}

// Its score comes from a replay with the habit that it offers, at a timing that's allowed, and with
// all else as it was entered.
pub spec fn is_replayed(evidence: Evidence, offer: Offer) -> Bool {
  any supposed: Evidence {
    differs_only_in(supposed, evidence, offer.suspect)
      and supposed.suspects.get(offer.suspect) is some(changed)
      and changed.source.habit == offer.habit
      and timing.is_allowed(evidence.history, changed)
      and theory_spec.is_replayed(supposed, offer.theory)
  }
}

// They're the same, apart from the habit and timing of the suspect at `position`.
spec fn differs_only_in(supposed: Evidence, evidence: Evidence, position: Size) -> Bool {
  Evidence { ..supposed, suspects: evidence.suspects } == evidence
    and supposed.suspects.size == evidence.suspects.size
    and every i, entered in evidence.suspects {
      other = supposed.suspects[i]
      if i != position {
        other == entered
      } else {
        other.schedule == entered.schedule
          and other.period == entered.period
          and Source { ..other.source, habit: entered.source.habit } == entered.source
      }
    }
}
