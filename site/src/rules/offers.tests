import ./analysis { analyze }
import ./cases { Case }
import ./fixtures {
  around_the_clock, between, feb, gadget, history_of, jan, locked_off_the_hour, new_case, weekdays,
  with_off,
}

// Neither locks the account as entered. With five tries, the first would on Monday, and the second
// on Monday and Tuesday.
const too_mild = Case {
  id: 1,
  history: history_of(["04 09:05", "04 14:00", "05 09:05"], "05 12:00"),
  devices: [
    gadget(7, weekdays("14:00", "14:03"), 1, none),
    gadget(8, weekdays("09:00", "09:03"), 1, none),
  ],
}

fn offers(case: Case) -> List<Offer> {
  analysis = analyze(case)
  better_habits(analysis.evidence, analysis.ranking[0])
}

test "each source gets the mildest habit that fits best, and the best offer is first" {
  five_on_waking = Habit { tries: 5, interval: none }
  expect offers(too_mild).map(offer => (offer.suspect, offer.habit, offer.theory.explained_count()))
    == [(1, five_on_waking, 2), (0, five_on_waking, 1)]
}

test "taking an offer gives just the replay that it promised" {
  (place, source) = each((0, 8), (1, 7))
  offer = offers(too_mild)[place]
  var case = too_mild
  case.set_habit(source, offer.habit)
  expect analyze(case).ranking[0] == offer.theory
}

test "no habit is offered for a source that was off at its lockouts, even within the tolerance" {
  var case = too_mild
  if each(true, false) {
    case.devices[1].schedule.known_off.push(between("04 09:03", "06 00:00"))
  } else {
    case = with_off(case, [8], jan("04 09:03"))
  }

  expect offers(case).map(offer => offer.suspect) == [0]
}

test "the timing is chosen afresh for each habit, and taking the offer gives the same one" {
  // As entered, the phone is timed from the first lockout or isn't, and fits badly either way.
  var case = locked_off_the_hour(4)
  case.set_habit(1, each(Habit { tries: 1, interval: 15 }, Habit { tries: 5, interval: 600 }))
  offer = offers(case)[0]
  expect (offer.suspect, offer.habit) == (0, Habit { tries: 5, interval: 240 })
  expect (offer.theory.timed, offer.theory.explained_count()) == ([0], 4)
  case.set_habit(1, offer.habit)
  expect analyze(case).ranking[0] == offer.theory
}

test "an offer with a free match gives way to an equal fit without one" {
  // Timed from this lockout, even one try every 20 minutes would explain it.
  var case = new_case(feb("15 06:41"), [feb("15 08:03")])
  case.devices = [gadget(1, around_the_clock, 1, none)]
  expect offers(case).map(offer => (offer.habit, offer.theory.has_free_match()))
    == [(Habit { tries: 5, interval: 240 }, false)]
}

test "an offer with a free match is listed after another source's equal offer" {
  var case = locked_off_the_hour(2)
  for id in [1, 2] { case.set_habit(id, Habit { tries: 1, interval: none }) }
  expect offers(case).map(offer => (offer.suspect, fit(offer.theory)))
    == [(1, 1_000_000), (0, 1_000_000)]
}
