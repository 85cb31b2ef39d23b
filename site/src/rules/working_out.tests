import ./analysis { analyze }
import ./cases { Case }
import ./fixtures {
  feb, locked_all_monday, locked_by_the_laptop, locked_on_friday, locked_on_the_hour,
}

const five_every_4_h = Habit { tries: 5, interval: 240 }

fn found(case: Case) -> List<Suspect?> {
  evidence = analyze(case).evidence
  evidence.suspects.map(suspect => work_out(evidence, suspect))
}

fn habits(case: Case) -> List<Habit?> { found(case).map(suspect => suspect?.worked_out) }

test "each guessed source gets the habit that fits, and a known one is left alone" {
  var case = locked_by_the_laptop()
  expect habits(case) == [none, five_every_4_h, five_every_4_h]
  case.devices[1].sources[1].is_known = true
  expect habits(case) == [none, five_every_4_h, none]
}

test "a habit has to explain three lockouts" {
  // The phone would also have locked it four times in the night, and three of seven is enough.
  expect habits(locked_on_the_hour(3)) == [five_every_4_h, five_every_4_h]
  expect habits(locked_on_the_hour(2)) == [none, none]
}

test "a habit has to fit 40%, which four of ten just does" {
  var case = locked_by_the_laptop()
  expect habits(case)[1] == five_every_4_h
  case.history.add(feb("18 20:00"))
  expect habits(case)[1] is none
}

test "a habit has to fit better than the one entered, even if it's milder" {
  var case = locked_on_the_hour(4)
  case.devices[1].sources[0].habit = Habit { tries: 10, interval: 240 }
  expect habits(case)[1] is none
  expect habits(locked_on_friday()) == [none, Habit { tries: 1, interval: 15 }]
}

test "the timing is chosen afresh for each habit" {
  five_every_2_h = Habit { tries: 5, interval: 120 }
  expect found(locked_all_monday()).map(it => (it?.worked_out, it?.timed_from))
    == [(some(five_every_2_h), some(feb("15 09:00"))), (some(five_every_2_h), none)]
}

test "quiet after the last lockout doesn't change the habit" {
  var case = locked_on_the_hour(4)
  case.history.set_checked_until(feb("28 12:00"))
  expect habits(case) == [none, five_every_4_h]
}
