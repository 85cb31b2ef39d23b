import ./analysis { analyze }
import ./cases { Case }
import ./devices { Tries }
import ./fixtures {
  feb, five_every_4_h, lineup, locked_all_monday, locked_by_drive_on_the_hour,
  locked_by_drive_or_outlook, locked_on_friday, worked_out_habits,
}
import ./minutes { Span }
import ./policy { Limit }

fn found(case: Case) -> List<Suspect?> {
  evidence = analyze(case).evidence
  evidence.suspects.map(suspect => work_out(evidence, suspect))
}

test "each guessed source gets the habit that fits, and a known one is left alone" {
  var case = locked_by_drive_or_outlook()
  expect worked_out_habits(case) == [none, five_every_4_h, five_every_4_h]
  case.devices[1].sources[1].is_known = true
  expect worked_out_habits(case) == [none, five_every_4_h, none]
}

test "a habit has to explain three lockouts" {
  // The phone would also have locked it four times in the night, and three of seven is enough.
  expect worked_out_habits(locked_by_drive_on_the_hour(3)) == [five_every_4_h, five_every_4_h]
  expect worked_out_habits(locked_by_drive_on_the_hour(2)) == [none, none]
}

test "a habit has to fit 40%, which four of ten just does" {
  var case = locked_by_drive_or_outlook()
  expect worked_out_habits(case)[1] == five_every_4_h
  case.history.add(feb("18 20:00"))
  expect worked_out_habits(case)[1] is none
}

test "a habit has to fit better than the one entered, even if it's milder" {
  var case = locked_by_drive_on_the_hour(4)
  case.devices[1].sources[0].habit = Habit { tries: 10, interval: 240 }
  expect worked_out_habits(case)[1] is none
  expect worked_out_habits(locked_on_friday()) == [none, Habit { tries: 1, interval: 15 }]
}

test "the fewest tries that fit are kept, whatever the limit" {
  (limit, tries) = each<(Limit, Tries)>((3, 3), (4, 5), (6, 10), (10, 10))
  var case = locked_by_drive_on_the_hour(4)
  case.policy.limit = limit
  case.devices[1].sources[0].habit = Habit { tries: 1, interval: none }
  expect worked_out_habits(case)[1] == Habit { tries, interval: 240 }
}

test "the timing is chosen afresh for each habit" {
  five_every_2_h = Habit { tries: 5, interval: 120 }
  expect found(locked_all_monday()).map(it => (it?.worked_out, it?.timed_from))
    == [(some(five_every_2_h), some(feb("15 09:00"))), (some(five_every_2_h), none)]
}

test "quiet after the last lockout doesn't change the habit" {
  var case = locked_by_drive_on_the_hour(4)
  case.history.set_checked_until(feb("28 12:00"))
  expect worked_out_habits(case) == [none, five_every_4_h]
}

test "a worked-out habit isn't blamed while its device was off" {
  var case = locked_by_drive_on_the_hour(4)
  case.devices[1].schedule.known_off.push(Span { from: feb("16 12:00"), until: feb("16 17:00") })
  expect lineup(case, 1) == [([1], five_every_4_h, 3, 0, :partial)]
  expect not analyze(case).ranking[0].stretches[2].is_explained()
}
