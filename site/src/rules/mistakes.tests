// The caller's mistakes are no evidence about the devices. stretches.tests has how the replay
// handles them.
import ./analysis { analyze }
import ./fixtures {
  feb, five_every_4_h, lineup, locked_by_drive_and_caller, locked_by_drive_on_the_hour, marked,
  worked_out_habits,
}
import ./wording { score_text }

test "the caller's mistakes are left out of the fit" {
  expect lineup(locked_by_drive_and_caller(6), 1) == [([0], five_every_4_h, 4, 0, :partial)]
  expect lineup(marked(locked_by_drive_and_caller(6), [2, 5]), 1)
    == [([0], five_every_4_h, 4, 0, :strong)]
}

test "a mistake isn't one of the three lockouts that a habit has to explain" {
  few = analyze(marked(locked_by_drive_and_caller(3), [2]))
  expect few.ranking[0].worked_out is none
  expect score_text(few, few.ranking[0]) == "Never locks it alone. Awake for 2 of 2 lockouts."
  expect lineup(marked(locked_by_drive_and_caller(4), [2]), 1)
    == [([0], five_every_4_h, 3, 0, :partial)]

  // The laptop was awake for the third, and the habit would explain it.
  fewer = analyze(marked(locked_by_drive_and_caller(4), [2, 3]))
  expect score_text(fewer, fewer.ranking[0]) == "Never locks it alone. Awake for 2 of 2 lockouts."
}

test "a later mistake doesn't bring the quiet before it into the choice of habit" {
  var case = locked_by_drive_on_the_hour(4)
  case.history.add(feb("28 12:00"))
  expect worked_out_habits(case) == [none, none]
  expect worked_out_habits(marked(case, [5])) == [none, five_every_4_h]
}
