import ./analysis { analyze }
import ./cases { Case }
import ./catalog { App }
import ./devices { Tries }
import ./example { example_case }
import ./fixtures {
  feb, five_every_4_h, gadget, locked_all_monday, locked_by_drive_and_caller,
  locked_by_drive_on_the_hour, locked_by_drive_or_outlook, locked_by_the_caller_first,
  locked_on_friday, marked, wait_of, weekdays, with_off, worked_out_habits,
}
import ./minutes { Span, no_end }
import ./policy { Limit }
import ./ranking { Strength, strength }
import ./wording { remarks, score_text }

fn found(case: Case) -> List<Suspect?> {
  evidence = analyze(case).evidence
  evidence.suspects.map(suspect => work_out(evidence, suspect))
}

test "each guessed source gets the habit that fits, and a known one is left alone" {
  var case = locked_by_drive_or_outlook()
  expect worked_out_habits(case) == [none, five_every_4_h, five_every_4_h]
  case.devices[1].sources[1].is_known = true
  expect worked_out_habits(case) == [none, five_every_4_h, none]
}

test "a habit has to explain three lockouts" {
  // The phone would also have locked it four times in the night, and three of seven is enough.
  expect worked_out_habits(locked_by_drive_on_the_hour(3)) == [five_every_4_h, five_every_4_h]
  expect worked_out_habits(locked_by_drive_on_the_hour(2)) == [none, none]
}

test "a habit has to fit 40%, which four of ten just does" {
  var case = locked_by_drive_or_outlook()
  expect worked_out_habits(case)[1] == five_every_4_h
  case.history.add(feb("18 20:00"))
  expect worked_out_habits(case)[1] is none
}

test "a habit has to fit better than the one entered, even if it's milder" {
  var case = locked_by_drive_on_the_hour(4)
  case.devices[1].sources[0].habit = Habit { tries: 10, interval: 240 }
  expect worked_out_habits(case)[1] is none
  expect worked_out_habits(locked_on_friday()) == [none, Habit { tries: 1, interval: 15 }]
}

test "the fewest tries that fit are kept, whatever the limit" {
  (limit, tries) = each<(Limit, Tries)>((3, 3), (4, 5), (6, 10), (10, 10))
  var case = locked_by_drive_on_the_hour(4)
  case.policy.limit = limit
  case.devices[1].sources[0].habit = Habit { tries: 1, interval: none }
  expect worked_out_habits(case)[1] == Habit { tries, interval: 240 }
}

test "the timing is chosen afresh for each habit" {
  five_every_2_h = Habit { tries: 5, interval: 120 }
  expect found(locked_all_monday()).map(it => (it?.worked_out, it?.timed_from))
    == [(some(five_every_2_h), some(feb("15 09:00"))), (some(five_every_2_h), none)]
}

test "quiet after the last lockout doesn't change the habit" {
  var case = locked_by_drive_on_the_hour(4)
  case.history.set_checked_until(feb("28 12:00"))
  expect worked_out_habits(case) == [none, five_every_4_h]
}

// The first entries in the lineup: who, with what worked-out habit, how many lockouts it explains,
// how many it wrongly predicts, and its strength.
fn lineup(case: Case, count: Size) -> List<(List<Size>, Habit?, Int, Int, Strength)> {
  analyze(case).ranking[..count].map(it => {
    (it.members, it.worked_out, it.explained_count(), it.false_alarm_count(), strength(it))
  })
}

test "a pair keeps its entered habits, and is listed though its half now fits better" {
  expect lineup(locked_by_drive_or_outlook(), 3) == [
    ([1], five_every_4_h, 4, 3, :partial),
    ([2], five_every_4_h, 4, 3, :partial),
    ([0, 1], none, 4, 47, :weak),
  ]
}

test "a worked-out habit is a strong fit only with four explained lockouts" {
  expect lineup(locked_by_drive_on_the_hour(4), 1) == [([1], five_every_4_h, 4, 0, :strong)]
  expect lineup(locked_by_drive_on_the_hour(3), 1) == [([1], five_every_4_h, 3, 0, :partial)]
  expect analyze(locked_by_drive_on_the_hour(2)).ranking.all(theory => theory.worked_out is none)
}

test "a worked-out habit isn't blamed while its device was off" {
  var case = locked_by_drive_on_the_hour(4)
  case.devices[1].schedule.known_off.push(Span { from: feb("16 12:00"), until: feb("16 17:00") })
  expect lineup(case, 1) == [([1], five_every_4_h, 3, 0, :partial)]
  expect not analyze(case).ranking[0].stretches[2].is_explained()
}

test "the first and last explained lockouts of a strong fit are 24 hours apart" {
  (last, expected) = each(("16 13:00", Strength.strong), ("16 12:59", Strength.partial))
  var case = locked_by_drive_on_the_hour(2)
  case.devices[1].schedule.usual = [weekdays("09:00", "17:30")]

  // Nothing explains the one at 22:00, so it doesn't count.
  for at in ["15 17:00", last, "16 22:00"] { case.history.add(feb(at)) }
  case.devices[1].schedule.known_off.push(Span { from: feb("16 16:00"), until: no_end })
  expect lineup(case, 1) == [([1], five_every_4_h, 4, 0, expected)]
}

test "of two worked-out habits that fit equally, the one with a free match ranks second" {
  five_every_2_h = Habit { tries: 5, interval: 120 }
  expect lineup(locked_all_monday(), 2)
    == [([1], five_every_2_h, 4, 0, :partial), ([0], five_every_2_h, 4, 0, :partial)]
  expect analyze(locked_all_monday()).ranking[1].timed == [0]
}

test "a worked-out habit ranks below an entered one that fits equally" {
  expect lineup(locked_on_friday(), 2)
    == [([0], none, 5, 0, :strong), ([1], Habit { tries: 1, interval: 15 }, 5, 0, :partial)]

  // The suggestion doesn't come from a worked-out habit, so it names just one source.
  var case = locked_on_friday()
  expect analyze(case).suggestion() == [0]
  case.devices[0].sources.push(App.outlook.source(3))
  expect analyze(case).suggestion() == [0]
}

test "a worked-out habit ranks below a pair that fits equally" {
  var case = locked_by_drive_on_the_hour(4)
  case.devices += [
    gadget(3, weekdays("09:00", "10:00"), 5, none),
    gadget(4, weekdays("13:00", "14:00"), 5, none),
  ]
  expect lineup(case, 2) == [([2, 3], none, 4, 0, :strong), ([1], five_every_4_h, 4, 0, :strong)]
}

test "with every box unticked, the example's pair is still first" {
  var case = example_case(1, feb("15 00:00"))
  for edit device in case.devices {
    for edit source in device.sources { source.is_known = false }
  }

  expect lineup(case, 3) == [
    ([0, 1], none, 6, 0, :strong),
    ([1], five_every_4_h, 6, 3, :partial),
    ([2], five_every_4_h, 6, 3, :partial),
  ]
  analysis = analyze(case)
  expect remarks(analysis, analysis.ranking[0])
    == ["Neither locks the account alone. Only together do they reach the limit of 5."]
  expect analysis.suggestion() == [1]
}

test "the wait uses the worked-out habit, and its timing" {
  var case = locked_all_monday()
  case.remove_device(2)
  case = with_off(case, [1], feb("15 16:00"))

  // It would have locked the account at 17:00 and 19:00, and the tolerance is 15 minutes.
  wait = wait_of(case)
  expect wait.from + wait.replayed == feb("15 19:15")
}

test "the caller's mistakes are left out of the fit" {
  expect lineup(locked_by_drive_and_caller(6), 1) == [([0], five_every_4_h, 4, 0, :partial)]
  expect lineup(marked(locked_by_drive_and_caller(6), [2, 5]), 1)
    == [([0], five_every_4_h, 4, 0, :strong)]
}

test "a mistake isn't one of the three lockouts that a habit has to explain" {
  few = analyze(marked(locked_by_drive_and_caller(3), [2]))
  expect few.ranking[0].worked_out is none
  expect score_text(few, few.ranking[0]) == "Never locks it alone. Awake for 2 of 2 lockouts."
  expect lineup(marked(locked_by_drive_and_caller(4), [2]), 1)
    == [([0], five_every_4_h, 3, 0, :partial)]

  // The laptop was awake for the third, and the habit would explain it.
  fewer = analyze(marked(locked_by_drive_and_caller(4), [2, 3]))
  expect score_text(fewer, fewer.ranking[0]) == "Never locks it alone. Awake for 2 of 2 lockouts."
}

test "a later mistake doesn't bring the quiet before it into the choice of habit" {
  var case = locked_by_drive_on_the_hour(4)
  case.history.add(feb("28 12:00"))
  expect worked_out_habits(case) == [none, none]
  expect worked_out_habits(marked(case, [5])) == [none, five_every_4_h]
}

test "a source is timed from the first lockout that isn't marked, in the wait too" {
  expect lineup(locked_by_the_caller_first(), 1) == [([0], none, 1, 2, :weak)]
  var case = marked(locked_by_the_caller_first(), [1])
  expect lineup(case, 1) == [([0], none, 3, 0, :strong)]
  expect analyze(case).evidence.suspects[0].timed_from == feb("15 13:37")

  // It would have locked the account at 01:37 and 05:37, and the tolerance is 15 minutes.
  case = with_off(case, [1], feb("15 22:30"))
  wait = wait_of(case)
  expect wait.from + wait.replayed == feb("16 05:52")
}
