import ./analysis { analyze }
import ./catalog { App }
import ./devices { Habit }
import ./example { example_case }
import ./fixtures {
  between, evening_five, evidence_of, feb, five_every_4_h, gadget, history_of, hourly_three,
  late_four, lineup, locked_all_monday, locked_by_drive_on_the_hour, locked_by_drive_or_outlook,
  locked_on_friday, morning_five, ranked, weekdays,
}
import ./minutes { Span, no_end }
import ./wording { remarks }

test "a pair is found although neither half ever locks the account" {
  history = history_of(["04 10:10", "05 10:10"], "05 23:00")
  evidence = evidence_of(history, [late_four, evening_five, hourly_three])
  ranking = ranked(evidence)
  expect ranking.map(theory => theory.members) == [[0, 2], [0], [2], [1]]
  expect is_only_together(ranking, ranking[0]) and strength(ranking[0]) == :strong

  // Only two of the late burst's four are counted before the lock.
  expect (ranking[0].blame(0), ranking[0].blame(2)) == (4, 6)
}

test "a bystander isn't paired with a suspect that explains everything alone" {
  evidence =
    evidence_of(history_of(["04 19:00", "05 19:00"], "05 23:00"), [late_four, evening_five])
  expect ranked(evidence).map(theory => theory.members) == [[1], [0]]
}

test "false alarms count against a suspect" {
  noisy = gadget(5, weekdays("17:00", "21:00"), 5, 60)
  ranking = ranked(evidence_of(history_of(["04 19:00"], "04 23:00"), [noisy, evening_five]))
  expect ranking.map(theory => (theory.members[0], strength(theory))) == [(1, :partial), (0, :weak)]
}

test "two separate culprits are both named" {
  evidence =
    evidence_of(history_of(["04 10:05", "04 19:00"], "04 23:00"), [morning_five, evening_five])
  ranking = ranked(evidence)
  expect ranking[0].members == [0, 1] and not is_only_together(ranking, ranking[0])
}

test "a pair whose halves are only slower alone isn't said to need both" {
  slow = [
    gadget(1, weekdays("09:00", "17:00"), 1, 20),
    gadget(2, weekdays("09:10", "17:00"), 1, 20),
  ]
  ranking = ranked(evidence_of(history_of(["04 09:40", "04 10:50"], "04 10:50"), slow))
  expect ranking[0].members == [0, 1] and not is_only_together(ranking, ranking[0])
}

test "a source isn't named for a lockout that none of its failures went toward" {
  // Its only part is a lockout at 08:45 that never happened, which hides the other's at 09:00.
  var early = gadget(1, weekdays("08:45", "17:00"), 5, none)
  early.schedule.known_off.push(between("04 08:50", "05 00:00"))
  devices = [early, gadget(2, weekdays("09:00", "09:30"), 5, 20)]
  ranking = ranked(evidence_of(history_of(["04 09:20"], "04 12:00"), devices))
  expect ranking.map(theory => theory.members) == [[1], [0]]
}

test "a pair keeps its entered habits, and is listed though its half now fits better" {
  expect lineup(locked_by_drive_or_outlook(), 3) == [
    ([1], five_every_4_h, 4, 3, :partial),
    ([2], five_every_4_h, 4, 3, :partial),
    ([0, 1], none, 4, 47, :weak),
  ]
}

test "a worked-out habit is a strong fit only with four explained lockouts" {
  expect lineup(locked_by_drive_on_the_hour(4), 1) == [([1], five_every_4_h, 4, 0, :strong)]
  expect lineup(locked_by_drive_on_the_hour(3), 1) == [([1], five_every_4_h, 3, 0, :partial)]
  expect analyze(locked_by_drive_on_the_hour(2)).ranking.all(theory => theory.worked_out is none)
}

test "the first and last explained lockouts of a strong fit are 24 hours apart" {
  (last, expected) = each(("16 13:00", Strength.strong), ("16 12:59", Strength.partial))
  var case = locked_by_drive_on_the_hour(2)
  case.devices[1].schedule.usual = [weekdays("09:00", "17:30")]

  // Nothing explains the one at 22:00, so it doesn't count.
  for at in ["15 17:00", last, "16 22:00"] { case.history.add(feb(at)) }
  case.devices[1].schedule.known_off.push(Span { from: feb("16 16:00"), until: no_end })
  expect lineup(case, 1) == [([1], five_every_4_h, 4, 0, expected)]
}

test "of two worked-out habits that fit equally, the one with a free match ranks second" {
  five_every_2_h = Habit { tries: 5, interval: 120 }
  expect lineup(locked_all_monday(), 2)
    == [([1], five_every_2_h, 4, 0, :partial), ([0], five_every_2_h, 4, 0, :partial)]
  expect analyze(locked_all_monday()).ranking[1].timed == [0]
}

test "a worked-out habit ranks below an entered one that fits equally" {
  expect lineup(locked_on_friday(), 2)
    == [([0], none, 5, 0, :strong), ([1], Habit { tries: 1, interval: 15 }, 5, 0, :partial)]

  // The suggestion doesn't come from a worked-out habit, so it names just one source.
  var case = locked_on_friday()
  expect analyze(case).suggestion() == [0]
  case.devices[0].sources.push(App.outlook.source(3))
  expect analyze(case).suggestion() == [0]
}

test "a worked-out habit ranks below a pair that fits equally" {
  var case = locked_by_drive_on_the_hour(4)
  case.devices += [
    gadget(3, weekdays("09:00", "10:00"), 5, none),
    gadget(4, weekdays("13:00", "14:00"), 5, none),
  ]
  expect lineup(case, 2) == [([2, 3], none, 4, 0, :strong), ([1], five_every_4_h, 4, 0, :strong)]
}

test "with every box unticked, the example's pair is still first" {
  var case = example_case(1, feb("15 00:00"))
  for edit device in case.devices {
    for edit source in device.sources { source.is_known = false }
  }

  expect lineup(case, 3) == [
    ([0, 1], none, 6, 0, :strong),
    ([1], five_every_4_h, 6, 3, :partial),
    ([2], five_every_4_h, 6, 3, :partial),
  ]
  analysis = analyze(case)
  expect remarks(analysis, analysis.ranking[0])
    == ["Neither locks the account alone. Only together do they reach the limit of 5."]
  expect analysis.suggestion() == [1]
}
