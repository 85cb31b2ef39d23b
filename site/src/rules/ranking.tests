import ./fixtures {
  between, evening_five, evidence_of, gadget, history_of, hourly_three, late_four, morning_five,
  ranked, weekdays,
}

test "a pair is found although neither half ever locks the account" {
  history = history_of(["04 10:10", "05 10:10"], "05 23:00")
  evidence = evidence_of(history, [late_four, evening_five, hourly_three])
  ranking = ranked(evidence)
  expect ranking.map(theory => theory.members) == [[0, 2], [0], [2], [1]]
  expect is_only_together(ranking, ranking[0]) and strength(ranking[0]) == :strong

  // Only two of the late burst's four are counted before the lock.
  expect (ranking[0].blame(0), ranking[0].blame(2)) == (4, 6)
}

test "a bystander isn't paired with a suspect that explains everything alone" {
  evidence =
    evidence_of(history_of(["04 19:00", "05 19:00"], "05 23:00"), [late_four, evening_five])
  expect ranked(evidence).map(theory => theory.members) == [[1], [0]]
}

test "false alarms count against a suspect" {
  noisy = gadget(5, weekdays("17:00", "21:00"), 5, 60)
  ranking = ranked(evidence_of(history_of(["04 19:00"], "04 23:00"), [noisy, evening_five]))
  expect ranking.map(theory => (theory.members[0], strength(theory))) == [(1, :partial), (0, :weak)]
}

test "two separate culprits are both named" {
  evidence =
    evidence_of(history_of(["04 10:05", "04 19:00"], "04 23:00"), [morning_five, evening_five])
  ranking = ranked(evidence)
  expect ranking[0].members == [0, 1] and not is_only_together(ranking, ranking[0])
}

test "a pair whose halves are only slower alone isn't said to need both" {
  slow = [
    gadget(1, weekdays("09:00", "17:00"), 1, 20),
    gadget(2, weekdays("09:10", "17:00"), 1, 20),
  ]
  ranking = ranked(evidence_of(history_of(["04 09:40", "04 10:50"], "04 10:50"), slow))
  expect ranking[0].members == [0, 1] and not is_only_together(ranking, ranking[0])
}

test "a source isn't named for a lockout that none of its failures went toward" {
  // Its only part is a lockout at 08:45 that never happened, which hides the other's at 09:00.
  var early = gadget(1, weekdays("08:45", "17:00"), 5, none)
  early.schedule.known_off.push(between("04 08:50", "05 00:00"))
  devices = [early, gadget(2, weekdays("09:00", "09:30"), 5, 20)]
  ranking = ranked(evidence_of(history_of(["04 09:20"], "04 12:00"), devices))
  expect ranking.map(theory => theory.members) == [[1], [0]]
}
