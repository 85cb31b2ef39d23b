import ./fixtures { between, dana }

test "the example's phone and mapped drive explain every lockout" {
  analysis = analyze(dana)
  best = analysis.ranking[0]
  expect analysis.names(best.members) == "Mail on Phone and Mapped drive on Work laptop"
  expect (best.explained_count(), best.false_alarm_count()) == (6, 0)
  expect analysis.suggestion() == [1]
}

test "a mapped drive isn't blamed while its laptop was off" {
  var case = dana
  case.devices[1].schedule.known_off.push(between("05 00:00", "06 00:00"))
  best = analyze(case).ranking[0]
  expect best.stretches.map(stretch => stretch.is_explained())
    == [true, true, false, false, true, true, false]
}
