import ./fixtures { between, dana, gadget, history_of, jan, marked, weekdays, with_off }
import ./minutes { Span }

test "the example's phone and mapped drive explain every lockout" {
  analysis = analyze(dana)
  best = analysis.ranking[0]
  expect analysis.names(best.members) == "Mail on Phone and Mapped drive on Work laptop"
  expect (best.explained_count(), best.false_alarm_count()) == (6, 0)
  expect analysis.suggestion() == [1]
}

test "a mapped drive isn't blamed while its laptop was off" {
  var case = dana
  case.devices[1].schedule.known_off.push(between("05 00:00", "06 00:00"))
  best = analyze(case).ranking[0]
  expect best.stretches.map(stretch => stretch.explanation is not none)
    == [true, true, false, false, true, true, false]
}

// The first locks the account at 09:00 and 11:00 on weekdays, and the second at 19:30.
const two_culprits = Case {
  id: 1,
  history: history_of(["04 09:00", "04 11:00", "04 19:30", "05 09:00"], "05 10:00"),
  devices: [
    gadget(1, weekdays("09:00", "12:00"), 5, 120),
    gadget(2, weekdays("19:30", "23:00"), 5, none),
  ],
}

test "a test that was cut short doesn't clear its suspect" {
  var case = Case { ..two_culprits, history: history_of(["04 09:00", "04 11:00"], "04 12:00") }
  case = with_off(case, [1], jan("04 12:00"), until: jan("04 12:05"))
  expect analyze(case).suggestion() == [0]
}

test "two culprits aren't cleared by being switched off one at a time" {
  var case = with_off(two_culprits, [1], jan("04 12:00"), until: jan("04 20:00"))
  case = with_off(case, [2], jan("04 20:00"), until: jan("05 10:00"))
  expect analyze(case).suggestion() == [0]
}

test "a device that has been off since before the last lockout isn't the one to switch off" {
  var case = Case {
    ..two_culprits,
    history: history_of(["04 09:00", "04 11:00", "04 19:30"], "04 20:00"),
  }

  // If it went off after that, it may be the fix, and recording that is how the wait begins.
  (off_since, expected) = each(("04 14:00", 1), ("04 19:45", 0))
  case.devices[0].schedule.known_off.push(Span { from: jan(off_since), until: no_end })
  expect analyze(case).suggestion() == [Size(expected)]
}

test "a device that has been off since before only a mistake is still the one to switch off" {
  var case = Case {
    ..two_culprits,
    history: history_of(["04 09:00", "04 11:00", "04 19:30"], "04 20:00"),
  }

  case.devices[0].schedule.known_off.push(Span { from: jan("04 14:00"), until: no_end })
  expect analyze(marked(case, [3])).suggestion() == [0]
}

test "once all have failed a test, the likeliest that explains the last unmarked lockout is next" {
  var case = Case {
    id: 1,
    history: history_of(["04 09:00", "04 11:00", "04 19:30", "05 11:00", "05 19:30"], "05 20:00"),
    devices: [
      gadget(1, weekdays("19:20", "23:00"), 5, 60),
      gadget(2, weekdays("19:30", "23:00"), 5, none),
      gadget(3, weekdays("09:00", "12:00"), 5, 120),
    ],
  }

  case = with_off(case, [1, 2, 3], jan("04 19:00"), until: jan("04 20:00"))
  expect analyze(case).suggestion() == [1]
  expect analyze(marked(case, [5])).suggestion() == [2]
  case = with_off(case, [2], jan("05 19:35"))
  expect analyze(case).suggestion() == [0]
}

test "a device counts as left off only if its exceptions leave no break" {
  var case = Case {
    ..two_culprits,
    history: history_of(["04 09:00", "04 11:00", "04 19:30"], "04 20:00"),
  }

  (went_off, off_again, expected) = each(
    ("04 19:29", "04 19:45", 1),
    ("04 19:29", "04 19:40", 1),
    ("04 19:29", "04 19:46", 0),
    ("04 19:30", "04 19:45", 0),
  )
  case.devices[0].schedule.known_off = [
    between(off_again, "04 20:01"),
    between(went_off, "04 19:45"),
  ]
  expect analyze(case).suggestion() == [Size(expected)]
}

test "a source that came back on after the last check of the log isn't taken for left off" {
  var case = with_off(two_culprits, [2], jan("04 20:00"), until: jan("05 12:00"))
  case = with_off(case, [1], jan("04 12:00"), until: jan("04 20:00"))
  case = with_off(case, [1], jan("05 09:30"))
  expect analyze(case).suggestion() == [1]
}
