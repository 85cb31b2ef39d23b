import ./analysis { analyze }
import ./cases { Case }
import ./catalog { App }
import ./fixtures {
  between, evening_five, evidence_of, feb, five_every_4_h, gadget, history_of, hourly_three, jan,
  late_four, locked_by_drive_or_outlook, marked, morning_five, ranked, weekdays, with_off,
  worked_out_habits,
}
import ./minutes { Span }
import ./ranking { strength }
import ./suspects { Suspect }

// The first locks the account at 09:00 and 11:00 on weekdays, and the second at 19:30.
const two_culprits = Case {
  id: 1,
  history: history_of(["04 09:00", "04 11:00", "04 19:30", "05 09:00"], "05 10:00"),
  devices: [
    gadget(1, weekdays("09:00", "12:00"), 5, 120),
    gadget(2, weekdays("19:30", "23:00"), 5, none),
  ],
}

test "a test that was cut short doesn't clear its suspect" {
  var case = Case { ..two_culprits, history: history_of(["04 09:00", "04 11:00"], "04 12:00") }
  case = with_off(case, [1], jan("04 12:00"), until: jan("04 12:05"))
  expect analyze(case).suggestion() == [0]
}

test "two culprits aren't cleared by being switched off one at a time" {
  var case = with_off(two_culprits, [1], jan("04 12:00"), until: jan("04 20:00"))
  case = with_off(case, [2], jan("04 20:00"), until: jan("05 10:00"))
  expect analyze(case).suggestion() == [0]
}

test "a device that has been off since before the last lockout isn't the one to switch off" {
  var case = Case {
    ..two_culprits,
    history: history_of(["04 09:00", "04 11:00", "04 19:30"], "04 20:00"),
  }

  // If it went off after that, it may be the fix, and recording that is how the wait begins.
  (off_since, expected) = each(("04 14:00", 1), ("04 19:45", 0))
  case.devices[0].schedule.known_off.push(Span { from: jan(off_since), until: no_end })
  expect analyze(case).suggestion() == [Size(expected)]
}

test "a device that has been off since before only a mistake is still the one to switch off" {
  var case = Case {
    ..two_culprits,
    history: history_of(["04 09:00", "04 11:00", "04 19:30"], "04 20:00"),
  }

  case.devices[0].schedule.known_off.push(Span { from: jan("04 14:00"), until: no_end })
  expect analyze(marked(case, [3])).suggestion() == [0]
}

test "once all have failed a test, the likeliest that explains the last unmarked lockout is next" {
  var case = Case {
    id: 1,
    history: history_of(["04 09:00", "04 11:00", "04 19:30", "05 11:00", "05 19:30"], "05 20:00"),
    devices: [
      gadget(1, weekdays("19:20", "23:00"), 5, 60),
      gadget(2, weekdays("19:30", "23:00"), 5, none),
      gadget(3, weekdays("09:00", "12:00"), 5, 120),
    ],
  }

  case = with_off(case, [1, 2, 3], jan("04 19:00"), until: jan("04 20:00"))
  expect analyze(case).suggestion() == [1]
  expect analyze(marked(case, [5])).suggestion() == [2]
  case = with_off(case, [2], jan("05 19:35"))
  expect analyze(case).suggestion() == [0]
}

test "a device counts as left off only if its exceptions leave no break" {
  var case = Case {
    ..two_culprits,
    history: history_of(["04 09:00", "04 11:00", "04 19:30"], "04 20:00"),
  }

  (went_off, off_again, expected) = each(
    ("04 19:29", "04 19:45", 1),
    ("04 19:29", "04 19:40", 1),
    ("04 19:29", "04 19:46", 0),
    ("04 19:30", "04 19:45", 0),
  )
  case.devices[0].schedule.known_off = [
    between(off_again, "04 20:01"),
    between(went_off, "04 19:45"),
  ]
  expect analyze(case).suggestion() == [Size(expected)]
}

test "a source that came back on after the last check of the log isn't taken for left off" {
  var case = with_off(two_culprits, [2], jan("04 20:00"), until: jan("05 12:00"))
  case = with_off(case, [1], jan("04 12:00"), until: jan("04 20:00"))
  case = with_off(case, [1], jan("05 09:30"))
  expect analyze(case).suggestion() == [1]
}

test "of a pair, the half with more of the blame is suggested" {
  history = history_of(["04 10:10", "05 10:10"], "05 23:00")
  evidence = evidence_of(history, [late_four, evening_five, hourly_three])
  expect suggest(evidence, ranked(evidence)) == [2]
}

test "two separate culprits are tested until both are off" {
  history = history_of(["04 10:05", "04 19:00"], "04 23:00")
  devices = [morning_five, evening_five]
  (morning, evening) = (between("04 10:00", "04 11:00"), between("04 18:00", "04 20:00"))
  now = Span { from: jan("04 22:00"), until: no_end }
  (first_tests, second_tests, expected) = each<(List<Span>, List<Span>, List<Size>)>(
    ([morning], [], [1]),
    ([morning], [evening, now], [0]),
    ([morning, now], [evening, now], []),
    ([morning], [morning, now], []),
  )

  // The lineup is the one from before the tests, so it has the pair first.
  untested = evidence_of(history, devices)
  var evidence = copy untested
  for i, spans in [first_tests, second_tests] {
    evidence.suspects[i] = Suspect(devices[i], devices[i].sources[0], spans, history.period())
  }

  expect suggest(evidence, ranked(untested)) == expected
}

test "if no replay fits, the suggestion is whatever was awake, or else nothing" {
  (at, expected) = each<(Str, List<Size>)>(("04 11:30", [1]), ("04 15:00", []))
  evidence = evidence_of(history_of([at], "04 16:00"), [hourly_three, late_four])
  expect suggest(evidence, ranked(evidence)) == expected
}

test "the suggestion names the device's guessed sources, and no known one" {
  var case = locked_by_drive_or_outlook()
  expect analyze(case).suggestion() == [1, 2]
  case.devices[1].sources[1].is_known = true
  expect analyze(case).suggestion() == [1]
  expect analyze(case).ranking.filter(it => it.members == [2]).map(strength) == [:no_match]
  case.devices[1].sources[0].is_known = true
  expect analyze(case).suggestion() == [0]
}

test "the suggestion also names a guessed source for which no habit was worked out" {
  var case = locked_by_drive_or_outlook()
  case.devices[1].sources[0].habit = five_every_4_h

  // The drive's guess needs no working out, so it's first, and is suggested alone.
  expect analyze(case).suggestion() == [1]

  // A short test on Wednesday upsets its rhythm, and no habit mends that.
  case = with_off(case, [2], feb("17 10:00"), until: feb("17 11:30"))
  expect worked_out_habits(case)[1..] == [none, five_every_4_h]
  expect analyze(case).suggestion() == [1, 2]
}

test "the suggestion leaves out a source that's off now, or was off for a test at a lockout" {
  var case = locked_by_drive_or_outlook()
  case.devices[1].sources.push(App.vpn.source(4))
  (from, until, expected) = each<(Str, Str?, List<Size>)>(
    ("18 14:00", none, [2, 3]),
    ("15 13:00", "15 14:00", [2, 3]),
    ("15 14:00", "15 15:00", [1, 2, 3]),
  )
  case = with_off(case, [2], feb(from), until: until.map(feb))
  expect analyze(case).suggestion() == expected
}

test "a source that was off for a test only at a mistake is still suggested with its neighbors" {
  var case = locked_by_drive_or_outlook()
  case.history.add(feb("18 20:00"))
  case = with_off(case, [3], feb("18 19:00"), until: feb("18 21:00"))
  expect analyze(marked(case, [8])).suggestion() == [1, 2]
}
