import ./devices { Hours }
import ./example { example_case }
import ./fixtures {
  around_the_clock, between, gadget, history_of, jan, marked, wait_of, weekdays, with_off,
}
import ./minutes { Span, hour, week }
import ./policy { Policy }

const dana = example_case(1, jan("04 00:00"))
const mapped_drive = 2

test "the example's phone and mapped drive explain every lockout" {
  analysis = analyze(dana)
  best = analysis.ranking[0]
  expect analysis.names(best.members) == "Mail on Phone and Mapped drive on Work laptop"
  expect (best.explained_count(), best.false_alarm_count()) == (6, 0)
  expect analysis.suggestion() == [1]
}

test "a mapped drive isn't blamed while its laptop was off" {
  var case = dana
  case.devices[1].schedule.known_off.push(between("05 00:00", "06 00:00"))
  best = analyze(case).ranking[0]
  expect best.stretches.map(stretch => stretch.explanation is not none)
    == [true, true, false, false, true, true, false]
}

test "a weekend doesn't confirm the fix of something that's only on at work" {
  var case = with_off(dana, [mapped_drive], jan("08 17:00"))
  case.history.set_checked_until(jan("11 20:29"))
  wait = wait_of(case)
  expect wait.from + wait.replayed == jan("11 17:05")

  // The home laptop's turn comes later still.
  case.history.set_checked_until(jan("11 20:30"))
  expect analyze(case).trials[0].verdict is some(:confirmed(_))
}

test "once it's back on, neither quiet nor a lockout is put down to the test" {
  var case = with_off(dana, [mapped_drive], jan("07 17:30"), until: jan("07 18:00"))
  case.history.set_checked_until(jan("20 00:00"))
  expect analyze(case).trials[0].verdict is none
  case.history.add(jan("08 12:50"))
  expect analyze(case).trials[0].verdict is none
}

test "removing a device removes its tests" {
  var case = with_off(dana, [mapped_drive], jan("07 17:30"))
  case.remove_device(2)
  expect case.switch_offs.is_empty()
}

test "the wait keeps the replay's rhythm for a device that never sleeps" {
  var case = Case {
    id: 1,
    history: history_of(["04 14:00", "04 21:00", "05 04:00"], "05 05:00"),
    devices: [
      gadget(2, weekdays("06:00", "07:00"), 5, none),
      gadget(1, around_the_clock, 5, 7 * hour),
    ],
  }

  case = with_off(case, [1], jan("05 05:00"))
  expect analyze(case).ranking[0].explained_count() == 3

  // It would have locked the account at 11:00 and 18:00, and the tolerance is 15 minutes.
  wait = wait_of(case)
  expect wait.from + wait.replayed == jan("05 18:15")
}

// This locks the account at 09:00 on each of `days`, and is switched off on Tuesday the 12th at
// noon.
fn wait_on_days(days: List<Int>, policy: Policy) -> Int {
  var history = history_of(["05 09:00", "12 09:00"], "12 12:00")
  history.set_unlock(jan("12 09:00"), jan("12 09:10"))
  case = Case {
    id: 1,
    history,
    policy,
    devices: [gadget(1, Hours { days, from: 9 * hour, until: 10 * hour }, 5, none)],
  }

  wait_of(with_off(case, [1], jan("12 12:00"))).replayed
}

test "the wait allows for two more lockouts, even where a lock has to be ended by hand" {
  expect wait_on_days([1, 2, 3], Policy { lock_minutes: each(0, 30) }) == 45 * hour + 15
}

test "a source that wouldn't lock twice in a week is given the whole week" {
  expect wait_on_days([1], Policy {}) == week
}

test "a lockout during a test still counts once the source is back on" {
  var case = with_off(dana, [mapped_drive], jan("07 17:30"), until: jan("07 18:00"))
  case.history.add(jan("07 17:59"))
  expect analyze(case).trials[0].verdict == some(:locked_again(jan("07 17:59")))
}

test "the wait starts again when another source comes back on" {
  var case = Case {
    id: 1,
    history: history_of(["04 09:00", "04 10:00", "04 11:00", "04 12:00", "04 14:00"], "04 19:01"),
    devices: [
      gadget(1, weekdays("09:00", "23:00"), 5, 120),
      gadget(2, weekdays("10:00", "23:00"), 5, 120),
    ],
  }

  case = with_off(case, [1], jan("04 12:30"), until: jan("04 19:00"))
  wait = wait_of(with_off(case, [2], jan("04 14:30")), position: 1)
  expect (wait.from, wait.quiet) == (jan("04 19:00"), 1)
}

test "a wait isn't put back when the quiet clears the suspect's partner" {
  var case = Case {
    id: 1,
    history: history_of(["04 09:00", "04 10:00", "04 11:00", "04 12:00"], "04 12:30"),
    devices: [
      gadget(1, weekdays("09:00", "11:30"), 5, 60),
      gadget(2, weekdays("12:00", "23:00"), 5, 60),
    ],
  }

  case = with_off(case, [1], jan("04 12:30"))

  // The suspect is asleep until the morning, when it would lock the account at 09:00 and 10:00.
  case.history.set_checked_until(jan(each("04 12:30", "04 14:30", "05 10:14")))
  wait = wait_of(case)
  expect (wait.from + wait.replayed, wait.due()) == (jan("05 10:15"), jan("05 23:00"))
}

test "a weekend doesn't clear an office laptop that fits as well as what was switched off" {
  var history = history_of(["08 10:00", "08 12:00", "08 14:00", "08 16:00"], "08 21:00")
  history.set_changed_at(jan("08 09:00"))
  case = Case {
    id: 1,
    history,
    devices: [gadget(1, around_the_clock, 5, 120), gadget(2, weekdays("10:00", "17:00"), 5, 120)],
  }

  wait = wait_of(with_off(case, [1], jan("08 17:00")))
  expect (wait.from + wait.replayed, wait.due()) == (jan("11 12:15"), jan("11 17:00"))
}

// The first locks the account at 09:00 and 11:00 on weekdays, and the second at 19:30.
const two_culprits = Case {
  id: 1,
  history: history_of(["04 09:00", "04 11:00", "04 19:30", "05 09:00"], "05 10:00"),
  devices: [
    gadget(1, weekdays("09:00", "12:00"), 5, 120),
    gadget(2, weekdays("19:30", "23:00"), 5, none),
  ],
}

test "a test that was cut short doesn't clear its suspect" {
  var case = Case { ..two_culprits, history: history_of(["04 09:00", "04 11:00"], "04 12:00") }
  case = with_off(case, [1], jan("04 12:00"), until: jan("04 12:05"))
  expect analyze(case).suggestion() == [0]
}

test "two culprits aren't cleared by being switched off one at a time" {
  var case = with_off(two_culprits, [1], jan("04 12:00"), until: jan("04 20:00"))
  case = with_off(case, [2], jan("04 20:00"), until: jan("05 10:00"))
  expect analyze(case).suggestion() == [0]
}

test "a device that has been off since before the last lockout isn't the one to switch off" {
  var case = Case {
    ..two_culprits,
    history: history_of(["04 09:00", "04 11:00", "04 19:30"], "04 20:00"),
  }

  // If it went off after that, it may be the fix, and recording that is how the wait begins.
  (off_since, expected) = each(("04 14:00", 1), ("04 19:45", 0))
  case.devices[0].schedule.known_off.push(Span { from: jan(off_since), until: no_end })
  expect analyze(case).suggestion() == [Size(expected)]
}

test "a device that has been off since before only a mistake is still the one to switch off" {
  var case = Case {
    ..two_culprits,
    history: history_of(["04 09:00", "04 11:00", "04 19:30"], "04 20:00"),
  }

  case.devices[0].schedule.known_off.push(Span { from: jan("04 14:00"), until: no_end })
  expect analyze(marked(case, [3])).suggestion() == [0]
}

test "once all have failed a test, the likeliest that explains the last unmarked lockout is next" {
  var case = Case {
    id: 1,
    history: history_of(["04 09:00", "04 11:00", "04 19:30", "05 11:00", "05 19:30"], "05 20:00"),
    devices: [
      gadget(1, weekdays("19:20", "23:00"), 5, 60),
      gadget(2, weekdays("19:30", "23:00"), 5, none),
      gadget(3, weekdays("09:00", "12:00"), 5, 120),
    ],
  }

  case = with_off(case, [1, 2, 3], jan("04 19:00"), until: jan("04 20:00"))
  expect analyze(case).suggestion() == [1]
  expect analyze(marked(case, [5])).suggestion() == [2]
  case = with_off(case, [2], jan("05 19:35"))
  expect analyze(case).suggestion() == [0]
}

test "a device counts as left off only if its exceptions leave no break" {
  var case = Case {
    ..two_culprits,
    history: history_of(["04 09:00", "04 11:00", "04 19:30"], "04 20:00"),
  }

  (went_off, off_again, expected) = each(
    ("04 19:29", "04 19:45", 1),
    ("04 19:29", "04 19:40", 1),
    ("04 19:29", "04 19:46", 0),
    ("04 19:30", "04 19:45", 0),
  )
  case.devices[0].schedule.known_off = [
    between(off_again, "04 20:01"),
    between(went_off, "04 19:45"),
  ]
  expect analyze(case).suggestion() == [Size(expected)]
}

test "a source that came back on after the last check of the log isn't taken for left off" {
  var case = with_off(two_culprits, [2], jan("04 20:00"), until: jan("05 12:00"))
  case = with_off(case, [1], jan("04 12:00"), until: jan("04 20:00"))
  case = with_off(case, [1], jan("05 09:30"))
  expect analyze(case).suggestion() == [1]
}
