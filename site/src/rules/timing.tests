import ./analysis { analyze }
import ./cases { Case }
import ./devices { Habit, Schedule }
import ./fixtures {
  around_the_clock, feb, gadget, lineup, locked_by_the_caller_first, locked_off_the_hour, marked,
  new_case, wait_of, weekdays, with_off,
}
import ./minutes { Minute, Span, day, no_end }
import ./ranking { strength }

fn phone_timing(case: Case) -> Minute? { analyze(case).evidence.suspects[0].timed_from }

test "the other timing runs both ways from the first lockout, until the source is off" {
  var case = locked_off_the_hour(4)
  case.history.set_changed_at(feb("15 05:00"))
  case.devices[0].schedule.known_off.push(Span { from: feb("15 12:00"), until: feb("15 14:00") })
  times: [Str] = ["15 05:37", "15 09:37", "15 14:00", "15 18:00", "15 22:00"]
  expect analyze(case).evidence.suspects[0].bursts == times.map(feb)
}

test "it isn't tried for a source that has been off by the first lockout, for any reason" {
  first = feb("15 09:37")
  var case = locked_off_the_hour(4)
  off_at = each(first - 20 * day, first - 3 * day, first - 20, first, first + 1)
  if off_at > case.history.changed_at and each(true, false) {
    case = with_off(case, [1], off_at, until: off_at + 1)
  } else {
    case.devices[0].schedule.known_off.push(Span { from: off_at, until: off_at + 1 })
  }

  phone = analyze(case).evidence.suspects[0]
  expect phone.has_assumed_rhythm_at(first) == (off_at > first)
  expect phone.timed_from is none or off_at > first
}

test "it's tried only where the waking is assumed" {
  var case = locked_off_the_hour(4)
  assumed = feb("08 00:00")
  (woke, expected) = each<(Minute, Minute?)>((assumed - 1, some(feb("15 09:37"))), (assumed, none))
  case.devices[0].schedule = Schedule { also_on: [Span { from: woke, until: no_end }] }
  expect phone_timing(case) == expected
}

test "a source that only tries on waking still makes no tries on a device that never sleeps" {
  var case = locked_off_the_hour(4)
  case.set_habit(1, Habit { tries: 5, interval: none })
  expect analyze(case).evidence.suspects[0].bursts.is_empty()
}

test "midnight's timing is kept if it fits as well, even though the other is closer" {
  var case = new_case(feb("15 07:00"), [feb("15 08:10"), feb("15 12:10")])
  case.set_habit(1, Habit { tries: 5, interval: 240 })
  expect phone_timing(case) is none
  case.tolerance = 9
  expect phone_timing(case) == feb("15 08:10")
}

test "quiet after the last lockout doesn't change the timing" {
  // Each timing explains one of these, and only midnight's would have locked it again by 16:10.
  var case = new_case(feb("15 08:15"), [feb("15 08:20"), feb("15 12:00")])
  case.set_habit(1, Habit { tries: 5, interval: 240 })
  case.history.set_checked_until(feb(each("15 12:00", "15 16:10")))
  expect phone_timing(case) is none
}

test "with a free match, it takes three explained lockouts to make a strong fit" {
  (count, expected) = each((Size(2), "partial"), (Size(3), "strong"))
  ranking = analyze(locked_off_the_hour(count)).ranking
  expect ranking.filter(it => it.members == [0]).map(it => strength(it).name) == [expected]
}

test "a pair uses the timing that its half has kept, and counts the free match too" {
  var case = new_case(feb("15 09:15"), [feb("15 09:37"), feb("15 11:00")])
  case.devices = [
    gadget(1, around_the_clock, 5, 240),
    gadget(2, weekdays("11:00", "12:00"), 5, none),
  ]
  best = analyze(case).ranking[0]
  expect (best.members, best.timed, best.explained_count()) == ([0, 1], [0], 2)
  expect strength(best) == :partial
}

test "a source with a free match still ranks above a pair that fits as well" {
  var case = locked_off_the_hour(2)
  case.devices[1] = gadget(2, weekdays("09:37", "10:00"), 5, none)
  case.devices.push(gadget(3, weekdays("13:37", "14:00"), 5, none))
  expect analyze(case).ranking[..2].map(theory => theory.members) == [[0], [1, 2]]
}

// This is what the guess costs.
test "a real pair is missed if one half fits better alone with the other timing" {
  // The first locks the account at noon and the second at 09:37, but the first gets the blame for
  // both of the second's.
  var case = new_case(feb("15 09:15"), [feb("15 09:37"), feb("15 12:00"), feb("15 13:37")])
  case.devices = [
    gadget(1, around_the_clock, 5, 240),
    gadget(2, weekdays("09:37", "14:00"), 5, 240),
  ]
  expect case.evidence(case.history.period()).judge([0, 1]).explained_count() == 3
  expect analyze(case).ranking.map(it => (it.members, it.explained_count())) == [([1], 2), ([0], 2)]
}

test "a source is timed from the first lockout that isn't marked, in the wait too" {
  expect lineup(locked_by_the_caller_first(), 1) == [([0], none, 1, 2, :weak)]
  var case = marked(locked_by_the_caller_first(), [1])
  expect lineup(case, 1) == [([0], none, 3, 0, :strong)]
  expect analyze(case).evidence.suspects[0].timed_from == feb("15 13:37")

  // It would have locked the account at 01:37 and 05:37, and the tolerance is 15 minutes.
  case = with_off(case, [1], feb("15 22:30"))
  wait = wait_of(case)
  expect wait.from + wait.replayed == feb("16 05:52")
}
