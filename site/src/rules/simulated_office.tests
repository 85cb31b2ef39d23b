// The proofs tie the code to its specs. This checks both against an office that's played out a
// minute at a time, with countdowns, and shares nothing with them.
import ./analysis { analyze }
import ./cases { Case, SignIns }
import ./confirmation { Wait }
import ./devices { Device, Habit, Hours, Interval, Tries }
import ./fixtures { gadget, jan, wait_in, wait_of, with_off }
import ./history { History }
import ./minutes { Span, every_day }
import ./policy { Policy }
import ./ranking { fit_at_last_lockout }
import ./theories { replay_period }
import ./working_out { work_out }

// Times are in steps of five minutes or whole hours, so that they often tie.
type Hour = Int where 0 <= it < 24
type Few = Int where 1 <= it <= 6
type Steps = Int where 1 <= it <= 20

// It's on for the same hours each day, apart from a spell on Tuesday.
data Gadget { wakes: Hour, asleep_for: Hour, off_at: Hour, off_for: Few, tries: Few, pause: Steps? }
data Office { limit: Few, reset: Steps, lock: Steps, signs_in: Hour }

const changed_at = jan("04 08:00")
const week_before = jan("04 00:00") - 7 * 1440
const tuesday = jan("05 00:00")
const checked_until = jan("06 12:00")

fn Gadget.off_spell(self) -> Span {
  Span { from: tuesday + @off_at * 60, until: tuesday + (@off_at + @off_for) * 60 }
}

fn Gadget.as_entered(self, id: Int) -> Device {
  hours = Hours { days: every_day, from: @wakes * 60, until: (@wakes + 24 - @asleep_for) % 24 * 60 }
  var device = gadget(id, hours, @tries, if @pause is some(steps) { steps * 5 } else { none })
  device.schedule.known_off.push(@off_spell())
  device
}

fn Gadget.burst_times(self, booted_at: Int, until: Int) -> Set<Int> {
  off = @off_spell()
  var times = Set<Int>(), countdown = 0
  for now in booted_at..=until {
    if (now / 60 - @wakes) % 24 >= 24 - @asleep_for or off.from <= now < off.until {
      countdown = 0
      continue
    }

    if countdown == 0 {
      times.add(now)
      countdown = (@pause else 1_000_000) * 5
    }

    countdown -= 1
  }

  times
}

fn Office.play(
  self,
  culprits: [Gadget],
  until: Int = checked_until,
  booted_at: Int = week_before,
  mistakes: [Int] = [],
) -> History {
  bursts = culprits.map(culprit => culprit.burst_times(booted_at, until))
  var history = History(changed_at), count = 0, reset_timer = 0, lock_timer = 0
  for now in changed_at..=until {
    reset_timer -= 1
    lock_timer -= 1
    if lock_timer > 0 { continue }
    if reset_timer == 0 or now % 1440 == @signs_in * 60 { count = 0 }
    for i, culprit in culprits {
      if not bursts[i].has(now) { continue }
      count += culprit.tries
      reset_timer = @reset * 5
    }

    if count >= @limit or mistakes.has(now) {
      history.add(now)
      history.set_mistake(now, mistakes.has(now))
      count = 0
      lock_timer = @lock * 5
    }
  }

  history.set_checked_until(until)
  history
}

fn Office.as_entered(self, history: History, gadgets: [Gadget]) -> Case {
  Case {
    id: 1,
    history,
    policy: Policy { limit: @limit, reset_minutes: @reset * 5, lock_minutes: @lock * 5 },
    sign_ins: SignIns { days: every_day, times: [@signs_in * 60] },
    devices: List.filled_by(gadgets.size, i => gadgets[i].as_entered(i + 1)),
  }
}

test "the real culprits fit to the minute, and nothing that fits worse is named first" (
  office: Office,
  first: Gadget,
  bystander: Gadget,
  second: Gadget,
  is_pair: Bool,
) {
  expect_culprits_found(office, first, bystander, second, is_pair)
}

// Drawn offices seldom give this.
test "half of a real pair gets the wrong timing only where that fits it better alone" {
  first = Gadget { wakes: 0, asleep_for: 0, off_at: 0, off_for: 1, tries: 1, pause: 1 }
  office = Office { limit: 1, reset: 1, lock: 1, signs_in: 0 }
  expect_culprits_found(
    office,
    first,
    Gadget { ..first, pause: none },
    Gadget { ..first, pause: 9 },
    true,
  )
}

fn expect_culprits_found(
  office: Office,
  first: Gadget,
  bystander: Gadget,
  second: Gadget,
  is_pair: Bool,
) {
  culprits: List<Gadget> = if is_pair { [first, second] } else { [first] }
  history = office.play(culprits)
  case = office.as_entered(history, [first, bystander, second])
  entered = case.evidence(replay_period(history))
  truth = entered.judge(if is_pair { [0, 2] } else { [0] })
  expect truth.stretches.count(stretch => stretch.minutes_late() == 0) == history.lockouts.size
  expect truth.false_alarm_count() == 0

  // Half of a pair is given the other timing if that fits it better alone, though it isn't true.
  analysis = analyze(case)
  for member in truth.members {
    if analysis.evidence.suspects[member].timed_from is none { continue }
    expect fit_at_last_lockout(analysis.evidence.judge([member]))
      > fit_at_last_lockout(entered.judge([member]))
    expect is_pair
    return
  }

  best = analysis.ranking[0]
  expect (best.explained_count(), best.false_alarm_count()) == (history.lockouts.size, 0)
}

test "a culprit that never sleeps is found, whenever it was last started" (
  office: Office,
  routine: Gadget,
  bystander: Gadget,
  pause: Steps,
  minutes_late: u8,
) {
  culprit = Gadget { ..routine, asleep_for: 0, pause }
  booted_at = week_before + minutes_late
  history = office.play([culprit], until: tuesday - 1, booted_at: booted_at)
  last = history.lockouts.last() else return

  // The technician may ring at the last lockout, or check the log later.
  for checked in [last.at, tuesday - 1] {
    var case = office.as_entered(history, [bystander, culprit])
    case.history.set_checked_until(checked)
    found =
      analyze(case).ranking.first_where(theory => theory.members == [1]) else panic("not listed")
    expect found.explained_count() == history.lockouts.size
    expect found.stretches[..history.lockouts.size].all(stretch => stretch.false_alarms.is_empty())
  }
}

type Slot = Int where 0 <= it < 180

// The caller locks the account on these five-minute marks, unless it's locked already.
fn times_of(slots: [Slot]) -> List<Int> { slots.map(slot => changed_at + slot * 5) }

test "the caller's mistakes never count for a source, or against the real culprit" (
  office: Office,
  culprit: Gadget,
  bystander: Gadget,
  slots: List<Slot>,
) {
  set_time_limit(120s)
  history = office.play([culprit], until: tuesday - 1, mistakes: times_of(slots))
  analysis = analyze(office.as_entered(history, [culprit, bystander]))
  own = history.lockouts.filter(lockout => not lockout.is_mistake).map(lockout => lockout.at)
  for theory in analysis.ranking {
    expect theory.lockout_count() == own.size
    for stretch in theory.stretches {
      expect not stretch.is_explained() or own.any(at => stretch.ending.lockout_at() == at)
    }
  }

  truth = analysis.ranking.first_where(theory => theory.members == [0]) else panic("not listed")
  expect (truth.explained_count(), truth.false_alarm_count()) == (own.size, 0)
  expect analysis.suggestion().is_empty() == own.is_empty()
}

test "mistakes during a test of the real culprit neither fail it nor change the habit" (
  office: Office,
  culprit: Gadget,
  other: Gadget,
  hours_in: Hour,
  slots: List<Slot>,
) {
  set_time_limit(120s)
  called_at = changed_at + (hours_in + 4) * 60
  told = Gadget { ..culprit, tries: other.tries, pause: other.pause }
  var case = office.as_entered(office.play([culprit], until: called_at), [told, other])
  case.devices[0].sources[0].is_known = false
  case = with_off(case, [1], called_at + 1)
  before = analyze(case)
  for slot in slots {
    at = called_at + 2 + slot * 5
    case.history.add(at) catch :already_listed { continue }
    case.history.set_mistake(at, true)
  }

  after = analyze(case)
  expect after.contenders == before.contenders
  first = wait_in(before.trials[0].verdict) else {
    expect after.trials[0].verdict == before.trials[0].verdict
    return
  }

  wait = wait_of(case)
  expect (wait.usual_gap, wait.longest_gap) == (first.usual_gap, first.longest_gap)
  expect case.history.lockouts.all(lockout => lockout.at + office.lock * 5 <= wait.from)
  case.history.set_checked_until(wait.due() - 1)
  expect analyze(case).trials[0].verdict is some(:waiting(_))
  case.history.set_checked_until(wait.due())
  expect analyze(case).trials[0].verdict is some(:confirmed(_))
}

test "a quiet wait ends at just the time that was first given" (
  office: Office,
  first: Gadget,
  second: Gadget,
  hours_in: Hour,
  minutes_late: u8,
) {
  called_at = changed_at + hours_in * 60
  history = office.play([first, second], until: called_at, booted_at: week_before + minutes_late)
  var case = office.as_entered(history, [first, second])
  case = with_off(case, [1], called_at + 1)
  wait = wait_in(analyze(case).trials[0].verdict) else return
  case.history.set_checked_until(wait.due() - 1)
  later = wait_of(case)
  expect Wait { ..later, quiet: wait.quiet } == wait
  case.history.set_checked_until(wait.due())
  expect analyze(case).trials[0].verdict is some(:confirmed(_))
}

test "so does a wait that's shared, or that rests on worked-out habits" (
  office: Office,
  gadgets: (Gadget, Gadget, Gadget),
  are_known: (Bool, Bool),
  is_shared: Bool,
  hours_in: Hour,
  minutes_late: u8,
) {
  set_time_limit(120s)
  (culprit, second, third) = gadgets
  called_at = changed_at + (hours_in + 4) * 60
  history = office.play([culprit], until: called_at, booted_at: week_before + minutes_late)

  // The culprit's hours are right, but its habit is entered as the third's.
  told = Gadget { ..culprit, tries: third.tries, pause: third.pause }
  var case = office.as_entered(history, [told, second, third])
  case.devices[0].sources[0].is_known = are_known.0
  case.devices[1].sources[0].is_known = are_known.1
  case = with_off(case, [1], called_at + 1)
  if is_shared { case = with_off(case, [2], called_at + 1) }
  wait = wait_in(analyze(case).trials[0].verdict) else return
  case.history.set_checked_until(wait.due() - 1)
  for trial in analyze(case).trials {
    expect wait_in(trial.verdict).map(later => Wait { ..later, quiet: wait.quiet }) == wait
  }

  case.history.set_checked_until(wait.due())
  expect analyze(case).trials.all(trial => trial.verdict is some(:confirmed(_)))
}

test "if the wrong source is switched off, the real culprit shows itself within the wait" (
  office: Office,
  innocent: Gadget,
  culprit: Gadget,
  hours_in: Hour,
) {
  called_at = changed_at + hours_in * 60
  var case = office.as_entered(office.play([culprit], until: called_at), [innocent, culprit])
  case = with_off(case, [1], called_at + 1)
  wait = wait_in(analyze(case).trials[0].verdict) else return
  what_follows = office.play([culprit], until: wait.due())
  expect what_follows.lockouts.any(lockout => lockout.at > called_at)
}

// Enters the habit as known, and reads its share of the lockouts off the lineup.
fn score_if_entered(case: Case, habit: Habit) -> (Int, F64, Bool) {
  var supposed = copy case
  supposed.set_habit(1, habit)
  theory = analyze(supposed).ranking[0]
  count = case.history.lockouts.size
  alarms = theory.stretches[..count].sum(stretch => stretch.false_alarms.size)
  explained = theory.explained_count()
  (explained, F64(explained) / F64(max(count + alarms, 1)), theory.has_free_match())
}

// The habit that README.md says is worked out, and whether it's timed from the first lockout. This
// enters each habit in turn, and shares no code with the search.
fn habit_by_the_book(case: Case) -> (Habit, Bool)? {
  (_, entered_fit, _) = score_if_entered(case, case.devices[0].sources[0].habit)
  all_tries: [Tries] = [10, 5, 3, 2, 1]
  all_intervals: [Interval?] = [5, 10, 15, 20, 30, 45, 60, 120, 240, none]
  var qualified = List<(Habit, F64, Bool)>()
  for interval in all_intervals {
    for tries in all_tries {
      habit = Habit { tries, interval }
      (explained, fit, is_timed) = score_if_entered(case, habit)
      if explained >= 3 and fit >= 0.4 and fit > entered_fit {
        qualified.push((habit, fit, is_timed))
      }
    }
  }

  best = try qualified.min_by(((habit, fit, is_timed)) => {
    (-fit, is_timed, habit.tries, -Int(habit.interval else 10_080))
  })

  (best.0, best.2)
}

test "the habit that's worked out is the one that entering each in turn would pick" (
  office: Office,
  culprit: Gadget,
  suspected: Gadget,
  is_same_routine: Bool,
  never_sleeps: Bool,
  hours_in: Hour,
  minutes_late: u8,
) {
  set_time_limit(120s)
  real = Gadget { ..culprit, asleep_for: if never_sleeps { 0 } else { culprit.asleep_for } }
  told = if is_same_routine {
    Gadget { ..real, tries: suspected.tries, pause: suspected.pause }
  } else {
    suspected
  }

  history = office.play(
    [real],
    until: changed_at + (hours_in + 4) * 60,
    booted_at: week_before + minutes_late,
  )
  var case = office.as_entered(history, [told])
  case.devices[0].sources[0].is_known = false
  evidence = analyze(case).evidence
  found = work_out(evidence, evidence.suspects[0])
  expect found.map(it => (it.habit(), it.timed_from is not none)) == habit_by_the_book(case)
}
