// When a source tries its password. None of this runs: every suspect is proved to follow it.
import ./devices { Habit, Hours, Schedule }
import ./minutes { Span }

// Day 0 was a Thursday, and Monday is weekday 0.
pub spec fn is_one_of(days: [Int], day_number: Int) -> Bool {
  days.has((day_number + 3).floor_mod(7))
}

// The hours that begin on this day include the minute.
spec fn covers(hours: Hours, day_number: Int, minute: Int) -> Bool {
  midnight = day_number * 1440
  end = midnight + hours.until + if hours.until <= hours.from { 1440 } else { 0 }
  is_one_of(hours.days, day_number) and midnight + hours.from <= minute < end
}

pub spec fn is_during(hours: Hours, minute: Int) -> Bool {
  today = minute.floor_div(1440)
  covers(hours, today, minute) or covers(hours, today - 1, minute)
}

pub spec fn is_in(spans: [Span], minute: Int) -> Bool {
  any span in spans { span.from <= minute < span.until }
}

pub spec fn is_on(schedule: Schedule, minute: Int) -> Bool {
  is_usual = any hours in schedule.usual { is_during(hours, minute) }
  (is_usual or is_in(schedule.also_on, minute)) and not is_in(schedule.known_off, minute)
}

// When a device that's on at `minute` last woke. That's taken to be no earlier than `earliest`.
pub spec fn woke_at(schedule: Schedule, earliest: Int, minute: Int) -> Int {
  decreases minute - earliest

  if minute <= earliest or not is_on(schedule, minute - 1) { return minute }
  woke_at(schedule, earliest, minute - 1)
}

// A device that never sleeps is taken to wake at 00:00, seven days before the password changed.
pub spec fn earliest_waking(changed_at: Int) -> Int { (changed_at.floor_div(1440) - 7) * 1440 }

// It has an interval, and no waking to count it from: by `at`, it has never been known to be off,
// and hasn't slept since before the earliest waking.
pub spec fn is_rhythm_assumed(schedule: Schedule, habit: Habit, period: Span, at: Int) -> Bool {
  habit.interval is not none
    and (every minute in earliest_waking(period.from) - 1..=at { is_on(schedule, minute) })
    and every off in schedule.known_off { off.from > at or off.until <= off.from }
}

// A source that's timed from some minute counts from there, both ways, until it next wakes.
pub spec fn counts_from(woke: Int, timed_from: Int?) -> Int {
  if timed_from is some(at) and woke <= at { at } else { woke }
}

pub spec fn is_due(habit: Habit, minutes_counted: Int) -> Bool {
  interval = habit.interval else return minutes_counted == 0
  minutes_counted.floor_mod(interval) == 0
}

// `period` begins when the password changed.
pub spec fn tries_at(
  schedule: Schedule,
  habit: Habit,
  period: Span,
  timed_from: Int?,
  minute: Int,
) -> Bool {
  woke = woke_at(schedule, earliest_waking(period.from), minute)
  period.from <= minute < period.until
    and is_on(schedule, minute)
    and is_due(habit, minute - counts_from(woke, timed_from))
}

// These cover just the minutes in `from..until` at which it's on, in order. Each begins with a
// waking.
pub spec fn are_spells(spells: [Span], schedule: Schedule, from: Int, until: Int) -> Bool {
  (every spell in spells { from <= spell.from < spell.until <= until })
    and are_apart(spells)
    and (every minute in from..until { is_in(spells, minute) == is_on(schedule, minute) })
    and every spell in spells {
      every minute in spell.from..spell.until { woke_at(schedule, from, minute) == spell.from }
    }
}

pub spec fn are_apart(spells: [Span]) -> Bool {
  every later in 0..spells.size {
    every earlier in 0..later { spells[earlier].until < spells[later].from }
  }
}

pub spec fn is_due_in(spell: Span, habit: Habit, timed_from: Int?, minute: Int) -> Bool {
  spell.from <= minute < spell.until and is_due(habit, minute - counts_from(spell.from, timed_from))
}

pub spec fn is_ascending(minutes: [Int]) -> Bool {
  every later in 0..minutes.size {
    every earlier in 0..later { minutes[earlier] < minutes[later] }
  }
}
