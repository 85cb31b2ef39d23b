// What the interview learns about each device: when it's on, and what on it holds the password.
import json { Json }
import ./habit_spec
import ./minutes { ClockTime, Minute, Span, clock_time, day, weekday }

// The same hours on some days of each week, where Monday is 0. Hours that don't end later than they
// begin run into the next day, so 00:00 to 00:00 is a whole day.
pub data Hours { days: List<Int>, from: ClockTime, until: ClockTime }

pub fn Hours.has(self, minute: Minute) -> Bool {
  claim result == habit_spec.is_during(self, minute)

  now = clock_time(minute)
  if @from < @until { return @from <= now < @until and @days.has(weekday(minute)) }
  if now >= @from { return @days.has(weekday(minute)) }
  now < @until and @days.has(weekday(minute - day))
}

pub data Schedule { usual: List<Hours> = [], also_on: List<Span> = [], known_off: List<Span> = [] }

pub fn Schedule.is_known_off(self, minute: Minute) -> Bool {
  claim result == any span in @known_off { span.from <= minute and minute < span.until }

  @known_off.any(span => span.has(minute))
}

// Being known to be off overrides everything else that was said about a device.
pub fn Schedule.is_awake(self, minute: Minute) -> Bool {
  claim result == habit_spec.is_on(self, minute)

  if @is_known_off(minute) { return false }
  @usual.any(hours => hours.has(minute)) or @also_on.any(span => span.has(minute))
}

// The unbroken spells for which it's awake during `period`, in order.
pub fn Schedule.awake_spells(self, period: Span) -> List<Span> {
  claim habit_spec.are_spells(result, self, period.from, period.until)

  var spells = List<Span>(), woke = period.from
  for now in period.from..period.until {
    if @is_awake(now) { continue }
    if woke < now { spells.push(Span { from: woke, until: now }) }
    woke = now + 1
  }

  if woke < period.until { spells.push(Span { from: woke, until: period.until }) }
  spells
}

pub type Tries = Int where 1 <= it <= 50, "Enter from 1 to 50 tries."
pub type Interval = Int where 1 <= it <= 10_080, "Enter from 1 to 10,080 minutes."

// It makes `tries` attempts as soon as its device wakes, and as many again after each `interval`.
pub data Habit { tries: Tries, interval: Interval? }

// Something on a device that may still hold the old password, such as a mail app or a mapped drive.
pub data Source {
  key id: Int,
  name: Text,
  habit: Habit,
  // Otherwise the habit is only a guess. Cases that were saved without this count as known.
  is_known: Bool = true,
}

pub type DeviceKind = phone | work_laptop | home_laptop | tablet | other

pub data Device is Json {
  key id: Int,
  kind: DeviceKind,
  name: Text,
  schedule: Schedule,
  sources: List<Source>,
}
