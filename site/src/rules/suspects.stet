// A suspect is one source, with every attempt that it would have made if it has the old password.
import ./devices { Device, Habit, Schedule, Source }
import ./habit_spec
import ./minutes { Minute, Span, midnight, week }

// Only this file can make one, so nothing else can give a device an attempt.
pub type Suspect {
  // This is always as it was entered.
  pub readonly source: Source,
  // The habit that it's replayed with instead, since that fits the lockouts better.
  pub readonly worked_out: Habit?,
  pub readonly device_name: Text,
  // This is off whenever its device was, and whenever it was switched off for a test.
  pub readonly schedule: Schedule,
  // When the whole device was known to be off.
  pub readonly device_off: List<Span>,
  // When the help desk had this source alone switched off, as a test.
  pub readonly test_spans: List<Span>,
  // The minutes at which it tries the password, in order.
  pub readonly bursts: List<Minute>,
  pub readonly period: Span,
  // A minute that it's guessed to have tried on, which sets its rhythm until it next wakes.
  pub readonly timed_from: Minute?,
  spells: List<Span>,
}
  // A known habit is never replaced.
  claim if @source.is_known { @worked_out is none }
  claim habit_spec.are_spells(
    @spells,
    @schedule,
    habit_spec.earliest_waking(@period.from),
    @period.until,
  )
  claim @schedule.known_off == @device_off + @test_spans
  // It never tries while it's known to be off.
  claim every minute in @bursts { not habit_spec.is_in(@schedule.known_off, minute) }
  // It tries at just the minutes that its habit says, and each is listed once.
  claim every minute in @bursts {
    habit_spec.tries_at(@schedule, @worked_out else @source.habit, @period, @timed_from, minute)
  }
  claim every minute in @period.from..@period.until {
    if habit_spec.tries_at(
      @schedule,
      @worked_out else @source.habit,
      @period,
      @timed_from,
      minute,
    ) {
      @bursts.has(minute)
    }
  }
  claim habit_spec.is_ascending(@bursts)

pub fn Suspect.new(
  device: Device,
  source: Source,
  test_spans: List<Span>,
  period: Span,
) -> Suspect {
  claim result.source == source and result.device_name == device.name
  claim result.schedule.known_off == device.schedule.known_off + test_spans
  claim result.device_off == device.schedule.known_off and result.test_spans == test_spans
  claim result.schedule.usual == device.schedule.usual
  claim result.schedule.also_on == device.schedule.also_on and result.period == period
  claim result.timed_from is none and result.worked_out is none

  schedule = Schedule { ..device.schedule, known_off: device.schedule.known_off + test_spans }

  // A device that was already awake when the password changed keeps its rhythm, so look back.
  spells = schedule.awake_spells(Span { from: earliest_waking(period), until: period.until })
  bursts = bursts_since(period.from, spells, source.habit, none)
  Suspect {
    source,
    worked_out: none,
    device_name: device.name,
    schedule,
    device_off: device.schedule.known_off,
    test_spans,
    bursts,
    period,
    timed_from: none,
    spells,
  }
}

fn earliest_waking(period: Span) -> Minute { midnight(period.from) - week }

pub fn Suspect.habit(self) -> Habit { @worked_out else @source.habit }

// The suspect as it would be if this habit had been entered, which is what taking an offer does.
pub fn Suspect.with_habit(self, habit: Habit) -> Suspect {
  claim result.source == Source { ..@source, habit }
  claim result.device_name == @device_name and result.schedule == @schedule
  claim result.period == @period and result.timed_from is none and result.worked_out is none

  bursts = bursts_since(@period.from, @spells, habit, none)
  Suspect {
    ..self,
    source: Source { ..@source, habit },
    worked_out: none,
    bursts,
    timed_from: none,
  }
}

// The suspect as it's replayed with this habit. Its source stays as it was entered.
pub fn Suspect.with_worked_out(self, habit: Habit) -> Suspect {
  proved require not @source.is_known
  claim result.is_same_source_as(self) and result.worked_out == habit and result.timed_from is none

  bursts = bursts_since(@period.from, @spells, habit, none)
  Suspect { ..self, worked_out: habit, bursts, timed_from: none }
}

pub fn Suspect.with_timing(self, timed_from: Minute) -> Suspect {
  claim result.is_same_source_as(self) and result.timed_from == timed_from
  claim result.worked_out == @worked_out

  Suspect { ..self, bursts: bursts_since(@period.from, @spells, @habit(), timed_from), timed_from }
}

// All that was entered about them is the same, so only what was guessed can differ.
pub spec fn Suspect.is_same_source_as(self, other: Suspect) -> Bool {
  @source == other.source
    and @device_name == other.device_name
    and @schedule == other.schedule
    and @device_off == other.device_off
    and @test_spans == other.test_spans
    and @period == other.period
}

pub fn Suspect.has_assumed_rhythm_at(self, at: Minute) -> Bool {
  claim if result {
    habit_spec.is_rhythm_assumed(@schedule, @habit(), @period, at)
  }

  earliest = earliest_waking(@period)
  @habit().interval is not none
    and @schedule.is_awake(earliest - 1)
    and @spells.any(spell => spell.from == earliest and at < spell.until)
    and @schedule.known_off.all(off => off.from > at or off.length() <= 0)
}

// When its device went off, if it then stayed off without a break until `end`. Otherwise it's
// `end`.
pub fn Suspect.device_off_since(self, end: Minute) -> Minute {
  claim result <= end and not habit_spec.is_in(@device_off, result - 1)
  claim every minute in result..end { habit_spec.is_in(@device_off, minute) }

  var since = end
  while @device_off.first_where(span => span.has(since - 1)) is some(span) { since = span.from }
  since
}

pub fn Suspect.name(self) -> Text { "{@source.name} on {@device_name}" }

fn bursts_since(since: Minute, spells: [Span], habit: Habit, timed_from: Minute?) -> List<Minute> {
  proved require habit_spec.are_apart(spells)
  claim every minute in result {
    minute >= since
      and any spell in spells { habit_spec.is_due_in(spell, habit, timed_from, minute) }
  }

  claim every spell in spells {
    every minute in since..spell.until {
      if habit_spec.is_due_in(spell, habit, timed_from, minute) { result.has(minute) }
    }
  }

  claim habit_spec.is_ascending(result)

  var bursts = List<Minute>()
  for i, spell in spells {
    invariant habit_spec.is_ascending(bursts)
    invariant every minute in bursts {
      any done in spells[..i] { habit_spec.is_due_in(done, habit, timed_from, minute) }
    }

    invariant every done in spells[..i] {
      every minute in done.from..done.until {
        if habit_spec.is_due_in(done, habit, timed_from, minute) { bursts.has(minute) }
      }
    }

    bursts.append(bursts_during(spell, habit, timed_from))
  }

  bursts.filter(minute => minute >= since)
}

fn bursts_during(spell: Span, habit: Habit, timed_from: Minute?) -> List<Minute> {
  claim every minute in result { habit_spec.is_due_in(spell, habit, timed_from, minute) }
  claim every minute in spell.from..spell.until {
    if habit_spec.is_due_in(spell, habit, timed_from, minute) { result.has(minute) }
  }

  claim habit_spec.is_ascending(result)

  beat = max(spell.from, timed_from else spell.from)
  interval = habit.interval else return if spell.has(beat) { [beat] } else { [] }
  var bursts = List<Minute>(), next = spell.from + (beat - spell.from).floor_mod(interval)
  while next < spell.until {
    bursts.push(next)
    next += interval
  }

  bursts
}
