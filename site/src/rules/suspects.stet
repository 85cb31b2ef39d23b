// A suspect is one source, with every attempt that it would have made if it has the old password.
import ./devices { Device, Habit, Schedule, Source }
import ./habit_spec
import ./minutes { Minute, Span, midnight, week }

// Only this file can make one, so nothing else can give a device an attempt.
pub type Suspect {
  pub readonly source: Source,
  pub readonly device_name: Text,
  pub readonly schedule: Schedule,
  // The minutes at which it tries the password, in order.
  pub readonly bursts: List<Minute>,
  pub readonly period: Span,
  spells: List<Span>,
}
  claim habit_spec.are_spells(
    @spells,
    @schedule,
    habit_spec.earliest_waking(@period.from),
    @period.until,
  )
  // It never tries while it's known to be off.
  claim every minute in @bursts { not habit_spec.is_in(@schedule.known_off, minute) }
  // It tries at just the minutes that its habit says, and each is listed once.
  claim every minute in @bursts {
    habit_spec.tries_at(@schedule, @source.habit, @period, minute)
  }
  claim every minute in @period.from..@period.until {
    if habit_spec.tries_at(@schedule, @source.habit, @period, minute) { @bursts.has(minute) }
  }
  claim habit_spec.is_ascending(@bursts)

// `tests` are the times for which the help desk had this source alone switched off.
pub fn Suspect.new(device: Device, source: Source, tests: List<Span>, period: Span) -> Suspect {
  claim result.source == source and result.device_name == device.name
  claim result.schedule.known_off == device.schedule.known_off + tests
  claim result.schedule.usual == device.schedule.usual
  claim result.schedule.also_on == device.schedule.also_on and result.period == period

  schedule = Schedule { ..device.schedule, known_off: device.schedule.known_off + tests }

  // A device that was already awake when the password changed keeps its rhythm, so look back.
  spells = schedule.awake_spells(Span { from: midnight(period.from) - week, until: period.until })
  bursts = bursts_since(period.from, spells, source.habit)
  Suspect { source, device_name: device.name, schedule, bursts, period, spells }
}

pub fn Suspect.with_habit(self, habit: Habit) -> Suspect {
  claim result.source == Source { ..@source, habit }
  claim result.device_name == @device_name and result.schedule == @schedule
  claim result.period == @period

  bursts = bursts_since(@period.from, @spells, habit)
  Suspect { ..self, source: Source { ..@source, habit }, bursts }
}

pub fn Suspect.name(self) -> Text { "{@source.name} on {@device_name}" }

fn bursts_since(since: Minute, spells: [Span], habit: Habit) -> List<Minute> {
  proved require habit_spec.are_apart(spells)
  claim every minute in result {
    minute >= since and any spell in spells { habit_spec.is_due_in(spell, habit, minute) }
  }

  claim every spell in spells {
    every minute in since..spell.until {
      if habit_spec.is_due_in(spell, habit, minute) { result.has(minute) }
    }
  }

  claim habit_spec.is_ascending(result)

  var bursts = List<Minute>()
  for i, spell in spells {
    invariant habit_spec.is_ascending(bursts)
    invariant every minute in bursts {
      any done in spells[..i] { habit_spec.is_due_in(done, habit, minute) }
    }

    invariant every done in spells[..i] {
      every minute in done.from..done.until {
        if habit_spec.is_due_in(done, habit, minute) { bursts.has(minute) }
      }
    }

    bursts.append(bursts_during(spell, habit))
  }

  bursts.filter(minute => minute >= since)
}

fn bursts_during(spell: Span, habit: Habit) -> List<Minute> {
  claim every minute in result {
    spell.has(minute) and habit_spec.is_due(habit, minute - spell.from)
  }

  claim every minute in spell.from..spell.until {
    if habit_spec.is_due(habit, minute - spell.from) { result.has(minute) }
  }

  claim habit_spec.is_ascending(result)

  var bursts = List<Minute>(), next = spell.from
  while next < spell.until {
    bursts.push(next)
    next += (habit.interval else break)
  }

  bursts
}
