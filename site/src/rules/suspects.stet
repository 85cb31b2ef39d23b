// A suspect is one source, with every attempt that it would have made if it has the old password.
import ./devices { Device, Habit, Schedule, Source }
import ./minutes { Minute, Span, midnight, week }

// Only this file can make one, so nothing else can give a device an attempt.
pub type Suspect {
  pub readonly source: Source,
  pub readonly device_name: Text,
  pub readonly schedule: Schedule,
  // The minutes at which it tries the password, in order.
  pub readonly bursts: List<Minute>,
  spells: List<Span>,
  since: Minute,
}
  claim every spell in @spells {
    every minute in spell.from..spell.until { @schedule.is_awake(minute) }
  }
  claim every minute in @bursts { @schedule.is_awake(minute) }

// `tests` are the times for which the help desk had this source alone switched off.
pub fn Suspect.new(device: Device, source: Source, tests: List<Span>, period: Span) -> Suspect {
  claim result.source == source and result.device_name == device.name
  claim result.schedule.known_off == device.schedule.known_off + tests

  schedule = Schedule { ..device.schedule, known_off: device.schedule.known_off + tests }

  // A device that was already awake when the password changed keeps its rhythm, so look back.
  spells = schedule.awake_spells(Span { from: midnight(period.from) - week, until: period.until })
  idle = Suspect {
    source,
    device_name: device.name,
    schedule,
    bursts: [],
    spells,
    since: period.from,
  }

  idle.with_habit(source.habit)
}

pub fn Suspect.with_habit(self, habit: Habit) -> Suspect {
  claim result.source == Source { ..@source, habit }
  claim result.device_name == @device_name and result.schedule == @schedule

  var bursts = List<Minute>()
  for spell in @spells {
    for minute in bursts_during(spell, habit) {
      if minute >= @since { bursts.push(minute) }
    }
  }

  Suspect { ..self, source: Source { ..@source, habit }, bursts }
}

pub fn Suspect.name(self) -> Text { "{@source.name} on {@device_name}" }

fn bursts_during(spell: Span, habit: Habit) -> List<Minute> {
  claim every minute in result { spell.has(minute) }

  var bursts = List<Minute>(), next = spell.from
  while next < spell.until {
    bursts.push(next)
    next += (habit.interval else break)
  }

  bursts
}
