// The habits are guesses, so a device that fits badly may still be the culprit. Quiet only counts
// in its favor once it has had a turn at locking the account.
import ./devices { Device, Schedule }
import ./minutes { Minute, Span, day, week }
import ./turn_spec

// A device's first turn in a quiet spell. It has no span if none begins in the first seven days.
pub data Turn { device_name: Text, span: Span? }

pub fn first_turn(device: Device, quiet_from: Minute) -> Turn {
  claim is_of(result, device, quiet_from)

  Turn { device_name: device.name, span: first_span(device.schedule, quiet_from) }
}

pub spec fn is_of(turn: Turn, device: Device, quiet_from: Int) -> Bool {
  turn.device_name == device.name and match turn.span {
    some(span) =>
      quiet_from <= span.from and turn_spec.is_turn(device.schedule, span.from, span.until)
    none => turn_spec.gets_no_turn(device.schedule, quiet_from)
  }
}

fn first_span(schedule: Schedule, quiet_from: Minute) -> Span? {
  claim if result is some(span) {
    quiet_from <= span.from < quiet_from + week
      and turn_spec.is_turn(schedule, span.from, span.until)
  }

  claim if result is none { turn_spec.gets_no_turn(schedule, quiet_from) }

  for spell in schedule.awake_spells(Span { from: quiet_from, until: quiet_from + week + day }) {
    if spell.from >= quiet_from + week { break }
    if spell.length() >= day { return Span { from: spell.from, until: spell.from + day } }

    // A device that was already on when the quiet began wasn't seen to wake.
    if not schedule.is_awake(spell.from - 1) { return spell }
  }

  none
}
