// What it means for a device to have a turn. None of this runs: every wait is proved to follow it.
import ./devices { Schedule }
import ./habit_spec { is_on }

// A turn runs from a waking to the next sleep, or for 24 hours of being on, whichever ends first.
pub spec fn is_turn(schedule: Schedule, from: Int, until: Int) -> Bool {
  is_whole_spell = not is_on(schedule, from - 1) and not is_on(schedule, until)
  from < until <= from + 1440
    and (every minute in from..until { is_on(schedule, minute) })
    and (is_whole_spell or until == from + 1440)
}

pub spec fn has_turn_within(schedule: Schedule, quiet_from: Int, quiet_until: Int) -> Bool {
  any from in quiet_from..quiet_until {
    any until in from..=quiet_until { is_turn(schedule, from, until) }
  }
}

// No turn begins in the first seven days of the quiet spell.
pub spec fn gets_no_turn(schedule: Schedule, quiet_from: Int) -> Bool {
  every from in quiet_from..quiet_from + 7 * 1440 {
    every until: Int { not is_turn(schedule, from, until) }
  }
}
