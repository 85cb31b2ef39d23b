// What it means to blame fairly. None of this runs: every theory is proved to meet it.
import ./policy { Failure }
import ./suspects { Suspect }
import ./theories { Stretch, Theory }

spec fn was_off(suspect: Suspect, minute: Int) -> Bool {
  any span in suspect.schedule.known_off { span.from <= minute and minute < span.until }
}

pub spec fn was_possible(suspects: [Suspect], failure: Failure) -> Bool {
  failure.suspect < suspects.size and not was_off(suspects[failure.suspect], failure.at)
}

// Nothing is blamed for an attempt while it was known to be off, and whatever is said to have made
// the last attempt wasn't known to be off when the real account locked.
pub spec fn is_fair_stretch(suspects: [Suspect], stretch: Stretch) -> Bool {
  lock = stretch.explanation else return true
  lockout_at = stretch.lockout_at else return false
  (every failure in lock.blamed { was_possible(suspects, failure) })
    and not was_off(suspects[lock.last_straw().suspect], lockout_at)
}

pub spec fn is_fair(suspects: [Suspect], theory: Theory) -> Bool {
  every stretch in theory.stretches { is_fair_stretch(suspects, stretch) }
}
