// What it means to blame fairly. None of this runs: every theory is proved to meet it.
import ./history { History }
import ./policy { Failure, Lock }
import ./suspects { Suspect }
import ./theories { Stretch, Theory }

spec fn was_off(suspect: Suspect, minute: Int) -> Bool {
  any span in suspect.schedule.known_off { span.from <= minute and minute < span.until }
}

pub spec fn was_possible(suspects: [Suspect], members: [Size], failure: Failure) -> Bool {
  members.has(failure.suspect)
    and failure.suspect < suspects.size
    and not was_off(suspects[failure.suspect], failure.at)
}

pub spec fn is_fair_lock(suspects: [Suspect], members: [Size], lock: Lock) -> Bool {
  every failure in lock.blamed { was_possible(suspects, members, failure) }
}

// Whatever is said to have made the last attempt, or one that the replay puts at or after the real
// lockout, wasn't known to be off when the real account locked.
pub spec fn ignores_no_alibi(suspects: [Suspect], blamed: [Failure], lockout_at: Int) -> Bool {
  every i, failure in blamed {
    if i == blamed.size - 1 or failure.at >= lockout_at {
      suspects.get(failure.suspect) is some(suspect) and not was_off(suspect, lockout_at)
    }
  }
}

// No lockout rests on an attempt by something that was known to be off, whether it explains a real
// one or only the replay has it.
pub spec fn is_fair_stretch(suspects: [Suspect], members: [Size], stretch: Stretch) -> Bool {
  (every alarm in stretch.false_alarms { is_fair_lock(suspects, members, alarm) })
    and if stretch.explanation is some(lock) {
      is_fair_lock(suspects, members, lock)
        and stretch.lockout_at is some(at)
        and ignores_no_alibi(suspects, lock.blamed, at)
    }
}

pub spec fn is_fair(suspects: [Suspect], theory: Theory) -> Bool {
  every stretch in theory.stretches { is_fair_stretch(suspects, theory.members, stretch) }
}

// Each lockout that the theory is said to explain is listed, and isn't the caller's mistake.
pub spec fn explains_no_mistake(history: History, theory: Theory) -> Bool {
  every i, stretch in theory.stretches {
    if stretch.explanation is not none {
      history.lockouts.get(i) is some(lockout)
        and stretch.lockout_at == lockout.at
        and not lockout.is_mistake
    }
  }
}
