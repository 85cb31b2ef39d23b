// What it means to blame fairly. None of this runs: every theory is proved to meet it.
import ./history { History }
import ./policy { Failure, Lock }
import ./stretches { Ending, Run, Stretch }
import ./suspects { Suspect }
import ./theories { Theory }

spec fn was_off(suspect: Suspect, minute: Int) -> Bool {
  any span in suspect.schedule.known_off { span.from <= minute and minute < span.until }
}

pub spec fn was_possible(suspects: [Suspect], members: [Size], failure: Failure) -> Bool {
  members.has(failure.suspect)
    and failure.suspect < suspects.size
    and not was_off(suspects[failure.suspect], failure.at)
}

pub spec fn is_fair_lock(suspects: [Suspect], members: [Size], lock: Lock) -> Bool {
  every failure in lock.blamed { was_possible(suspects, members, failure) }
}

// Whatever is said to have made the last attempt, or one that the replay puts at or after the real
// lockout, wasn't known to be off when the real account locked.
pub spec fn ignores_no_alibi(suspects: [Suspect], blamed: [Failure], lockout_at: Int) -> Bool {
  every i, failure in blamed {
    if i == blamed.size - 1 or failure.at >= lockout_at {
      suspects.get(failure.suspect) is some(suspect) and not was_off(suspect, lockout_at)
    }
  }
}

spec fn is_fair_ending(suspects: [Suspect], members: [Size], ending: Ending) -> Bool {
  if ending is (:explained(at, lock) | :explained_past_mistakes(at, lock)) {
    is_fair_lock(suspects, members, lock) and ignores_no_alibi(suspects, lock.blamed, at)
  }
}

pub spec fn is_fair_run(suspects: [Suspect], members: [Size], run: Run) -> Bool {
  (every lock in run.locks { is_fair_lock(suspects, members, lock) })
    and is_fair_ending(suspects, members, run.ending)
}

// No lockout rests on an attempt by something that was known to be off, whether it explains a real
// one or only the replay has it.
pub spec fn is_fair_stretch(suspects: [Suspect], members: [Size], stretch: Stretch) -> Bool {
  (every alarm in stretch.false_alarms { is_fair_lock(suspects, members, alarm) })
    and is_fair_ending(suspects, members, stretch.ending)
}

pub spec fn is_fair(suspects: [Suspect], theory: Theory) -> Bool {
  every stretch in theory.stretches { is_fair_stretch(suspects, theory.members, stretch) }
}

// If the lockout at `position` is said to be explained, it's listed, and isn't the caller's
// mistake.
pub spec fn is_no_mistake(history: History, position: Int, ending: Ending) -> Bool {
  if ending is (:explained(at, _) | :explained_past_mistakes(at, _)) {
    history.lockouts.get(position) is some(lockout) and lockout.at == at and not lockout.is_mistake
  }
}

pub spec fn explains_no_mistake(history: History, theory: Theory) -> Bool {
  every i, stretch in theory.stretches { is_no_mistake(history, i, stretch.ending) }
}
