// The times that a technician can enter, and what each one does to the case.
import ./cases { Case, SwitchOff }
import ./history { Refusal }
import ./minutes { Minute }

pub type Update =
  | password_changed
  | locked
  | unlocked(locked_at: Minute)
  | log_checked
  | switched_off(sources: List<Int>)
  | switched_on(source: Int)

pub fn record(edit case: Case, update: Update, at: Minute, now: Minute) {
  // Time that hasn't passed yet can't be entered as quiet.
  claim case.history.checked_until <= max(now, old case.history.checked_until)
  claim if fails { identical(case, old case) }

  // Sources that are switched off together each get a test, on the same minute.
  claim if succeeds and update is :switched_off(sources) {
    case.switch_offs == old case.switch_offs + sources.map(source => SwitchOff { source, from: at })
  }

  if at > now { fail Refusal.in_the_future }
  match update {
    :password_changed => case.history.set_changed_at(at)
    :locked => case.history.add(at)
    :unlocked(locked_at) => case.history.set_unlock(locked_at, at)
    :log_checked => case.history.set_checked_until(at)
    :switched_off(sources) => switch_off(edit case, sources, at)
    :switched_on(source) => switch_on(edit case, source, at)
  }
}

// If any of them is refused, none is recorded.
fn switch_off(edit case: Case, sources: [Int], at: Minute) {
  if at < case.history.changed_at { fail Refusal.before_change }
  overlaps = case.switch_offs.any(
    off => sources.has(off.source) and not (off.until is some(until) and until <= at)
  )
  if overlaps { fail Refusal.already_off }
  case.switch_offs += sources.map(source => SwitchOff { source, from: at })
}

fn switch_on(edit case: Case, source: Int, at: Minute) {
  found = case.switch_offs.find_where(
    off => off.source == source and off.until is none and off.from <= at
  )
  position = found else fail Refusal.not_off
  case.switch_offs[position].until = at
}
