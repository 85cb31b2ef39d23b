// Picks the sources to switch off next.
import ./habit_spec
import ./history { History }
import ./minutes { Minute, no_end }
import ./ranking { awake_count }
import ./suspects { Suspect }
import ./theories { Evidence, Theory }

// `ranking` is the lineup, likeliest first. The result is empty if there's nothing to suggest.
pub fn suggest(evidence: Evidence, ranking: [Theory]) -> List<Size> {
  // It never names what's already off.
  claim every suspect in result { not is_out_of_action(evidence, suspect) }

  // It doesn't give up while there's something worth switching off.
  claim if result.is_empty() {
    every theory in ranking { can_be_passed_over(evidence, theory) }
  }

  if ranking.first_where(theory => is_left_to_test(evidence, theory)) is some(theory) {
    suspect = first_to_test(evidence, theory)
    if theory.worked_out is none { return [suspect] }
    return with_guessed_neighbors(evidence, suspect)
  }

  // Two culprits each fail a test, since the other locks the account meanwhile. So a source that
  // explains the latest lockout by itself is tested again.
  latest = evidence.history.last_unmarked_at() else return []
  for theory in ranking {
    [only] = theory.members else continue
    if theory.explains(latest) and not is_off_now(evidence, only) { return [only] }
  }

  []
}

// An entry that explains nothing is still a lead if it was awake for a lockout.
fn is_left_to_test(evidence: Evidence, theory: Theory) -> Bool {
  (theory.explained_count() > 0 or awake_count(evidence, theory.members) > 0)
    and theory.members.any(member => not is_off_now(evidence, member))
    and not locked_while_off(evidence, theory.members)
}

// Of a pair, the half that has never been off at a lockout comes first, and then the worse
// offender.
fn first_to_test(evidence: Evidence, theory: Theory) -> Size {
  still_on = theory.members.filter(member => not is_off_now(evidence, member))
  still_on.min_by(member => (locked_while_off(evidence, [member]), -theory.blame(member)))
    else panic("an entry that's left to test has a source that's on")
}

// The times can't tell one device's guessed sources apart, so they're tested in one go.
fn with_guessed_neighbors(evidence: Evidence, choice: Size) -> List<Size> {
  device_name = evidence.suspects[choice].device_name
  var positions = List<Size>()
  for position, suspect in evidence.suspects {
    is_untested_neighbor = suspect.device_name == device_name
      and not suspect.source.is_known
      and not is_off_now(evidence, position)
      and not locked_while_off(evidence, [position])
    if position == choice or is_untested_neighbor { positions.push(position) }
  }

  positions
}

// A device that was left off after the last lockout isn't counted, since it may be the fix, and
// recording it as switched off is how the wait begins.
fn is_off_now(evidence: Evidence, suspect: Size) -> Bool {
  claim result == is_out_of_action(evidence, suspect)

  if evidence.suspects[suspect].test_spans.any(span => span.until == no_end) { return true }
  latest = evidence.history.last_unmarked_at() else return false
  left_off_since(evidence, suspect) < latest
}

// True if there was an unmarked lockout at which they were all off, for a test or left off.
fn locked_while_off(evidence: Evidence, members: [Size]) -> Bool {
  claim result == were_out_of_action_at_a_lockout(evidence, members)

  evidence.history.unmarked().any(lockout => members.all(member => {
    evidence.suspects[member].test_spans.any(span => span.from < lockout.at < span.until)
      or left_off_since(evidence, member) < lockout.at
  }))
}

// A device that's still off at the last check of the log counts as left off, even if its return has
// been entered. For any other, this is later than every lockout.
fn left_off_since(evidence: Evidence, suspect: Size) -> Minute {
  evidence.suspects[suspect].device_off_since(evidence.history.period().until)
}

// It's off for a test, or its device has been off ever since before an unmarked lockout.
pub spec fn is_out_of_action(evidence: Evidence, position: Size) -> Bool {
  suspect = evidence.suspects.get(position) else return false
  (any span in suspect.test_spans { span.until == no_end })
    or any lockout in evidence.history.lockouts {
      not lockout.is_mistake and is_away(evidence.history, suspect, lockout.at)
    }
}

// The caller's mistakes rule nothing out.
spec fn were_out_of_action_at_a_lockout(evidence: Evidence, members: [Size]) -> Bool {
  any lockout in evidence.history.lockouts {
    not lockout.is_mistake and every member in members {
      evidence.suspects.get(member) is some(suspect)
        and ((any span in suspect.test_spans { span.from < lockout.at < span.until })
          or is_away(evidence.history, suspect, lockout.at))
    }
  }
}

// Its device was off for every minute from before that time through the last check of the log,
// however that was entered.
spec fn is_away(history: History, suspect: Suspect, since_before: Minute) -> Bool {
  every minute in since_before - 1..=history.checked_until {
    habit_spec.is_in(suspect.device_off, minute)
  }
}

// It explains nothing, or is all off, or the account locked while it was. But no failed test clears
// a source that explains the latest unmarked lockout by itself.
spec fn can_be_passed_over(evidence: Evidence, theory: Theory) -> Bool {
  is_still_at_it = theory.members.size == 1
    and evidence.history.last_unmarked_at() is some(latest)
    and theory.explains(latest)
  (every member in theory.members { is_out_of_action(evidence, member) })
    or (not is_still_at_it
      and (theory.explained_count() == 0
        or were_out_of_action_at_a_lockout(evidence, theory.members)))
}
