// A replay step by step, so that a person can check every count and reset.
import ./blame_spec
import ./minutes { Minute, Span }
import ./playback { Playback }
import ./policy { Account, Attempt, Failure }
import ./replay_spec
import ./theories { Evidence }

pub type Event =
  | failed(Size)
  | ignored(Size)
  | signed_in
  | turned_away
  | timed_out
  | reopened
  | restarted
  // A second replay, without the caller's mistakes, locks at this time.
  | looked_past_mistakes(Minute)

pub data Step {
  at: Minute,
  event: Event,
  // A burst of attempts is one step.
  times: Int = 1,
  // How many of each member's failures count afterward.
  counts: List<Int>,
}

pub fn steps(playback: Playback) -> List<Step> {
  claim every step in result { is_fair(playback.evidence, playback.members, step) }

  var ledger = List<Step>()
  for i, stretch in playback.stretches {
    if i > 0 and stretch.span.length() > 0 {
      zeros = List.filled(playback.members.size, 0)
      ledger.push(Step { at: stretch.span.from, event: :restarted, counts: zeros })
    }

    ledger.append(steps_during(playback.evidence, playback.members, stretch.span))
    if stretch.ending is :explained_past_mistakes(_, lock) {
      counts = copy ledger[ledger.size - 1].counts
      event = Event.looked_past_mistakes(lock.at())
      ledger.push(Step { at: stretch.span.until - 1, event, counts })
    }
  }

  ledger
}

// No step shows a source trying while it was known to be off, even if the try wasn't counted.
pub spec fn is_fair(evidence: Evidence, members: [Size], step: Step) -> Bool {
  if step.event is (:failed(suspect) | :ignored(suspect)) {
    blame_spec.was_possible(evidence.suspects, members, Failure { at: step.at, suspect })
  }
}

fn steps_during(evidence: Evidence, members: [Size], span: Span) -> List<Step> {
  proved require replay_spec.are_members(members)
  claim every step in result { is_fair(evidence, members, step) }

  attempts = evidence.attempts(members, span)
  var account = Account(evidence.policy), ledger = List<Step>(), next = 0
  for now in span.from..span.until {
    (was_locked, count_before) = (account.is_locked(), account.counted.size)
    account.wait_until(now)
    if account.counted.size < count_before {
      event: Event = if was_locked { :reopened } else { :timed_out }
      ledger.push(Step { at: now, event, counts: counts(account, members) })
    }

    while attempts.get(next) is some(attempt) and attempt.at() == now {
      event = event_of(attempt, account.is_locked())
      _ = account.receive(attempt)
      add(edit ledger, Step { at: now, event, counts: counts(account, members) })
      next += 1
    }
  }

  ledger
}

fn event_of(attempt: Attempt, is_locked: Bool) -> Event {
  match attempt {
    :failure(failure) => if is_locked {
      :ignored(failure.suspect)
    } else {
      :failed(failure.suspect)
    }
    :sign_in(_) => if is_locked { :turned_away } else { :signed_in }
  }
}

fn counts(account: Account, members: [Size]) -> List<Int> {
  members.map(member => account.counted.count(failure => failure.suspect == member))
}

fn add(edit ledger: List<Step>, take step: Step) {
  if ledger.last() is some(last) and (last.at, last.event) == (step.at, step.event) {
    ledger[ledger.size - 1] = Step { ..step, times: last.times + 1 }
  } else {
    ledger.push(step)
  }
}
