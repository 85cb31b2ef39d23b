// Nobody knows when a device that never sleeps began to count its retries. The replay assumes
// midnight, and this tries one other guess: that it made a try on the minute of the first lockout.
import ./habit_spec
import ./history { History }
import ./ranking { fit_at_last_lockout }
import ./suspects { Suspect }
import ./theories { Evidence, Theory }

// Quiet after the last lockout has no say in this, or checking the log could move the end of a
// wait.
pub fn with_best_timing(evidence: Evidence, assumed: Suspect) -> Suspect {
  proved require assumed.timed_from is none
  claim result.is_same_source_as(assumed) and is_allowed(evidence.history, result)
  claim result.worked_out == assumed.worked_out

  first = evidence.history.unmarked().first() else return assumed
  if not assumed.has_assumed_rhythm_at(first.at) { return assumed }
  other = assumed.with_timing(first.at)
  if fit_alone(evidence, other) > fit_alone(evidence, assumed) { other } else { assumed }
}

fn fit_alone(evidence: Evidence, suspect: Suspect) -> Int {
  fit_at_last_lockout(judge_alone(evidence, suspect))
}

// This leaves out the quiet since the last lockout, which would only take time to replay.
pub fn judge_alone(evidence: Evidence, suspect: Suspect) -> Theory {
  Evidence {
    ..evidence,
    history: evidence.history.up_to_last_lockout(),
    suspects: [suspect],
  }.judge([0])
}

// The only other timing is from the first unmarked lockout, for a source that hadn't been off by
// then.
pub spec fn is_allowed(history: History, suspect: Suspect) -> Bool {
  at = suspect.timed_from else return true
  history.lockouts.first_where(lockout => not lockout.is_mistake)?.at == at
    and habit_spec.is_rhythm_assumed(suspect.schedule, suspect.habit(), suspect.period, at)
}
