// What the replay has to be given. None of this runs: every theory is proved to meet it.
import ./habit_spec
import ./policy { Attempt }
import ./theories { Evidence }

// Positions in the list of suspects, in order and with no repeats.
pub spec fn are_members(members: [Size]) -> Bool {
  every later in 0..members.size {
    every earlier in 0..later { members[earlier] < members[later] }
  }
}

// How often this attempt is made, if just `members` have the old password.
pub spec fn times_made(evidence: Evidence, members: [Size], attempt: Attempt) -> Int {
  match attempt {
    :sign_in(at) => evidence.sign_ins.count_of(at)
    :failure(failure) => {
      suspect = evidence.suspects.get(failure.suspect) else return 0
      habit = suspect.worked_out else suspect.source.habit
      is_due =
        habit_spec.tries_at(suspect.schedule, habit, suspect.period, suspect.timed_from, failure.at)
      if members.has(failure.suspect) and is_due { habit.tries } else { 0 }
    }
  }
}

// Within a minute, a good sign-in comes first, and then the sources in the order listed.
pub spec fn turn(attempt: Attempt) -> Int {
  match attempt {
    :sign_in(_) => -1
    :failure(failure) => failure.suspect
  }
}

pub spec fn are_in_order(attempts: [Attempt]) -> Bool {
  every later in 0..attempts.size {
    every earlier in 0..later {
      (a, b) = (attempts[earlier], attempts[later])
      a.at() < b.at() or (a.at() == b.at() and turn(a) <= turn(b))
    }
  }
}

// No attempt in `from..until` is left out or repeated, and there are no others.
pub spec fn are_all(
  attempts: [Attempt],
  evidence: Evidence,
  members: [Size],
  from: Int,
  until: Int,
) -> Bool {
  every attempt: Attempt {
    attempts.count_of(attempt)
      == if from <= attempt.at() < until { times_made(evidence, members, attempt) } else { 0 }
  }
}
