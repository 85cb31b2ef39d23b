// Puts the theories in order, which makes the lineup.
import ./blame_spec
import ./minutes { day }
import ./theories { Evidence, Theory }
import ./theory_spec

pub const partial_fit = 400_000

// The lockouts that it explains, in millionths of all the lockouts and false alarms.
pub fn fit(theory: Theory) -> Int { fit_with(theory, theory.false_alarm_count()) }

// A mistake of the caller's isn't the last lockout, even if it came later.
pub fn fit_at_last_lockout(theory: Theory) -> Int {
  last = theory.stretches.find_last_where(stretch => stretch.is_scored()) else return 0
  fit_with(theory, theory.stretches[..last + 1].sum(stretch => stretch.false_alarms.size))
}

fn fit_with(theory: Theory, false_alarms: Int) -> Int {
  theory.explained_count() * 1_000_000 / max(theory.lockout_count() + false_alarms, 1)
}

fn minutes_out(theory: Theory) -> Int {
  theory.stretches.sum(stretch => (stretch.minutes_late() else 0).abs())
}

pub type Strength = strong | partial | weak | no_match

pub fn strength(theory: Theory) -> Strength {
  if theory.explained_count() == 0 { return :no_match }

  // One lockout could match by luck, besides any that came free.
  needed = if theory.has_free_match() { 3 } else { 2 }
  is_enough =
    theory.explained_count() >= needed and (theory.worked_out is none or has_held_up(theory))
  if fit(theory) >= 750_000 and is_enough { return :strong }
  if fit(theory) >= partial_fit { :partial } else { :weak }
}

// A worked-out habit was picked to fit, so it has to explain four lockouts, over a day or more.
fn has_held_up(theory: Theory) -> Bool {
  times =
    theory.stretches.filter_map(it => if it.is_explained() { it.ending.lockout_at() } else { none })
  times.size >= 4 and times[times.size - 1] - times[0] >= day
}

pub fn fit_equally(a: Theory, b: Theory) -> Bool { fit(a) == fit(b) }

// The number of unmarked lockouts for which all of these suspects were awake.
pub fn awake_count(evidence: Evidence, members: [Size]) -> Int {
  evidence.history.unmarked().count(lockout => {
    members.all(member => evidence.suspects[member].schedule.is_awake(lockout.at))
  })
}

// Every suspect alone, in order, and then every pair.
pub fn all_theories(evidence: Evidence) -> List<Theory> {
  claim every theory in result { blame_spec.is_fair(evidence.suspects, theory) }
  claim every theory in result { blame_spec.explains_no_mistake(evidence.history, theory) }
  claim every theory in result { theory_spec.is_replayed(evidence, theory) }
  claim if evidence.suspects.all(suspect => suspect.worked_out is none) {
    every theory in result { theory.worked_out is none }
  }

  claim every suspect in 0..evidence.suspects.size {
    any theory in result { theory.members == [suspect] }
  }

  var theories = List<Theory>()
  for suspect in 0..evidence.suspects.size { theories.push(evidence.judge([suspect])) }
  for second in 0..evidence.suspects.size {
    for first in 0..second { theories.push(evidence.judge([first, second])) }
  }

  theories
}

// A pair has to score better than either of its halves, and each has to have a part in a real
// lockout. `as_entered` has every suspect alone, in order, with the habit that was entered.
pub fn is_worth_listing(theory: Theory, as_entered: [Theory], score: fn(Theory) -> Int) -> Bool {
  theory.members.size == 1 or theory.members.all(member => {
    score(theory) > score(as_entered[member]) and theory.blame(member) > 0
  })
}

// The theories that are worth listing, likeliest first.
pub fn rank(evidence: Evidence, theories: [Theory], as_entered: [Theory]) -> List<Theory> {
  claim every theory in result { theories.has(theory) }
  claim every theory in theories {
    if theory.members.size == 1 { result.has(theory) }
  }

  // Each half of a pair made some of the failures behind a real lockout.
  claim every theory in result {
    theory.members.size == 1 or every member in theory.members { theory.blame(member) > 0 }
  }

  var ranking = theories.filter(theory => is_worth_listing(theory, as_entered, fit))
  ranking.sort_by(theory => {
    (
      -fit(theory),
      theory.worked_out is not none,
      theory.members.size,
      theory.has_free_match(),
      minutes_out(theory),
      -awake_count(evidence, theory.members),
    )
  })

  ranking
}

// True of a pair, neither of which would ever lock the account by itself, as entered.
pub fn is_only_together(as_entered: [Theory], pair: Theory) -> Bool {
  pair.members.size == 2 and pair.members.all(member => {
    as_entered.any(alone => alone.members == [member] and alone.never_locks)
  })
}
