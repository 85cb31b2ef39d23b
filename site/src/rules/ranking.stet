// Puts the theories in order, and picks the suspect to switch off.
import ./blame_spec
import ./theories { Evidence, Theory }
import ./theory_spec

// The lockouts that it explains, in millionths of all the lockouts and false alarms.
pub fn fit(theory: Theory) -> Int { fit_with(theory, theory.false_alarm_count()) }

pub fn fit_at_last_lockout(theory: Theory) -> Int {
  since = theory.stretches[theory.lockout_count()]
  fit_with(theory, theory.false_alarm_count() - since.false_alarms.size)
}

fn fit_with(theory: Theory, false_alarms: Int) -> Int {
  theory.explained_count() * 1_000_000 / max(theory.lockout_count() + false_alarms, 1)
}

fn minutes_out(theory: Theory) -> Int {
  theory.stretches.sum(stretch => (stretch.minutes_late() else 0).abs())
}

pub type Strength = strong | partial | weak | no_match

pub fn strength(theory: Theory) -> Strength {
  if theory.explained_count() == 0 { return :no_match }

  // One lockout could match by luck.
  if fit(theory) >= 750_000 and theory.explained_count() > 1 { return :strong }
  if fit(theory) >= 400_000 { :partial } else { :weak }
}

pub fn fit_equally(a: Theory, b: Theory) -> Bool { fit(a) == fit(b) }

// The number of real lockouts for which all of these suspects were awake.
pub fn awake_count(evidence: Evidence, members: [Size]) -> Int {
  evidence.history.lockouts.count(lockout => {
    members.all(member => evidence.suspects[member].schedule.is_awake(lockout.at))
  })
}

// Every suspect alone, in order, and then every pair.
pub fn all_theories(evidence: Evidence) -> List<Theory> {
  claim every theory in result { blame_spec.is_fair(evidence.suspects, theory) }
  claim every theory in result { theory_spec.is_replayed(evidence, theory) }
  claim every suspect in 0..evidence.suspects.size {
    any theory in result { theory.members == [suspect] }
  }

  var theories = List<Theory>()
  for suspect in 0..evidence.suspects.size { theories.push(evidence.judge([suspect])) }
  for second in 0..evidence.suspects.size {
    for first in 0..second { theories.push(evidence.judge([first, second])) }
  }

  theories
}

// A pair has to score better than either of its halves. `theories` is from `all_theories`.
pub fn is_worth_listing(theory: Theory, theories: [Theory], score: fn(Theory) -> Int) -> Bool {
  theory.members.size == 1 or theory.members.all(member => score(theory) > score(theories[member]))
}

// The theories that are worth listing, likeliest first.
pub fn rank(evidence: Evidence, theories: [Theory]) -> List<Theory> {
  claim every theory in result { theories.has(theory) }
  claim every theory in theories {
    if theory.members.size == 1 { result.has(theory) }
  }

  var ranking = theories.filter(theory => is_worth_listing(theory, theories, fit))
  ranking.sort_by(theory => {
    (-fit(theory), theory.members.size, minutes_out(theory), -awake_count(evidence, theory.members))
  })

  ranking
}

// True of a pair, neither of which would ever lock the account by itself.
pub fn is_only_together(ranking: [Theory], pair: Theory) -> Bool {
  pair.members.size == 2 and pair.members.all(member => {
    ranking.any(alone => alone.members == [member] and alone.never_locks)
  })
}

// Picks the worst offender in the likeliest theory that's still worth a test. One that has been
// `tested` is only tried again if its partner is now `off`.
pub fn suggest(evidence: Evidence, ranking: [Theory], tested: [Size], off: [Size]) -> Size? {
  for theory in ranking {
    if theory.explained_count() == 0 and awake_count(evidence, theory.members) == 0 { continue }
    has_partner_off = theory.members.any(member => off.has(member))
    choices = theory.members.filter(
      member => not off.has(member) and (has_partner_off or not tested.has(member))
    )
    if choices.min_by(member => -theory.blame(member)) is some(choice) { return choice }
  }

  none
}
