// All that's drawn of a replay, in the timeline and the tables.
import ./devices { Habit }
import ./replay_spec
import ./stretches { Stretch, replay_stretches }
import ./theories { Evidence, Theory }

pub type Playback {
  // Each of its suspects gets a lane, and those at the positions in `members` make attempts.
  pub readonly evidence: Evidence,
  pub readonly members: List<Size>,
  pub readonly worked_out: Habit?,
  pub readonly stretches: List<Stretch>,
}
  claim replay_spec.are_members(@members)

// `evidence` is what the theory was replayed from.
pub fn Playback.of(evidence: Evidence, theory: Theory) -> Playback {
  Playback {
    evidence,
    members: theory.members,
    worked_out: theory.worked_out,
    stretches: theory.stretches,
  }
}

// Just the real lockouts and the good sign-ins, for a case in which nothing points to a device.
pub fn Playback.without_sources(entered: Evidence) -> Playback {
  evidence = Evidence { ..entered, suspects: [] }
  Playback { evidence, members: [], worked_out: none, stretches: replay_stretches(evidence, []) }
}
