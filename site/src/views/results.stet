import ../desk
import ../rules/playback { Playback }
import ../rules/ranking { strength }
import ./conclusion { Conclusion }
import ./habit_search { HabitSearch }
import ./lineup { Lineup }
import ./next_step { NextStep }
import ./replay { Replay }
import ./ticket_note { TicketNote }

pub view Results() {
  // The sources of the theory that was picked. The likeliest is shown until one is.
  var picked = List<Int>()
  live shown = desk.findings.ranking.find_where(
    theory => desk.findings.source_ids(theory.members) == @picked
  ) else 0

  fn pick(members: List<Size>) {
    @picked = desk.findings.source_ids(members)
    Window.focus("replay")
  }

  <div class="results">
    <div class="lead"><Conclusion/><NextStep/></div>
    match desk.stage {
      :no_lockouts | :no_devices => {}
      :only_mistakes => <Replay playback={Playback.without_sources(desk.findings.evidence)}/>
      :unexplained(first) | :explained(first) => {
        if strength(first) != :strong { <HabitSearch likeliest={first}/> }
        theory = desk.findings.ranking[@shown]
        <Replay playback={Playback.of(desk.findings.evidence_for(theory), theory)}/>
        <Lineup shown={@shown} on.pick={pick(value)}/>
      }
    }
    if desk.stage is not :no_lockouts { <TicketNote/> }
  </div>
}
