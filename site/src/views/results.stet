import ../desk
import ../rules/ranking { strength }
import ./conclusion { Conclusion }
import ./habit_search { HabitSearch }
import ./lineup { Lineup }
import ./next_step { NextStep }
import ./replay { Replay }
import ./ticket_note { TicketNote }

pub view Results() {
  // The sources of the theory that was picked. The likeliest is shown until one is.
  var picked = List<Int>()
  live shown = desk.findings.ranking.find_where(
    theory => desk.findings.source_ids(theory.members) == @picked
  ) else 0

  fn pick(members: List<Size>) {
    @picked = desk.findings.source_ids(members)
    Window.focus("replay")
  }

  <div class="results">
    <div class="lead"><Conclusion/><NextStep/></div>
    match desk.stage {
      :no_lockouts | :no_devices => {}
      // The lockouts are still drawn, but no source is replayed against them.
      :only_mistakes => <Replay theory={desk.findings.evidence.judge([])}/>
      :unexplained(first) | :explained(first) => {
        if strength(first) != :strong { <HabitSearch likeliest={first}/> }
        <Replay theory={desk.findings.ranking[@shown]}/>
        <Lineup shown={@shown} on.pick={pick(value)}/>
      }
    }
    if desk.stage is not :no_lockouts { <TicketNote/> }
  </div>
}
