import ../desk
import ../rules/ranking { strength }
import ./conclusion { Conclusion }
import ./habit_search { HabitSearch }
import ./lineup { Lineup }
import ./next_step { NextStep }
import ./replay { Replay }
import ./ticket_note { TicketNote }

pub view Results() {
  // The sources of the theory that was picked. The likeliest is shown until one is.
  var picked = List<Int>()
  live shown = desk.findings.ranking.find_where(
    theory => desk.findings.source_ids(theory.members) == @picked
  ) else 0

  fn pick(members: List<Size>) {
    @picked = desk.findings.source_ids(members)
    Window.focus("replay")
  }

  <div class="results">
    <div class="lead"><Conclusion/><NextStep/></div>
    if desk.case.history.has_only_mistakes() {
      // The lockouts are still drawn, but no source is replayed against them.
      <Replay theory={desk.findings.evidence.judge([])}/>
    } else if not desk.case.history.lockouts.is_empty() and not desk.findings.ranking.is_empty() {
      likeliest = desk.findings.ranking[0]
      if strength(likeliest) != :strong { <HabitSearch likeliest={likeliest}/> }
      <Replay theory={desk.findings.ranking[@shown]}/>
      <Lineup shown={@shown} on.pick={pick(value)}/>
    }
    if not desk.case.history.lockouts.is_empty() { <TicketNote/> }
  </div>
}
