import ../desk
import ../rules/ranking { strength }
import ../rules/theories { Theory }
import ../rules/wording { score_text, strength_text, worked_out_text }

const short_list = 6

// `shown` is the position in the ranking of the theory that's being replayed.
pub view Lineup(shown: Size, on.pick: List<Size>) {
  var shows_all = false

  <section class="sheet">
    <hgroup>
      <h2>"The lineup"</h2>
      <p>
        "Each source alone, and each pair that fits better than its halves do as entered. Pick one to replay it."
      </p>
    </hgroup>
    <ol class="lineup">
      for place, theory in desk.findings.ranking key place {
        if place >= short_list and not @shows_all { continue }
        <li>
          <button class="plain" aria-pressed={place == shown} on.click={on.pick(theory.members)}>
            <strong>"{place + 1}. {desk.findings.names(theory.members)}"</strong>
            if worked_out_text(theory.worked_out) is some(habit) { <small>{habit}</small> }
            <small class="muted">{score_text(desk.findings, theory)}</small>
            <span class="tally">
              for i, stretch in theory.stretches key i {
                if not stretch.is_scored() { continue }
                <span class="dot" class.explained={stretch.is_explained()}></span>
              }
              <FitBadge theory={theory}/>
            </span>
          </button>
        </li>
      }
    </ol>
    if desk.findings.ranking.size > short_list {
      <button class="link" on.click={@shows_all = not @shows_all}>
        if @shows_all { "Show fewer" } else { "Show all {desk.findings.ranking.size}" }
      </button>
    }
  </section>
}

pub view FitBadge(theory: Theory) {
  live fit = strength(theory)

  <span class="badge" class.success={@fit == :strong} class.warning={@fit == :partial}>
    {strength_text(@fit)}
  </span>
}
