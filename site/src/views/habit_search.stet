import ../desk
import ../rules/cases { Case }
import ../rules/offers { Offer, better_habits }
import ../rules/theories { Theory }
import ../rules/wording { habit_text, score_text }

data Search { case: Case, offers: List<Offer> }

pub view HabitSearch(likeliest: Theory) {
  // A search is hundreds of replays, so it's only run on request. Any edit makes it stale.
  var search: Search? = none

  fn run() {
    @search = Search { case: desk.case, offers: better_habits(desk.findings.evidence, likeliest) }
  }

  <section class="sheet guesses" tabindex="-1">
    <header class="row">
      <hgroup>
        <h2>"Could a retry habit be wrong?"</h2>
        <p>"A better fit is only a lead, so test it by switching off."</p>
      </hgroup>
      <button class="end" on.click={run()}>"Try other habits"</button>
    </header>
    if @search is some(search) and search.case == desk.case {
      if search.offers.is_empty() {
        <p class="fact">"No common habit makes any one source fit better."</p>
      }
      for offer in search.offers { <Lead offer={offer}/> }
    }
  </section>
}

view Lead(offer: Offer) {
  suspect = desk.findings.evidence.suspects.get(offer.suspect) else return

  <p class="fact">
    <span>
      <strong>"{suspect.name()}, with {habit_text(offer.habit)}"</strong>
      <small>{score_text(desk.findings, offer.theory)}</small>
    </span>
    <button
      class="small"
      aria-label="Use this habit for {suspect.name()}"
      on.click={desk.change(case => case.set_habit(suspect.source.id, offer.habit))}
    >
      "Use this habit"
    </button>
  </p>
}
