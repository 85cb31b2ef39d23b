import icons { Icon }
import ../desk
import ../rules/theories { Theory }
import ../rules/wording { habit_text, only_mistakes_text, remarks, score_text, worked_out_text }
import ./lineup { FitBadge }

pub view Conclusion() {
  <section class="sheet conclusion">
    match desk.stage {
      :no_lockouts => <Hint title="Start with the lockouts">
        "Enter when the account locked, and then ask about each device. The likeliest source appears here as you go."
      </Hint>
      :only_mistakes => <Hint title={only_mistakes_text}>
        "So nothing points to a device, and there's nothing to switch off. If the account locks by itself, add that lockout."
      </Hint>
      :no_devices => <Hint title="Now ask about the devices">
        "Something is still trying the old password. Add each device that could have saved it."
      </Hint>
      :unexplained(_) => <Hint title="Nothing explains these lockouts yet">
        "No source, and no pair, locks the account at those times. Check the policy and the hours, and ask about forgotten devices, such as an old phone or a meeting room PC."
      </Hint>
      :explained(best) => <Likeliest best={best}/>
    }
  </section>
}

view Hint(title: Str, children: view()) {
  <div class="hint">
    <Icon name={icons.scan_search}/>
    <h2>{title}</h2>
    <p class="muted">children()</p>
  </div>
}

view Likeliest(best: Theory) {
  <header>
    <h2 class="eyebrow">
      if best.members.size == 1 { "Likeliest source" } else { "Likeliest sources" }
    </h2>
    <FitBadge theory={best}/>
  </header>
  <ul>
    for place, member in best.members key place {
      suspect = desk.findings.evidence.suspects.get(member) else continue
      habit = worked_out_text(best.worked_out) else habit_text(suspect.source.habit)
      <li class="member-{place}">
        <strong>{suspect.name()}</strong>
        <small class="muted">
          "{habit} · {best.blame(member)} of {best.members.sum(it => best.blame(it))} counted failures"
        </small>
      </li>
    }
  </ul>
  <p>{score_text(desk.findings, best)}</p>
  for remark in remarks(desk.findings, best) { <p>{remark}</p> }
}
