// What to switch off, and how the wait for confirmation is going.
import icons { Icon }
import widgets/menus
import ../desk
import ../rules/advice {
  cleanup_text, kind_of_lockout, leave_off_text, out_of_time_text, reasons, trial_text,
  untested_text,
}
import ../rules/confirmation { Wait }
import ../rules/minutes { Minute, length_text, time_text }
import ../rules/progress { next_step }
import ../rules/trials { Trial }
import ../rules/updates { Update }
import ./when { ask_when }

live checked_until = desk.case.history.checked_until

pub view NextStep() {
  live step = next_step(desk.findings)
  live has_tests = not desk.findings.trials.is_empty()
  live is_shown = match @step {
    // The conclusion's hint already says these, so there's only an earlier test to show.
    :enter_lockouts | :watch_for_lockout | :ask_about_devices => @has_tests
    :switch_off(_) | :ask_about_other_devices | :follow_test(_) => true
  }

  if not @is_shown { return }
  <section
    class="sheet next-step"
    class.fixed={@step is :follow_test(trial) and trial.verdict is some(:confirmed(_))}
    tabindex="-1"
  >
    <h2 class="eyebrow">"Next step"</h2>
    match @step {
      :enter_lockouts | :ask_about_devices => {}
      :watch_for_lockout => <h3>"Watch for another lockout"</h3>
      :switch_off(suspects) => <Suggestion suspects={suspects}/>
      :ask_about_other_devices => {
        <h3>"Ask about other devices"</h3>
        if @has_tests {
          <p>"Everything that fits these lockouts has been tested."</p>
        }
        <div class="row"><TestAnother/></div>
      }
      :follow_test(trial) => <Watch trial={trial}/>
    }
    for i, trial in desk.findings.trials_to_report() key i {
      if @step != :follow_test(trial) { <EarlierTrial trial={trial}/> }
    }
  </section>
}

// A real call is happening now, but the example has a clock of its own.
fn ask(update: Update, in_example: Minute) {
  ask_when(update, if desk.case.is_example { min(in_example, desk.now()) } else { desk.now() })
}

view Suggestion(suspects: [Size]) {
  live sources = desk.findings.source_ids(suspects)
  live forecast = desk.findings.forecast(desk.case, @sources)

  <h3>"Switch off {desk.findings.names(suspects)}"</h3>
  if suspects.size > 1 {
    <p>"The times can't tell these apart, so test them in one go."</p>
  }
  if leave_off_text(desk.findings) is some(warning) { <p class="leave-off">{warning}</p> }
  match @forecast {
    some(:waiting(wait)) => {
      <p>
        "Then wait "
        <strong>{length_text(wait.needed())}</strong>
        ", if the quiet starts on {time_text(wait.from)}. That's the longest of:"
      </p>
      <Reasons wait={wait}/>
    }
    some(:still_locked) => <p>"Then unlock the account. The wait starts from there."</p>
    some(:out_of_time) => <p>"{out_of_time_text}."</p>
    else => <p>
      "With only one {kind_of_lockout(desk.case.history)} there's no usual gap yet, so waiting can't confirm the fix."
    </p>
  }
  <div class="row">
    <button class="primary" on.click={ask(:switched_off(@sources), @checked_until)}>
      <Icon name={icons.power}/>"It's switched off"
    </button>
    <TestAnother class="ghost"/>
  </div>
}

view TestAnother(...button) {
  live suspects = desk.findings.evidence.suspects
  live off = desk.findings.switched_off()

  <menus.Menu disabled={@off.size == @suspects.size} ...>
    view label() { "Test another" }
    for position, other in @suspects key position {
      if @off.has(Size(position)) { continue }
      <menus.MenuItem on.click={ask(:switched_off([other.source.id]), @checked_until)}>
        {other.name()}
      </menus.MenuItem>
    }
  </menus.Menu>
}

fn watch_title(trial: Trial) -> Text {
  match trial.verdict {
    some(:confirmed(_)) => "The fix is confirmed"
    some(:waiting(wait)) => "Wait until {time_text(wait.due())}"
    some(:still_locked) => "Unlock the account"
    some(:out_of_time) => out_of_time_text
    some(:no_usual_gap) => "This can't be confirmed yet"
    some(:locked_again(_)) | none => panic("only a standing test is followed")
  }
}

view Watch(trial: Trial) {
  <h3>
    if trial.verdict is some(:confirmed(_)) { <Icon name={icons.circle_check}/>" " }
    {watch_title(trial)}
  </h3>
  <p>{trial_text(desk.findings, trial)}</p>
  if trial.verdict is some(:waiting(wait)) {
    <progress aria-label="Quiet time so far" value={wait.quiet} max={wait.needed()}></progress>
    <Reasons wait={wait}/>
  }
  if trial.verdict is some(:confirmed(_)) {
    <p><strong>{cleanup_text(desk.findings, trial)}</strong></p>
  }
  if untested_text(trial) is some(warning) { <p class="alert warning untested">{warning}</p> }
  <div class="row">
    if trial.verdict is some(:waiting(wait)) {
      <button class="primary" on.click={ask(:log_checked, wait.due())}>"Still quiet"</button>
    }
    if trial.verdict is some(:still_locked) and desk.case.history.lockouts.last() is some(last) {
      <button class="primary" on.click={ask(:unlocked(last.at), @checked_until)}>
        "It's unlocked"
      </button>
    }
    <button on.click={ask(:locked, max(@checked_until, trial.switch_off.from) + 1)}>
      "It locked again"
    </button>
    if not is_shared(trial) and trial.verdict is not some(:confirmed(_)) { <BackOn trial={trial}/> }
  </div>
  if is_shared(trial) { <Sharing trial={trial}/> }
}

view Reasons(wait: Wait) {
  <dl>
    for (reason, length) in reasons(wait) key reason {
      <div class.decides={length == wait.needed()}>
        <dt>{reason}</dt><dd>{length_text(length)}</dd>
      </div>
    }
  </dl>
}

view EarlierTrial(trial: Trial) {
  <div class="fact earlier">
    <small>{trial_text(desk.findings, trial)}</small>
    if not is_shared(trial) and trial.switch_off.until is none { <BackOn trial={trial}/> }
  </div>
  if is_shared(trial) { <Sharing trial={trial}/> }
}

fn is_shared(trial: Trial) -> Bool { desk.findings.sharing(trial).size > 1 }

// Each source in a shared wait can come back on by itself.
view Sharing(trial: Trial) {
  for one in desk.findings.sharing(trial) key one.suspect {
    name = desk.findings.names([one.suspect])
    <div class="fact sharing">
      <small>{name}</small>
      <BackOn trial={one} aria-label="It's back on: {name}"/>
    </div>
  }
}

view BackOn(trial: Trial, ...button) {
  <button
    class="ghost"
    on.click={ask(
      :switched_on(trial.switch_off.source),
      max(@checked_until, trial.switch_off.from),
    )}
    ...
  >
    "It's back on"
  </button>
}
