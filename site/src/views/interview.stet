import widgets/tabs
import ../desk
import ./caller_step { CallerStep }
import ./devices_step { DevicesStep }
import ./lockouts_step { LockoutsStep }
import ./policy_step { PolicyStep }

table Step | title: Str {
  caller   | "Caller"
  lockouts | "Lockouts"
  policy   | "Policy"
  devices  | "Devices"
}

pub view Interview() {
  var step: Step = if desk.case.history.lockouts.is_empty() { :caller } else { :lockouts }

  fn go_on_to(next: Step) {
    @step = next
    Window.focus("interview")
  }

  <section class="sheet" id="interview" tabindex="-1">
    <h2 class="eyebrow">"The interview"</h2>
    <tabs.Tabs
      id="steps"
      aria-label="Steps"
      items={Step.all}
      selected={@step}
      on.select={@step = value}
    >
      view label(item) { {item.title} }
    </tabs.Tabs>
    <tabs.Panel id="steps" class="step">
      match @step {
        :caller => <CallerStep/>
        :lockouts => <LockoutsStep/>
        :policy => <PolicyStep/>
        :devices => <DevicesStep/>
      }
    </tabs.Panel>
    if Step.all.get(Int(@step) + 1) is some(next) {
      <button on.click={go_on_to(next)}>"Next: {next.title}"</button>
    }
  </section>
}
