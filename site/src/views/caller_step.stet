import icons { Icon }
import ../desk
import ../rules/minutes { clock_text, parse_clock, time_text }
import ./day_picker { DayPicker }
import ./when { ask_when }

pub view CallerStep() {
  <label>
    "Who is locked out?"
    <input
      autocomplete="off"
      value={desk.case.employee}
      on.change={desk.change(case => case.employee = value.trim())}
    />
  </label>
  <h3 class="say">"“When did you change your password?”"</h3>
  <p class="fact">
    <span class="changed-at">{time_text(desk.case.history.changed_at)}</span>
    <button class="small" on.click={ask_when(:password_changed, desk.case.history.changed_at)}>
      "Set the time"
    </button>
  </p>
  <SignIns/>
}

view SignIns() {
  var typed = "09:00"

  live sign_ins = desk.case.sign_ins

  fn add() {
    time = parse_clock(@typed) else return
    if @sign_ins.times.has(time) { return }
    desk.change(case => case.sign_ins.times = (case.sign_ins.times + [time]).sorted())
  }

  <h3 class="say">"“When do you usually type the new one?”"</h3>
  <p class="muted">"A good sign-in can reset the count. Skip this if they aren't sure."</p>
  <form class="field-row" on.submit={add()}>
    <input type="time" aria-label="Sign-in time" value={edit @typed} required/>
    <button>"Add sign-in"</button>
  </form>
  if not @sign_ins.times.is_empty() {
    <div class="row sign-in-times">
      for time in @sign_ins.times {
        <button
          class="small"
          aria-label="Remove the sign-in at {clock_text(time)}"
          on.click={desk.change(case => case.sign_ins.times.retain(other => other != time))}
        >
          {clock_text(time)}<Icon name={icons.x}/>
        </button>
      }
    </div>
    <DayPicker
      label="Sign-in days"
      days={@sign_ins.days}
      on.pick={desk.change(case => case.sign_ins.days = value)}
    />
  }
}
