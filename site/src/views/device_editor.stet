import icons { Icon }
import widgets/dialog
import ../desk
import ../rules/catalog { App, usual_hours }
import ../rules/device_form { DeviceForm, HoursRow, SourceRow, SpellRow }
import ../rules/devices { Device, DeviceKind }
import ../rules/minutes { Span, day, midnight }
import ./day_picker { DayPicker }

// This is an AlertDialog so that a stray click outside it doesn't lose the answers.
pub view DeviceEditor(device: Device, on.close) {
  var opened = desk.case
  var typed = DeviceForm.of(device)
  var problem: Text? = none

  fn save() {
    desk.change(case => case.save_device(@typed, @opened)) catch found {
      @problem = found.message
      return
    }

    on.close()
  }

  <dialog.AlertDialog class="editor" aria-label="About this device" on.close={on.close()}>
    <form on.submit={save()}>
      <label>"Device name" <input autocomplete="off" value={edit @typed.name}/></label>
      <UsualHours rows={edit @typed.hours} kind={device.kind}/>
      <Exceptions rows={edit @typed.spells}/>
      <Sources rows={edit @typed.sources}/>
      if @problem is some(problem) { <p class="alert danger" role="alert">{problem}</p> }
      <footer>
        <button type="button" on.click={on.close()}>"Cancel"</button>
        <button class="primary">"Save device"</button>
      </footer>
    </form>
  </dialog.AlertDialog>
}

view UsualHours(edit rows: List<HoursRow>, kind: DeviceKind) {
  <div class="topic" tabindex="-1">
    <h3 class="say">"“When is it usually switched on?”"</h3>
    <small class="muted">
      "From and until. Midnight to midnight is all day, and hours may run overnight."
    </small>
    for i, row in @rows {
      <div class="answer hours">
        <DayPicker label="Days {i + 1}" days={row.days} on.pick={@rows[i].days = value}/>
        <input type="time" aria-label="On from {i + 1}" value={edit @rows[i].from}/>
        <input type="time" aria-label="On until {i + 1}" value={edit @rows[i].until}/>
        <Remove label="Remove hours {i + 1}" on.click={@rows.retain(other => other.id != row.id)}/>
      </div>
    }
    <div class="row">
      <Add label="Hours" on.click={@rows.push(HoursRow.of(desk.new_id(), usual_hours(kind)))}/>
    </div>
  </div>
}

view Exceptions(edit rows: List<SpellRow>) {
  fn add() {
    from = midnight(desk.case.history.checked_until)
    @rows.push(SpellRow.of(desk.new_id(), :off, Span { from, until: from + day }))
  }

  <div class="topic" tabindex="-1">
    <h3 class="say">"“Was it definitely off at any point, or on at an odd time?”"</h3>
    <small class="muted">
      "It's never blamed for a time when it was off. Leave the end blank if it still is."
    </small>
    for i, row in @rows {
      <div class="answer spell">
        <select aria-label="Exception {i + 1}" value={edit @rows[i].power}>
          <option value="off">"Off"</option>
          <option value="on">"On"</option>
        </select>
        <input
          type="datetime-local"
          aria-label="Exception from {i + 1}"
          value={edit @rows[i].from}
        />
        <input
          type="datetime-local"
          aria-label="Exception until {i + 1}"
          value={edit @rows[i].until}
        />
        <Remove
          label="Remove exception {i + 1}"
          on.click={@rows.retain(other => other.id != row.id)}
        />
      </div>
    }
    <div class="row"><Add label="Exception" on.click={add()}/></div>
  </div>
}

view Sources(edit rows: List<SourceRow>) {
  <div class="topic" tabindex="-1">
    <h3 class="say">"“What on it uses your work password?”"</h3>
    <small class="muted">
      "The habits start as guesses. Leave the minutes blank if it only tries on waking."
    </small>
    for i, row in @rows {
      <div class="answer source">
        <input aria-label="Source {i + 1}" value={edit @rows[i].name}/>
        <span class="input">
          <input
            inputmode="numeric"
            aria-label="Tries {i + 1}"
            value={edit @rows[i].tries}
            on.input={@rows[i].is_known = true}
          />
          <span>"tries"</span>
        </span>
        <span class="input">
          <span>"every"</span>
          <input
            inputmode="numeric"
            aria-label="Minutes between tries {i + 1}"
            value={edit @rows[i].interval}
            on.input={@rows[i].is_known = true}
          />
          <span>"min"</span>
        </span>
        <Remove label="Remove source {i + 1}" on.click={@rows.retain(other => other.id != row.id)}/>
        <label class="known">
          <input
            type="checkbox"
            aria-label="I know this habit {i + 1}"
            checked={edit @rows[i].is_known}
          />
          "I know this habit"
        </label>
      </div>
    }
    <div class="row">
      for app in App.all {
        <Add label={app.label} on.click={@rows.push(SourceRow.of(app.source(desk.new_id())))}/>
      }
    </div>
  </div>
}

view Add(label: Str, ...button) {
  <button type="button" class="small" aria-label="Add {label}" ...>
    <Icon name={icons.plus}/>{label}
  </button>
}

view Remove(label: Str, ...button) {
  <button type="button" class="ghost icon" aria-label={label} ...><Icon name={icons.x}/></button>
}
