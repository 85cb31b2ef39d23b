import locale
import widgets/dialog
import ../desk
import ../rules/minutes { Minute, time_text }
import ../rules/pasted_log { DateOrder, add_lockouts }

data Preview { added: List<Minute>, skipped: List<(Text, Text)> }

fn preview_of(pasted: Str, order: DateOrder, now: Minute) -> Preview {
  var trial_run = copy desk.case
  skipped = add_lockouts(edit trial_run, pasted, order, now)
  added = trial_run.history.lockouts.filter(lockout => not desk.case.history.lockouts.has(lockout))
  Preview { added: added.map(lockout => lockout.at), skipped }
}

pub view PasteDialog(on.close) {
  var pasted = ""
  var order: DateOrder = if locale.is_month_first() { :month_first } else { :day_first }
  var pasted_at = desk.now()

  live preview = preview_of(@pasted, @order, @pasted_at)

  fn add() {
    desk.change(case => _ = add_lockouts(edit case, @pasted, @order, @pasted_at))
    on.close()
  }

  <dialog.AlertDialog aria-label="Paste from a log" on.close={on.close()}>
    <form class="stack" on.submit={add()}>
      <h2>"Paste from a log"</h2>
      <label>
        "One lockout on each line, in local time"
        <textarea
          rows="5"
          placeholder="2027-01-04 12:52"
          value={edit @pasted}
          on.input={@pasted_at = desk.now()}
        ></textarea>
      </label>
      <select aria-label="Order of dates" value={edit @order}>
        <option value="month_first">"1/4/2027 is 4 January"</option>
        <option value="day_first">"1/4/2027 is 1 April"</option>
      </select>
      <div class="preview">
        for at in @preview.added { <p class="success">{time_text(at)}</p> }
        for i, (line, reason) in @preview.skipped key i {
          <p class="warning">"Skipping “{line}”. {reason}"</p>
        }
      </div>
      <footer>
        <button type="button" on.click={on.close()}>"Cancel"</button>
        <button class="primary" disabled={@preview.added.is_empty()}>
          "Add {@preview.added.size.with_noun("lockout", "lockouts")}"
        </button>
      </footer>
    </form>
  </dialog.AlertDialog>
}
