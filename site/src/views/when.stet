// The one dialog that asks when something happened.
import widgets/dialog
import ../desk
import ../rules/minutes { Minute, field_text, parse_field }
import ../rules/updates { Update, record }

data Question { case_id: Int, update: Update, suggested: Minute }

var question: Question? = none

pub fn ask_when(update: Update, suggested: Minute) {
  @question = Question { case_id: desk.case.id, update, suggested }
}

// Records the time that's in a field. Returns what's wrong with it, or none if it was saved.
pub fn try_record(update: Update, typed: Str) -> Text? {
  at = parse_field(typed) else return "Enter a date and a time."
  now = desk.now()
  desk.change(case => record(edit case, update, at, now)) catch refusal { return refusal.message }
  none
}

table title(update: Update) -> Str {
  :password_changed => "When was the password changed?"
  :locked           => "When did the account lock?"
  :unlocked(_)      => "When was the account unlocked?"
  :log_checked      => "Up to when is the list of lockouts complete?"
  :switched_off(_)  => "When was it switched off?"
  :switched_on(_)   => "When was it switched back on?"
}

pub view WhenDialog() {
  // Another tab may have deleted the case that the question was about.
  if @question is some(asked) and asked.case_id == desk.case.id {
    <dialog.Dialog aria-label={title(asked.update)} on.close={@question = none}>
      <WhenForm update={asked.update} suggested={asked.suggested}/>
    </dialog.Dialog>
  }
}

view WhenForm(update: Update, suggested: Minute) {
  var typed = field_text(suggested)
  var problem: Text? = none

  fn save() {
    @problem = try_record(update, @typed)
    if @problem is none { @question = none }
  }

  <form class="stack" on.submit={save()}>
    <h2>{title(update)}</h2>
    <div class="field-row">
      <input type="datetime-local" aria-label="Date and time" value={edit @typed} autofocus/>
      <button type="button" on.click={@typed = field_text(desk.now())}>"Now"</button>
    </div>
    if @problem is some(problem) { <p class="danger" role="alert">{problem}</p> }
    <footer>
      <button type="button" on.click={@question = none}>"Cancel"</button>
      <button class="primary">"Save"</button>
    </footer>
  </form>
}
