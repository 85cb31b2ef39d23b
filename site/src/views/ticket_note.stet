import browser
import icons { Icon }
import widgets/toasts
import ../desk
import ../rules/ticket { ticket_lines }

live lines = ticket_lines(desk.case, desk.findings)

action copy_note() {
  skip if running

  if await Clipboard.write(@lines.join("\n")) {
    toasts.show("The note was copied.", kind: :success)
  } else {
    toasts.show("This browser wouldn't copy it. Select the note and copy it by hand.", kind: :error)
  }
}

pub view TicketNote() {
  <section class="sheet">
    <header class="row">
      <h2>"For the ticket"</h2>
      <button class="end" on.click={copy_note()}>
        <Icon name={icons.copy_icon}/>"Copy the note"
      </button>
    </header>
    <div class="note">
      for i, line in @lines key i { <p>{line}</p> }
    </div>
  </section>
}
