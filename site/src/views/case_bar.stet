import icons { Icon }
import widgets/menus
import widgets/toasts
import ../desk
import ../rules/cases { Case }
import ../rules/minutes { day_text }

pub view CaseBar() {
  <div class="row">
    <button class="on-bar" disabled={not desk.can_undo} on.click={desk.take_back()}>
      <Icon name={icons.undo_2}/>"Undo"
    </button>
    <menus.Menu class="on-bar">
      view label() { <Icon name={icons.folder_open}/>"Cases" }
      for case in desk.real_cases {
        <menus.RadioItem checked={case.id == desk.case.id} on.click={desk.open(case.id)}>
          {title(case)}
        </menus.RadioItem>
      }
      <menus.RadioItem checked={desk.case.is_example} on.click={desk.open_example()}>
        "The worked example"
      </menus.RadioItem>
      if desk.is_saved {
        <hr/>
        <menus.MenuItem on.click={delete()}>
          if desk.case.is_example { "Reset the example" } else { "Delete this case" }
        </menus.MenuItem>
      }
    </menus.Menu>
    <button class="on-bar" on.click={desk.start_case()}><Icon name={icons.plus}/>"New case"</button>
  </div>
}

fn title(case: Case) -> Text { "{case.caller()}, {day_text(case.history.changed_at)}" }

fn delete() {
  if not desk.case.is_example { toasts.show("The case was deleted. Undo brings it back.") }
  desk.delete_case()
}
