import icons { Icon }
import ../desk
import ../rules/history { Lockout }
import ../rules/minutes { field_text, time_text }
import ./paste_dialog { PasteDialog }
import ./when { ask_when, try_record }

live history = desk.case.history

pub view LockoutsStep() {
  var is_pasting = false

  <h3 class="say">"“When did it lock you out?”"</h3>
  <p class="muted">"List every lockout, from the log if you can. In Windows they're event 4740."</p>
  <AddLockout/>
  <button class="link paste" on.click={@is_pasting = true}>"Paste from a log"</button>
  if @is_pasting { <PasteDialog on.close={@is_pasting = false}/> }
  if @history.lockouts.is_empty() { <p class="empty">"No lockouts yet."</p> }
  <ol class="list lockout-list" tabindex="-1">
    for position, lockout in @history.lockouts {
      <LockoutItem position={position} lockout={lockout}/>
    }
  </ol>
  <p class="fact">
    <span><small>"No other lockouts up to"</small>{time_text(@history.checked_until)}</span>
    <button class="small" on.click={ask_when(:log_checked, desk.now())}>"Update"</button>
  </p>
}

view AddLockout() {
  // The time stays after it's added, since the next one is often on the same day.
  var typed = field_text(@history.lockouts.last()?.at else @history.changed_at)
  var problem: Text? = none

  <form class="field-row" on.submit={@problem = try_record(:locked, @typed)}>
    <input
      type="datetime-local"
      aria-label="Lockout time"
      value={edit @typed}
      on.input={@problem = none}
    />
    <button>"Add lockout"</button>
  </form>
  if @problem is some(problem) { <p class="danger" role="alert">{problem}</p> }
}

view LockoutItem(position: Size, lockout: Lockout) {
  <li class.mistake={lockout.is_mistake}>
    <span class="place">"{position + 1}"</span>
    <div>
      <strong>{time_text(lockout.at)}</strong>
      if @history.lacks_unlock(position, desk.case.policy) {
        <small class="warning">"Unlock time missing, so taken as at once"</small>
      } else if lockout.unlocked_at is some(at) {
        <small>"Unlocked {time_text(at)}"</small>
      } else if desk.case.policy.lock_minutes == 0 {
        <small class="warning">"Still locked"</small>
      }
      <label>
        <input
          type="checkbox"
          aria-label="Caller's mistake {position + 1}"
          checked={lockout.is_mistake}
          on.change={desk.change(case => case.history.set_mistake(lockout.at, checked))}
        />
        "Caller's mistake"
      </label>
    </div>
    <button
      class="ghost icon small"
      aria-label="Set unlock time {position + 1}"
      data-tip="It was unlocked by hand"
      on.click={ask_when(:unlocked(lockout.at), lockout.unlocked_at else lockout.at)}
    >
      <Icon name={icons.lock_keyhole_open}/>
    </button>
    <button
      class="ghost icon small"
      aria-label="Remove lockout {position + 1}"
      data-tip="Remove"
      on.click={desk.change(case => case.history.remove(lockout.at))}
    >
      <Icon name={icons.x}/>
    </button>
  </li>
}
