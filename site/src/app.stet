import icons { Icon }
import widgets/toasts
import widgets/tooltips
import ./desk
import ./views/case_bar { CaseBar }
import ./views/interview { Interview }
import ./views/results { Results }
import ./views/when { WhenDialog }

view Page() {
  <header class="bar">
    <h1><Icon name={icons.lock_keyhole}/>"Why My Account Keeps Locking"</h1>
    <CaseBar/>
  </header>
  <main key={desk.case.id}>
    if desk.is_unreadable {
      <p class="alert danger banner">
        "The cases that were saved in this browser couldn't be read."
      </p>
    }
    if desk.case.is_example {
      <p class="banner">
        <strong>"A worked example. "</strong>
        "Dana changed her password on Monday, and something is still trying the old one. Change any answer to see the replay follow, or start a new case."
      </p>
    } else {
      <p class="banner">
        <strong>"{desk.case.caller()}. "</strong>"This case is saved in this browser only."
      </p>
    }
    <Interview/>
    <Results/>
  </main>
  <WhenDialog/>
  <toasts.ToastList/>
  <tooltips.Tooltips/>
}
