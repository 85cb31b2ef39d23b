import icons { Icon }
import widgets/tooltips
import ./desk
import ./views/results { Results }

view Page() {
  <header class="bar">
    <h1><Icon name={icons.lock_keyhole}/>"Why My Account Keeps Locking"</h1>
  </header>
  <main key={desk.case.id}>
    <Results/>
  </main>
  <tooltips.Tooltips/>
}
