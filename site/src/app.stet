import icons { Icon }
import widgets/tooltips
import ./desk
import ./views/interview { Interview }
import ./views/results { Results }
import ./views/when { WhenDialog }

view Page() {
  <header class="bar">
    <h1><Icon name={icons.lock_keyhole}/>"Why My Account Keeps Locking"</h1>
  </header>
  <main key={desk.case.id}>
    <Interview/>
    <Results/>
  </main>
  <WhenDialog/>
  <tooltips.Tooltips/>
}
