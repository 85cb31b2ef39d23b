// The page's state: the saved cases, and which one is open.
import json { Json }
import locale
import storage
import ./rules/analysis { analyze }
import ./rules/cases { Case }
import ./rules/example { example_case }
import ./rules/minutes { Minute, start_of_week, week }

data Cabinet is Json { cases: List<Case> = [] }

fn Cabinet.put(edit self, changed: Case) {
  if @cases.find_where(other => other.id == changed.id) is some(position) {
    @cases[position] = changed
  } else {
    @cases.insert(0, changed)
  }
}

live cabinet = storage.slot("cases", Cabinet {})

// The example is set two weeks back, so that its waits can be played out.
var sample = example_case(0, start_of_week(now()) - 2 * week)

pub live case: Case = @cabinet.value.cases.first() else @sample
pub live findings = analyze(@case)

// If the change fails, nothing is saved.
pub fn change<E>(make_change: fn(edit Case) fails E) fails E {
  @cabinet.read_again()
  var changed = copy @case
  make_change(edit changed)
  @cabinet.change(it => it.put(changed))
}

pub fn now() -> Minute {
  moment = Clock.now()
  (moment + (locale.utc_offset(moment) else 0s)).ms().floor_div(60_000)
}
