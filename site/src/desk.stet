// The page's state: the saved cases, and which one is open.
import json { Json }
import locale
import storage
import extra/undo
import ./rules/analysis { analyze }
import ./rules/cases { Case }
import ./rules/example { example_case }
import ./rules/history { History }
import ./rules/minutes { Minute, start_of_week, week }
import ./rules/policy { Policy }
import ./rules/progress

// The newest case is first.
data Cabinet is Json { cases: List<Case> = [], last_opened: Int = 0 }

fn Cabinet.put(edit self, changed: Case) {
  if @cases.find_where(other => other.id == changed.id) is some(position) {
    @cases[position] = changed
  } else {
    @cases.insert(0, changed)
  }

  @last_opened = changed.id
}

var steps = undo.History<Cabinet>.new(max_steps: 100)
live cabinet = storage.slot("cases", Cabinet {}, on.outside_change: @steps.clear())

// Each tab has its own open case.
var open_id = @cabinet.value.last_opened

// The example is set two weeks back, so that its waits can be played out.
var sample = example_case(0, start_of_week(now()) - 2 * week)

pub live real_cases = @cabinet.value.cases.filter(it => not it.is_example)
live worked_example: Case = @cabinet.value.cases.first_where(it => it.is_example) else @sample
pub live case: Case = @real_cases.first_where(it => it.id == @open_id) else @worked_example
pub live is_saved = @cabinet.value.cases.any(it => it.id == @case.id)
pub live is_unreadable = @cabinet.is_unreadable
pub live can_undo = @steps.can_undo()
pub live findings = analyze(@case)
pub live stage = progress.stage(@findings)

// Changes the open case. If the change fails, nothing is saved.
pub fn change<E>(make_change: fn(edit Case) fails E) fails E {
  var changed = copy @case
  @cabinet.read_again()

  // If another tab has deleted the case, this brings it back.
  if @case.id == changed.id { changed = copy @case }
  make_change(edit changed)
  if changed != @case { save(changed) }
}

fn save(changed: Case) {
  remember_for_undo()
  @cabinet.change(it => it.put(changed))
  @open_id = changed.id
}

fn remember_for_undo() {
  @cabinet.read_again()
  @steps.record(Cabinet { ..@cabinet.value, last_opened: @case.id })
}

// This also opens the case that the change was made to, so that nothing is undone out of sight.
pub fn take_back() {
  @cabinet.read_again()
  var restored = copy @cabinet.value
  if not @steps.undo(edit restored) { return }
  @open_id = restored.last_opened
  @cabinet.set(restored)
}

pub fn open(id: Int) {
  @open_id = id
  @cabinet.change(it => it.last_opened = id)
}

pub fn open_example() { open(@sample.id) }

// The policy is the company's, so it carries over from the latest case.
pub fn start_case() {
  policy = @real_cases.first()?.policy else Policy {}
  save(Case { id: new_id(), history: History(start_of_week(now())), policy })
}

// Deleting the example just puts it back as it began.
pub fn delete_case() {
  (id, was_example) = (@case.id, @case.is_example)
  remember_for_undo()
  @cabinet.change(it => it.cases.retain(other => other.id != id))
  if not was_example { open(@real_cases.first()?.id else @sample.id) }
}

pub fn new_id() -> Int { 1 + Random.below(1 << 50) }

pub fn now() -> Minute {
  moment = Clock.now()
  (moment + (locale.utc_offset(moment) else 0s)).ms().floor_div(60_000)
}
