import ../rules/minutes { weekday_names }

pub view DayPicker(label: Str, days: List<Int>, on.pick: List<Int>) {
  <div role="group" aria-label={label}>
    for day, name in weekday_names key day {
      <button type="button" aria-pressed={days.has(day)} on.click={on.pick(toggled(days, day))}>
        {name}
      </button>
    }
  </div>
}

fn toggled(days: List<Int>, day: Int) -> List<Int> {
  if days.has(day) { days.filter(other => other != day) } else { (days + [day]).sorted() }
}
