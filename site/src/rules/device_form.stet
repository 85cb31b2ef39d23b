// A device as it's being typed in, and the checks that turn that into a Device.
import ./devices { Device, DeviceKind, Habit, Hours, Interval, Schedule, Source, Tries }
import ./minutes { Span, clock_text, field_text, no_end, parse_clock, parse_field }

pub type Power = off | on

pub data HoursRow { key id: Int, days: List<Int>, from: Text, until: Text }
pub data SpellRow { key id: Int, power: Power, from: Text, until: Text }
pub data SourceRow { key id: Int, name: Text, tries: Text, interval: Text, is_known: Bool }

pub data DeviceForm {
  id: Int,
  kind: DeviceKind,
  name: Text,
  hours: List<HoursRow> = [],
  spells: List<SpellRow> = [],
  sources: List<SourceRow> = [],
}

pub data Problem { message: Text }

pub fn DeviceForm.of(device: Device) -> DeviceForm {
  var form = DeviceForm {
    id: device.id,
    kind: device.kind,
    name: device.name,
    sources: device.sources.map(SourceRow.of),
  }

  for id, hours in device.schedule.usual { form.hours.push(HoursRow.of(id, hours)) }
  for span in device.schedule.known_off {
    form.spells.push(SpellRow.of(form.spells.size, :off, span))
  }

  for span in device.schedule.also_on { form.spells.push(SpellRow.of(form.spells.size, :on, span)) }
  form
}

pub fn HoursRow.of(id: Int, hours: Hours) -> HoursRow {
  HoursRow { id, days: hours.days, from: clock_text(hours.from), until: clock_text(hours.until) }
}

pub fn SpellRow.of(id: Int, power: Power, span: Span) -> SpellRow {
  until = if span.until == no_end { "" } else { field_text(span.until) }
  SpellRow { id, power, from: field_text(span.from), until }
}

pub fn SourceRow.of(source: Source) -> SourceRow {
  interval = source.habit.interval.map(minutes => "{minutes}") else ""
  tries = "{source.habit.tries}"
  SourceRow { id: source.id, name: source.name, tries, interval, is_known: source.is_known }
}

// `others` are the case's devices. The findings go by name, so no two may share one.
pub fn DeviceForm.to_device(self, others: [Device]) -> Device {
  name = @name.trim()
  if name.is_empty() { fail Problem { message: "Give the device a name." } }
  if others.any(other => other.id != @id and other.name == name) {
    fail Problem { message: "Another device is already called {name}." }
  }

  sources = @sources.map(row => row.to_source())
  if sources.is_empty() {
    fail Problem { message: "Add at least one thing that uses the password." }
  }

  if Set.of(sources.map(source => source.name)).size < sources.size {
    fail Problem { message: "Give each thing that uses the password its own name." }
  }

  schedule = Schedule {
    usual: @hours.map(row => row.to_hours()),
    also_on: @spans(:on),
    known_off: @spans(:off),
  }

  Device { id: @id, kind: @kind, name, schedule, sources }
}

fn DeviceForm.spans(self, power: Power) -> List<Span> {
  @spells.filter(row => row.power == power).map(row => row.to_span())
}

fn HoursRow.to_hours(self) -> Hours {
  if @days.is_empty() {
    fail Problem { message: "Pick at least one day for the usual hours." }
  }

  (some(from), some(until)) = (parse_clock(@from), parse_clock(@until))
    else fail Problem { message: "The usual hours need a start and an end." }
  Hours { days: @days, from, until }
}

fn SpellRow.to_span(self) -> Span {
  from = parse_field(@from) else fail Problem { message: "Say when each exception began." }
  if @until.is_empty() { return Span { from, until: no_end } }
  if parse_field(@until) is some(until) and from < until { return Span { from, until } }
  fail Problem { message: "An exception has to end after it begins." }
}

fn SourceRow.to_source(self) -> Source {
  name = @name.trim()
  if name.is_empty() {
    fail Problem { message: "Give each thing that uses the password its own name." }
  }

  tries = read_tries(@tries) else fail Problem { message: "{name} needs from 1 to 50 tries." }
  interval = read_interval(@interval)
  if interval is none and not @interval.is_blank() {
    fail Problem { message: "{name} needs from 1 to 10,080 minutes between tries, or a blank." }
  }

  Source { id: @id, name, habit: Habit { tries, interval }, is_known: @is_known }
}

fn read_tries(text: Str) -> Tries? { Tries.of(try text.trim().to_int()) }

fn read_interval(text: Str) -> Interval? { Interval.of(try text.trim().to_int()) }
