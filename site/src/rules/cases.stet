// A case is everything that the technician has entered about one employee.
import json { Json }
import ./device_form { DeviceForm, Problem }
import ./devices { Device, DeviceKind, Habit, Source }
import ./habit_spec
import ./history { History }
import ./minutes { ClockTime, Minute, Span, day, midnight, no_end, weekday, working_days }
import ./policy { Policy }
import ./suspects { Suspect }
import ./theories { Evidence, TimesInOrder, Tolerance }

// When the employee usually types the new password. Monday is 0.
pub data SignIns { days: List<Int> = working_days, times: List<ClockTime> = [] }

// The help desk switched off the source that has this id, as a test.
pub data SwitchOff { source: Int, from: Minute, until: Minute? = none }

// They began on the same minute, and neither source is back on.
pub fn SwitchOff.runs_with(self, other: SwitchOff) -> Bool {
  @from == other.from and @until is none and other.until is none
}

pub data Case is Json {
  key id: Int,
  employee: Text = "",
  is_example: Bool = false,
  history: History,
  policy: Policy = Policy {},
  sign_ins: SignIns = SignIns {},
  tolerance: Tolerance = 15,
  devices: List<Device> = [],
  // The employee has none of these.
  ruled_out: List<DeviceKind> = [],
  switch_offs: List<SwitchOff> = [],
}

pub fn Case.evidence(self, period: Span) -> Evidence {
  // Each suspect is known to be off whenever its device was, and whenever it was switched off.
  claim every suspect in result.suspects { @knows_when_on_and_off(suspect) }
  claim @is_given_in_full(result, period.from, period.until)
  claim every suspect in result.suspects {
    suspect.timed_from is none and suspect.worked_out is none
  }

  var suspects = List<Suspect>()
  for i, device in @devices {
    for j, source in device.sources {
      invariant suspects.map(it => it.source)
        == @devices[..i].flat_map(it => it.sources) + device.sources[..j]
      invariant every it in suspects {
        @knows_when_on_and_off(it)
          and it.period == period
          and it.timed_from is none
          and it.worked_out is none
      }

      suspects.push(Suspect(device, source, @off_for_tests(source.id), period))
    }
  }

  sign_ins = @sign_ins.during(period)
  Evidence { policy: @policy, history: @history, suspects, sign_ins, tolerance: @tolerance }
}

// The evidence has all that was entered, for the time `from..until`, and nothing else.
pub spec fn Case.is_given_in_full(self, evidence: Evidence, from: Int, until: Int) -> Bool {
  (evidence.policy, evidence.history, evidence.tolerance) == (@policy, @history, @tolerance)
    and evidence.suspects.map(suspect => suspect.source)
      == @devices.flat_map(device => device.sources)
    and (every suspect in evidence.suspects {
      @knows_when_on_and_off(suspect)
        and suspect.period.from == from
        and suspect.period.until == until
    })
    and every minute: Int {
      evidence.sign_ins.count_of(minute)
        == if from <= minute < until { @sign_ins.count_at(minute) } else { 0 }
    }
}

pub spec fn Case.knows_when_on_and_off(self, suspect: Suspect) -> Bool {
  any device in @devices {
    device.sources.has(suspect.source)
      and suspect.device_name == device.name
      and suspect.schedule.usual == device.schedule.usual
      and suspect.schedule.also_on == device.schedule.also_on
      and suspect.device_off == device.schedule.known_off
      and suspect.test_spans == @off_for_tests(suspect.source.id)
      and suspect.schedule.known_off
        == device.schedule.known_off + @off_for_tests(suspect.source.id)
  }
}

fn Case.off_for_tests(self, source: Int) -> List<Span> {
  claim every off in @switch_offs {
    if off.source == source {
      result.has(Span { from: off.from, until: off.until else no_end })
    }
  }

  claim every span in result {
    any off in @switch_offs {
      off.source == source and span == Span { from: off.from, until: off.until else no_end }
    }
  }

  @switch_offs
    .filter(off => off.source == source)
    .map(off => Span { from: off.from, until: off.until else no_end })
}

spec fn SignIns.count_at(self, minute: Int) -> Int {
  if not habit_spec.is_one_of(@days, minute.floor_div(1440)) { return 0 }
  @times.count(time => time == minute.floor_mod(1440))
}

fn SignIns.during(self, period: Span) -> TimesInOrder {
  claim every minute: Int {
    result.count_of(minute) == if period.has(minute) { @count_at(minute) } else { 0 }
  }

  var minutes = List<Minute>()
  first_day = period.from.floor_div(day)
  for today in first_day..period.until.floor_div(day) + 1 {
    invariant every minute: Int {
      minutes.count_of(minute)
        == if first_day <= minute.floor_div(1440) < today { @count_at(minute) } else { 0 }
    }

    if @days.has(weekday(today * day)) { minutes.append(@on_day(today)) }
  }

  minutes.filter(minute => period.has(minute)).sorted()
}

fn SignIns.on_day(self, day_number: Int) -> List<Minute> {
  claim every minute: Int {
    result.count_of(minute)
      == if minute.floor_div(1440) == day_number {
        @times.count(time => time == minute.floor_mod(1440))
      } else {
        0
      }
  }

  @times.map(time => day_number * day + time)
}

pub fn Case.source_ids(self) -> List<Int> {
  @devices.flat_map(device => device.sources.map(source => source.id))
}

const changed_elsewhere = Problem {
  message: "This device was changed elsewhere, so nothing was saved. Cancel, and open it again.",
}

// Adds the device, or replaces the one that has its id. `opened` is the case as it was when the
// form was opened, since another tab may have saved it meanwhile.
pub fn Case.save_device(edit self, form: DeviceForm, opened: Case) {
  claim if fails { identical(self, old self) }

  // It replaces only the answers that the form showed, and drops no test that's newer than those.
  claim if succeeds { old @device(form.id) == opened.device(form.id) }
  claim every off in old @switch_offs { @switch_offs.has(off) or opened.switch_offs.has(off) }

  // The rest of the case is kept.
  claim every other in old @devices { other.id == form.id or @devices.has(other) }
  claim every off in old @switch_offs {
    @switch_offs.has(off) == @source_ids().has(off.source) or fails
  }

  claim self == Case { ..old self, devices: @devices, switch_offs: @switch_offs }

  if @device(form.id) != opened.device(form.id) { fail changed_elsewhere }
  device = form.to_device(@devices)
  var saved = copy self
  if @devices.find_where(other => other.id == form.id) is some(position) {
    saved.devices[position] = device
  } else {
    saved.devices.push(device)
  }

  saved.drop_tests_of_removed_sources()
  if @switch_offs.any(off => not saved.switch_offs.has(off) and not opened.switch_offs.has(off)) {
    fail changed_elsewhere
  }

  self = saved
}

fn Case.device(self, id: Int) -> Device? { @devices.first_where(device => device.id == id) }

pub fn Case.remove_device(edit self, id: Int) {
  @devices.retain(device => device.id != id)
  @drop_tests_of_removed_sources()
}

fn Case.drop_tests_of_removed_sources(edit self) {
  ids = @source_ids()
  @switch_offs.retain(off => ids.has(off.source))
}

pub fn Case.caller(self) -> Text {
  if @employee.is_empty() { "Unnamed caller" } else { @employee }
}

pub fn Case.next_kind_to_ask_about(self) -> DeviceKind? {
  DeviceKind.all.first_where(
    kind => not @ruled_out.has(kind) and @devices.all(device => device.kind != kind)
  )
}

pub fn Case.set_habit(edit self, source_id: Int, habit: Habit) {
  for edit device in @devices {
    for edit source in device.sources {
      if source.id == source_id { source = Source { ..source, habit, is_known: true } }
    }
  }
}
