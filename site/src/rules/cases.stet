// A case is everything that the technician has entered about one employee.
import json { Json }
import ./devices { Device, DeviceKind, Habit }
import ./history { History }
import ./minutes { ClockTime, Minute, Span, day, midnight, no_end, weekday, working_days }
import ./policy { Policy }
import ./suspects { Suspect }
import ./theories { Evidence, Tolerance }

// When the employee usually types the new password. Monday is 0.
pub data SignIns { days: List<Int> = working_days, times: List<ClockTime> = [] }

// The help desk switched off the source that has this id, as a test.
pub data SwitchOff { source: Int, from: Minute, until: Minute? = none }

pub data Case is Json {
  key id: Int,
  employee: Text = "",
  is_example: Bool = false,
  history: History,
  policy: Policy = Policy {},
  sign_ins: SignIns = SignIns {},
  tolerance: Tolerance = 15,
  devices: List<Device> = [],
  // The employee has none of these.
  ruled_out: List<DeviceKind> = [],
  switch_offs: List<SwitchOff> = [],
}

pub fn Case.evidence(self, period: Span) -> Evidence {
  // Each suspect is known to be off whenever its device was, and whenever it was switched off.
  claim every suspect in result.suspects { @knows_when_off(suspect) }
  claim result.policy == @policy and result.history == @history

  var suspects = List<Suspect>()
  for device in @devices {
    for source in device.sources {
      suspects.push(Suspect(device, source, @off_for_tests(source.id), period))
    }
  }

  sign_ins = @sign_ins.during(period)
  Evidence { policy: @policy, history: @history, suspects, sign_ins, tolerance: @tolerance }
}

pub spec fn Case.knows_when_off(self, suspect: Suspect) -> Bool {
  any device in @devices {
    device.sources.has(suspect.source)
      and suspect.schedule.known_off
        == device.schedule.known_off + @off_for_tests(suspect.source.id)
  }
}

fn Case.off_for_tests(self, source: Int) -> List<Span> {
  claim every off in @switch_offs {
    if off.source == source {
      result.has(Span { from: off.from, until: off.until else no_end })
    }
  }

  @switch_offs
    .filter(off => off.source == source)
    .map(off => Span { from: off.from, until: off.until else no_end })
}

fn SignIns.during(self, period: Span) -> List<Minute> {
  var minutes = List<Minute>()
  for start in midnight(period.from)..period.until by day {
    if @days.has(weekday(start)) { minutes.append(@times.map(time => start + time)) }
  }

  minutes.filter(minute => period.has(minute)).sorted()
}

// Keeps just the sources that are at these positions in the list of suspects.
pub fn Case.with_only(self, members: [Size]) -> Case {
  ids = @source_ids()
  var narrowed = copy self
  for edit device in narrowed.devices {
    device.sources.retain(source => members.any(member => ids[member] == source.id))
  }

  narrowed
}

fn Case.source_ids(self) -> List<Int> {
  @devices.flat_map(device => device.sources.map(source => source.id))
}

// Adds the device, or replaces the one that has its id.
pub fn Case.save_device(edit self, device: Device) {
  if @devices.find_where(other => other.id == device.id) is some(position) {
    @devices[position] = device
  } else {
    @devices.push(device)
  }

  @drop_tests_of_removed_sources()
}

pub fn Case.remove_device(edit self, id: Int) {
  @devices.retain(device => device.id != id)
  @drop_tests_of_removed_sources()
}

fn Case.drop_tests_of_removed_sources(edit self) {
  ids = @source_ids()
  @switch_offs.retain(off => ids.has(off.source))
}

pub fn Case.caller(self) -> Text {
  if @employee.is_empty() { "Unnamed caller" } else { @employee }
}

pub fn Case.next_kind_to_ask_about(self) -> DeviceKind? {
  DeviceKind.all.first_where(
    kind => not @ruled_out.has(kind) and @devices.all(device => device.kind != kind)
  )
}

pub fn Case.set_habit(edit self, source_id: Int, habit: Habit) {
  for edit device in @devices {
    for edit source in device.sources {
      if source.id == source_id { source.habit = habit }
    }
  }
}
