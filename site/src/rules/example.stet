// The worked example: a phone and a mapped drive that are each harmless alone.
import ./cases { Case, SignIns }
import ./devices { Device, Habit, Hours, Interval, Schedule, Source, Tries }
import ./history { History }
import ./minutes { ClockTime, Minute, Span, day, every_day, hour, working_days }

// Each is a day of the week, an hour and a minute.
const lockouts = [(0, 12, 52), (0, 16, 47), (1, 12, 55), (1, 16, 51), (3, 12, 49), (3, 16, 53)]

pub fn example_case(id: Int, monday: Minute) -> Case {
  Case {
    id,
    employee: "Dana Whitfield",
    is_example: true,
    history: example_history(monday) catch _ { panic("the example's times contradict each other") },
    sign_ins: SignIns { times: [clock(8, 50), clock(13, 30)] },
    devices: [phone(), work_laptop(monday), home_laptop(), tablet(monday)],
  }
}

fn example_history(monday: Minute) -> History {
  var history = History(monday + clock(9, 15))
  for (days, hours, minutes) in lockouts {
    history.add(monday + days * day + clock(hours, minutes))
  }

  history.set_checked_until(monday + 3 * day + clock(17, 30))
  history
}

fn phone() -> Device {
  schedule = Schedule {
    usual: [Hours { days: every_day, from: clock(6, 40), until: clock(23, 0) }],
  }

  Device { id: 1, kind: :phone, name: "Phone", schedule, sources: [source(1, "Mail", 2, 60)] }
}

fn work_laptop(monday: Minute) -> Device {
  wednesday = monday + 2 * day
  schedule = Schedule {
    usual: [Hours { days: working_days, from: clock(8, 50), until: clock(17, 30) }],
    known_off: [Span { from: wednesday + clock(11, 0), until: wednesday + clock(18, 0) }],
  }

  sources: List<Source> = [source(2, "Mapped drive", 3, 240), source(3, "Outlook", 1, none)]
  Device { id: 2, kind: :work_laptop, name: "Work laptop", schedule, sources }
}

fn home_laptop() -> Device {
  schedule = Schedule { usual: [Hours { days: [0, 2], from: clock(19, 30), until: clock(20, 30) }] }
  Device {
    id: 3,
    kind: :home_laptop,
    name: "Home laptop",
    schedule,
    sources: [source(4, "VPN", 3, 20)],
  }
}

fn tablet(monday: Minute) -> Device {
  tuesday = monday + day
  schedule = Schedule {
    usual: [Hours { days: every_day, from: clock(21, 0), until: clock(21, 45) }],
    also_on: [Span { from: tuesday + clock(11, 45), until: tuesday + clock(13, 15) }],
  }

  Device { id: 4, kind: :tablet, name: "Tablet", schedule, sources: [source(5, "Mail", 1, 15)] }
}

fn source(id: Int, name: Str, tries: Tries, interval: Interval?) -> Source {
  Source { id, name, habit: Habit { tries, interval } }
}

fn clock(hours: Int, minutes: Int) -> ClockTime { hours * hour + minutes }
