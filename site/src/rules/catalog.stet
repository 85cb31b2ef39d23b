// The interview's questions, and its starting guesses. The habits are plausible, not measured.
import ./devices { Device, DeviceKind, Habit, Hours, Interval, Schedule, Source, Tries }
import ./minutes { every_day, hour, working_days }

pub table App    | label: Str       | tries: Tries | interval: Interval? {
  mail           | "Mail"           | 1            | 15
  wifi           | "Wi-Fi"          | 3            | 60
  mapped_drive   | "Mapped drive"   | 3            | 240
  outlook        | "Outlook"        | 1            | none
  vpn            | "VPN"            | 3            | 20
  remote_desktop | "Remote desktop" | 2            | 90
  scheduled_task | "Scheduled task" | 1            | 60
  other          | "Something else" | 1            | 30
}

pub fn App.source(self, id: Int) -> Source {
  Source { id, name: @label, habit: Habit { tries: @tries, interval: @interval }, is_known: false }
}

pub table kind_label(kind: DeviceKind) -> Str {
  :phone       => "Phone"
  :work_laptop => "Work laptop"
  :home_laptop => "Home laptop"
  :tablet      => "Tablet"
  :other       => "Other device"
}

pub table question(kind: DeviceKind) -> Str {
  :phone       => "Do you get work mail or Wi-Fi on a phone?"
  :work_laptop => "Do you have a work laptop, perhaps with mapped drives?"
  :home_laptop => "Do you ever connect from a computer at home?"
  :tablet      => "Is there a tablet with your work account on it?"
  :other       => "Are you signed in anywhere else, such as an old phone or a meeting room?"
}

table likeliest_app(kind: DeviceKind) -> App {
  :phone or :tablet => :mail
  :work_laptop      => :mapped_drive
  :home_laptop      => :vpn
  :other            => :remote_desktop
}

pub fn usual_hours(kind: DeviceKind) -> Hours {
  match kind {
    :phone | :other => Hours { days: every_day, from: 0, until: 0 }
    :work_laptop => Hours { days: working_days, from: 9 * hour, until: 17 * hour }
    :home_laptop | :tablet => Hours { days: every_day, from: 19 * hour, until: 21 * hour }
  }
}

pub fn new_device(kind: DeviceKind, id: Int) -> Device {
  Device {
    id,
    kind,
    name: kind_label(kind),
    schedule: Schedule { usual: [usual_hours(kind)] },
    sources: [likeliest_app(kind).source(id)],
  }
}
