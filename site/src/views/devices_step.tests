import json
import test_tabs { BrowserTab, css, open_tab }
import ../rules/catalog { App }
import ../rules/devices { Habit }
import ../rules/fixtures { feb, four_lockouts, laptop_case, locked_by_drive_on_the_hour, with_off }
import ./helpers { add_lockout, answer, open_case, store_case }

with test_tabs

test "a whole interview finds the phone" {
  tab = open_tab("/")
  tab.click("New case")
  tab.click("Next: Lockouts")

  // Mail fails each quarter of an hour from midnight, and again once each lock has run out.
  for at in ["2027-03-01T01:00", "2027-03-01T02:30"] { add_lockout(tab, at) }

  expect tab.is_visible("Now ask about the devices")
  tab.click("Devices")
  for label in ["Yes", "Save device", "Yes", "Add Outlook", "Save device", "No"] {
    tab.click(label)
  }

  expect tab.texts(css(".say")) == ["“Is there a tablet with your work account on it?”"]
  expect tab.texts(css(".device small")) == ["On every day, all day", "On weekdays, 09:00 to 17:00"]
  expect tab.texts(css(".device p"))
    == ["Mail: 1 try every 15 min", "Mapped drive: 3 tries every 4 h", "Outlook: 1 try on waking"]
  expect tab.texts(css(".conclusion strong")) == ["Mail on Phone"]
  expect tab.texts(css(".conclusion p")) == ["Explains 2 of 2 lockouts, and predicts no others."]
}

test "a laptop that turns out to have been off isn't blamed for that day" {
  tab = open_tab("/")
  for label in ["Devices", "Edit Work laptop", "Add Exception"] { tab.click(label) }
  tab.type("Exception from 2", "2027-02-16T08:00")
  tab.type("Exception until 2", "2027-02-16T07:00")
  tab.click("Save device")
  expect tab.is_visible("An exception has to end after it begins.")
  tab.type("Exception until 2", "2027-02-16T20:00")
  tab.click("Save device")
  expect tab.is_visible("Off Tue 16 Feb, 08:00 to 20:00")
  expect tab.texts(css(".pins .explained")) == ["1", "2", "5", "6"]
}

test "a canceled edit leaves nothing behind" {
  tab = open_tab("/")
  for label in ["Devices", "Yes", "Cancel", "Edit Phone"] { tab.click(label) }
  tab.type("Tries 1", "9")
  tab.click("Cancel")
  expect tab.count(css(".device")) == 4 and tab.is_disabled("Undo")
  tab.click("Edit Phone")
  expect tab.value("Tries 1") == "2"
}

test "the device that's being replayed can be removed" {
  tab = open_tab("/")
  tab.click(css(".lineup li:nth-child(2) button"))
  for label in ["Zoom to lockout 3", "Devices", "Remove Tablet"] { tab.click(label) }
  expect tab.texts(css(".members > span")) == ["Mail on Phone", "Mapped drive on Work laptop"]
}

test "when two sources fit equally, the page says so" {
  tab = open_tab("/")
  for label in ["Devices", "Edit Work laptop", "Add Mapped drive"] { tab.click(label) }
  tab.type("Source 3", "Team drive")
  tab.click("Save device")
  expect tab.texts(css(".conclusion p")).last()
    == "The times fit Mail on Phone and Team drive on Work laptop just as well, so only a test can tell."
}

test "the replay stays with the source that was picked, as others come and go" {
  tab = open_tab("/")
  tab.click(css(".lineup li:nth-child(6) button"))
  tab.click("Devices")
  for label in [
    "Remove Phone", "Remove Work laptop", "Undo", "Undo", "Edit Phone", "Add Wi-Fi", "Save device",
    "Remove Tablet",
  ] {
    tab.click(label)
    expect tab.texts(css(".members > span")) == ["VPN on Home laptop"]
  }
}

test "a new source's habit is a guess until it's changed or ticked, and the tick is saved" {
  set_time_limit(120s)
  tab = open_tab("/")
  for label in ["New case", "Devices", "Yes", "Add Wi-Fi", "Add VPN", "Add Outlook"] {
    tab.click(label)
  }

  tab.type("Source 1", "Work mail")
  expect ticks(tab) == [false, false, false, false]
  tab.type("Tries 2", "4")
  tab.type("Minutes between tries 3", "")
  tab.click("I know this habit 4")
  expect ticks(tab) == [false, true, true, true]
  for label in ["I know this habit 2", "Save device"] { tab.click(label) }
  tab.reload()
  for label in ["Devices", "Edit Phone"] { tab.click(label) }
  expect ticks(tab) == [false, false, true, true]
  expect (tab.value("Tries 2"), tab.value("Minutes between tries 3")) == ("4", "")
}

test "the example's habits are known" {
  tab = open_tab("/")
  for label in ["Devices", "Edit Work laptop"] { tab.click(label) }
  expect ticks(tab) == [true, true]
}

fn ticks(tab: BrowserTab) -> List<Bool> {
  List.filled_by(tab.count(css(".known")), i => tab.is_checked("I know this habit {i + 1}"))
}

const changed_elsewhere =
  "This device was changed elsewhere, so nothing was saved. Cancel, and open it again."

// The laptop is the only device, and its editor is open.
fn editing_the_laptop() -> BrowserTab {
  tab = open_case(laptop_case(four_lockouts))
  for label in ["Devices", "Edit Work laptop"] { tab.click(label) }
  tab
}

test "saving a device doesn't erase the source and the tests that another tab added" {
  set_time_limit(120s)
  (first, second) = (editing_the_laptop(), open_tab("/"))
  for label in ["Devices", "Edit Work laptop", "Add Outlook", "Save device"] { second.click(label) }
  answer(second, "It's switched off", "2027-02-17T10:00")
  first.click("Save device")
  expect first.texts(css("dialog [role=alert]")) == [changed_elsewhere]

  // Opened again, it has the other tab's answers, and can be saved.
  for label in ["Cancel", "Edit Work laptop"] { first.click(label) }
  first.type("Device name", "Old laptop")
  first.click("Save device")
  first.reload()
  expect first.texts(css(".sharing small"))
    == ["Mapped drive on Old laptop", "Outlook on Old laptop"]
}

test "a lockout that another tab added neither blocks saving a device nor is lost" {
  set_time_limit(120s)
  (first, second) = (editing_the_laptop(), open_tab("/"))
  add_lockout(second, "2027-02-17T13:00")
  for label in ["Add Outlook", "Save device"] { first.click(label) }
  first.reload()
  expect first.count(css(".lockout-list li")) == 5
  first.click("Devices")
  expect first.count(css(".device p")) == 2
}

table Elsewhere         | refusal: Str? {
  renamed               | changed_elsewhere
  hours_changed         | changed_elsewhere
  habit_used            | changed_elsewhere
  source_added          | changed_elsewhere
  removed               | changed_elsewhere
  dropped_source_tested | changed_elsewhere
  name_taken            | "Another device is already called Old laptop."
  kept_source_tested    | none
  phone_removed         | none
  policy_changed        | none
}

test "whatever another tab saves while a device is being edited, it's kept" {
  set_time_limit(120s)
  var case = locked_by_drive_on_the_hour(0)
  case.devices[1].sources.push(App.outlook.source(3))
  tab = open_case(case)
  for label in ["Devices", "Edit Work laptop", "Remove source 2"] { tab.click(label) }
  tab.type("Device name", "Old laptop")

  change = Elsewhere.all[each(0..Elsewhere.all.size)]
  match change {
    :renamed => case.devices[1].name = "Desk laptop"
    :hours_changed => case.devices[1].schedule.usual = []
    :habit_used => case.set_habit(2, Habit { tries: 5, interval: 240 })
    :source_added => case.devices[1].sources.push(App.vpn.source(4))
    :removed => case.remove_device(2)
    :dropped_source_tested => case = with_off(case, [3], feb("15 10:00"))
    :name_taken => case.devices[0].name = "Old laptop"
    :kept_source_tested => case = with_off(case, [2], feb("15 10:00"))
    :phone_removed => case.remove_device(1)
    :policy_changed => case.policy.limit = 3
  }

  store_case(tab, case, is_heard: each(true, false))
  tab.click("Save device")
  expect tab.texts(css("dialog [role=alert]")).first() == change.refusal
  if change.refusal is none {
    edit laptop = case.devices[case.devices.size - 1]
    laptop.name = "Old laptop"
    laptop.sources.truncate(1)
  }

  expect (tab.stored(:local, "cases") else "").contains(json.encode(case))
}
