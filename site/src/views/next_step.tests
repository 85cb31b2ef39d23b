import test_tabs { BrowserTab, css, open_tab }
import ../rules/catalog { App }
import ../rules/fixtures {
  feb, four_lockouts, laptop_case, locked_by_drive_on_the_hour, locked_by_drive_or_outlook,
  locked_by_two_laptops, new_case, with_off,
}
import ../rules/minutes { Span, day }
import ./helpers { answer, drive_and_outlook, heading, last_line, open_case }

with test_tabs

test "another lockout isn't blamed on what was off, and brings the next suggestion" {
  tab = open_tab("/")
  answer(tab, "It's switched off", "2027-02-18T18:00")
  answer(tab, "It locked again", "2027-02-19T12:50")
  expect heading(tab) == "Switch off Mail on Phone"
  expect tab.texts(css(".pins .pin:not(.explained)")) == ["7"]
  answer(tab, "It's back on", "2027-02-19T13:00")
  expect tab.has_text(
    css(".earlier"),
    "until Fri 19 Feb, 13:00. The account locked again on Fri 19 Feb, 12:50",
  )
}

test "one press switches off both of the laptop's guessed sources, and one Undo takes that back" {
  set_time_limit(120s)
  tab = open_case(locked_by_drive_or_outlook())
  expect heading(tab) == "Switch off {drive_and_outlook}"
  expect tab.texts(css(".note p"))[6..] == ["Next: Switch off {drive_and_outlook}."]
  expect tab.texts(css(".next-step strong")) == ["1 day 15 h 26 min"]
  answer(tab, "It's switched off", "2027-02-18T14:00")
  expect heading(tab) == "Wait until Sat 20 Feb, 05:26"
  expect tab.texts(css(".sharing small")).join(" and ") == drive_and_outlook
  tab.click("Undo")
  expect tab.texts(css(".note p"))[6..] == ["Next: Switch off {drive_and_outlook}."]

  tab.click("Test another")
  answer(tab, "Outlook on Work laptop", "2027-02-18T14:00")
  expect tab.texts(css(".next-step p"))[0].starts_with("Outlook on Work laptop was switched off")
  expect tab.count(css(".sharing")) == 0
}

test "the suggestion follows the laptop's tick boxes" {
  set_time_limit(120s)
  tab = open_case(locked_by_drive_or_outlook())
  for label in ["Devices", "Edit Work laptop", "I know this habit 2", "Save device"] {
    tab.click(label)
  }

  expect heading(tab) == "Switch off Mapped drive on Work laptop"
  for label in ["Edit Work laptop", "I know this habit 1", "Save device"] { tab.click(label) }
  expect heading(tab) == "Switch off Mail on Phone"
}

test "a suggestion says to leave off what's already off for a test" {
  set_time_limit(120s)
  tab = open_case(locked_by_two_laptops())
  expect last_line(tab) == "Next: Switch off Mapped drive on Work laptop."
  expect tab.count(css(".leave-off")) == 0
  answer(tab, "It's switched off", "2027-02-18T08:00")
  answer(tab, "It locked again", "2027-02-18T19:00")
  expect heading(tab) == "Switch off VPN on Home laptop"
  expect tab.texts(css(".next-step .leave-off")) == ["Leave Mapped drive on Work laptop off."]
  expect last_line(tab)
    == "Next: Switch off VPN on Home laptop. Leave Mapped drive on Work laptop off."
  answer(tab, "It's back on", "2027-02-18T22:00")
  expect last_line(tab) == "Next: Switch off VPN on Home laptop."
  expect tab.count(css(".leave-off")) == 0
}

// The mapped drive is back on, and the VPN is still off.
fn with_each_laptop_tested(locked_again_at: Str) -> BrowserTab {
  var case = locked_by_two_laptops()
  for at in ["18 19:00", locked_again_at] { case.history.add(feb(at)) }
  case = with_off(case, [2], feb("18 08:00"), until: feb("18 22:00"))
  open_case(with_off(case, [3], feb("19 08:00")))
}

test "two culprits that each failed a test are switched off together, and confirmed" {
  set_time_limit(120s)
  tab = with_each_laptop_tested("19 09:00")
  expect heading(tab) == "Switch off Mapped drive on Work laptop"
  expect tab.texts(css(".next-step .leave-off")) == ["Leave VPN on Home laptop off."]
  expect last_line(tab)
    == "Next: Switch off Mapped drive on Work laptop. Leave VPN on Home laptop off."
  answer(tab, "It's switched off", "2027-02-19T10:00")
  expect heading(tab) == "Wait until Mon 22 Feb, 17:00"
  answer(tab, "Still quiet", "2027-02-22T17:00")
  expect heading(tab) == "The fix is confirmed"
  expect tab.texts(css(".next-step strong")) == [
    "Update the password saved for VPN on Home laptop and Mapped drive on Work laptop before switching back on.",
  ]
}

test "when nothing explains the latest lockout, another test can still be recorded" {
  set_time_limit(120s)
  tab = with_each_laptop_tested("19 11:00")
  expect heading(tab) == "Ask about other devices"
  expect last_line(tab) == "Next: Ask about other devices."
  tab.click("Test another")
  expect tab.texts(css("[role=menuitem]")) == ["Mapped drive on Work laptop"]
  answer(tab, "Mapped drive on Work laptop", "2027-02-19T12:00")
  expect heading(tab).starts_with("Wait until")
}

type Tested = not_yet | back_on | still_off

test "unless a wait is running, whatever is on can be tested, and whatever is off is to stay off" {
  set_time_limit(120s)

  // One laptop was awake for the first of these, neither for the second, and one for the third.
  var case = new_case(feb("15 09:15"), [feb(each("16 09:00", "16 18:00", "16 19:00"))])
  case.devices = locked_by_two_laptops().devices
  var on = List<Text>(), off = List<Text>()
  for (source, name) in [(2, "Mapped drive on Work laptop"), (3, "VPN on Home laptop")] {
    tested = Tested.all[each(0..Tested.all.size)]
    if tested == :still_off { off.push(name) } else { on.push(name) }
    if tested == :not_yet { continue }
    until: Int? = if tested == :back_on { feb("16 20:00") } else { none }
    case = with_off(case, [source], feb("16 08:00"), until: until)
  }

  tab = open_case(case)
  is_suggesting = heading(tab).starts_with("Switch off")
  warnings: List<Text> = if is_suggesting and not off.is_empty() {
    ["Leave {off.join(" and ")} off."]
  } else {
    []
  }

  expect tab.texts(css(".next-step .leave-off")) == warnings
  expect last_line(tab) == (["Next: {heading(tab)}."].list() + warnings).join(" ")
  expect tab.is_disabled("Test another") == on.is_empty()
  if on.is_empty() { return }
  tab.click("Test another")
  expect tab.texts(css("[role=menuitem]")) == on
}

// The laptop went for repair on the 17th, and the account has locked twice since.
fn with_laptop_away(off: List<Span>, checked: Str) -> BrowserTab {
  var case = locked_by_drive_on_the_hour(4)
  for at in ["18 11:20", "19 15:40"] { case.history.add(feb(at)) }
  case.history.set_checked_until(feb(checked))
  case.devices[1].schedule.known_off = off
  open_case(case)
}

test "a laptop that's away for repair isn't the one to switch off, though its return is entered" {
  set_time_limit(120s)
  (left, back) = (feb("17 10:00"), feb("15 09:00") + 28 * day)
  tab = if each(false, true) {
    met = feb("20 00:00")
    with_laptop_away([Span { from: left, until: met }, Span { from: met, until: back }], "22 09:00")
  } else {
    with_laptop_away([Span { from: left, until: back }], "19 15:40")
  }

  expect tab.texts(css(".conclusion strong")) == ["Mapped drive on Work laptop"]
  expect tab.texts(css(".conclusion p"))[0].starts_with("Explains 4 of 6 lockouts")
  expect heading(tab) == "Switch off Mail on Phone"
  expect last_line(tab) == "Next: Switch off Mail on Phone."
  expect tab.texts(css(".next-step strong")) == ["1 day 16 h"]
}

test "the laptop is suggested again once the log is checked up to its return" {
  set_time_limit(120s)
  (checked, source) =
    each(("22 08:59", "Mail on Phone"), ("22 09:00", "Mapped drive on Work laptop"))
  tab = with_laptop_away([Span { from: feb("17 10:00"), until: feb("22 09:00") }], checked)
  expect heading(tab) == "Switch off {source}"
}

fn step_texts(tab: BrowserTab) -> List<Text> { tab.texts(css(".next-step :is(h3, p)")) }

test "when locks last until they're unlocked, the steps are to switch off, unlock and wait" {
  set_time_limit(120s)
  var case = laptop_case(four_lockouts)
  case.policy.lock_minutes = 0
  tab = open_case(case)
  expect step_texts(tab) == [
    "Switch off Mapped drive on Work laptop",
    "Then unlock the account. The wait starts from there.",
  ]
  answer(tab, "It's switched off", "2027-02-17T10:00")
  expect step_texts(tab) == [
    "Unlock the account",
    "Mapped drive on Work laptop was switched off on Wed 17 Feb, 10:00. The account is still locked, so the wait hasn't begun.",
  ]
  answer(tab, "It's unlocked", "2027-02-17T10:30")
  expect heading(tab) == "Wait until Fri 19 Feb, 02:30"
}

test "when nothing fits, the page asks about other devices, before a test and after it fails" {
  set_time_limit(120s)
  tab = open_case(laptop_case(["15 20:00", "16 20:00"]))
  expect step_texts(tab) == ["Ask about other devices"]
  expect tab.texts(css(".note p"))[5..]
    == ["Likeliest: Nothing explains these lockouts yet.", "Next: Ask about other devices."]
  tab.click("Test another")
  answer(tab, "Mapped drive on Work laptop", "2027-02-17T08:00")
  expect heading(tab) == "Wait until Wed 24 Feb, 08:00"
  answer(tab, "It locked again", "2027-02-17T20:00")
  expect step_texts(tab)
    == ["Ask about other devices", "Everything that fits these lockouts has been tested."]
  expect tab.is_disabled("Test another")
}

test "a test after one lockout can't be confirmed, and stays in view if that's removed" {
  set_time_limit(120s)
  tab = open_case(laptop_case(["15 13:00"]))
  answer(tab, "It's switched off", "2027-02-15T14:00")
  expected: List<Text> = [
    "This can't be confirmed yet",
    "Mapped drive on Work laptop was switched off on Mon 15 Feb, 14:00. It takes two lockouts to know the usual gap, so no quiet spell can confirm this fix.",
  ]
  expect step_texts(tab) == expected
  expect last_line(tab) == "Next: Watch for another lockout."
  tab.click("Remove lockout 1")
  expect step_texts(tab) == expected
  expect tab.texts(css(".conclusion h2")) == ["Start with the lockouts"]
  expect tab.count(css(".note")) == 0
}

test "two sources that were tested in one go are both to be left off for the next test" {
  set_time_limit(120s)
  var case = locked_by_drive_on_the_hour(4)
  case.devices[1].sources.push(App.outlook.source(3))
  tab = open_case(case)
  expect step_texts(tab)[..2] == [
    "Switch off {drive_and_outlook}",
    "The times can't tell these apart, so test them in one go.",
  ]
  answer(tab, "It's switched off", "2027-02-17T10:00")
  answer(tab, "It locked again", "2027-02-17T21:00")
  expect last_line(tab) == "Next: Switch off Mail on Phone. Leave {drive_and_outlook} off."
}
