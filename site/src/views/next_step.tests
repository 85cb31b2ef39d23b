import test_tabs { BrowserTab, css, open_blank_tab, open_tab }
import ../rules/catalog { App }
import ../rules/fixtures {
  feb, four_lockouts, jan, laptop_case, locked_by_drive_and_caller, locked_by_drive_on_the_hour,
  locked_by_drive_or_outlook, locked_by_two_laptops, locked_on_friday, marked, new_case, with_off,
}
import ../rules/minutes { Span, day }
import ./helpers { add_lockout, answer, enter, heading, last_line, open_case }

with test_tabs

test "the wait is explained, and confirms the fix on its last minute and no sooner" {
  tab = open_tab("/")
  expect heading(tab) == "Switch off Mapped drive on Work laptop"

  // The gaps are 235, 1208, 236, 2638 and 244 minutes, and Friday's second lockout is at 16:50.
  // The home laptop is next on for an hour on Monday evening.
  expect tab.texts(css(".next-step dd"))
    == ["8 h 8 min", "1 day 20 h 58 min", "23 h 35 min", "4 days 3 h"]
  expect tab.texts(css(".next-step strong")) == ["4 days 3 h"]

  // That time is long past, but nobody has checked the log since.
  answer(tab, "It's switched off", "2027-02-18T18:00")
  expect heading(tab) == "Wait until Mon 22 Feb, 20:30"
  expect tab.texts(css(".decides dt")) == ["Time for each device's turn, with Home laptop last"]
  expect tab.count(css(".untested")) == 0
  answer(tab, "Still quiet", "2027-02-22T20:29")
  expect tab.attribute(css("progress"), "value") == "5909"
  expect tab.attribute(css("progress"), "max") == "5910"
  expect tab.has_text(
    css(".next-step"),
    "quiet for 4 days 2 h 29 min of the 4 days 2 h 30 min needed",
  )
  answer(tab, "Still quiet", "2027-02-22T20:30")
  expect heading(tab) == "The fix is confirmed"
  expect tab.has_text(css(".next-step"), "Mail on Phone probably has the old one too.")
  expect tab.texts(css(".conclusion p"))[0] == "Explains 6 of 6 lockouts, and predicts no others."
}

test "quiet can't be entered ahead of the device's own clock" {
  tab = open_blank_tab()
  tab.set_time_zone("America/New_York")
  tab.visit("/")
  answer(tab, "It's switched off", "2027-02-18T18:00")
  answer(tab, "Still quiet", "2027-03-01T05:00")
  expect tab.is_visible("That time hasn't come yet.")
  tab.press("escape")
  expect heading(tab) == "Wait until Mon 22 Feb, 20:30"
}

test "another lockout isn't blamed on what was off, and brings the next suggestion" {
  tab = open_tab("/")
  answer(tab, "It's switched off", "2027-02-18T18:00")
  answer(tab, "It locked again", "2027-02-19T12:50")
  expect heading(tab) == "Switch off Mail on Phone"
  expect tab.texts(css(".pins .pin:not(.explained)")) == ["7"]
  answer(tab, "It's back on", "2027-02-19T13:00")
  expect tab.has_text(
    css(".earlier"),
    "until Fri 19 Feb, 13:00. The account locked again on Fri 19 Feb, 12:50",
  )
}

test "something that the replay doesn't suspect takes a whole week to confirm" {
  tab = open_tab("/")
  tab.click("Test another")
  answer(tab, "Outlook on Work laptop", "2027-02-18T18:00")
  expect heading(tab) == "Wait until Thu 25 Feb, 18:00"
}

test "the wait doesn't begin while the account is locked" {
  tab = open_tab("/")
  answer(tab, "It's switched off", "2027-02-18T18:00")
  tab.click("Policy")
  enter(tab, "Minutes that a lock lasts (0 is until unlocked)", "0")
  expect heading(tab) == "Unlock the account"

  // The pair would lock it at 16:50 that Friday, and then not until 12:50 on Monday.
  answer(tab, "It's unlocked", "2027-02-19T14:00")
  expect tab.texts(css(".next-step dd"))[2] == "2 days 23 h 5 min"
  expect heading(tab) == "Wait until Mon 22 Feb, 20:30"
}

test "the ticket note has the whole story" {
  tab = open_tab("/")
  answer(tab, "It's switched off", "2027-02-18T18:00")
  tab.click("Copy the note")
  expect tab.copied() == """
    Repeated lockouts: Dana Whitfield
    Password changed: Mon 15 Feb, 09:15
    Lockouts: Mon 15 Feb, 12:52; Mon 15 Feb, 16:47; Tue 16 Feb, 12:55; Tue 16 Feb, 16:51; Thu 18 Feb, 12:49; Thu 18 Feb, 16:53
    Checked up to: Thu 18 Feb, 17:30
    Policy: At 5 failures the account locks for 30 min. The count resets 30 min after the latest failure. A good sign-in clears the count.
    Likeliest: Mail on Phone and Mapped drive on Work laptop. Strong fit. Explains 6 of 6 lockouts, and predicts no others. Neither locks the account alone. Only together do they reach the limit of 5.
    Test: Mapped drive on Work laptop was switched off on Thu 18 Feb, 18:00. It has been quiet for 0 min of the 4 days 2 h 30 min needed.
    Next: Check the log again after Mon 22 Feb, 20:30.
    """
}

test "a fix isn't confirmed until the laptop that slept all weekend has had its turn" {
  set_time_limit(120s)
  tab = open_case(locked_on_friday())
  expect heading(tab) == "Switch off Mail on Phone"

  // The laptop's last quarter of an hour on Friday isn't a turn.
  answer(tab, "It's switched off", each("2027-02-19T17:00", "2027-02-19T16:45"))
  expect heading(tab) == "Wait until Mon 22 Feb, 17:00"
  expect tab.texts(css(".decides dt")) == ["Time for each device's turn, with Work laptop last"]
  answer(tab, "Still quiet", "2027-02-22T16:59")
  expect heading(tab) == "Wait until Mon 22 Feb, 17:00"
  answer(tab, "Still quiet", "2027-02-22T17:00")
  expect heading(tab) == "The fix is confirmed"
  expect tab.count(css(".untested")) == 0
}

test "a device that's off all week is named as untested, before and after confirmation" {
  set_time_limit(120s)
  var case = locked_on_friday()
  away = Span { from: feb("19 17:00"), until: feb("28 09:00") + day }
  case.devices[1].schedule.known_off.push(away)
  tab = open_case(case)
  answer(tab, "It's switched off", "2027-02-19T17:00")
  expect tab.texts(css(".decides dt")) == ["Time for each device's turn, with Phone last"]
  untested = "Untested: Work laptop. It has no turn in the first seven days of quiet, and may still have the old password."
  for (checked, expected) in [
    ("2027-02-20T16:59", "Wait until Sat 20 Feb, 17:00"),
    ("2027-02-20T17:00", "The fix is confirmed"),
  ] {
    answer(tab, "Still quiet", checked)
    expect heading(tab) == expected
    expect tab.texts(css(".next-step .untested")) == [untested]
    expect tab.texts(css(".note p")).has(untested)
  }
}

test "a wait that would end after the case's 90 days isn't announced" {
  set_time_limit(120s)

  // The password changed on 2 November, and it locked on the 3rd and on 8 December.
  changed_at = jan("04 09:00") - 63 * day
  var case = new_case(changed_at, [changed_at + day, changed_at + 36 * day])
  case.remove_device(2)
  tab = open_case(case)
  too_late = "The fix can't be confirmed within the case's 90 days"
  expect heading(tab) == "Switch off Mail on Phone"
  expect tab.texts(css(".next-step p")) == ["{too_late}."]

  answer(tab, "It's switched off", "2026-12-08T10:00")
  outcome = "Mail on Phone was switched off on Tue 8 Dec, 10:00. The wait would run past the end of the case."
  expect heading(tab) == too_late
  expect tab.texts(css(".next-step p")) == [outcome]
  expect tab.count(css(".next-step :is(dl, progress)")) == 0
  expect tab.texts(css(".next-step button")) == ["It locked again", "It's back on"]
  expect tab.texts(css(".note p"))[6..]
    == ["Test: {outcome}", "Next: {too_late}. Watch for another lockout."]

  (button, ending) = each(
    ("It locked again", "The account locked again on Wed 9 Dec, 09:00"),
    ("It's back on", "until Wed 9 Dec, 09:00. Since it's back on"),
  )
  answer(tab, button, "2026-12-09T09:00")
  expect tab.has_text(css(".earlier"), ending)
}

const both = "Mapped drive on Work laptop and Outlook on Work laptop"

fn with_laptop_off() -> BrowserTab {
  open_case(with_off(locked_by_drive_or_outlook(), [2, 3], feb("18 14:00")))
}

test "a shared wait is shown once, and confirms both on its last minute" {
  set_time_limit(120s)
  tab = with_laptop_off()
  expect tab.texts(css(".next-step h3")) == ["Wait until Sat 20 Feb, 05:26"]
  expect tab.texts(css(".next-step dd"))[2] == "23 h 15 min"
  outcome = "{both} were switched off on Thu 18 Feb, 14:00. It has been quiet for 0 min of the 1 day 15 h 26 min needed."
  expect tab.texts(css(".next-step p")) == [outcome] and tab.count(css(".earlier")) == 0
  expect tab.texts(css(".note p"))[6..]
    == ["Test: {outcome}", "Next: Check the log again after Sat 20 Feb, 05:26."]
  answer(tab, "Still quiet", "2027-02-20T05:25")
  expect heading(tab) == "Wait until Sat 20 Feb, 05:26"
  answer(tab, "Still quiet", "2027-02-20T05:26")
  expect heading(tab) == "The fix is confirmed"
  expect tab.texts(css(".next-step strong"))
    == ["Update the password saved for {both} before switching back on."]
}

test "when one source in a shared wait is back on, the wait restarts for the other" {
  set_time_limit(120s)
  tab = with_laptop_off()
  expect tab.texts(css(".sharing small")).join(" and ") == both
  answer(tab, "It's back on: Outlook on Work laptop", "2027-02-19T15:00")
  expect heading(tab) == "Wait until Mon 22 Feb, 17:00"
  expect tab.texts(css(".next-step p"))[0].starts_with("Mapped drive on Work laptop was switched")
  expect tab.has_text(
    css(".earlier"),
    "Outlook on Work laptop was switched off on Thu 18 Feb, 14:00, until Fri 19 Feb, 15:00.",
  )
}

test "another lockout ends both tests, and leaves no habit that qualifies" {
  set_time_limit(120s)
  tab = with_laptop_off()
  expect tab.has_text(css(".lineup"), "worked out")
  answer(tab, "It locked again", "2027-02-19T09:10")
  expect tab.texts(css(".earlier small"))
      .map(it => it.contains("locked again on Fri 19 Feb, 09:10"))
    == [true, true]
  expect not tab.has_text(css(".lineup"), "worked out")
  expect heading(tab) == "Switch off Mail on Phone"
}

test "a shared wait is shown once even after a later test" {
  set_time_limit(120s)
  case = with_off(locked_by_drive_or_outlook(), [2, 3], feb("18 14:00"))
  tab = open_case(with_off(case, [1], feb("18 15:00")))
  expect tab.texts(css(".earlier small")).map(it => it.starts_with("{both} were")) == [true]
  expect tab.texts(css(".sharing small")).join(" and ") == both
}

test "one press switches off both of the laptop's guessed sources, and one Undo takes that back" {
  set_time_limit(120s)
  tab = open_case(locked_by_drive_or_outlook())
  expect heading(tab) == "Switch off {both}"
  expect tab.texts(css(".note p"))[6..] == ["Next: Switch off {both}."]
  expect tab.texts(css(".next-step strong")) == ["1 day 15 h 26 min"]
  answer(tab, "It's switched off", "2027-02-18T14:00")
  expect heading(tab) == "Wait until Sat 20 Feb, 05:26"
  expect tab.texts(css(".sharing small")).join(" and ") == both
  tab.click("Undo")
  expect tab.texts(css(".note p"))[6..] == ["Next: Switch off {both}."]

  tab.click("Test another")
  answer(tab, "Outlook on Work laptop", "2027-02-18T14:00")
  expect tab.texts(css(".next-step p"))[0].starts_with("Outlook on Work laptop was switched off")
  expect tab.count(css(".sharing")) == 0
}

test "the suggestion follows the laptop's tick boxes" {
  set_time_limit(120s)
  tab = open_case(locked_by_drive_or_outlook())
  for label in ["Devices", "Edit Work laptop", "I know this habit 2", "Save device"] {
    tab.click(label)
  }

  expect heading(tab) == "Switch off Mapped drive on Work laptop"
  for label in ["Edit Work laptop", "I know this habit 1", "Save device"] { tab.click(label) }
  expect heading(tab) == "Switch off Mail on Phone"
}

test "the wait goes by the gaps between unmarked lockouts" {
  set_time_limit(120s)
  tab = open_case(marked(locked_by_drive_and_caller(6), [2, 5]))
  answer(tab, "It's switched off", "2027-02-17T10:00")
  expect tab.texts(css(".next-step dt"))[0] == "Twice the usual gap of 20 h"
  expect heading(tab) == "Wait until Fri 19 Feb, 02:00"
  for number in [2, 5] { tab.click("Caller's mistake {number}") }
  expect tab.texts(css(".next-step dt"))[0] == "Twice the usual gap of 4 h"
  expect heading(tab) == "Wait until Thu 18 Feb, 17:00"
}

fn with_drive_off_after_mistakes() -> BrowserTab {
  open_case(with_off(marked(locked_by_drive_and_caller(6), [2, 5]), [2], feb("17 10:00")))
}

test "once a lockout during a test is marked, it no longer rules the source out" {
  set_time_limit(120s)
  tab = with_drive_off_after_mistakes()
  answer(tab, "It's back on", "2027-02-18T08:55")
  add_lockout(tab, "2027-02-18T08:05")
  answer(tab, "Update", "2027-02-18T08:55")
  expect tab.has_text(css(".earlier"), "The account locked again on Thu 18 Feb, 08:05")
  expect heading(tab) == "Ask about other devices"

  tab.click("Caller's mistake 7")
  expect tab.has_text(css(".earlier"), "Since it's back on, the test confirms nothing.")
  expect heading(tab) == "Switch off Mapped drive on Work laptop"
  expect tab.texts(css(".conclusion :is(.badge, p)"))
    == ["Strong fit", "Explains 4 of 4 lockouts, and predicts no others."]
  expect not tab.screen().contains("something else")
}

test "a mistake during a standing test starts the wait again, and the page says so" {
  set_time_limit(120s)
  tab = with_drive_off_after_mistakes()
  answer(tab, "It locked again", "2027-02-18T08:05")
  tab.click("Caller's mistake 7")

  // It reopened at 08:35, and twice the usual gap is 40 hours.
  expect heading(tab) == "Wait until Sat 20 Feb, 00:35"
  expect tab.texts(css(".next-step p")) == [
    "Mapped drive on Work laptop was switched off on Wed 17 Feb, 10:00. The wait started again after the caller's mistake on Thu 18 Feb, 08:05. It has been quiet for 0 min of the 1 day 16 h needed.",
  ]
  answer(tab, "Still quiet", "2027-02-20T00:35")
  expect heading(tab) == "The fix is confirmed"
}

test "a suggestion says to leave off what's already off for a test" {
  set_time_limit(120s)
  tab = open_case(locked_by_two_laptops())
  expect last_line(tab) == "Next: Switch off Mapped drive on Work laptop."
  expect tab.count(css(".leave-off")) == 0
  answer(tab, "It's switched off", "2027-02-18T08:00")
  answer(tab, "It locked again", "2027-02-18T19:00")
  expect heading(tab) == "Switch off VPN on Home laptop"
  expect tab.texts(css(".next-step .leave-off")) == ["Leave Mapped drive on Work laptop off."]
  expect last_line(tab)
    == "Next: Switch off VPN on Home laptop. Leave Mapped drive on Work laptop off."
  answer(tab, "It's back on", "2027-02-18T22:00")
  expect last_line(tab) == "Next: Switch off VPN on Home laptop."
  expect tab.count(css(".leave-off")) == 0
}

// The mapped drive is back on, and the VPN is still off.
fn with_each_laptop_tested(locked_again_at: Str) -> BrowserTab {
  var case = locked_by_two_laptops()
  for at in ["18 19:00", locked_again_at] { case.history.add(feb(at)) }
  case = with_off(case, [2], feb("18 08:00"), until: feb("18 22:00"))
  open_case(with_off(case, [3], feb("19 08:00")))
}

test "two culprits that each failed a test are switched off together, and confirmed" {
  set_time_limit(120s)
  tab = with_each_laptop_tested("19 09:00")
  expect heading(tab) == "Switch off Mapped drive on Work laptop"
  expect tab.texts(css(".next-step .leave-off")) == ["Leave VPN on Home laptop off."]
  expect last_line(tab)
    == "Next: Switch off Mapped drive on Work laptop. Leave VPN on Home laptop off."
  answer(tab, "It's switched off", "2027-02-19T10:00")
  expect heading(tab) == "Wait until Mon 22 Feb, 17:00"
  answer(tab, "Still quiet", "2027-02-22T17:00")
  expect heading(tab) == "The fix is confirmed"
  expect tab.texts(css(".next-step strong")) == [
    "Update the password saved for VPN on Home laptop and Mapped drive on Work laptop before switching back on.",
  ]
}

test "when nothing explains the latest lockout, another test can still be recorded" {
  set_time_limit(120s)
  tab = with_each_laptop_tested("19 11:00")
  expect heading(tab) == "Ask about other devices"
  expect last_line(tab) == "Next: Ask about other devices."
  tab.click("Test another")
  expect tab.texts(css("[role=menuitem]")) == ["Mapped drive on Work laptop"]
  answer(tab, "Mapped drive on Work laptop", "2027-02-19T12:00")
  expect heading(tab).starts_with("Wait until")
}

type Tested = not_yet | back_on | still_off

test "unless a wait is running, whatever is on can be tested, and whatever is off is to stay off" {
  set_time_limit(120s)

  // One laptop was awake for the first of these, neither for the second, and one for the third.
  var case = new_case(feb("15 09:15"), [feb(each("16 09:00", "16 18:00", "16 19:00"))])
  case.devices = locked_by_two_laptops().devices
  var on = List<Text>(), off = List<Text>()
  for (source, name) in [(2, "Mapped drive on Work laptop"), (3, "VPN on Home laptop")] {
    tested = Tested.all[each(0..Tested.all.size)]
    if tested == :still_off { off.push(name) } else { on.push(name) }
    if tested == :not_yet { continue }
    until: Int? = if tested == :back_on { feb("16 20:00") } else { none }
    case = with_off(case, [source], feb("16 08:00"), until: until)
  }

  tab = open_case(case)
  is_suggesting = heading(tab).starts_with("Switch off")
  warnings: List<Text> = if is_suggesting and not off.is_empty() {
    ["Leave {off.join(" and ")} off."]
  } else {
    []
  }

  expect tab.texts(css(".next-step .leave-off")) == warnings
  expect last_line(tab) == (["Next: {heading(tab)}."].list() + warnings).join(" ")
  expect tab.is_disabled("Test another") == on.is_empty()
  if on.is_empty() { return }
  tab.click("Test another")
  expect tab.texts(css("[role=menuitem]")) == on
}

// The laptop went for repair on the 17th, and the account has locked twice since.
fn with_laptop_away(off: List<Span>, checked: Str) -> BrowserTab {
  var case = locked_by_drive_on_the_hour(4)
  for at in ["18 11:20", "19 15:40"] { case.history.add(feb(at)) }
  case.history.set_checked_until(feb(checked))
  case.devices[1].schedule.known_off = off
  open_case(case)
}

test "a laptop that's away for repair isn't the one to switch off, though its return is entered" {
  set_time_limit(120s)
  (left, back) = (feb("17 10:00"), feb("15 09:00") + 28 * day)
  tab = if each(false, true) {
    met = feb("20 00:00")
    with_laptop_away([Span { from: left, until: met }, Span { from: met, until: back }], "22 09:00")
  } else {
    with_laptop_away([Span { from: left, until: back }], "19 15:40")
  }

  expect tab.texts(css(".conclusion strong")) == ["Mapped drive on Work laptop"]
  expect tab.texts(css(".conclusion p"))[0].starts_with("Explains 4 of 6 lockouts")
  expect heading(tab) == "Switch off Mail on Phone"
  expect last_line(tab) == "Next: Switch off Mail on Phone."
  expect tab.texts(css(".next-step strong")) == ["1 day 16 h"]
}

test "the laptop is suggested again once the log is checked up to its return" {
  set_time_limit(120s)
  (checked, source) =
    each(("22 08:59", "Mail on Phone"), ("22 09:00", "Mapped drive on Work laptop"))
  tab = with_laptop_away([Span { from: feb("17 10:00"), until: feb("22 09:00") }], checked)
  expect heading(tab) == "Switch off {source}"
}

fn step_texts(tab: BrowserTab) -> List<Text> { tab.texts(css(".next-step :is(h3, p)")) }

test "when locks last until they're unlocked, the steps are to switch off, unlock and wait" {
  set_time_limit(120s)
  var case = laptop_case(four_lockouts)
  case.policy.lock_minutes = 0
  tab = open_case(case)
  expect step_texts(tab) == [
    "Switch off Mapped drive on Work laptop",
    "Then unlock the account. The wait starts from there.",
  ]
  answer(tab, "It's switched off", "2027-02-17T10:00")
  expect step_texts(tab) == [
    "Unlock the account",
    "Mapped drive on Work laptop was switched off on Wed 17 Feb, 10:00. The account is still locked, so the wait hasn't begun.",
  ]
  answer(tab, "It's unlocked", "2027-02-17T10:30")
  expect heading(tab) == "Wait until Fri 19 Feb, 02:30"
}

test "when nothing fits, the page asks about other devices, before a test and after it fails" {
  set_time_limit(120s)
  tab = open_case(laptop_case(["15 20:00", "16 20:00"]))
  expect step_texts(tab) == ["Ask about other devices"]
  expect tab.texts(css(".note p"))[5..]
    == ["Likeliest: Nothing explains these lockouts yet.", "Next: Ask about other devices."]
  tab.click("Test another")
  answer(tab, "Mapped drive on Work laptop", "2027-02-17T08:00")
  expect heading(tab) == "Wait until Wed 24 Feb, 08:00"
  answer(tab, "It locked again", "2027-02-17T20:00")
  expect step_texts(tab)
    == ["Ask about other devices", "Everything that fits these lockouts has been tested."]
  expect tab.is_disabled("Test another")
}

test "a test after one lockout can't be confirmed, and stays in view if that's removed" {
  set_time_limit(120s)
  tab = open_case(laptop_case(["15 13:00"]))
  answer(tab, "It's switched off", "2027-02-15T14:00")
  expected: List<Text> = [
    "This can't be confirmed yet",
    "Mapped drive on Work laptop was switched off on Mon 15 Feb, 14:00. It takes two lockouts to know the usual gap, so no quiet spell can confirm this fix.",
  ]
  expect step_texts(tab) == expected
  expect last_line(tab) == "Next: Watch for another lockout."
  tab.click("Remove lockout 1")
  expect step_texts(tab) == expected
  expect tab.texts(css(".conclusion h2")) == ["Start with the lockouts"]
  expect tab.count(css(".note")) == 0
}

test "two sources that were tested in one go are both to be left off for the next test" {
  set_time_limit(120s)
  var case = locked_by_drive_on_the_hour(4)
  case.devices[1].sources.push(App.outlook.source(3))
  tab = open_case(case)
  expect step_texts(tab)[..2]
    == ["Switch off {both}", "The times can't tell these apart, so test them in one go."]
  answer(tab, "It's switched off", "2027-02-17T10:00")
  answer(tab, "It locked again", "2027-02-17T21:00")
  expect last_line(tab) == "Next: Switch off Mail on Phone. Leave {both} off."
}
