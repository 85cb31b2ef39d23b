// What the next step says while a test is running.
import test_tabs { BrowserTab, css, open_blank_tab, open_tab }
import ../rules/fixtures {
  feb, jan, locked_by_drive_or_outlook, locked_on_friday, new_case, with_off,
}
import ../rules/minutes { Span, day }
import ./helpers { answer, drive_and_outlook, enter, heading, open_case }

with test_tabs

test "the wait is explained, and confirms the fix on its last minute and no sooner" {
  tab = open_tab("/")
  expect heading(tab) == "Switch off Mapped drive on Work laptop"

  // The gaps are 235, 1208, 236, 2638 and 244 minutes, and Friday's second lockout is at 16:50.
  // The home laptop is next on for an hour on Monday evening.
  expect tab.texts(css(".next-step dd"))
    == ["8 h 8 min", "1 day 20 h 58 min", "23 h 35 min", "4 days 3 h"]
  expect tab.texts(css(".next-step strong")) == ["4 days 3 h"]

  // That time is long past, but nobody has checked the log since.
  answer(tab, "It's switched off", "2027-02-18T18:00")
  expect heading(tab) == "Wait until Mon 22 Feb, 20:30"
  expect tab.texts(css(".decides dt")) == ["Time for each device's turn, with Home laptop last"]
  expect tab.count(css(".untested")) == 0
  answer(tab, "Still quiet", "2027-02-22T20:29")
  expect tab.attribute(css("progress"), "value") == "5909"
  expect tab.attribute(css("progress"), "max") == "5910"
  expect tab.has_text(
    css(".next-step"),
    "quiet for 4 days 2 h 29 min of the 4 days 2 h 30 min needed",
  )
  answer(tab, "Still quiet", "2027-02-22T20:30")
  expect heading(tab) == "The fix is confirmed"
  expect tab.has_text(css(".next-step"), "Mail on Phone probably has the old one too.")
  expect tab.texts(css(".conclusion p"))[0] == "Explains 6 of 6 lockouts, and predicts no others."
}

test "quiet can't be entered ahead of the device's own clock" {
  tab = open_blank_tab()
  tab.set_time_zone("America/New_York")
  tab.visit("/")
  answer(tab, "It's switched off", "2027-02-18T18:00")
  answer(tab, "Still quiet", "2027-03-01T05:00")
  expect tab.is_visible("That time hasn't come yet.")
  tab.press("escape")
  expect heading(tab) == "Wait until Mon 22 Feb, 20:30"
}

test "something that the replay doesn't suspect takes a whole week to confirm" {
  tab = open_tab("/")
  tab.click("Test another")
  answer(tab, "Outlook on Work laptop", "2027-02-18T18:00")
  expect heading(tab) == "Wait until Thu 25 Feb, 18:00"
}

test "the wait doesn't begin while the account is locked" {
  tab = open_tab("/")
  answer(tab, "It's switched off", "2027-02-18T18:00")
  tab.click("Policy")
  enter(tab, "Minutes that a lock lasts (0 is until unlocked)", "0")
  expect heading(tab) == "Unlock the account"

  // The pair would lock it at 16:50 that Friday, and then not until 12:50 on Monday.
  answer(tab, "It's unlocked", "2027-02-19T14:00")
  expect tab.texts(css(".next-step dd"))[2] == "2 days 23 h 5 min"
  expect heading(tab) == "Wait until Mon 22 Feb, 20:30"
}

test "a fix isn't confirmed until the laptop that slept all weekend has had its turn" {
  set_time_limit(120s)
  tab = open_case(locked_on_friday())
  expect heading(tab) == "Switch off Mail on Phone"

  // The laptop's last quarter of an hour on Friday isn't a turn.
  answer(tab, "It's switched off", each("2027-02-19T17:00", "2027-02-19T16:45"))
  expect heading(tab) == "Wait until Mon 22 Feb, 17:00"
  expect tab.texts(css(".decides dt")) == ["Time for each device's turn, with Work laptop last"]
  answer(tab, "Still quiet", "2027-02-22T16:59")
  expect heading(tab) == "Wait until Mon 22 Feb, 17:00"
  answer(tab, "Still quiet", "2027-02-22T17:00")
  expect heading(tab) == "The fix is confirmed"
  expect tab.count(css(".untested")) == 0
}

test "a device that's off all week is named as untested, before and after confirmation" {
  set_time_limit(120s)
  var case = locked_on_friday()
  away = Span { from: feb("19 17:00"), until: feb("28 09:00") + day }
  case.devices[1].schedule.known_off.push(away)
  tab = open_case(case)
  answer(tab, "It's switched off", "2027-02-19T17:00")
  expect tab.texts(css(".decides dt")) == ["Time for each device's turn, with Phone last"]
  untested = "Untested: Work laptop. It has no turn in the first seven days of quiet, and may still have the old password."
  for (checked, expected) in [
    ("2027-02-20T16:59", "Wait until Sat 20 Feb, 17:00"),
    ("2027-02-20T17:00", "The fix is confirmed"),
  ] {
    answer(tab, "Still quiet", checked)
    expect heading(tab) == expected
    expect tab.texts(css(".next-step .untested")) == [untested]
    expect tab.texts(css(".note p")).has(untested)
  }
}

test "a wait that would end after the case's 90 days isn't announced" {
  set_time_limit(120s)

  // The password changed on 2 November, and it locked on the 3rd and on 8 December.
  changed_at = jan("04 09:00") - 63 * day
  var case = new_case(changed_at, [changed_at + day, changed_at + 36 * day])
  case.remove_device(2)
  tab = open_case(case)
  too_late = "The fix can't be confirmed within the case's 90 days"
  expect heading(tab) == "Switch off Mail on Phone"
  expect tab.texts(css(".next-step p")) == ["{too_late}."]

  answer(tab, "It's switched off", "2026-12-08T10:00")
  outcome = "Mail on Phone was switched off on Tue 8 Dec, 10:00. The wait would run past the end of the case."
  expect heading(tab) == too_late
  expect tab.texts(css(".next-step p")) == [outcome]
  expect tab.count(css(".next-step :is(dl, progress)")) == 0
  expect tab.texts(css(".next-step button")) == ["It locked again", "It's back on"]
  expect tab.texts(css(".note p"))[6..]
    == ["Test: {outcome}", "Next: {too_late}. Watch for another lockout."]

  (button, ending) = each(
    ("It locked again", "The account locked again on Wed 9 Dec, 09:00"),
    ("It's back on", "until Wed 9 Dec, 09:00. Since it's back on"),
  )
  answer(tab, button, "2026-12-09T09:00")
  expect tab.has_text(css(".earlier"), ending)
}

fn with_laptop_off() -> BrowserTab {
  open_case(with_off(locked_by_drive_or_outlook(), [2, 3], feb("18 14:00")))
}

test "a shared wait is shown once, and confirms both on its last minute" {
  set_time_limit(120s)
  tab = with_laptop_off()
  expect tab.texts(css(".next-step h3")) == ["Wait until Sat 20 Feb, 05:26"]
  expect tab.texts(css(".next-step dd"))[2] == "23 h 15 min"
  outcome = "{drive_and_outlook} were switched off on Thu 18 Feb, 14:00. It has been quiet for 0 min of the 1 day 15 h 26 min needed."
  expect tab.texts(css(".next-step p")) == [outcome] and tab.count(css(".earlier")) == 0
  expect tab.texts(css(".note p"))[6..]
    == ["Test: {outcome}", "Next: Check the log again after Sat 20 Feb, 05:26."]
  answer(tab, "Still quiet", "2027-02-20T05:25")
  expect heading(tab) == "Wait until Sat 20 Feb, 05:26"
  answer(tab, "Still quiet", "2027-02-20T05:26")
  expect heading(tab) == "The fix is confirmed"
  expect tab.texts(css(".next-step strong"))
    == ["Update the password saved for {drive_and_outlook} before switching back on."]
}

test "when one source in a shared wait is back on, the wait restarts for the other" {
  set_time_limit(120s)
  tab = with_laptop_off()
  expect tab.texts(css(".sharing small")).join(" and ") == drive_and_outlook
  answer(tab, "It's back on: Outlook on Work laptop", "2027-02-19T15:00")
  expect heading(tab) == "Wait until Mon 22 Feb, 17:00"
  expect tab.texts(css(".next-step p"))[0].starts_with("Mapped drive on Work laptop was switched")
  expect tab.has_text(
    css(".earlier"),
    "Outlook on Work laptop was switched off on Thu 18 Feb, 14:00, until Fri 19 Feb, 15:00.",
  )
}

test "another lockout ends both tests, and leaves no habit that qualifies" {
  set_time_limit(120s)
  tab = with_laptop_off()
  expect tab.has_text(css(".lineup"), "worked out")
  answer(tab, "It locked again", "2027-02-19T09:10")
  expect tab.texts(css(".earlier small"))
      .map(it => it.contains("locked again on Fri 19 Feb, 09:10"))
    == [true, true]
  expect not tab.has_text(css(".lineup"), "worked out")
  expect heading(tab) == "Switch off Mail on Phone"
}

test "a shared wait is shown once even after a later test" {
  set_time_limit(120s)
  case = with_off(locked_by_drive_or_outlook(), [2, 3], feb("18 14:00"))
  tab = open_case(with_off(case, [1], feb("18 15:00")))
  expect tab.texts(css(".earlier small")).map(it => it.starts_with("{drive_and_outlook} were"))
    == [true]
  expect tab.texts(css(".sharing small")).join(" and ") == drive_and_outlook
}
