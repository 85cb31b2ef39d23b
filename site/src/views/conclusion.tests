import test_tabs { css }
import ../rules/catalog { new_device }
import ../rules/fixtures {
  feb, five_every_4_h, laptop_case, locked_all_monday, locked_by_drive_or_outlook,
  locked_off_the_hour,
}
import ../rules/minutes { Span }
import ./helpers { answer, heading, open_case }

with test_tabs

const timed = "Mail on Phone is timed from the first lockout."

test "a phone that retries off the hour is named, suggested and waited for" {
  set_time_limit(120s)
  tab = open_case(locked_off_the_hour(4))
  score = "Explains 4 of 4 lockouts, and predicts no others. {timed}"
  expect tab.texts(css(".conclusion :is(.badge, strong, p)"))
    == ["Strong fit", "Mail on Phone", score]
  expect tab.texts(css(".lineup small"))
    == [score, "Explains 2 of 4 lockouts, and predicts no others."]
  expect tab.texts(css(".note p")).has("Likeliest: Mail on Phone. Strong fit. {score}")
  expect tab.texts(css(".compared td:nth-child(2)")) == List.filled(4, "On the minute")
  expect tab.texts(css(".next-step h3")) == ["Switch off Mail on Phone"]

  // It would have locked the account at 01:37 and 05:37, and the tolerance is 15 minutes.
  answer(tab, "It's switched off", "2027-02-15T22:30")
  expect tab.texts(css(".next-step dd")) == ["8 h", "5 h", "7 h 22 min", "1 day"]
  expect tab.texts(css(".next-step h3")) == ["Wait until Tue 16 Feb, 22:30"]
}

test "two lockouts, one of them matched for free, are a partial fit and rank second" {
  tab = open_case(locked_off_the_hour(2))
  score = "Explains 2 of 2 lockouts, and predicts no others."
  expect tab.texts(css(".lineup :is(strong, small, .badge)")) == [
    "1. Mapped drive on Work laptop", score, "Strong fit",
    "2. Mail on Phone", "{score} {timed}", "Partial fit",
  ]
}

test "once the phone has been off, it counts from waking" {
  var case = locked_off_the_hour(4)
  case.devices[0].schedule.known_off.push(Span { from: feb("15 12:00"), until: feb("15 14:00") })
  tab = open_case(case)
  expect tab.texts(css(".conclusion :is(strong, p)"))
    == ["Mapped drive on Work laptop", "Explains 2 of 4 lockouts, and predicts no others."]
  tab.click(css(".lineup li:nth-child(2) button"))
  expect tab.texts(css(".pins .explained")) == ["1"]
}

const worked_out = "5 tries every 4 h, worked out from the lockouts"

test "a worked-out habit is labeled wherever it's given, and the answers stay as entered" {
  set_time_limit(120s)
  tab = open_case(locked_by_drive_or_outlook())
  score = "Explains 4 of 7 lockouts, and predicts 3 that didn't happen."
  expect tab.texts(css(".lineup :is(strong, small, .badge)"))[..11] == [
    "1. Mapped drive on Work laptop",
    worked_out,
    score,
    "Partial fit",
    "2. Outlook on Work laptop",
    worked_out,
    score,
    "Partial fit",
    "3. Mail on Phone and Mapped drive on Work laptop",
    "Explains 4 of 7 lockouts, and predicts 47 that didn't happen.",
    "Weak fit",
  ]
  expect tab.texts(css(".conclusion :is(strong, small)"))
    == ["Mapped drive on Work laptop", "{worked_out} · 20 of 20 counted failures"]
  expect tab.texts(css(".members small")) == [worked_out]
  expect tab.texts(css(".note p")).has(
    "Likeliest: Mapped drive on Work laptop, with {worked_out}. Partial fit. {score} The times fit Outlook on Work laptop just as well, so only a test can tell."
  )

  // This saves the case again.
  for label in ["Devices", "No"] { tab.click(label) }
  tab.reload()
  for label in ["Devices", "Edit Work laptop"] { tab.click(label) }
  expect tab.texts(css(".device p"))[1] == "Mapped drive: 3 tries every 4 h"
  expect (tab.value("Tries 1"), tab.value("Minutes between tries 1")) == ("3", "240")
  expect not tab.is_checked("I know this habit 1")
}

test "a source's own replay has its worked-out habit, and its pair's has the one entered" {
  set_time_limit(120s)
  tab = open_case(locked_by_drive_or_outlook())
  tab.click(css(".lineup li:nth-child(2) button"))
  tab.click("Zoom to Tue 16 Feb")
  expect tab.attribute(css(".attempts"), "d") == "M540 0V1M780 0V1"
  expect tab.has_text(css(".steps"), "Outlook on Work laptop fails 5 times, and the account locks.")
  tab.click(css(".lineup li:nth-child(3) button"))
  expect tab.count(css(".members small")) == 0
  tab.click("Zoom to lockout 2")

  // The phone gets in first, at 09:00.
  expect tab.has_text(css(".steps"), "Mapped drive on Work laptop tries 3 times while it's locked")
}

test "a worked-out habit says when it's timed from the first lockout" {
  set_time_limit(120s)
  tab = open_case(locked_all_monday())
  expect tab.texts(css(".lineup li:nth-child(2) small")) == [
    "5 tries every 2 h, worked out from the lockouts",
    "Explains 4 of 4 lockouts, and predicts no others. {timed}",
  ]
}

test "in a case that was saved before there was a tick box, every habit is known" {
  set_time_limit(120s)
  tab = open_case(locked_by_drive_or_outlook())
  saved = tab.stored(:local, "cases") else panic("not saved")
  tab.store(:local, "cases", saved.replace(`,"is_known":false`, ""))
  tab.reload()
  expect tab.texts(css(".next-step h3")) == ["Switch off Mail on Phone"]
  for label in ["Devices", "Edit Work laptop"] { tab.click(label) }
  expect tab.is_checked("I know this habit 1") and tab.is_checked("I know this habit 2")
}

test "two culprits are named as a pair that fits better, and the worse offender is suggested" {
  set_time_limit(120s)
  var case = laptop_case(["15 13:00", "15 19:00", "16 09:00", "16 13:00", "16 19:00"])
  case.devices.push(new_device(:home_laptop, 3))
  for source in [2, 3] { case.set_habit(source, five_every_4_h) }
  tab = open_case(case)
  score = "Explains 5 of 5 lockouts, and predicts no others."
  remark = "The two fit better together than either does alone."
  expect tab.texts(css(".conclusion :is(.badge, strong, small, p)")) == [
    "Strong fit",
    "Mapped drive on Work laptop",
    "5 tries every 4 h · 15 of 25 counted failures",
    "VPN on Home laptop",
    "5 tries every 4 h · 10 of 25 counted failures",
    score,
    remark,
  ]
  expect tab.texts(css(".note p"))[5..] == [
    "Likeliest: Mapped drive on Work laptop and VPN on Home laptop. Strong fit. {score} {remark}",
    "Next: Switch off Mapped drive on Work laptop.",
  ]
  expect heading(tab) == "Switch off Mapped drive on Work laptop"
}
