// What the page makes of lockouts that are marked as the caller's mistakes.
import test_tabs { BrowserTab, css }
import ../rules/cases { Case }
import ../rules/devices { Habit }
import ../rules/fixtures {
  feb, laptop_case, locked_by_drive_and_caller, locked_just_after_a_mistake, marked, with_off,
}
import ../rules/minutes { day }
import ./helpers { add_lockout, answer, heading, last_line, open_case }

with test_tabs

test "a marked lockout keeps its place and number, and is neither explained nor unexplained" {
  set_time_limit(120s)
  tab = open_case(locked_by_drive_and_caller(6))
  unmarked = tab.texts(css(".results"))
  for number in [2, 5] { tab.click("Caller's mistake {number}") }
  expect tab.texts(css(".conclusion :is(.badge, p)"))
    == ["Strong fit", "Explains 4 of 4 lockouts, and predicts no others."]
  expect (tab.count(css(".lineup .dot")), tab.count(css(".lineup .explained"))) == (4, 4)
  expect tab.texts(css(".lockout-list .mistake .place")) == ["2", "5"]
  expect tab.texts(css(".pins .explained")) == ["1", "3", "4", "6"]
  expect tab.texts(css(".pins .mistake")) == ["2", "5"]
  expect tab.attribute("Zoom to lockout 2 (caller's mistake)", "data-tip")
    == "Tue 16 Feb, 08:20 (caller's mistake)"
  expect tab.texts(css(".legend li")).has("Caller's mistake")
  expect tab.texts(css(".compared td:nth-child(2)")) == [
    "On the minute", "Caller's mistake", "On the minute", "On the minute", "Caller's mistake",
    "On the minute",
  ]
  expect tab.texts(css(".compared td"))[3..6]
    == ["2. Tue 16 Feb, 08:20", "Caller's mistake", "Left out of the fit"]

  for number in [2, 5] { tab.click("Caller's mistake {number}") }
  expect tab.texts(css(".results")) == unmarked
}

// The laptop is the only device, and the first lockout is marked.
fn one_of_each() -> Case { marked(laptop_case(["15 18:00", "16 09:00"]), [1]) }

const only_mistakes = "Every lockout is marked as the caller's mistake"

test "if every lockout is marked, no source is named, and the note can still be copied" {
  set_time_limit(120s)
  tab = open_case(one_of_each())
  expect tab.texts(css(".next-step :is(h3, p)")) == [
    "Switch off Mapped drive on Work laptop",
    "With only one unmarked lockout there's no usual gap yet, so waiting can't confirm the fix.",
  ]
  tab.click("Remove lockout 2")
  expect tab.texts(css(".conclusion h2")) == [only_mistakes]
  expect not tab.has_text(css(".results"), "Mapped drive")
  expect tab.count(css(".next-step, .lineup, .guesses")) == 0
  expect tab.texts(css(".pins .mistake")) == ["1"]
  expect tab.texts(css(".compared td"))[..2] == ["1. Mon 15 Feb, 18:00", "Caller's mistake"]
  tab.click("Copy the note")
  lines = (tab.copied() else panic("not copied")).lines()
  expect lines[2] == "Lockouts: Mon 15 Feb, 18:00 (caller's mistake)"
  expect lines[5..] == [
    "Likeliest: {only_mistakes}, so nothing points to a device.",
    "Next: Watch for another lockout.",
  ]
}

test "mistakes alone don't send the technician looking for a device" {
  set_time_limit(120s)
  var case = marked(one_of_each(), [2])
  case = with_off(case, [2], feb("15 19:00"), until: feb("16 10:00"))
  has_laptop = each(true, false)
  if not has_laptop { case.remove_device(2) }
  tab = open_case(case)
  expect tab.texts(css(".conclusion h2")) == [only_mistakes]
  expect tab.count(css(".next-step h3", text: "Watch for another lockout"))
    == if has_laptop { 1 } else { 0 }
  expect last_line(tab) == "Next: Watch for another lockout."
  expect not tab.screen().contains("trying the old password")
}

test "the caller's mistake doesn't cost the culprit the lockout that follows it" {
  set_time_limit(120s)
  tab = open_case(locked_just_after_a_mistake(each("16 09:02", "16 08:35"), "16 09:10"))
  expect tab.texts(css(".lineup :is(strong, small)"))[..3] == [
    "1. Mapped drive on Work laptop",
    "5 tries every 4 h, worked out from the lockouts",
    "Explains 3 of 3 lockouts, and predicts no others.",
  ]
  expect tab.texts(css(".next-step h3")) == ["Switch off Mapped drive on Work laptop"]
  expect tab.texts(css(".compared td:nth-child(2)"))
    == ["On the minute", "Caller's mistake", "10 min earlier", "On the minute"]
}

test "a lockout after the caller's mistake is explained up to the tolerance, and no further" {
  set_time_limit(120s)
  (at, badge, count) = each(("16 09:15", "Strong fit", 3), ("16 09:16", "Partial fit", 2))
  var case = locked_just_after_a_mistake("16 09:02", at)
  case.set_habit(2, Habit { tries: 5, interval: 240 })
  expect open_case(case).texts(css(".conclusion :is(.badge, strong, p)")) == [
    badge,
    "Mapped drive on Work laptop",
    "Explains {count} of 3 lockouts, and predicts no others.",
  ]
}

test "the wait goes by the gaps between unmarked lockouts" {
  set_time_limit(120s)
  tab = open_case(marked(locked_by_drive_and_caller(6), [2, 5]))
  answer(tab, "It's switched off", "2027-02-17T10:00")
  expect tab.texts(css(".next-step dt"))[0] == "Twice the usual gap of 20 h"
  expect heading(tab) == "Wait until Fri 19 Feb, 02:00"
  for number in [2, 5] { tab.click("Caller's mistake {number}") }
  expect tab.texts(css(".next-step dt"))[0] == "Twice the usual gap of 4 h"
  expect heading(tab) == "Wait until Thu 18 Feb, 17:00"
}

fn with_drive_off_after_mistakes() -> BrowserTab {
  open_case(with_off(marked(locked_by_drive_and_caller(6), [2, 5]), [2], feb("17 10:00")))
}

test "once a lockout during a test is marked, it no longer rules the source out" {
  set_time_limit(120s)
  tab = with_drive_off_after_mistakes()
  answer(tab, "It's back on", "2027-02-18T08:55")
  add_lockout(tab, "2027-02-18T08:05")
  answer(tab, "Update", "2027-02-18T08:55")
  expect tab.has_text(css(".earlier"), "The account locked again on Thu 18 Feb, 08:05")
  expect heading(tab) == "Ask about other devices"

  tab.click("Caller's mistake 7")
  expect tab.has_text(css(".earlier"), "Since it's back on, the test confirms nothing.")
  expect heading(tab) == "Switch off Mapped drive on Work laptop"
  expect tab.texts(css(".conclusion :is(.badge, p)"))
    == ["Strong fit", "Explains 4 of 4 lockouts, and predicts no others."]
  expect not tab.screen().contains("something else")
}

test "a mistake during a standing test starts the wait again, and the page says so" {
  set_time_limit(120s)
  tab = with_drive_off_after_mistakes()
  answer(tab, "It locked again", "2027-02-18T08:05")
  tab.click("Caller's mistake 7")

  // It reopened at 08:35, and twice the usual gap is 40 hours.
  expect heading(tab) == "Wait until Sat 20 Feb, 00:35"
  expect tab.texts(css(".next-step p")) == [
    "Mapped drive on Work laptop was switched off on Wed 17 Feb, 10:00. The wait started again after the caller's mistake on Thu 18 Feb, 08:05. It has been quiet for 0 min of the 1 day 16 h needed.",
  ]
  answer(tab, "Still quiet", "2027-02-20T00:35")
  expect heading(tab) == "The fix is confirmed"
}
