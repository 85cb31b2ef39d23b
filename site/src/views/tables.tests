import test_tabs { BrowserTab, css, open_tab }
import ../rules/fixtures { feb, five_every_4_h, laptop_case, locked_just_after_a_mistake, marked }
import ./helpers { open_case }

with test_tabs

test "each real lockout is compared with the replay's" {
  tab = open_tab("/")
  expect tab.texts(css(".compared td:nth-child(2)")) == [
    "2 min earlier", "3 min later", "5 min earlier", "1 min earlier", "1 min later",
    "3 min earlier",
  ]
  expect tab.texts(css(".compared td:nth-child(3)"))[0]
    == "2 from Mail on Phone, 3 from Mapped drive on Work laptop"
  tab.click(css(".lineup li:nth-child(2) button"))
  expect tab.texts(css(".compared td:nth-child(2)"))[1..3] == ["Not explained", "10 min earlier"]
}

test "a close-up lists every failure and reset" {
  tab = open_tab("/")
  tab.click("Zoom to lockout 1")
  expect tab.texts(css(".steps td:nth-child(3)"))
    == ["2 of 5", "0 of 5", "2 of 5", "0 of 5", "2 of 5", "5 of 5", "0 of 5"]
  expect tab.texts(css(".steps td:nth-child(2)"))[3..6] == [
    "The reset time of 30 min runs out.",
    "Mail on Phone fails 2 times.",
    "Mapped drive on Work laptop fails 3 times, and the account locks.",
  ]
}

test "the steps say that the count starts again after a real lockout" {
  tab = open_tab("/")
  tab.click("Zoom to lockout 1")
  expect tab.texts(css(".steps td:nth-child(2)")).last()
    == "After the real lockout, the count starts again."
  expect tab.count(css(".steps td", text: "13:22")) == 1
}

test "the steps don't put the caller's mistake down to a source that would have locked it too" {
  set_time_limit(120s)
  tab = open_tab("/")
  for label in ["Caller's mistake 1", "Zoom to lockout 1 (caller's mistake)"] { tab.click(label) }
  expect tab.texts(css(".steps td:nth-child(2)"))[4..6] == [
    "Mail on Phone fails 2 times.",
    "Mapped drive on Work laptop fails 3 times, and the replay locks. That's set aside, since the real lockout was the caller's mistake.",
  ]
  expect tab.count(css(".count .cross")) == 0
}

test "the steps say when a lockout is explained only without the caller's mistake" {
  set_time_limit(120s)
  tab = open_case(locked_just_after_a_mistake("16 08:35", "16 09:10"))
  tab.click("Zoom to lockout 3")
  expect tab.texts(css(".steps td"))[..6] == [
    "09:05",
    "After the real lockout, the count starts again.",
    "0 of 5",
    "09:10",
    "Without the caller's mistake, the replay locks on Tue 16 Feb, 09:00. That explains the real lockout after the mistake.",
    "0 of 5",
  ]
}

// Each step's time, and what happens.
fn step_rows(tab: BrowserTab) -> List<Text> {
  tab.texts(css(".steps td")).chunks(3).map(cells => "{cells[0]} {cells[1]}")
}

test "two mistakes in a row, with no unlock entered, don't cost the culprit the next lockout" {
  set_time_limit(120s)
  var case = laptop_case(["15 13:00", "16 08:50", "16 09:02", "16 09:10", "16 13:00"])
  case.set_habit(2, five_every_4_h)
  tab = open_case(marked(case, [2, 3]))
  expect tab.texts(css(".conclusion :is(.badge, p)"))
    == ["Strong fit", "Explains 3 of 3 lockouts, and predicts no others."]
  expect tab.texts(css(".compared td:nth-child(2)"))
    == ["On the minute", "Caller's mistake", "Caller's mistake", "10 min earlier", "On the minute"]
  tab.click("Zoom to lockout 4")
  expect step_rows(tab) == [
    "08:51 After the real lockout, the count starts again.",
    "09:00 Mapped drive on Work laptop fails 5 times, and the replay locks. That's set aside, since the real lockout was the caller's mistake.",
    "09:03 After the real lockout, the count starts again.",
    "09:10 Without the caller's mistake, the replay locks on Tue 16 Feb, 09:00. That explains the real lockout after the mistake.",
    "09:40 After the real lockout, the count starts again.",
  ]
}

test "the steps show a good sign-in that's refused, and one that doesn't reset the count" {
  set_time_limit(120s)
  var case = laptop_case(["15 13:00"])
  case.set_habit(2, five_every_4_h)
  case.policy.sign_in_resets = false
  case.sign_ins.times = [9 * 60 + 10, 9 * 60 + 45]
  case.history.set_checked_until(feb("16 10:00"))
  tab = open_case(case)
  tab.click("Zoom to Tue 16 Feb")
  expect step_rows(tab) == [
    "09:00 Mapped drive on Work laptop fails 5 times, and the account locks.",
    "09:10 A good sign-in is refused, since the account is locked.",
    "09:30 The lock runs out.",
    "09:45 A good sign-in leaves the count as it is.",
  ]
}

test "with only mistakes, the steps have the good sign-ins and the restarts, and no source" {
  set_time_limit(120s)
  var case = marked(laptop_case(["15 13:00"]), [1])
  case.set_habit(2, five_every_4_h)
  case.sign_ins.times = [12 * 60]
  case.history.set_checked_until(feb("15 14:00"))
  tab = open_case(case)
  tab.click("Zoom to lockout 1 (caller's mistake)")
  expect step_rows(tab) == [
    "12:00 A good sign-in resets the count.",
    "13:30 After the real lockout, the count starts again.",
  ]
  expect (tab.count(css(".lane.suspect")), tab.count(css(".sign-ins"))) == (0, 1)
}
