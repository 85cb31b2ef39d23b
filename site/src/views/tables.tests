import test_tabs { css, open_tab }
import ../rules/fixtures { locked_just_after_a_mistake }
import ./helpers { open_case }

with test_tabs

test "each real lockout is compared with the replay's" {
  tab = open_tab("/")
  expect tab.texts(css(".compared td:nth-child(2)")) == [
    "2 min earlier", "3 min later", "5 min earlier", "1 min earlier", "1 min later",
    "3 min earlier",
  ]
  expect tab.texts(css(".compared td:nth-child(3)"))[0]
    == "2 from Mail on Phone, 3 from Mapped drive on Work laptop"
  tab.click(css(".lineup li:nth-child(2) button"))
  expect tab.texts(css(".compared td:nth-child(2)"))[1..3] == ["Not explained", "10 min earlier"]
}

test "a close-up lists every failure and reset" {
  tab = open_tab("/")
  tab.click("Zoom to lockout 1")
  expect tab.texts(css(".steps td:nth-child(3)"))
    == ["2 of 5", "0 of 5", "2 of 5", "0 of 5", "2 of 5", "5 of 5", "0 of 5"]
  expect tab.texts(css(".steps td:nth-child(2)"))[3..6] == [
    "The reset time of 30 min runs out.",
    "Mail on Phone fails 2 times.",
    "Mapped drive on Work laptop fails 3 times, and the account locks.",
  ]
}

test "the steps say that the count starts again after a real lockout" {
  tab = open_tab("/")
  tab.click("Zoom to lockout 1")
  expect tab.texts(css(".steps td:nth-child(2)")).last()
    == "After the real lockout, the count starts again."
  expect tab.count(css(".steps td", text: "13:22")) == 1
}

test "the steps don't put the caller's mistake down to a source that would have locked it too" {
  set_time_limit(120s)
  tab = open_tab("/")
  for label in ["Caller's mistake 1", "Zoom to lockout 1 (caller's mistake)"] { tab.click(label) }
  expect tab.texts(css(".steps td:nth-child(2)"))[4..6] == [
    "Mail on Phone fails 2 times.",
    "Mapped drive on Work laptop fails 3 times, and the replay locks. That's set aside, since the real lockout was the caller's mistake.",
  ]
  expect tab.count(css(".count .cross")) == 0
}

test "the steps say when a lockout is explained only without the caller's mistake" {
  set_time_limit(120s)
  tab = open_case(locked_just_after_a_mistake("16 08:35", "16 09:10"))
  tab.click("Zoom to lockout 3")
  expect tab.texts(css(".steps td"))[..6] == [
    "09:05",
    "After the real lockout, the count starts again.",
    "0 of 5",
    "09:10",
    "Without the caller's mistake, the replay locks on Tue 16 Feb, 09:00. That explains the real lockout after the mistake.",
    "0 of 5",
  ]
}
