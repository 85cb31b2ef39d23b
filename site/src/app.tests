import test_tabs { css, open_tab }
import ./views/helpers { add_lockout, answer, heading }

with test_tabs

test "the page opens on the example, and names its pair" {
  tab = open_tab("/")
  expect tab.texts(css(".conclusion strong")) == ["Mail on Phone", "Mapped drive on Work laptop"]
  expect tab.texts(css(".conclusion small")) == [
    "2 tries every 1 h · 12 of 30 counted failures",
    "3 tries every 4 h · 18 of 30 counted failures",
  ]
  expect tab.texts(css(".conclusion p")) == [
    "Explains 6 of 6 lockouts, and predicts no others.",
    "Neither locks the account alone. Only together do they reach the limit of 5.",
  ]
}

test "the lineup scores the runners-up" {
  tab = open_tab("/")
  expect tab.texts(css(".lineup strong"))[1] == "2. Mail on Tablet"
  expect tab.texts(css(".lineup small"))[1] == "Explains 1 of 6 lockouts, and predicts no others."
  expect tab.texts(css(".lineup small"))[5]
    == "Explains 0 of 6 lockouts, and predicts 2 that didn't happen."
  expect tab.texts(css(".lineup .badge"))[..3] == ["Strong fit", "Weak fit", "No match"]
  expect tab.count(css(".lineup .explained")) == 7
}

test "every step fits a phone" {
  tab = open_tab("/")
  tab.resize(360, 800)
  for label in ["Caller", "Lockouts", "Policy", "Devices", "Zoom to lockout 1"] {
    tab.click(label)
    expect not tab.overflows_horizontally(css("html"))
  }

  tab.click("Edit Work laptop")
  expect not tab.overflows_horizontally(css("dialog"))
}

test "damaged storage is reported, and the page still opens" {
  tab = open_tab("/")
  tab.store(:local, "cases", `{"cases": [{"id": 1}]}`)
  tab.reload()
  expect tab.is_visible("The cases that were saved in this browser couldn't be read.")
  expect tab.count(css(".lockout-list li")) == 6
}

test "with one lockout, the page says that waiting confirms nothing" {
  tab = open_tab("/")
  for number in reverse 2..=6 { tab.click("Remove lockout {number}") }
  expect tab.has_text(css(".next-step"), "there's no usual gap yet")
  for label in ["It's switched off", "Save", "Update", "Save"] { tab.click(label) }
  expect tab.texts(css(".next-step h3")) == ["This can't be confirmed yet"]
}

test "random use doesn't break the page" {
  set_time_limit(120s)
  open_tab("/").run_random_steps(80)
}

test "the call in README.md goes as it's shown there" {
  set_time_limit(120s)
  tab = open_tab("/")
  tab.click("New case")
  answer(tab, "Set the time", "2026-12-07T09:15")
  tab.click("Lockouts")
  for at in ["07T13:00", "08T09:00", "08T13:00", "09T09:00"] { add_lockout(tab, "2026-12-{at}") }
  for label in ["Devices", "No", "Yes", "Save device"] { tab.click(label) }
  expect tab.texts(css(".conclusion :is(.badge, strong, small, p)")) == [
    "Strong fit",
    "Mapped drive on Work laptop",
    "5 tries every 4 h, worked out from the lockouts · 20 of 20 counted failures",
    "Explains 4 of 4 lockouts, and predicts no others.",
  ]
  expect heading(tab) == "Switch off Mapped drive on Work laptop"
  answer(tab, "It's switched off", "2026-12-09T10:00")
  expect heading(tab) == "Wait until Fri 11 Dec, 02:00"
  expect tab.texts(css(".decides dt")) == ["Twice the usual gap of 20 h"]
  answer(tab, "Still quiet", "2026-12-11T02:00")
  expect heading(tab) == "The fix is confirmed"
  expect tab.texts(css(".next-step strong"))
    == ["Update the password saved for Mapped drive on Work laptop before switching back on."]
}
