import test_tabs { css, open_tab }

with test_tabs

test "the page opens on the example, and names its pair" {
  tab = open_tab("/")
  expect tab.texts(css(".conclusion strong")) == ["Mail on Phone", "Mapped drive on Work laptop"]
  expect tab.texts(css(".conclusion small")) == [
    "2 tries every 1 h · 12 of 30 counted failures",
    "3 tries every 4 h · 18 of 30 counted failures",
  ]
  expect tab.texts(css(".conclusion p")) == [
    "Explains 6 of 6 lockouts, and predicts no others.",
    "Neither locks the account alone. Only together do they reach the limit of 5.",
  ]
}

test "the lineup scores the runners-up" {
  tab = open_tab("/")
  expect tab.texts(css(".lineup strong"))[1] == "2. Mail on Tablet"
  expect tab.texts(css(".lineup small"))[1] == "Explains 1 of 6 lockouts, and predicts no others."
  expect tab.texts(css(".lineup small"))[5]
    == "Explains 0 of 6 lockouts, and predicts 2 that didn't happen."
  expect tab.texts(css(".lineup .badge"))[..3] == ["Strong fit", "Weak fit", "No match"]
  expect tab.count(css(".lineup .explained")) == 7
}

test "every step fits a phone" {
  tab = open_tab("/")
  tab.resize(360, 800)
  for label in ["Caller", "Lockouts", "Policy", "Devices", "Zoom to lockout 1"] {
    tab.click(label)
    expect not tab.overflows_horizontally(css("html"))
  }

  tab.click("Edit Work laptop")
  expect not tab.overflows_horizontally(css("dialog"))
}

test "damaged storage is reported, and the page still opens" {
  tab = open_tab("/")
  tab.store(:local, "cases", `{"cases": [{"id": 1}]}`)
  tab.reload()
  expect tab.is_visible("The cases that were saved in this browser couldn't be read.")
  expect tab.count(css(".lockout-list li")) == 6
}

test "with one lockout, the page says that waiting confirms nothing" {
  tab = open_tab("/")
  for number in reverse 2..=6 { tab.click("Remove lockout {number}") }
  expect tab.has_text(css(".next-step"), "there's no usual gap yet")
  for label in ["It's switched off", "Save", "Update", "Save"] { tab.click(label) }
  expect tab.texts(css(".next-step h3")) == ["This can't be confirmed yet"]
}

test "random use doesn't break the page" {
  set_time_limit(120s)
  open_tab("/").run_random_steps(80)
}
