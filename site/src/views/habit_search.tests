import test_tabs { css, open_tab }
import ../rules/fixtures { feb, four_lockouts, laptop_case, locked_by_drive_on_the_hour }
import ./helpers { add_lockout, open_case }

with test_tabs

test "the search finds how often the phone really retries" {
  tab = open_tab("/")

  // If the habit were only a guess, the page would work it out unasked.
  for label in ["New case", "Devices", "Yes", "I know this habit 1", "Save device", "Lockouts"] {
    tab.click(label)
  }

  // A try every 20 minutes locks it after 80, and starts again at the first try after each lock.
  for at in ["01:20", "03:20", "05:20"] { add_lockout(tab, "2027-03-01T{at}") }

  tab.click("Try other habits")
  expect tab.texts(css(".guesses strong")) == ["Mail on Phone, with 1 try every 20 min"]
  tab.click("Remove lockout 3")
  expect tab.count(css(".guesses strong")) == 0
  for label in ["Try other habits", "Use this habit for Mail on Phone"] { tab.click(label) }
  expect tab.texts(css(".conclusion p")) == ["Explains 2 of 2 lockouts, and predicts no others."]
  expect not tab.is_visible("Try other habits")
}

test "using an offered habit makes it known" {
  set_time_limit(120s)

  // Two lockouts are too few to work anything out.
  tab = open_case(locked_by_drive_on_the_hour(2))
  for label in [
    "Try other habits",
    "Use this habit for Mapped drive on Work laptop",
    "Devices",
    "Edit Work laptop",
  ] {
    tab.click(label)
  }

  expect tab.is_checked("I know this habit 1") and tab.value("Tries 1") == "5"
}

test "a habit that was worked out isn't offered, until the one entered is ticked as known" {
  set_time_limit(120s)
  var case = laptop_case(four_lockouts)
  case.history.set_checked_until(feb("19 17:00"))
  tab = open_case(case)
  score = "Explains 4 of 4 lockouts, and predicts 5 that didn't happen."
  expect tab.texts(css(".conclusion :is(.badge, small, p)")) == [
    "Partial fit",
    "5 tries every 4 h, worked out from the lockouts · 20 of 20 counted failures",
    score,
  ]
  tab.click("Try other habits")
  expect tab.texts(css(".guesses .fact")) == ["No common habit makes any one source fit better."]

  for label in ["Devices", "Edit Work laptop", "I know this habit 1", "Save device"] {
    tab.click(label)
  }

  expect tab.texts(css(".conclusion h2")) == ["Nothing explains these lockouts yet"]
  tab.click("Try other habits")
  expect tab.texts(css(".guesses :is(strong, small)"))
    == ["Mapped drive on Work laptop, with 5 tries every 4 h", score]
}
