import test_tabs { css }
import ../rules/fixtures { feb, locked_off_the_hour }
import ../rules/minutes { Span }
import ./saved_case { open_case }

with test_tabs

const timed = "Mail on Phone is timed from the first lockout."

test "a phone that retries off the hour is named, suggested and waited for" {
  set_time_limit(120s)
  tab = open_case(locked_off_the_hour(4))
  score = "Explains 4 of 4 lockouts, and predicts no others. {timed}"
  expect tab.texts(css(".conclusion :is(.badge, strong, p)"))
    == ["Strong fit", "Mail on Phone", score]
  expect tab.texts(css(".lineup small"))
    == [score, "Explains 2 of 4 lockouts, and predicts no others."]
  expect tab.texts(css(".note p")).has("Likeliest: Mail on Phone. Strong fit. {score}")
  expect tab.texts(css(".compared td:nth-child(2)")) == List.filled(4, "On the minute")
  expect tab.texts(css(".next-step h3")) == ["Switch off Mail on Phone"]

  // It would have locked the account at 01:37 and 05:37, and the tolerance is 15 minutes.
  tab.click("It's switched off")
  tab.type("Date and time", "2027-02-15T22:30")
  tab.click("Save")
  expect tab.texts(css(".next-step dd")) == ["8 h", "5 h", "7 h 22 min", "1 day"]
  expect tab.texts(css(".next-step h3")) == ["Wait until Tue 16 Feb, 22:30"]
}

test "two lockouts, one of them matched for free, are a partial fit and rank second" {
  tab = open_case(locked_off_the_hour(2))
  score = "Explains 2 of 2 lockouts, and predicts no others."
  expect tab.texts(css(".lineup :is(strong, small, .badge)")) == [
    "1. Mapped drive on Work laptop", score, "Strong fit",
    "2. Mail on Phone", "{score} {timed}", "Partial fit",
  ]
}

test "once the phone has been off, it counts from waking" {
  var case = locked_off_the_hour(4)
  case.devices[0].schedule.known_off.push(Span { from: feb("15 12:00"), until: feb("15 14:00") })
  tab = open_case(case)
  expect tab.texts(css(".conclusion :is(strong, p)"))
    == ["Mapped drive on Work laptop", "Explains 2 of 4 lockouts, and predicts no others."]
  tab.click(css(".lineup li:nth-child(2) button"))
  expect tab.texts(css(".pins .explained")) == ["1"]
}
