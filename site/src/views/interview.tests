import test_tabs { BrowserTab, css, open_tab, role }
import ./helpers { add_lockout, answer, enter }

with test_tabs

fn score(tab: BrowserTab) -> Text { tab.texts(css(".conclusion p"))[0] }

test "a lockout is added in order, changes the findings, and outlasts a reload" {
  tab = open_tab("/")
  add_lockout(tab, "2027-02-16T03:00")
  tab.reload()
  expect tab.texts(css(".lockout-list strong"))[2] == "Tue 16 Feb, 03:00"
  expect score(tab) == "Explains 6 of 7 lockouts, and predicts no others."
  tab.click("Remove lockout 1")
  expect score(tab) == "Explains 5 of 6 lockouts, and predicts 1 that didn't happen."
}

test "a mistaken lockout is refused with the reason" {
  tab = open_tab("/")
  for (at, reason) in [
    ("2027-02-15T12:52", "That lockout is already listed."),
    ("2027-02-15T09:14", "That's before the password was changed."),
    ("2027-03-01T09:30", "That time hasn't come yet."),
    ("", "Enter a date and a time."),
  ] {
    add_lockout(tab, at)
    expect tab.texts(css("#interview [role=alert]")) == [reason]
  }

  expect tab.count(css(".lockout-list li")) == 6
}

test "the replay follows the policy as it's entered" {
  tab = open_tab("/")
  tab.click("Next: Policy")
  tab.click("A good sign-in resets the count")

  // The morning sign-in was all that saved her on Tuesday, Wednesday and Thursday.
  expect score(tab) == "Explains 6 of 6 lockouts, and predicts 3 that didn't happen."
  tab.type("Measured from", "each_failure")
  enter(tab, "Failures that lock the account", "10")
  enter(tab, "Minutes until the count resets", "45")
  enter(tab, "Failures that lock the account", "0")
  expect tab.is_visible("Nothing explains these lockouts yet")
  expect tab.texts(css(".policy-text")) == [
    "At 10 failures the account locks for 30 min. Each failure counts for 45 min. A good sign-in doesn't clear the count.",
  ]
}

test "a tighter tolerance explains fewer lockouts" {
  tab = open_tab("/")
  tab.click("Policy")
  enter(tab, "Minutes that a replayed lockout may be out by", "2")
  expect tab.texts(css(".pins .explained")) == ["1", "4", "5"]
}

test "when locks don't run out, the page asks for each unlock" {
  tab = open_tab("/")
  tab.click("Policy")
  enter(tab, "Minutes that a lock lasts (0 is until unlocked)", "0")
  tab.click("Lockouts")
  answer(tab, "Set unlock time 4", "2027-02-16T17:00")
  expect tab.texts(css(".lockout-list small"))[3..]
    == ["Unlocked Tue 16 Feb, 17:00", "Unlock time missing, so taken as at once", "Still locked"]
}

test "two tabs keep each other's lockouts" {
  set_time_limit(120s)
  (first, second) = (open_tab("/"), open_tab("/"))
  second.type("Lockout time", "2027-02-16T04:00")
  add_lockout(first, "2027-02-16T03:00")
  second.click("Add lockout")
  first.reload()
  expect first.count(css(".lockout-list li")) == 8
}

test "a pasted log is previewed, and added as one step" {
  tab = open_tab("/")
  tab.click("Paste from a log")
  expect tab.is_disabled("Add 0 lockouts")
  tab.type(css("textarea"), "Time\n17/2/2027 3:05 PM\n2027-02-15 12:52\n2027-02-16 04:00")
  tab.type("Order of dates", "day_first")
  expect tab.texts(css(".preview p")) == [
    "Tue 16 Feb, 04:00",
    "Wed 17 Feb, 15:05",
    "Skipping “Time”. No local date and time was found.",
    "Skipping “2027-02-15 12:52”. That lockout is already listed.",
  ]
  tab.click("Add 2 lockouts")
  expect tab.count(css(".lockout-list li")) == 8
  tab.click("Undo")
  expect tab.count(css(".lockout-list li")) == 6
}
