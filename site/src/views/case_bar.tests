import test_tabs { BrowserTab, css, open_tab }
import ./helpers { enter }

with test_tabs

fn start_case(tab: BrowserTab, name: Str) {
  tab.click("New case")
  enter(tab, "Who is locked out?", name)
}

test "cases are kept apart, and a deleted one comes back with Undo" {
  tab = open_tab("/")
  start_case(tab, "Ana")
  expect tab.is_visible("Start with the lockouts")
  start_case(tab, "Bo")
  tab.click("Cases")
  tab.click("Ana, Mon 1 Mar")
  tab.reload()
  expect tab.value("Who is locked out?") == "Ana"
  tab.click("Cases")
  tab.click("Delete this case")
  expect tab.value("Who is locked out?") == "Bo"
  tab.click("Undo")
  expect tab.value("Who is locked out?") == "Ana" and tab.is_disabled("Undo")
}

test "the example can be reset" {
  tab = open_tab("/")
  tab.click("Remove lockout 2")
  tab.click("Cases")
  tab.click("Reset the example")
  expect tab.count(css(".lockout-list li")) == 6
}

test "another tab's case neither takes over this tab nor can be undone from it" {
  set_time_limit(120s)
  (first, second) = (open_tab("/"), open_tab("/"))
  start_case(first, "Ana")
  start_case(second, "Bo")
  expect first.value("Who is locked out?") == "Ana" and first.is_disabled("Undo")
}

test "the password change can't be moved past a lockout" {
  tab = open_tab("/")
  tab.click("Caller")
  tab.click("Set the time")
  tab.click("Now")
  tab.click("Save")
  expect tab.is_visible("That's after the first lockout.")
  tab.type("Date and time", "2027-02-15T10:00")
  tab.click("Save")
  expect tab.texts(css(".changed-at")) == ["Mon 15 Feb, 10:00"]
}

test "a sign-in between the two bursts would have prevented the midday lockouts" {
  tab = open_tab("/")
  tab.click("Caller")
  tab.type("Sign-in time", "12:45")
  tab.double_click("Add sign-in")
  expect tab.texts(css(".sign-in-times button")) == ["08:50", "12:45", "13:30"]
  expect tab.texts(css(".pins .explained")) == ["2", "4", "6"]
  tab.click("Mon")
  expect tab.texts(css(".pins .explained")) == ["1", "2", "4", "6"]
}

test "a new case starts with the last one's policy" {
  tab = open_tab("/")
  for label in ["New case", "Policy"] { tab.click(label) }
  tab.type("Failures that lock the account", "7")
  for label in ["New case", "Policy"] { tab.click(label) }
  expect tab.value("Failures that lock the account") == "7"
}

// A frozen tab, or one in the back/forward cache, misses what the others save.
fn save_unheard(tab: BrowserTab, cases: Str?) { tab.store(:local, "cases", cases, is_heard: false) }

fn saved(tab: BrowserTab) -> Text { tab.stored(:local, "cases") else "" }

test "Undo doesn't erase work that this tab hasn't heard of" {
  tab = open_tab("/")
  start_case(tab, "Ana")
  save_unheard(tab, saved(tab).replace("Ana", "Bea"))
  tab.click("Undo")
  tab.reload()
  expect tab.value("Who is locked out?") == "Bea"
}

test "an answer stays with its case, even if another tab has just deleted that" {
  tab = open_tab("/")
  tab.click("New case")
  save_unheard(tab, none)
  enter(tab, "Who is locked out?", "Ana")
  tab.reload()
  expect tab.texts(css(".banner")) == ["Ana. This case is saved in this browser only."]
}

test "no way of saving, nor Undo after it, loses a change to another case" {
  set_time_limit(120s)
  tab = open_tab("/")
  start_case(tab, "Ana")
  start_case(tab, "Cy")
  save_unheard(tab, saved(tab).replace("Ana", "Bea"))
  clicks =
    each("Undo", "Add sign-in", "New case", "Cases,Delete this case", "Cases,The worked example")
  for label in clicks.split(',') { tab.click(label) }
  while not tab.is_disabled("Undo") { tab.click("Undo") }
  expect saved(tab).contains("Bea") and saved(tab).contains("Cy")
}
