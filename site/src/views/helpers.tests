// What the page tests share.
import json
import test_tabs { BrowserTab, css, open_blank_tab }
import ../rules/cases { Case }

// Opens the page on a case that was saved earlier.
pub fn open_case(case: Case) -> BrowserTab {
  tab = open_blank_tab()
  store_case(tab, case)
  tab.visit("/")
  tab
}

// Saves it as another tab would. A tab that's frozen doesn't hear of that.
pub fn store_case(tab: BrowserTab, case: Case, is_heard: Bool = true) {
  text = "\{\"cases\": [{json.encode(case)}], \"last_opened\": {case.id}}"
  tab.store(:local, "cases", text, is_heard: is_heard)
}

// Presses a button that asks when something happened, and gives the time.
pub fn answer(tab: BrowserTab, button: Str, at: Str) {
  tab.click(button)
  tab.type("Date and time", at)
  tab.click("Save")
}

pub fn add_lockout(tab: BrowserTab, at: Str) {
  tab.type("Lockout time", at)
  tab.click("Add lockout")
}

// Types into a field that's saved when the focus leaves it.
pub fn enter(tab: BrowserTab, label: Str, text: Str) {
  tab.type(label, text)
  tab.press("tab")
}

// The heading of the next step.
pub fn heading(tab: BrowserTab) -> Text { tab.texts(css(".next-step h3"))[0] }

// The last line of the ticket note.
pub fn last_line(tab: BrowserTab) -> Text? { tab.texts(css(".note p")).last() }

pub const drive_and_outlook = "Mapped drive on Work laptop and Outlook on Work laptop"
