import json
import test_tabs { BrowserTab, open_blank_tab }
import ../rules/cases { Case }

// Opens the page on a case that was saved earlier.
pub fn open_case(case: Case) -> BrowserTab {
  tab = open_blank_tab()
  store_case(tab, case)
  tab.visit("/")
  tab
}

// Saves it as another tab would. A tab that's frozen doesn't hear of that.
pub fn store_case(tab: BrowserTab, case: Case, is_heard: Bool = true) {
  text = "\{\"cases\": [{json.encode(case)}], \"last_opened\": {case.id}}"
  tab.store(:local, "cases", text, is_heard: is_heard)
}
