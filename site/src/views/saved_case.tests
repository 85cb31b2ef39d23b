import json
import test_tabs { BrowserTab, open_tab }
import ../rules/cases { Case }

// Opens the page on a case that was saved earlier.
pub fn open_case(case: Case) -> BrowserTab {
  tab = open_tab("/")
  tab.store(:local, "cases", "\{\"cases\": [{json.encode(case)}], \"last_opened\": {case.id}}")
  tab.reload()
  tab
}
