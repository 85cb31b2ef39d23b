import test_tabs { BrowserTab, css }
import ../rules/fixtures { locked_by_drive_and_caller, marked }
import ./helpers { add_lockout, open_case }

with test_tabs

fn marks(tab: BrowserTab) -> List<Int> {
  numbers = List.filled_by(tab.count(css(".lockout-list li")), i => i + 1)
  numbers.filter(number => tab.is_checked("Caller's mistake {number}"))
}

test "a mark can be set, undone and cleared, and outlasts a reload" {
  set_time_limit(120s)
  tab = open_case(locked_by_drive_and_caller(6))
  expect marks(tab) == []
  for number in [2, 5] { tab.click("Caller's mistake {number}") }
  expect marks(tab) == [2, 5]
  tab.click("Undo")
  expect marks(tab) == [2]
  tab.click("Caller's mistake 5")
  tab.reload()
  expect marks(tab) == [2, 5]
  expect tab.texts(css(".note p"))[2]
    == "Lockouts: Mon 15 Feb, 13:00; Tue 16 Feb, 08:20 (caller's mistake); Tue 16 Feb, 09:00; Tue 16 Feb, 13:00; Wed 17 Feb, 08:10 (caller's mistake); Wed 17 Feb, 09:00"
  tab.click("Caller's mistake 2")
  expect marks(tab) == [5]
}

test "pasting a marked lockout leaves it marked, and new lockouts are unmarked" {
  set_time_limit(120s)
  tab = open_case(marked(locked_by_drive_and_caller(6), [2, 5]))
  tab.click("Paste from a log")
  tab.type(css("textarea"), "2027-02-16 08:20\n2027-02-15 10:00")
  expect tab.texts(css(".preview p"))
    == ["Mon 15 Feb, 10:00", "Skipping “2027-02-16 08:20”. That lockout is already listed."]
  tab.click("Add 1 lockout")
  expect marks(tab) == [3, 6]
  add_lockout(tab, "2027-02-17T07:00")
  expect marks(tab) == [3, 7]
}

test "a case that was saved before there was a mark has none" {
  set_time_limit(120s)
  tab = open_case(marked(locked_by_drive_and_caller(6), [2, 5]))
  saved = tab.stored(:local, "cases") else panic("not saved")
  older = saved.replace(`,"is_mistake":true`, "").replace(`,"is_mistake":false`, "")
  expect not older.contains("mistake")
  tab.store(:local, "cases", older)
  tab.reload()
  expect marks(tab) == []
  expect tab.texts(css(".conclusion :is(.badge, p)"))
    == ["Partial fit", "Explains 4 of 6 lockouts, and predicts no others."]
}
