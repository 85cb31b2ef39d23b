import test_tabs { BrowserTab, css, open_tab }
import ./helpers { answer }

with test_tabs

// The tests' clock starts on Monday 1 March 2027, so the example begins on 15 February.

test "a close-up draws each attempt and count at its own minute" {
  tab = open_tab("/")
  tab.click("Zoom to lockout 1")
  expect tab.texts(css(".axis .mark")) == ["10:30", "11:00", "11:30", "12:00", "12:30", "13:00"]
  expect tab.attribute(css(".member-0 .attempts"), "d") == "M10 0V1M70 0V1M130 0V1"
  expect tab.attribute(css(".member-1 .attempts"), "d") == "M140 0V1"
  expect tab.attribute(css(".count .lockouts"), "d") == "M142 0V1"
  expect tab.attribute(css(".count .locked"), "d") == "M142 0H172V1H142Z"

  phone_alone = "M10 0V-2H40V0ZM70 0V-2H100V0ZM130 0V-2H140V0Z"
  expect tab.attribute(css(".counts .member-0"), "d") == "{phone_alone}M140 0V-2H143V0Z"
  expect tab.attribute(css(".counts .member-1"), "d") == "{phone_alone}M140 0V-5H143V0Z"
}

test "a laptop that was off is drawn so, with no attempts in that time" {
  tab = open_tab("/")
  tab.click("Zoom to Wed 17 Feb")
  expect tab.attribute(css(".member-1 .awake"), "d") == "M530 0H660V1H530Z"
  expect tab.attribute(css(".member-1 .attempts"), "d") == "M530 0V1"
  expect tab.count(css(".timeline .off")) == 2
  tab.click("Later")
  expect tab.texts(css(".pins .pin")) == ["5", "6"] and tab.is_disabled("Later")
  tab.click("Whole case")
  expect tab.count(css(".pins .explained")) == 6
}

test "picking another theory replays that one" {
  tab = open_tab("/")
  tab.click(css(".lineup li:nth-child(2) button"))
  expect tab.texts(css(".pins .explained")) == ["3"]
  tab.click(css(".lineup li:nth-child(6) button"))
  expect tab.count(css(".count .cross")) == 2
}

fn minutes_wide(tab: BrowserTab, pixels: F64) -> F64 {
  (pixels * 1440.0 / tab.bounding_box(css(".pins .track")).width).round()
}

test "a day's pins and hatching sit at their times" {
  tab = open_tab("/")
  tab.click("Zoom to Tue 16 Feb")
  (track, pin) = (tab.bounding_box(css(".pins .track")), tab.bounding_box("Zoom to lockout 3"))
  expect minutes_wide(tab, pin.x + pin.width / 2.0 - track.x) == 12.0 * 60.0 + 55.0
  tab.click("Later")
  off = tab.bounding_box(css(".member-1 .off"))
  expect (minutes_wide(tab, off.x - track.x), minutes_wide(tab, off.width)) == (660.0, 420.0)
}

test "the account is drawn as locked only until it was unlocked" {
  tab = open_tab("/")
  answer(tab, "Set unlock time 2", "2027-02-15T16:48")
  tab.click("Zoom to lockout 2")
  expect tab.attribute(css(".count .locked"), "d") == "M137 0H138V1H137Z"
}
