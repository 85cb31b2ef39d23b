test "a field's time is shown with its weekday" {
  minute = parse_field("2027-01-10T09:05") else panic("unread")
  expect time_text(minute) == "Sun 10 Jan, 09:05"
  expect time_text(start_of_week(minute)) == "Mon 4 Jan, 00:00"
}

test "a field reads back the time that was put in it" (minute: u32) {
  time_in_range = Int(minute) / 2
  expect parse_field(field_text(time_in_range)) == time_in_range
}

test "a blank, partial or impossible time isn't read" {
  expect parse_field(each("", "2027-01-04", "2027-02-30T09:00", "2027-01-04T25:00")) is none
}

expect length_text(0) == "0 min"
expect length_text(60) == "1 h"
expect length_text(1441) == "1 day 1 min"
expect length_text(3030) == "2 days 2 h 30 min"
