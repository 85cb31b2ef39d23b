import ./fixtures { jan }

test "the usual ways of writing a time are read" {
  line = each(
    "2027-01-05 13:07",
    "2027-01-05T13:07:59.120 dana",
    "1/5/2027, 1:07\u{202f}pm",
    "Audit Success\t1/5/2027 1:07:33 PM\tSecurity\t4740",
    `"10.0.0.7","01/05/2027 13:07" - locked`,
  )
  expect find_time(line, :month_first) == jan("05 13:07")
}

expect find_time("1/5/2027 1:07 PM UTC", :month_first) is none
expect find_time("2027-01-05 1:07 p.m.", :day_first) == jan("05 13:07")
expect find_time("05.01.2027 13:07", :day_first) == jan("05 13:07")
expect find_time("1/5/2027 12:07 AM", :month_first) == jan("05 00:07")
expect find_time("1/5/2027 12:07 PM", :month_first) == jan("05 12:07")

test "a time that's doubtful, or in another zone, isn't read" {
  line = each(
    "2027-01-05",
    "1/5/27 13:07",
    "1/5/2027 13:07 PM",
    "2027-01-05 24:00",
    "2027-01-05T13:07:00Z",
    "2027-01-05T13:07:00+02:00",
    "2027-01-05 13:07 UTC",
    "2027-01-05 13:07:00 -0500",
  )
  expect find_time(line, :month_first) is none
}

test "punctuation doesn't turn the afternoon into the morning" {
  clock = each(
    "1:07 PM.",
    "1:07 PM; dana",
    "1:07 PM)",
    "1:07 PM: locked",
    "1:07 PM|dana",
    "1:07 p. m.",
    "1:07 p.m",
    "1:07PM",
    "1:07\u{2009}PM",
    "1:07:59,120 PM",
  )
  expect find_time("1/5/2027 {clock}", :month_first) == jan("05 13:07")
}

test "an address or another number after the date isn't a time" {
  rest =
    each("10.0.0.7 13:07", "10.20.30.40", "10:20:30:40:50:59", "1.5 s", "10.25 13:07", "13:07:99")
  expect find_time("1/5/2027 {rest}", :month_first) is none
}

test "where AM or PM may be something else, the time is read only if that doesn't matter" {
  rest = each(",pm,locked", "\tPM", " PM-LAPTOP", " PM01", " p.m.smith", " p")
  expect find_time("2027-01-05 09:07{rest}", :month_first) is none
  expect find_time("2027-01-05 12:07{rest}", :month_first) == jan("05 12:07")
  expect find_time("2027-01-05 13:07{rest}", :month_first) == jan("05 13:07")
}

test "a zone is noticed in brackets, by its initials, and in a field's name" {
  line = each(
    "1/5/2027 1:07 PM (UTC)",
    "1/5/2027 1:07 PM EST",
    "1/5/2027 1:07 AM-0500",
    "2027-01-05 13:07 [CET]",
    "2027-01-05 13:07:59,120Z",
    "2027-01-05 13:07:59.120-0500",
    "UtcTime: 2027-01-05 13:07",
    "CreatedUtc=2027-01-05 13:07",
  )
  expect find_time(line, :month_first) is none
}

test "a line with two times is skipped, unless they agree" {
  other = each("2027-01-04 08:00", "2027-01-04T08:00:00Z", "Jan 4 08:00:00")
  line = each("{other} changed, locked 2027-01-05 13:07", "2027-01-05 13:07 changed {other}")
  expect find_time(line, :month_first) is none
  expect why_unread(line, :month_first) == "It has more than one time."
  expect find_time("2027-01-05 13:07:01,1/5/2027 1:07:02 PM", :month_first) == jan("05 13:07")
}

test "no line makes it panic" (line: Text, order: DateOrder) {
  _ = find_time("1/5/2027 {line}", order)
}
