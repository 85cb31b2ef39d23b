import ./fixtures { jan }

test "the usual ways of writing a time are read" {
  line = each(
    "2027-01-05 13:07",
    "2027-01-05T13:07:59.120 dana",
    "1/5/2027, 1:07\u{202f}pm",
    "Audit Success\t1/5/2027 1:07:33 PM\tSecurity\t4740",
    `"10.0.0.7","01/05/2027 13:07" - locked`,
  )
  expect find_time(line, :month_first) == jan("05 13:07")
}

expect find_time("1/5/2027 1:07 PM UTC", :month_first) is none
expect find_time("2027-01-05 1:07 p.m.", :day_first) == jan("05 13:07")
expect find_time("05.01.2027 13:07", :day_first) == jan("05 13:07")
expect find_time("1/5/2027 12:07 AM", :month_first) == jan("05 00:07")
expect find_time("1/5/2027 12:07 PM", :month_first) == jan("05 12:07")

test "a time that's doubtful, or in another zone, isn't read" {
  line = each(
    "2027-01-05",
    "1/5/27 13:07",
    "1/5/2027 13:07 PM",
    "2027-01-05 24:00",
    "2027-01-05T13:07:00Z",
    "2027-01-05T13:07:00+02:00",
    "2027-01-05 13:07 UTC",
    "2027-01-05 13:07:00 -0500",
  )
  expect find_time(line, :month_first) is none
}

test "no line makes it panic" (line: Text, order: DateOrder) {
  _ = find_time("1/5/2027 {line}", order)
}
