import ./fixtures { history_of, jan }
import ./minutes { day }

test "the usual ways of writing a time are read" {
  line = each(
    "2027-01-05 13:07",
    "2027-01-05T13:07:59.120 dana",
    "1/5/2027, 1:07\u{202f}pm",
    "Audit Success\t1/5/2027 1:07:33 PM\tSecurity\t4740",
    `"10.0.0.7","01/05/2027 13:07" - locked`,
    "2027-01-05 13:07:59,0xC000006A",
  )
  expect find_time(line, :month_first) == jan("05 13:07")
}

expect find_time("1/5/2027 1:07 PM UTC", :month_first) is none
expect find_time("2027-01-05 1:07 p.m.", :day_first) == jan("05 13:07")
expect find_time("05.01.2027 13:07", :day_first) == jan("05 13:07")
expect find_time("1/5/2027 12:07 AM", :month_first) == jan("05 00:07")
expect find_time("1/5/2027 12:07 PM", :month_first) == jan("05 12:07")

test "a time that's doubtful, or in another zone, isn't read" {
  line = each(
    "2027-01-05",
    "1/5/27 13:07",
    "1/5/2027 13:07 PM",
    "2027-01-05 24:00",
    "PC11/5/2027 13:07",
    "2027-01-05 10.25ms",
    "2027-01-05 13:07, dana, -0500",
    "2027-01-05T13:07:00Z",
    "2027-01-05T13:07:00+02:00",
    "2027-01-05 13:07 UTC",
    "2027-01-05 13:07:00 -0500",
  )
  expect find_time(line, :month_first) is none
}

test "punctuation doesn't turn the afternoon into the morning" {
  clock = each(
    "1:07 PM.",
    "1:07 PM; dana",
    "1:07 PM)",
    "1:07 PM: locked",
    "1:07 PM|dana",
    "1:07 p. m.",
    "1:07 p.m",
    "1:07PM",
    "1:07\u{2009}PM",
    "1:07:59,120 PM",
  )
  expect find_time("1/5/2027 {clock}", :month_first) == jan("05 13:07")
}

test "an address or another number after the date isn't a time" {
  rest =
    each("10.0.0.7 13:07", "10.20.30.40", "10:20:30:40:50:59", "1.5 s", "10.25 13:07", "13:07:99")
  expect find_time("1/5/2027 {rest}", :month_first) is none
}

test "where AM or PM may be something else, the time is read only if that doesn't matter" {
  rest = each(",pm,locked", "\tPM", " PM-LAPTOP", " PM01", " p.m.smith", " p")
  expect find_time("2027-01-05 09:07{rest}", :month_first) is none
  expect find_time("2027-01-05 12:07{rest}", :month_first) == jan("05 12:07")
  expect find_time("2027-01-05 13:07{rest}", :month_first) == jan("05 13:07")
}

test "a time with another language's AM or PM isn't taken for a 24-hour one" {
  clock = each(
    "下午 1:07",
    "下午1:07",
    "오후 1:07",
    "अपराह्न 1:07",
    "1:07 午後",
    "1:07 μ.μ.,dana",
    "1:07 م\t4740",
  )
  expect find_time("2027/1/5 {clock}", :day_first) is none
}

test "a zone is noticed in brackets, by its initials, and in a field's name" {
  line = each(
    "1/5/2027 1:07 PM (UTC)",
    "1/5/2027 1:07 PM EST",
    "1/5/2027 1:07 AM-0500",
    "2027-01-05 13:07 [CET]",
    "2027-01-05 13:07:59,120Z",
    "2027-01-05 13:07:59.120-0500",
    "2027-01-05 13:07:59,120-0500",
    "UtcTime: 2027-01-05 13:07",
    "CreatedUtc=2027-01-05 13:07",
  )
  expect find_time(line, :month_first) is none
}

test "a line with two times is skipped, unless they agree" {
  other = each("2027-01-04 08:00", "2027-01-04T08:00:00Z", "Jan 4 08:00:00")
  line = each("{other} changed, locked 2027-01-05 13:07", "2027-01-05 13:07 changed {other}")
  expect find_time(line, :month_first) is none
  expect why_unread(line, :month_first) == "It has more than one time."
  expect find_time("2027-01-05 13:07:01,1/5/2027 1:07:02 PM", :month_first) == jan("05 13:07")
}

test "no line makes it panic" (line: Text, order: DateOrder) {
  _ = find_time("1/5/2027 {line}", order)
}

type DayNumber = Int where 10_000 <= it <= 30_000
type Second = Int where 0 <= it <= 59
type DateStyle = iso | iso_with_t | slashes | padded_with_comma | points | dashes
type ClockStyle = short | padded | seconds | fraction | comma_fraction | points
type Meridiem = absent | capitals | attached | with_points | spaced_points | narrow_space

// A time, and one of the ways in which a log could write it.
data Stamp {
  day_number: DayNumber,
  clock: ClockTime,
  second: Second,
  order: DateOrder,
  date_style: DateStyle,
  clock_style: ClockStyle,
  meridiem: Meridiem,
}

fn Stamp.minute(self) -> Minute { @day_number * day + @clock }

fn Stamp.written(self) -> Text { "{@date_text()}{@clock_text()}{@meridiem_text()}" }

fn Stamp.date_text(self) -> Text {
  date = Date.from_day_number(@day_number)
  (first, second) = if @order == :month_first {
    (date.month, date.day)
  } else {
    (date.day, date.month)
  }

  match @date_style {
    :iso => "{date} "
    :iso_with_t => "{date}T"
    :slashes => "{first}/{second}/{date.year} "
    :padded_with_comma => "{first.zero_pad(2)}/{second.zero_pad(2)}/{date.year}, "
    :points => "{first}.{second}.{date.year} "
    :dashes => "{first}-{second}-{date.year}\t"
  }
}

fn Stamp.clock_text(self) -> Text {
  hours = if @meridiem == :absent { @clock / 60 } else { (@clock / 60 + 11) % 12 + 1 }
  (minutes, seconds) = ((@clock % 60).zero_pad(2), @second.zero_pad(2))
  match @clock_style {
    :short => "{hours}:{minutes}"
    :padded => "{hours.zero_pad(2)}:{minutes}"
    :seconds => "{hours}:{minutes}:{seconds}"
    :fraction => "{hours}:{minutes}:{seconds}.120"
    :comma_fraction => "{hours}:{minutes}:{seconds},120"
    :points => "{hours}.{minutes}.{seconds}"
  }
}

fn Stamp.meridiem_text(self) -> Text {
  letter = if @clock < 12 * 60 { "a" } else { "p" }
  match @meridiem {
    :absent => ""
    :capitals => " {letter.upper_ascii()}M"
    :attached => "{letter}m"
    :with_points => " {letter}.m."
    :spaced_points => "\u{a0}{letter}.\u{a0}m."
    :narrow_space => "\u{202f}{letter}m"
  }
}

// What else a log holds. Much of it looks a little like a time, a zone, AM or PM.
const bystanders: List<Text> = [
  "dana", "4740", "Audit Success", "10.20.30.40", "10.0.0.7:445", "00:11:22:33:44:55", "fe80::1",
  "0xC000006A", "PC-01", `CORP\amy`, "pmiller", "p.smith", "MGMT01", "gmtaylor", "Zoë", "v10.25",
  "S-1-5-21", "锁定",
]

// These may well put the time in doubt.
const decoys: List<Text> = [
  "PM-LAPTOP", `AM\dana`, "Amélie", "pm@corp", "2026-12-31", "2026-12-31 08:15", "1/2/2026 3:04 PM",
  "10.25", "00:30:00", "-1", "T", "7",
]

const separators: List<Text> = [
  " ",
  "\t",
  ",",
  `","`,
  ";",
  "|",
  ". ",
  ": ",
  " - ",
  "] [",
  ") (",
  "</td><td>",
]

// Each pair picks a field, and the separator on its side that's nearer to the time.
type Picks = List<(u8, u8)> where it.size <= 3

fn surrounded(middle: Str, fields: [Text], before: Picks, after: Picks) -> Text {
  var line = "{middle}"
  for (field, gap) in before {
    line = "{fields[Int(field) % fields.size]}{separators[Int(gap) % separators.size]}{line}"
  }

  for (field, gap) in after {
    line.add("{separators[Int(gap) % separators.size]}{fields[Int(field) % fields.size]}")
  }

  line
}

test "a time reads back, however it's written and whatever ordinary text is around it" (
  stamp: Stamp,
  before: Picks,
  after: Picks,
) {
  line = surrounded(stamp.written(), bystanders, before, after)
  expect find_time(line, stamp.order) == stamp.minute()
}

test "misleading text may get a line skipped, but never changes its time" (
  stamp: Stamp,
  before: Picks,
  after: Picks,
) {
  line = surrounded(stamp.written(), decoys + bystanders, before, after)
  expect (find_time(line, stamp.order) else stamp.minute()) == stamp.minute()
}

test "nor does any text in the columns on either side" (stamp: Stamp, before: Text, after: Text) {
  line = "{before}\t{stamp.written()}\t{after}"
  expect (find_time(line, stamp.order) else stamp.minute()) == stamp.minute()
}

// Drawn values seldom put just the wrong neighbor next to just the wrong hour.
test "no single neighbor changes a time at midnight, in the morning, at noon or after it" {
  (clock, meridiem, clock_style) =
    (each(7, 547, 727, 787), each(Meridiem.all), each(ClockStyle.all))
  stamp = Stamp {
    day_number: 20_823,
    clock,
    second: 5,
    order: :day_first,
    date_style: :slashes,
    clock_style,
    meridiem,
  }

  for field in bystanders + decoys {
    for gap in separators {
      for line in ["{field}{gap}{stamp.written()}", "{stamp.written()}{gap}{field}"] {
        found = find_time(line, :day_first)
        if found is none and decoys.has(field) { continue }
        expect (line, found) == (line, some(stamp.minute()))
      }
    }
  }
}

test "a time with a zone after it is always skipped" (stamp: Stamp) {
  for zone in [
    " Z",
    " UTC",
    " (GMT+1)",
    " est",
    " [CEST]",
    "+02:00",
    "-0500",
    " -05",
    " \u{2212}05",
  ] {
    expect find_time("{stamp.written()}{zone}", stamp.order) is none
  }
}

test "each line is added, or else listed with its reason" {
  var case = Case { id: 1, history: history_of(["04 09:00"], "04 09:00") }
  lines: List<Text> = [
    "2027-01-05 13:07",
    " ",
    "Time",
    "2027-01-05 13:07:30",
    "2027-01-04 07:59",
    "2027-01-06 00:01",
    "2027-01-04 10:00 to 10:30",
    "2027-01-04 11:00",
  ]
  expect add_lockouts(edit case, lines.join("\r\n"), :day_first, jan("06 00:00")) == [
    (lines[2], "No local date and time was found."),
    (lines[3], "That lockout is already listed."),
    (lines[4], "That's before the password was changed."),
    (lines[5], "That time hasn't come yet."),
    (lines[6], "It has more than one time."),
  ]
  expected = history_of(["04 09:00", "04 11:00", "05 13:07"], "05 13:07")
  expect (case.history.lockouts, case.history.period()) == (expected.lockouts, expected.period())
}

expect find_time("1/5/2027 1:07 PM Eastern Standard Time", :month_first) is none
expect find_time("5/1/2027 1:07 CH", :day_first) is none
expect find_time("5/1/2027 1:07 अपराह्न", :day_first) is none

test "a time with a zone's name or place after it is skipped" (stamp: Stamp) {
  for zone in [
    " Pacific Time", " (Eastern)", " India Standard Time", " W. Europe Daylight Time",
    " (British Summer Time)", " Greenwich Mean Time", " Coordinated Universal Time", " Zulu",
    " America/New_York", "[Europe/Paris]", " Asia/Tokyo", " MESZ", " PKT", " \u{2013}0500",
  ] {
    expect (zone, find_time("{stamp.written()}{zone}", stamp.order)) == (zone, none)
  }
}

test "another language's AM or PM never puts a time twelve hours out" (stamp: Stamp) {
  on_the_dial = Stamp { ..stamp, clock: (stamp.clock + 660) % 720 + 60, meridiem: :absent }
  for (am, pm) in [
    ("SA", "CH"), ("vorm.", "nachm."), ("PG", "PTG"), ("ÖÖ", "ÖS"), ("पूर्वाह्न", "अपराह्न"),
    ("ق.ظ", "ب.ظ"), ("ＡＭ", "ＰＭ"), ("午前", "午後"),
  ] {
    line = "{on_the_dial.written()} {if stamp.clock < 720 { am } else { pm }}"
    expect (find_time(line, stamp.order) else stamp.minute()) == stamp.minute()
  }
}
