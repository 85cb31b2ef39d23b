// Times are whole minutes on the office's wall clock, which is how people and logs report them.
import json { Json }
import time { Date, TimeOfDay }

pub const hour = 60
pub const day = 24 * hour
pub const week = 7 * day

pub const weekday_names: List<Text> = ["Mon", "Tue", "Wed", "Thu", "Fri", "Sat", "Sun"]
pub const working_days: List<Int> = [0, 1, 2, 3, 4]
pub const every_day: List<Int> = [0, 1, 2, 3, 4, 5, 6]

// Minutes since the start of 1970.
pub type Minute = Int

// Minutes since midnight.
pub type ClockTime = Int where 0 <= it < day

// A span includes its first minute, and ends just before `until`.
pub data Span is Json { from: Minute, until: Minute }

// The `until` of a span that hasn't ended.
pub const no_end = 1 << 40

pub fn Span.has(self, minute: Minute) -> Bool { @from <= minute < @until }

pub fn Span.length(self) -> Int { @until - @from }

pub fn clock_time(minute: Minute) -> ClockTime { minute.floor_mod(day) }

pub fn midnight(minute: Minute) -> Minute { minute - clock_time(minute) }

// Monday is 0. The first day of 1970 was a Thursday.
pub fn weekday(minute: Minute) -> Int { (minute.floor_div(day) + 3).floor_mod(7) }

pub fn start_of_week(minute: Minute) -> Minute { midnight(minute) - weekday(minute) * day }

pub fn on_date(date: Date, time_of_day: ClockTime) -> Minute {
  date.day_number() * day + time_of_day
}

fn date_of(minute: Minute) -> Date { Date.from_day_number(minute.floor_div(day)) }

// Reads a time such as "09:05". Any seconds are dropped.
pub fn parse_clock(text: Str) -> ClockTime? {
  parsed = try TimeOfDay.parse(text)
  parsed.hour * hour + parsed.minute
}

// Reads what a date-and-time field holds, such as "2027-01-04T09:05".
pub fn parse_field(text: Str) -> Minute? {
  (date, time_of_day) = text.cut('T')
  on_date(try Date.parse(date), try parse_clock(try time_of_day))
}

pub fn field_text(minute: Minute) -> Text { "{date_of(minute)}T{clock_text(minute)}" }

pub fn clock_text(minute: Minute) -> Text {
  since_midnight = clock_time(minute)
  "{(since_midnight / hour).zero_pad(2)}:{(since_midnight % hour).zero_pad(2)}"
}

pub fn short_day_text(minute: Minute) -> Text {
  "{weekday_names[weekday(minute)]} {date_of(minute).day}"
}

pub fn day_text(minute: Minute) -> Text {
  "{short_day_text(minute)} {time.month_names[date_of(minute).month - 1].first_bytes(3)}"
}

pub fn time_text(minute: Minute) -> Text { "{day_text(minute)}, {clock_text(minute)}" }

// A length is never rounded, so that a wait can't read as shorter than it is.
pub fn length_text(length: Int) -> Text {
  var parts = List<Text>()
  if length >= day { parts.push((length / day).with_noun("day", "days")) }
  if length % day >= hour { parts.push("{length % day / hour} h") }
  if length % hour > 0 or parts.is_empty() { parts.push("{length % hour} min") }
  parts.join(" ")
}
