// Finds the lockout times in lines that were copied from a log.
import time { Date }
import ./cases { Case }
import ./log_words { Word, words_of }
import ./minutes { ClockTime, Minute, hour, on_date }
import ./updates { record }

pub type DateOrder = month_first | day_first

const zone_names: List<Text> = [
  "Z", "UT", "ET", "EST", "EDT", "CT", "CST", "CDT", "MT", "MST", "MDT", "PT", "PST", "PDT", "AKST",
  "AKDT", "HST", "AST", "ADT", "NST", "NDT", "BRT", "BST", "WET", "CET", "CEST", "EET", "EEST",
  "MSK", "SAST", "IST", "SGT", "HKT", "JST", "KST", "AWST", "ACST", "ACDT", "AEST", "AEDT", "NZST",
  "NZDT", "MEZ", "MESZ", "WEST", "WAT", "CAT", "EAT", "GST", "PKT", "NPT", "ICT", "WIB", "MYT",
  "PHT", "ZULU", "EASTERN", "CENTRAL", "MOUNTAIN", "PACIFIC", "ATLANTIC", "AFRICA", "AMERICA",
  "ASIA", "AUSTRALIA", "EUROPE",
]

// These come before "Time" in a zone's full name.
const kinds_of_time: List<Text> = ["STANDARD", "DAYLIGHT", "SUMMER", "MEAN", "UNIVERSAL"]

// AM and PM in Chinese, Japanese, Korean, Greek, Arabic, Persian, Hindi and wide letters.
const foreign_halves: List<Text> = [
  "上午", "下午", "午前", "午後", "오전", "오후", "πμ", "μμ", "ص", "م", "قظ", "بظ", "पूर्वाह्न",
  "अपराह्न", "ＡＭ", "ＰＭ",
]

// And in Vietnamese, German, Malay and Turkish. These may be names, so they count only after a
// time.
const latin_halves: List<Text> = ["SA", "CH", "VORM", "NACHM", "PG", "PTG", "OO", "OS"]

// Adds a lockout for each line that it can, and returns the rest, each with the reason.
pub fn add_lockouts(
  edit case: Case,
  pasted: Str,
  order: DateOrder,
  now: Minute,
) -> List<(Text, Text)> {
  // Pasting loses no lockout, and adds none but the times that were read.
  claim every lockout in old case.history.lockouts { case.history.lockouts.has(lockout) }
  claim every lockout in case.history.lockouts {
    (old case.history.lockouts).has(lockout)
      or any line in pasted.lines() { find_time(line, order) == lockout.at }
  }

  // No line is dropped without a word.
  claim every line in pasted.lines() {
    line.is_blank()
      or result.any(entry => entry.0 == line)
      or any lockout in case.history.lockouts { find_time(line, order) == lockout.at }
  }

  var skipped = List<(Text, Text)>()
  for line in pasted.lines() {
    if line.is_blank() { continue }
    spec before = case.history.lockouts
    if find_time(line, order) is some(at) {
      record(edit case, :locked, at, now) catch refusal { skipped.push((line, refusal.message)) }
      prove every lockout in before { case.history.lockouts.has(lockout) }
    } else {
      skipped.push((line, why_unread(line, order)))
    }
  }

  skipped
}

// Nothing says which of two different times is the lockout, so all those on the line have to agree.
fn find_time(line: Str, order: DateOrder) -> Minute? {
  words = words_of(line)
  if words.any(word => marks_a_zone(word)) or spells_out_a_zone(words) or has_foreign_half(line) {
    return none
  }

  times = times_in(words, order)
  first = try times.first()
  if times.all(other => other == first) { first } else { none }
}

fn why_unread(line: Str, order: DateOrder) -> Text {
  times = times_in(words_of(line), order)
  if times.any(other => other != times[0]) { return "It has more than one time." }
  "No local date and time was found."
}

// There's an item for all that looks like a time. It's none if that has no date, or is in doubt.
fn times_in(words: [Word], order: DateOrder) -> List<Minute?> {
  var times = List<Minute?>()
  for i, word in words {
    digits = clock_digits(word.text)

    // A word in another script between the date and the time may say which half of the day it is.
    if word.gap.bytes.all(byte => byte < 128) and date_at_end(words[..i], order) is some(date) {
      if digits is none and not word.text.has(':') { continue }
      times.push(read_clock(word.text, words[i + 1..]).map(clock => on_date(date, clock)))
    } else if digits is not none and word.text.has(':') {
      times.push(none)
    }
  }

  times
}

fn date_at_end(words: [Word], order: DateOrder) -> Date? {
  position = words.size - if words.last()?.text == "T" { 2 } else { 1 }
  word = try words.get(position)

  // In PC11/5/2027, there's no telling where the name ends.
  if position > 0 and word.gap.is_empty() { return none }
  read_date(word.text, order)
}

fn read_date(word: Str, order: DateOrder) -> Date? {
  parts = word.replace("-", "/").replace(".", "/")
  [some(first), some(second), some(third)] =
    parts.split('/').list().map(part => part.parse_digits(10)) else return none
  if first > 999 { return Date.of(first, second, third) }
  if third <= 999 { return none }
  if order == :month_first { Date.of(third, first, second) } else { Date.of(third, second, first) }
}

// The hours and minutes of 13:07, 13.07 or 13:07:59.120, but not of an IP or hardware address.
fn clock_digits(word: Str) -> (Int, Int)? {
  (whole, fraction) = if word.has(':') { word.cut('.') } else { (word, none) }
  parts = whole.split(if word.has(':') { ':' } else { '.' }).list()
  if parts.size is not (2 | 3) or parts[0].size > 2 { return none }
  if fraction is some(digits) and (parts.size == 2 or digits.parse_digits(10) is none) {
    return none
  }

  if parts[1..].any(part => part.size != 2 or part.parse_digits(10) is not some(0..=59)) {
    return none
  }

  (try parts[0].parse_digits(10), try parts[1].parse_digits(10))
}

fn read_clock(word: Str, following: [Word]) -> ClockTime? {
  (hours, minutes) = try clock_digits(word)
  if hours > 23 { return none }
  as_written = hours * hour + minutes

  // Some logs put a comma before the fraction of a second.
  has_fraction = following.first() is some(first)
    and first.gap == ","
    and first.text.parse_digits(10) is not none
  rest = following[Int(has_fraction)..]
  next = rest.first() else return as_written
  if is_zone_suffix(next) { return none }
  if latin_halves.has(next.text) and next.gap == " " and 1 <= hours <= 12 { return none }
  stands_alone = not (rest.get(1)?.is_attached() else false)
  if next.text is not ("AM" | "PM") and not (next.text is ("A" | "P") and stands_alone) {
    return if following[0].gap.is_empty() { none } else { as_written }
  }

  if rest.get(1) is some(after) and is_zone_suffix(after) { return none }
  converted = from_twelve_hours(hours, minutes, next.text.starts_with("P"))
  if next.text.size == 2 and stands_alone and next.gap.bytes.all(byte => byte == ' ') {
    return converted
  }

  // This may be part of a name, or another column, so the time is only read if it doesn't matter.
  if converted is none or converted == as_written { as_written } else { none }
}

fn from_twelve_hours(hours: Int, minutes: Int, is_pm: Bool) -> ClockTime? {
  if hours < 1 or hours > 12 { return none }
  (hours % 12 + if is_pm { 12 } else { 0 }) * hour + minutes
}

// These aren't read, and without them the time could be twelve hours out.
fn has_foreign_half(line: Str) -> Bool {
  var foreign = ""
  for char in line.replace(".", "").chars {
    foreign.push_char(
      if char is ('\u{0}'..='\u{a0}' | '\u{2000}'..='\u{206f}') { ' ' } else { char }
    )
  }

  foreign.split(' ').list().any(word => foreign_halves.has(word))
}

// A time in some zone may be hours away from the office's clock, so it isn't read. These words
// count anywhere on the line.
fn marks_a_zone(word: Word) -> Bool {
  word.text.starts_with("UTC")
    or word.text.ends_with("UTC")
    or word.text == "GMT"
    or (word.is_signed_number() and not word.is_attached())
}

fn spells_out_a_zone(words: [Word]) -> Bool {
  for i, word in words {
    if kinds_of_time.has(word.text) and words.get(i + 1)?.text == "TIME" { return true }
  }

  false
}

// These count only straight after a time, since elsewhere they're likelier to be part of a name.
fn is_zone_suffix(word: Word) -> Bool {
  is_fraction_with_offset = word.gap == "," and word.text.bytes.count(byte => byte == '-') == 1
  zone_names.has(word.text) or word.is_signed_number() or is_fraction_with_offset
}
