// Finds the lockout times in lines that were copied from a log.
import time { Date }
import ./cases { Case }
import ./minutes { ClockTime, Minute, hour, on_date }
import ./updates { record }

pub type DateOrder = month_first | day_first

// Adds a lockout for each line that it can, and returns the rest, each with the reason.
pub fn add_lockouts(
  edit case: Case,
  pasted: Str,
  order: DateOrder,
  now: Minute,
) -> List<(Text, Text)> {
  var skipped = List<(Text, Text)>()
  for line in pasted.lines() {
    if line.is_blank() { continue }
    if find_time(line, order) is some(at) {
      record(edit case, :locked, at, now) catch refusal { skipped.push((line, refusal.message)) }
    } else {
      skipped.push((line, "No local date and time was found."))
    }
  }

  skipped
}

// The first date in the line that's followed by a time.
fn find_time(line: Str, order: DateOrder) -> Minute? {
  words = words_of(line)
  if words.any(word => names_a_zone(word)) { return none }
  for i, word in words {
    (date_text, iso_clock) = word.cut('T')
    date = read_date(date_text, order) else continue
    clock = match iso_clock {
      some(text) => read_clock(text, words.get(i + 1) else "")
      none => read_clock(words.get(i + 1) else "", words.get(i + 2) else "")
    }

    return on_date(date, clock else continue)
  }

  none
}

// Some systems put a no-break space before AM and PM.
fn words_of(line: Str) -> List<Text> {
  var spaced = line.upper_ascii().replace("A.M.", "AM").replace("P.M.", "PM")
  for separator in [",", "\"", "\t", "\u{a0}", "\u{202f}"] {
    spaced = spaced.replace(separator, " ")
  }

  spaced.split(' ').list().filter(word => not word.is_empty()).map(word => "{word}")
}

fn read_date(word: Str, order: DateOrder) -> Date? {
  [first, second, third] =
    (try numbers(word.replace("-", "/").replace(".", "/"), '/')) else return none
  if first > 999 { return Date.of(first, second, third) }
  if third <= 999 { return none }
  if order == :month_first { Date.of(third, first, second) } else { Date.of(third, second, first) }
}

fn read_clock(word: Str, next_word: Str) -> ClockTime? {
  [hours, minutes, ..] = (try numbers(word.replace(".", ":"), ':')) else return none
  if minutes > 59 { return none }
  if next_word is not ("AM" | "PM") {
    return if hours < 24 { hours * hour + minutes } else { none }
  }

  if hours < 1 or hours > 12 { return none }
  (hours % 12 + if next_word == "PM" { 12 } else { 0 }) * hour + minutes
}

// Such a time may be hours away from the office's clock, so it isn't read.
fn names_a_zone(word: Str) -> Bool {
  word is "Z"
    or word.starts_with("UTC")
    or word.starts_with("GMT")
    or (word.size > 1 and word[0] is ('+' | '-') and word[1].is_digit())
}

fn numbers(text: Str, separator: u8) -> List<Int>? {
  var found = List<Int>()
  for part in text.bytes.split(separator) { found.push(try (try part.utf8()).parse_digits(10)) }
  found
}
