// Splits a line of a log into words, keeping what stood between them.

// A word is a run of A to Z, in capitals, or a number with its inner marks, such as 10.0.0.7.
// `gap` is all else that came since the word before.
pub data Word { gap: Text, text: Text }

pub fn words_of(line: Str) -> List<Word> {
  text = tidied(line)
  var words = List<Word>(), gap_start = 0, start = 0
  while start < text.size {
    end = word_end(text, start)
    if end == start {
      start += 1
      continue
    }

    words.push(Word { gap: text[gap_start..start], text: text[start..end] })
    gap_start = end
    start = end
  }

  words
}

// Some systems put a no-break or thin space before AM and PM, and some write them with points.
// The Turkish ones begin with Ö.
fn tidied(line: Str) -> Text {
  var text = line.upper_ascii().replace("Ö", "O")
  for space in ["\u{a0}", "\u{2009}", "\u{202f}"] { text = text.replace(space, " ") }
  text.replace("A. M", "AM").replace("A.M", "AM").replace("P. M", "PM").replace("P.M", "PM")
}

// This is `start` itself if no word begins there.
fn word_end(text: [u8], start: Int) -> Int {
  var end = start
  while text.get(end) is some('A'..='Z') { end += 1 }
  if end > start { return end }
  while text.get(end) is some('0'..='9') {
    end += 1
    if text.get(end) is some(':' | '.' | '/' | '-') and text.get(end + 1) is some('0'..='9') {
      end += 1
    }
  }

  end
}

// True if this may be the rest of a name that the word before began, as in PM-LAPTOP or AM\dana.
pub fn Word.is_attached(self) -> Bool {
  not @gap.bytes.any(byte => byte is (' ' | '\t' | ',' | ';' | '|' | '"' | '<' | ')' | ']'))
}

pub fn Word.is_signed_number(self) -> Bool {
  @text[0].is_digit() and ["+", "-", "\u{2212}", "\u{2013}"].any(sign => @gap.ends_with(sign))
}
