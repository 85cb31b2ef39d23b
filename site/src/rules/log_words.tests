test "a number keeps its inner marks, and other punctuation goes in the gaps" {
  words = words_of("[2027-01-05T1:07\u{a0}p. m.] pc-01, 10.0.0.7.")
  expect words.map(word => word.text) == ["2027-01-05", "T", "1:07", "PM", "PC", "01", "10.0.0.7"]
  expect words.map(word => word.gap) == ["[", "", "", " ", ".] ", "-", ", "]
}

expect words_of(" … ").is_empty()
