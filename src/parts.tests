fn texts(unit: Unit, line: Str) -> List<Text> {
  unit.cut(line).map(span => "{line[span.start..span.end]}")
}

test "words keep their apostrophes, hyphens and accents" {
  expect texts(:word, "12 st john's-wood, 'rue' e\u{301}mile")
    == ["st", "john's-wood", "rue", "e\u{301}mile"]
}

test "a phrase ends at a digit or at punctuation" {
  expect texts(:phrase, "7 old mill  road 88 dog, gate") == ["old mill  road", "dog", "gate"]
}

test "a number keeps its points and commas, and digits don't" {
  expect texts(:number, "no.12a, 1,204.5.") == ["12", "1,204.5"]
  expect texts(:digits, "no.12a, 1,204.5.") == ["12", "1", "204", "5"]
}

test "items stand between spaces" {
  expect texts(:item, " 12a\toak  st. ") == ["12a", "oak", "st."]
}

test "fields are trimmed, and an empty one keeps its place" {
  expect texts(:field(';'), " oak street ;; 12") == ["oak street", "", "12"]
  expect texts(:field(';'), "oak street").is_empty()
}

test "the whole line is trimmed" { expect texts(:line, "  oak 12 ") == ["oak 12"] }

test "parts are in order, and never split a character" (line: Text) {
  for unit in units {
    var end = 0
    for span in unit.cut(line) {
      expect span.start >= end and line.slice(span.start, span.end) is not none
      end = span.end
    }
  }
}
