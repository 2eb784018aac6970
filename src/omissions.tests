import ./model

fn spellings(line: Str, rewrite: Str) -> List<Text> {
  left_out(line, rewrite).map(word => word.spelling)
}

test "a word is a run of letters or of digits, and each is left out once" {
  expect spellings("12a john's 4.5, JOHN 012 -- ?!", "") == ["12", "a", "john", "s", "4", "5"]
  expect spellings("e\u{301}mile 漏水 ٤٥", "") == ["e\u{301}mile", "漏水", "٤٥"]
}

test "words are compared without case or leading zeros" {
  expect spellings("0007 0 oak straße οδός", "7 000 Oak STRASSE ΟΔΌΣ").is_empty()
  expect spellings("70 0 oak café", "7 oaks cafe") == ["70", "0", "oak", "café"]
}

test "a prediction may leave out as many words as every example does" {
  usual = Omissions([
    Example { original: "ann;12", rewritten: "12" },
    Example { original: "bob;7", rewritten: "7" },
  ])
  expect usual.words_to_warn_of("cy;9", "9").is_empty()
  expect usual.words_to_warn_of("ann bob;9", "9").is_empty()
  expect usual.words_to_warn_of("ann LEAK;3", "3") == ["LEAK"]
}

type Picks = List<u8> where it.size <= 8

fn text_of(picks: Picks) -> Text {
  tokens = [" ", " a", "A", " b", "é", " É", "'", "0", " 7", ".07"]
  picks.map(pick => tokens[pick % tokens.size]).join("")
}

test "it warns of just the words that the model does" (
  pairs: List<(Picks, Picks)>,
  line: Picks,
  prediction: Picks,
) {
  examples = pairs.map(pair => Example { original: text_of(pair.0), rewritten: text_of(pair.1) })
  for count in 0..=min(examples.size, 4) {
    expect Omissions(examples[..count]).words_to_warn_of(text_of(line), text_of(prediction))
      == model.words_to_warn_of(examples[..count], text_of(line), text_of(prediction))
  }
}
