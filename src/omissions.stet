// The words that a rewrite leaves out of its line, and whether the examples leave out such words
// too.
import unicode
import ./parts
import ./search { Example }

// A run of letters or a run of digits. Two words are the same if their keys are.
data Word { spelling: Text, key: Text }

fn words_of(text: Str) -> List<Word> {
  runs = parts.runs_of(text, parts.is_letter) + parts.runs_of(text, unicode.is_digit)
  runs.sorted_by(run => run.start).map(run => {
    spelling = text[run.start..run.end]
    (_, significant) = unicode.split_prefix_where(spelling, char => unicode.digit_value(char) == 0)
    Word { spelling, key: unicode.fold_full(significant) }
  })
}

// Each word is listed once, as the line first spells it.
fn left_out(line: Str, rewrite: Str) -> List<Word> {
  var seen = Set.of(words_of(rewrite).map(word => word.key)), missing = List<Word>()
  for word in words_of(line) {
    if seen.add(word.key) { missing.push(word) }
  }

  missing
}

fn left_out_by(example: Example) -> List<Word> { left_out(example.original, example.rewritten) }

// The prediction leaves out more words than some example does, and one of them is a word that no
// example leaves out. This is one of the two reasons for a ~, which `sheet.Doubts` lists.
pub spec fn may_drop_remark(examples: [Example], line: Str, prediction: Str) -> Bool {
  words = left_out(line, prediction)
  is_more_than_an_example(examples, words.size)
    and any word in words { not is_usual(examples, word.key) }
}

spec fn is_more_than_an_example(examples: [Example], count: Int) -> Bool {
  any example in examples { count > left_out_by(example).size }
}

spec fn is_usual(examples: [Example], key: Str) -> Bool {
  any example in examples {
    any word in left_out_by(example) { word.key == key }
  }
}

// What the examples leave out.
pub type Omissions { fewest: Int, keys: Set<Text> }

pub spec fn Omissions.are_of(self, examples: [Example]) -> Bool {
  (every count: Size {
    (count > @fewest) == is_more_than_an_example(examples, count)
  }) and every key: Text { @keys.has(key) == is_usual(examples, key) }
}

pub fn Omissions.new(examples: [Example]) -> Omissions {
  claim result.are_of(examples)

  var usual = Omissions { fewest: Int.max_value(), keys: Set() }
  for at, example in examples {
    invariant usual.are_of(examples[..at])

    words = left_out_by(example)
    usual.fewest = min(usual.fewest, words.size)
    for word in words { usual.keys.add(word.key) }
  }

  usual
}

// If a prediction leaves out more words than some example does, this returns those of them that no
// example leaves out.
pub fn Omissions.words_to_warn_of(self, line: Str, prediction: Str) -> List<Text> {
  claim every examples: [Example] {
    if @are_of(examples) {
      result.is_empty() != may_drop_remark(examples, line, prediction)
    }
  }

  words = left_out(line, prediction)
  if words.size <= @fewest { return [] }
  words.filter(word => not @keys.has(word.key)).map(word => word.spelling)
}
