import random
import ./model

// What a rule makes of a line, or none if it can't handle it. The program uses `rules.rewrite`,
// and tests check its verdicts against this, so neither may call the other.
pub fn rewrite_for_tests(rule: [Piece], line: Str) -> Text? {
  var rewritten = ""
  for piece in rule { rewritten.add(try piece.apply(line)) }
  rewritten
}

fn one(unit: Unit, position: Position, change: Change = :as_is) -> Piece {
  :taken(Selection { unit, first: position, last: position }, change)
}

test "a rule joins parts of the line and fixed text" {
  rule = [
    one(:phrase, :from_start(1), :capitalized),
    :fixed(' '),
    one(:number, :from_start(1)),
    :fixed(':'),
    one(:number, :from_start(2), :padded(6)),
  ]
  expect rewrite_for_tests(rule, "7 old mill road 88") == "Old Mill Road 7:000088"
  expect rewrite_for_tests(rule, "7 old mill road, no access") is none
}

test "a run keeps what stands between its parts, and can't go backward" {
  middle = Piece.taken(Selection { unit: :item, first: :from_start(2), last: :from_end(2) }, :as_is)
  expect middle.apply("3 st.  john's road 9") == "st.  john's road"
  expect middle.apply("3 broadway 9") == "broadway"
  expect middle.apply("3 9") is none
}

test "an empty field is missing" {
  expect one(:field(';'), :from_start(2)).apply("oak; ;12") is none
  expect one(:field(';'), :from_start(3)).apply("oak; ;12") == "12"
}

test "a run can pass over an empty field, but can't begin or end on one" {
  run = Selection { unit: :field(','), first: :from_start(1), last: :from_start(3) }
  expect Piece.taken(run, :as_is).apply("oak,,12") == "oak,,12"
  expect Piece.taken(run, :as_is).apply(each("oak, 12, ", ",oak,12", ",,")) is none
}

test "changes of case" {
  expect Change.upper.apply("straße 12a") == "STRASSE 12A"
  expect Change.lower.apply("ÉMILE") == "émile"
  expect Change.capitalized.apply("5TH st john's 'émile-zola'") == "5th St John's 'Émile-Zola'"
  expect Change.initial.apply("émile") == "É"
  expect Change.initial.apply("5th") is none
}

test "padding adds or drops zeros, and only handles numbers" {
  expect Change.padded(4).apply("45") == "0045"
  expect Change.padded(4).apply("45.5") == "0045.5"
  expect Change.padded(4).apply("123456") == "123456"
  expect Change.padded(1).apply("0070") == "70"
  expect Change.padded(1).apply("000") == "0"
  expect Change.padded(4).apply(each("12a", "1,204", "1.2.3", "4.", "-3", "")) is none
}

test "padding never changes a reading" (reading: u32, zeros: u8, extra_width: u8) {
  width = Int(extra_width) + 1
  padded = Change.padded(width).apply("0".repeat(zeros) + "{reading}") else panic("it's a number")
  expect padded.to_int() == Int(reading) and padded.size == max(width, "{reading}".size)
}

test "any text can be changed, and only an initial or a padding refuses one" (text: Text) {
  for change in model.changes(3) {
    expect change.apply(text) is not none or change is :initial | :padded(_)
  }
}

test "every piece makes what the model says, at the model's cost" (seed: u64) {
  set_time_limit(120s)
  alphabet = ("aaBBéÉ0017   .'’(" + model.separators).char_list()
  var generator = random.new(seed), line = ""
  for _ in 0..generator.below(24) { line.push_char(alphabet[generator.below(alphabet.size)]) }

  for char in alphabet { expect Piece.fixed(char).cost() == model.cost(:fixed(char)) }
  for unit in model.units() {
    positions = model.positions(model.Cut(unit, line).size() + 1)
    for first in positions {
      for last in positions {
        for change in model.changes(3) {
          piece = Piece.taken(Selection { unit, first, last }, change)
          expect piece.apply(line) == model.made_by(piece, line)
          expect piece.cost() == model.cost(piece)
        }
      }
    }
  }
}
