import ./rules { Verdict }

fn examples_of(pairs: [(Str, Str)]) -> List<Example> {
  pairs.map(((original, rewritten)) => Example { original, rewritten })
}

fn learn(pairs: [(Str, Str)]) -> Rules {
  simplest_rules(examples_of(pairs)) else panic("no rule fits")
}

const oak = ("12 oak street 4531", "Oak Street 12: 004531")
const elm = ("7 elm road 88", "Elm Road 7: 000088")

test "two meter notes teach it to reorder, capitalize and pad" {
  found = learn([oak, elm])
  expect found.verdict("140 MILL lane 7") == :agreed("Mill Lane 140: 000007")
  expect found.verdict("no access") == :unhandled
  expect found.verdict("") == :unhandled
}

test "it doesn't guess where the examples give no hint" {
  line = each("12a oak street 45", "12 oak street 45.5", "12 oak street", "3 st. john's road 9")
  expect learn([oak, elm]).verdict(line) == :disputed
}

test "with four items in both examples, the fourth and the last are equally simple" {
  found = learn([oak, elm])
  expect found.verdict("140 old mill lane 7") == :disputed
  expect found.rewrites("140 old mill lane 7", 9).texts[0] == "Old Mill Lane 140: 000007"
}

test "the right rewrite is among the choices when a letter is stuck to a number" {
  found = learn([oak, elm])
  expect found.rewrites("12a oak street 45", 9).texts.has("Oak Street 12a: 000045")
  expect found.rewrites("3 5th avenue 9", 9).texts.has("5th Avenue 3: 000009")
}

test "a third example settles the lines that are like it" {
  found = learn([oak, elm, ("12a oak street 45", "Oak Street 12a: 000045")])
  expect found.verdict("9b elm road 1") == :agreed("Elm Road 9b: 000001")
}

test "a run of items covers a street that isn't a phrase" {
  found = learn([oak, elm, ("3 5th avenue n. 9", "5th Avenue N. 3: 000009")])
  expect found.verdict("8 42nd street 10") == :agreed("42nd Street 8: 000010")
}

test "padding is simpler than fixed zeros" {
  expect learn([("45", "0045"), ("88", "0088")]).verdict("123") == :agreed("0123")
}

test "fields can be reordered, with fixed words between them" {
  found =
    learn([("4531; oak st.; 12", "12 oak st. reads 4531 m³"), ("88;elm;7", "7 elm reads 88 m³")])
  expect found.verdict("5 ; park ave. ; 30") == :agreed("30 park ave. reads 5 m³")

  // The second number isn't the third field here.
  expect found.verdict("5 ; 2nd ave. ; 30") == :disputed
}

test "it learns initials, capitals and dropped zeros" {
  found = learn([("ann lee 007", "7 LEE, A."), ("émile roy 0120", "120 ROY, É.")])
  expect found.verdict("bo strauß 03") == :agreed("3 STRAUSS, B.")
}

test "no rule fits examples that contradict each other" {
  expect simplest_rules(examples_of([oak, ("7 elm road 88", "Elm Raod 7: 000088")])) is none
  expect simplest_rules(examples_of([("a", "x"), ("a", "y")])) is none
  expect simplest_rules(examples_of([("a", "a"), ("b", "")])) is none
}

test "emptied lines teach it to empty a line" {
  expect learn([("a", ""), ("b", "")]).verdict("c") == :agreed("")
}

test "meter notes are far from the limit, and a search that reaches it offers nothing" {
  expect simplest_rules(examples_of([oak, elm]), limit: 3000) is not none
  expect simplest_rules(examples_of([oak, elm]), limit: 30) fails GaveUp {}
}

test "it doesn't give up on examples that take hundreds of thousands of tries" {
  set_time_limit(120s)
  notes = [40, 41].map(count => List.filled(count, Text("0")).join(" "))
  examples = notes.map(note => Example { original: note, rewritten: "{note} {note} {note}" })
  expect simplest_rules(examples, limit: 250_000) fails GaveUp {}
  expect simplest_rules(examples) is not none
}

// The proofs say nothing about a call that panics.
test "it learns to swap two fields, whatever text is in them" (a: Text, b: Text, other: Text) {
  set_time_limit(120s)
  (first, second) = ("x{a}x".replace(";", ""), "y{b}y".replace(";", ""))
  found = learn([("{first};{second}", "{second} {first}"), ("7;oak", "oak 7")])
  expect found.verdict("{first};{second}") == :agreed("{second} {first}")
  expect found.rewrites(other, 9).texts.is_empty() == (found.verdict(other) is :unhandled)
}
