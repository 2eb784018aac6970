// Compares the search and its verdicts with trying every rule in turn. The model shares only the
// operations and their costs with the code. search_steps.tests has longer notes, and shares
// neither.
import ./model
import ./parts
import ./pieces { Change, Piece, Position, Selection }
import ./rules { Verdict }
import ./search { Example }

// There are few tokens, so that lines have much in common and rules often tie.
table Token | text: Str {
  oak       | "oak"
  elm       | "Elm"
  seven     | "7"
  twelve    | "012"
}

table Gap | text: Str {
  space   | " "
  comma   | ","
  point   | "."
  nothing | ""
}

type Note { first: Token, second: (Gap, Token), third: (Gap, Token)? }

fn Note.text(self) -> Text {
  ending = if @third is some((gap, token)) { gap.text + token.text } else { "" }
  "{@first.text}{@second.0.text}{@second.1.text}{ending}"
}

// Every piece that could be of use on a Note, in making text with numbers of up to nine digits.
fn every_piece() -> List<Piece> {
  var positions = List<Position>()
  for nth in 1..=3 { positions.extend([:from_start(nth), :from_end(nth)]) }
  var changes: List<Change> = [:as_is, :upper, :lower, :capitalized, :initial]
  for width in 1..=9 { changes.push(:padded(width)) }

  var found = "oakelmOAKELM7012 ,.".char_list().map(char => Piece.fixed(char))
  for unit in parts.units {
    for first in positions {
      for last in positions {
        for change in changes { found.push(:taken(Selection { unit, first, last }, change)) }
      }
    }
  }

  found
}

// Returns every rule that fits the examples, and costs exactly `budget`.
fn fitting(examples: [Example], budget: Int, usable: [Piece]) -> List<List<Piece>> {
  if examples.all(example => example.rewritten.is_empty()) {
    return if budget == 0 { [[]] } else { [] }
  }

  var found = List<List<Piece>>()
  for piece in usable {
    if piece.cost() > budget { continue }
    rests = examples.filter_map(example => after(piece, example))
    if rests.size < examples.size { continue }
    for rest in fitting(rests, budget - piece.cost(), usable) { found.push([piece] + rest) }
  }

  found
}

// What's left to make of the example, if the piece makes its beginning.
fn after(piece: Piece, example: Example) -> Example? {
  made = try piece.apply(example.original)
  Example { ..example, rewritten: try example.rewritten.strip_prefix(made) }
}

fn vote(simplest: [List<Piece>], line: Str) -> Verdict {
  answers = simplest.map(rule => pieces.rewrite_for_tests(rule, line))
  if answers.any(answer => answer != answers[0]) { return :disputed }
  if answers[0] is some(text) { :agreed(text) } else { :unhandled }
}

test "it finds just the simplest rules, and reports just their disagreements" (
  a: Note,
  b: Note,
  other: Note,
  picks: (u16, u16),
  gap: Gap,
) {
  set_time_limit(120s)
  originals = [a.text(), b.text()]
  possible = every_piece().filter(piece => originals.all(line => piece.apply(line) is not none))
  takes = possible.filter(piece => piece is :taken(_, _) and piece is not :taken(_, :padded(4..=9)))
  intended: List<Piece> = [takes[picks.0 % takes.size]]
    + gap.text.char_list().map(char => Piece.fixed(char))
    + [takes[picks.1 % takes.size]]
  examples = originals.map(original => {
    Example {
      original,
      rewritten: pieces.rewrite_for_tests(intended, original) else panic("it applies"),
    }
  })

  usable = possible.filter(piece => examples.all(example => {
    piece.apply(example.original) is some(made) and example.rewritten.contains(made)
  }))

  var simplest = List<List<Piece>>(), budget = 0
  while simplest.is_empty() {
    simplest = fitting(examples, budget, usable)
    budget += 1
  }

  found = search.simplest_rules(examples) else panic("the intended rule fits")
  listed = model.paths_into(found, found.nodes.size - 1)
  expect listed.size == simplest.size and Set.of(listed) == Set.of(simplest)

  line = other.text()
  expect found.verdict(line) == vote(simplest, line)
  made = Set.of(simplest.filter_map(rule => pieces.rewrite_for_tests(rule, line)))
  expect Set.of(found.rewrites(line, simplest.size).texts) == made
  for limit in [1, 2, 9, max(made.size - 1, 1), max(made.size, 1)] {
    some_of_them = found.rewrites(line, limit)
    expect some_of_them.texts.size == min(limit, made.size)
    expect some_of_them.has_more == (made.size > limit)
  }
}
