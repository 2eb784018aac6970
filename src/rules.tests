import ./parts { Unit }
import ./pieces { Position, Selection }

fn link(from: Size, unit: Unit, position: Position) -> Link {
  Link { from, piece: :taken(Selection { unit, first: position, last: position }, :as_is) }
}

// Six rules, which all rewrite "12 oak 45" as "oak:45".
fn sample() -> Rules {
  Rules {
    nodes: [
      [],
      [
        link(0, :word, :from_start(1)),
        link(0, :phrase, :from_start(1)),
        link(0, :phrase, :from_end(1)),
      ],
      [Link { from: 1, piece: :fixed(':') }],
      [link(2, :number, :from_start(2)), link(2, :number, :from_end(1))],
    ],
  }
}

test "rules agree if they all give the same text" {
  expect sample().verdict("7 elm 88") == :agreed("elm:88")
  expect sample().rewrites("7 elm 88", 9).texts == ["elm:88"]
}

test "a line that no rule can finish is unhandled, even if they begin it differently" {
  expect sample().verdict("old mill") == :unhandled
  expect sample().rewrites("old mill", 9).texts.is_empty()
}

test "rules that give different texts dispute a line, and the most popular comes first" {
  expect sample().verdict("7 old mill 88") == :disputed
  expect sample().rewrites("7 old mill 88", 9).texts == ["old mill:88", "old:88"]
  expect sample().rewrites("7 old mill 88", 1).texts == ["old mill:88"]
}

test "a line that only some rules can handle is disputed" {
  expect sample().verdict("7 elm") == :disputed
  expect sample().rewrites("7 elm", 9).texts == ["elm:7"]
}

test "the first rule follows each node's first link" {
  expect pieces.rewrite_for_tests(sample().first(), "7 old mill 88 9") == "old:88"
}
