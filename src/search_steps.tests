// Compares the search with a plain recursion over every piece, on long notes and up to four
// examples. Its pieces and costs come from model.tests, so it shares only types with the code.
//
// There can be too many rules to list, so it compares their steps: each piece of a simplest rule,
// with what's left to make of the examples when that piece is reached.
import random { Rng }
import ./model { Cut }
import ./pieces { Piece, Position, Selection }
import ./rules { Rules }
import ./search { Example }

// From NOTES.md.
const run_reach = 10

type Texts = List<Text>
type Step = (Texts, Piece)

fn is_in_reach(position: Position) -> Bool {
  match position {
    :from_start(nth) | :from_end(nth) => nth <= run_reach
  }
}

// Each selection that handles all the lines, with what it finds in them.
fn selections(lines: [Text]) -> List<(Selection, Texts)> {
  var found = List<(Selection, Texts)>()
  for unit in model.units() {
    cuts = lines.map(line => Cut(unit, line))
    positions = model.positions(cuts.sum(cut => cut.size()) / cuts.size)
    for first in positions {
      for last in positions {
        if first != last and not (is_in_reach(first) and is_in_reach(last)) { continue }
        runs = cuts.filter_map(cut => cut.run(first, last))
        if runs.size == lines.size { found.push((Selection { unit, first, last }, runs)) }
      }
    }
  }

  found
}

// Each piece that makes some part of every wanted text, with what it makes.
fn usable(lines: [Text], wanted: [Text]) -> List<(Piece, Texts)> {
  var found = List<(Piece, Texts)>()
  for char in Set.of(wanted[0].char_list()) { found.push((:fixed(char), lines.map(_ => "{char}"))) }

  changes = model.changes(wanted[0].bytes.count(byte => byte.is_digit()))
  for (selection, runs) in selections(lines) {
    for change in changes {
      var made = List<Text>()
      for at, run in runs {
        text = model.changed(run, change) else break
        if wanted[at].contains(text) { made.push(text) } else { break }
      }

      if made.size == lines.size { found.push((:taken(selection, change), made)) }
    }
  }

  found
}

fn after(rests: [Text], made: [Text]) -> Texts? {
  var left = List<Text>()
  for at, rest in rests { left.push(try rest.strip_prefix(made[at])) }
  left
}

// The least that it costs to make `rests`, or none if no rule does.
fn cheapest(rests: Texts, choices: [(Piece, Texts)], edit known: Map<Texts, Int?>) -> Int? {
  if rests.all(rest => rest.is_empty()) { return 0 }
  if known.has(rests) { return known[rests] }

  var costs = List<Int>()
  for (piece, made) in choices {
    left = after(rests, made) else continue
    if cheapest(left, choices, edit known) is some(cost) { costs.push(model.cost(piece) + cost) }
  }

  known[rests] = costs.min()
  costs.min()
}

fn simplest_steps(lines: [Text], wanted: Texts) -> Set<Step>? {
  choices = usable(lines, wanted)
  var known = Map<Texts, Int?>(), steps = Set<Step>(), seen = Set<Texts>()
  var pending: List<Texts> = [wanted]
  while pending.pop() is some(rests) {
    if not seen.add(rests) { continue }
    best = try cheapest(rests, choices, edit known)
    for (piece, made) in choices {
      left = after(rests, made) else continue
      if cheapest(left, choices, edit known) == best - model.cost(piece) {
        _ = steps.add((rests, piece))
        pending.push(left)
      }
    }
  }

  steps
}

fn steps_of(found: Rules, lines: [Text], wanted: Texts) -> Set<Step> {
  var steps = Set<Step>(), rests_at: List<Texts> = [wanted]
  for links in found.nodes[1..] {
    var arrivals = Set<Texts>()
    for link in links {
      made = lines.map(line => model.made_by(link.piece, line) else panic("it handles {line}"))
      _ = arrivals.add(after(rests_at[link.from], made) else panic("{made} comes next"))
      expect steps.add((rests_at[link.from], link.piece))
    }

    expect arrivals.size == 1
    rests_at.extend(arrivals.keys())
  }

  expect rests_at[rests_at.size - 1].all(rest => rest.is_empty())
  steps
}

fn expect_the_simplest(lines: [Text], wanted: Texts) {
  examples =
    List.filled_by(lines.size, at => Example { original: lines[at], rewritten: wanted[at] })
  found = search.simplest_rules(examples).map(all => steps_of(all, lines, wanted))
  expect found == simplest_steps(lines, wanted)
}

fn pick<T: Copy>(edit generator: Rng, items: [T]) -> T { items[generator.below(items.size)] }

const words: List<Text> = ["oak", "Elm", "MILL", "émile", "john's", "a", "Road", "st"]
const numbers: List<Text> = ["7", "12", "012", "0", "4531", "45.5", "1,204", "12a", "00000088"]

// Notes of up to 14 tokens that are laid out alike, but for a few tokens added or left out.
fn similar_notes(edit generator: Rng, count: Size, separator: Char) -> Texts {
  stray = pick(edit generator, model.separators.char_list())
  gaps: List<Text> = [" ", " ", "{separator}", "{separator}", "{separator} ", "{stray}", "."]
  var notes = List.filled(count, Text(""))
  for at in 0..=generator.below(14) {
    tokens = pick(edit generator, [words, numbers])
    gap = if at == 0 { "" } else { pick(edit generator, gaps) }
    for edit note in notes {
      for _ in 0..pick(edit generator, [0, 1, 1, 1, 1, 1, 1, 1, 1, 1, 2]) {
        note.add(gap + pick(edit generator, tokens))
      }
    }
  }

  notes
}

// Rewrites the lines by a rule that takes up to four things from each.
fn rewritten_alike(edit generator: Rng, lines: [Text]) -> Texts {
  // Runs far outnumber single parts, so each kind gets its own draw.
  every_kind = selections(lines)
  singles = every_kind.filter(((selection, _)) => selection.first == selection.last)
  var wanted = lines.map(_ => Text(""))
  if singles.is_empty() { return wanted }

  for _ in 0..=generator.below(4) {
    (_, runs) = pick(edit generator, pick(edit generator, [singles, every_kind]))
    changes =
      model.changes(9).filter(change => { runs.all(run => model.changed(run, change) is not none) })
    change = pick(edit generator, changes)
    fixed = pick(edit generator, ["", " ", ", ", "-", "0", " no ", "é"])
    for at, run in runs { wanted[at].add((model.changed(run, change) else "") + fixed) }
  }

  wanted
}

test "on long notes, it finds just the simplest rules, or that none fits" (seed: u64) {
  set_time_limit(120s)
  var generator = random.new(seed)
  for separator in model.separators.chars {
    lines = similar_notes(edit generator, 2 + generator.below(3), separator)
    var wanted = rewritten_alike(edit generator, lines)
    expect_the_simplest(lines, wanted)

    // A slip of her finger, on any one line, usually leaves no rule that fits.
    slipped = generator.below(wanted.size)
    if generator.below(2) == 0 { _ = wanted[slipped].pop() }
    wanted[slipped].add("7")
    expect_the_simplest(lines, wanted)
  }
}

// Two notes of 23 and 24 parts, no two of which are alike.
fn long_notes(are_numbers: Bool) -> List<Texts> {
  List.filled_by(2, note => List.filled_by(23 + note, at => {
    if are_numbers { "{note + 1}{at + 10}" } else { "{"xy"[note..note + 1]}{Char(u8('a' + at))}" }
  }))
}

test "a run ends within ten parts of an end of the line, but a single part can be anywhere" {
  set_time_limit(120s)
  (separator, are_numbers) = each((" ", false), (" ", true), (";", false), (". ", false))
  notes = long_notes(are_numbers)

  // A negative position counts from the end.
  first = each(1, 10, 11, -11, -10)
  last = each(10, 11, -11, -10, -1)
  wanted = notes.map(note => {
    ends = [first, last].map(nth => if nth > 0 { nth - 1 } else { note.size + nth }).sorted()
    note[ends[0]..ends[1] + 1].join(separator)
  })

  expect_the_simplest(notes.map(note => note.join(separator)), wanted)
}

test "padding can be as wide as she types it" {
  width = each(1, 2, 9, 10, 11, 30)
  expect_the_simplest(["0007 oak", "0088 elm"], [7.zero_pad(width), 88.zero_pad(width)])
}
