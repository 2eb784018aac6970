// Finds all of the simplest rules that fit some examples.
//
// It's a search for shortest paths. A place says how much of each example's rewritten line has been
// made so far, and a piece leads on from there if it makes what comes next in every one of them.
part proofs/search

import ./parts { Unit }
import ./pieces { Change, Piece, Position, Selection }
import ./rules { Link, Rules }

pub data Example { original: Text, rewritten: Text }

// A run begins and ends within this many parts of an end of the line. It can be any length.
const run_reach = 10

// Examples that match in nearly every way, such as long rows of zeros, have exponentially many
// places. The screen is frozen during a search, so it gives up after trying this many pieces. Meter
// notes take a few thousand.
const max_tries = 3_000_000

pub type GaveUp {}

// A number of bytes for each example.
type Place = List<Int>

// Pieces that the examples can't tell apart, by the text that they make for each example.
type Takes = Map<List<Text>, List<Piece>>

type Step { from: Place, piece: Piece }

// The lowest cost that's known for reaching a place, and each last step that has that cost.
type Arrival { cost: Int, steps: List<Step> }

type Arrivals = Map<Place, Arrival>

// The places to move on from, each with what it cost to reach.
type Queue = Heap<(Int, Place)>

// The pieces that README.md and NOTES.md promise. It doesn't read `run_reach` or `parts.units`, so
// that cutting either down breaks a proof.
pub spec fn is_allowed(piece: Piece) -> Bool {
  :taken(Selection { unit, first, last }, _) = piece else return true
  is_allowed_unit(unit) and (first == last or (first.nth() <= 10 and last.nth() <= 10))
}

spec fn is_allowed_unit(unit: Unit) -> Bool {
  :field(separator) = unit else return true
  separator is ',' | ';' | ':' | '|' | '/' | '-' | '=' | '\t'
}

// The rule reproduces every example exactly.
pub spec fn fits(rule: [Piece], examples: [Example]) -> Bool {
  every piece in rule { is_allowed(piece) } and every example in examples {
    rules.output(rule, example.original) is some(made) and made == example.rewritten.bytes
  }
}

pub spec fn cost_of(rule: [Piece]) -> Int {
  claim result >= 0

  last = rule.last() else return 0
  cost_of(rule[..rule.size - 1]) + last.cost()
}

pub spec fn is_simplest(rule: [Piece], examples: [Example]) -> Bool {
  fits(rule, examples) and every other: [Piece] {
    if fits(other, examples) { cost_of(rule) <= cost_of(other) }
  }
}

// These are all of the simplest rules and no others, or it's none and no rule fits.
pub spec fn are_the_simplest(found: Rules?, examples: [Example]) -> Bool {
  every rule: [Piece] {
    if found is some(all) {
      all.has(rule) == is_simplest(rule, examples)
    } else {
      not fits(rule, examples)
    }
  }
}

pub fn simplest_rules(examples: [Example], limit: Int = max_tries) -> Rules? {
  require examples.size > 0
  claim if succeeds { are_the_simplest(result, examples) }

  goal: Place = examples.map(example => Int(example.rewritten.size))
  arrivals = explore(examples, goal, limit)
  found: Rules? = if arrivals.has(goal) {
    paths_to(goal, arrivals, proof_only(examples))
  } else {
    none
  }

  proof routes_are_the_simplest(found, arrivals, goal, examples)
  found
}

// Moves on from each place in turn, cheapest first, until it's the goal's turn or none is left.
fn explore(examples: [Example], goal: Place, limit: Int) -> Arrivals {
  require examples.size > 0
  proved require is_goal(goal, examples)
  claim if succeeds {
    are_sound(result, examples) and are_complete(result, goal, examples)
  }

  takes = useful_takes(examples)
  start: Place = examples.map(_ => 0)
  var arrivals = Map.of_pairs([(start, Arrival { cost: 0, steps: [] })])

  // Steps only go forward, so with ties broken by place, every cheapest step into a place is known
  // by the time that it leaves the queue, even a step that's free.
  var queue = Queue(), tries = 0
  queue.push((0, start), is_sooner)
  loop {
    invariant are_sound(arrivals, examples) and is_queue_for(queue.items(), arrivals)
    invariant every place, arrival in arrivals {
      queue.items().has((arrival.cost, place))
        or (place != goal and is_explored(place, arrival.cost, arrivals, examples))
    }

    spec waiting = queue.items()
    proof sooner_is_an_order(waiting)
    (cost, place) = queue.pop(is_sooner) else break
    prove every entry in waiting { not is_sooner(entry, (cost, place)) }
    prove every entry in waiting { entry == (cost, place) or queue.items().has(entry) }
    prove every entry in queue.items() { waiting.has(entry) }
    prove waiting.has((cost, place))
    if place == goal {
      prove every other, _ in arrivals { other == goal or other < goal } by {
        goal_comes_last(other, goal, examples)
      }

      break
    }

    if cost > arrivals[place].cost { continue }

    moves = moves_from(place, examples, takes)
    tries += moves.size
    if tries > limit { fail GaveUp {} }

    spec before = arrivals
    make_moves(edit arrivals, edit queue, place, cost, moves, proof_only(examples))
    proof explored_stays_explored(before, arrivals, examples)
    proof moves_explore(moves, place, cost, arrivals, examples)
  }

  arrivals
}

fn is_sooner(a: (Int, Place), b: (Int, Place)) -> Bool { a < b }

// Records each move from a place that was reached at `cost`, unless a cheaper way is known.
fn make_moves(
  edit arrivals: Arrivals,
  edit queue: Queue,
  from: Place,
  cost: Int,
  moves: [(Piece, Place)],
  examples: ProofOnly<List<Example>>,
) {
  proved require are_sound(arrivals, examples) and is_queue_for(queue.items(), arrivals)
  proved require arrivals.has(from) and arrivals[from].cost <= cost
  proved require every (piece, to) in moves {
    is_allowed(piece) and leads(piece, from, to, examples)
  }

  claim are_sound(arrivals, examples) and is_queue_for(queue.items(), arrivals)
  claim improves(old arrivals, arrivals, (old queue).items(), queue.items())
  claim every (piece, to) in moves { is_recorded(from, cost, piece, to, arrivals) }

  for done, (piece, next) in moves {
    invariant improves(old arrivals, arrivals, (old queue).items(), queue.items())
    invariant every (earlier, to) in moves[..done] {
      is_recorded(from, cost, earlier, to, arrivals)
    }

    spec before = arrivals
    arrive(edit arrivals, edit queue, next, cost + piece.cost(), from, piece)
    proof arriving_is_sound(
      before,
      arrivals,
      next,
      cost + piece.cost(),
      Step { from, piece },
      examples,
    )
  }
}

fn arrive(
  edit arrivals: Arrivals,
  edit queue: Queue,
  place: Place,
  cost: Int,
  from: Place,
  piece: Piece,
) {
  proved require is_queue_for(queue.items(), arrivals)
  claim is_queue_for(queue.items(), arrivals)
  claim has_arrived(old arrivals, arrivals, place, cost, Step { from, piece })
  claim improves(old arrivals, arrivals, (old queue).items(), queue.items())

  if not arrivals.has(place) or cost < arrivals[place].cost {
    arrivals[place] = Arrival { cost, steps: [] }
    proof sooner_is_an_order(queue.items() + [(cost, place)])
    queue.push((cost, place), is_sooner)
  }

  if cost == arrivals[place].cost { arrivals[place].steps.push(Step { from, piece }) }
}

// Returns each piece that can come next, and the place that it leads to.
fn moves_from(place: [Int], examples: [Example], takes: Takes) -> List<(Piece, Place)> {
  proved require examples.size > 0 and is_place(place, examples)
  proved require are_right(takes, examples) and cover_all(takes, examples)
  claim are_the_moves(result, place, examples)

  rests = List.filled_by(place.size, at => examples[at].rewritten[place[at]..])
  var moves = List<(Piece, Place)>()
  for texts, alike in takes {
    invariant every (piece, next) in moves {
      is_allowed(piece) and leads(piece, place, next, examples)
    }

    invariant every seen, listed in takes {
      _rest.has(seen) or every piece in listed { has_move(moves, piece, place, examples) }
    }

    spec before = moves
    if every at in 0..rests.size { rests[at].starts_with(texts[at]) } {
      next = List.filled_by(place.size, at => place[at] + texts[at].size)
      prove every piece in alike { leads(piece, place, next, examples) }
      for added, piece in alike {
        invariant moves == before + alike[..added].map(earlier => (earlier, next))

        moves.push((piece, next))
      }
    }
  }

  prove every selection: Selection {
    every change: Change { has_move(moves, :taken(selection, change), place, examples) }
  } by {
    taken_is_listed(:taken(selection, change), place, takes, examples)
  }

  if common_char(rests) is some(char) {
    next = place.map(made => made + char.utf8_size())
    prove leads(:fixed(char), place, next, examples)
    moves.push((:fixed(char), next))
  }

  prove every char: Char { has_move(moves, :fixed(char), place, examples) }

  moves
}

// The character that all the texts begin with.
fn common_char(texts: [Str]) -> Char? {
  require texts.size > 0
  claim every char: Char {
    (result == char) == texts.all(text => text.starts_with("{char}"))
  }

  prove every char: Char {
    if texts[0].starts_with("{char}") {
      texts[0].decode_char(0) is some((first, _)) and first == char
    }
  }

  (char, _) = try texts[0].decode_char(0)
  if texts.all(text => text.starts_with("{char}")) { char } else { none }
}

// Keeps just the places that are on a cheapest path to the goal.
fn paths_to(goal: Place, arrivals: Arrivals, examples: ProofOnly<List<Example>>) -> Rules {
  proved require are_sound(arrivals, examples) and is_goal(goal, examples) and arrivals.has(goal)
  claim every rule: [Piece] { result.has(rule) == is_route(rule, goal, arrivals) }

  places = places_before(goal, arrivals)
  prove every place in places { place == goal or place < goal }

  nodes = places.map(place => arrivals[place].steps.map(step => {
    Link { from: index_of(step.from, places), piece: step.piece }
  }))

  found = Rules { nodes }
  prove mirrors(found.nodes, places, arrivals)
  prove found.nodes[0].is_empty()  // so the first place is the start

  prove every rule: [Piece] { found.has(rule) == is_route(rule, goal, arrivals) } by {
    paths_are_routes(found.nodes, places, arrivals, places.size - 1, rule)
  }

  found
}

// Returns the goal and each place that steps lead to it from, in order.
fn places_before(goal: Place, arrivals: Arrivals) -> List<Place> {
  claim result.has(goal) and is_ascending(result)
  claim every place in result {
    arrivals.has(place) and every step in arrivals[place].steps { result.has(step.from) }
  }

  var on_path = Set<Place>(), pending: List<Place> = [goal]
  while pending.pop() is some(place) {
    invariant on_path.has(goal) or pending.has(goal)
    invariant every seen in on_path {
      arrivals.has(seen)
        and every step in arrivals[seen].steps { on_path.has(step.from) or pending.has(step.from) }
    }

    if on_path.add(place) { pending.extend(arrivals[place].steps.map(step => step.from)) }
  }

  var places = on_path.keys()
  spec unsorted = places
  prove unsorted.all_distinct(place => place)
  proof places_are_ordered(unsorted)
  places.sort()
  proof permutation_distinct(places, unsorted, place => place)
  prove places.all_distinct(place => place)
  proof places_are_ordered(places)
  places
}

fn index_of(place: Place, places: [Place]) -> Size {
  claim if is_ascending(places) and places.has(place) { places.get(result) == place }

  places.partition_point(other => other < place)
}

// Returns the pieces that take something from every example that's also in its rewritten line.
fn useful_takes(examples: [Example]) -> Takes {
  require examples.size > 0
  claim are_right(result, examples) and cover_all(result, examples)

  changes = changes_to_try(examples[0].rewritten)
  var takes: Takes = Map()
  for done, unit in parts.units {
    invariant every selection: Selection {
      every change: Change {
        if parts.units[..done].has(selection.unit) {
          is_covered(:taken(selection, change), takes, examples)
        }
      }
    }

    add_takes(edit takes, unit, changes, examples)
  }

  takes
}

fn add_takes(edit takes: Takes, unit: Unit, changes: [Change], examples: [Example]) {
  require examples.size > 0
  proved require is_allowed_unit(unit) and are_right(takes, examples)
  proved require has_every_useful(changes, examples[0].rewritten)
  claim are_right(takes, examples) and keeps_takes(old takes, takes)
  claim every selection: Selection {
    every change: Change {
      if selection.unit == unit { is_covered(:taken(selection, change), takes, examples) }
    }
  }

  cuts = examples.map(example => unit.cut(example.original))
  candidates = selections(unit, cuts[0].size)
  for done, selection in candidates {
    invariant every earlier in candidates[..done] {
      every change in changes { is_covered(:taken(earlier, change), takes, examples) }
    }

    spec before = takes
    for tried, change in changes {
      invariant are_right(takes, examples) and keeps_takes(before, takes)
      invariant every earlier in changes[..tried] {
        is_covered(:taken(selection, earlier), takes, examples)
      }

      texts = useful_texts(selection, change, examples, cuts) else continue
      takes.get_or_insert(texts, []).push(:taken(selection, change))
    }
  }
}

fn useful_texts(
  selection: Selection,
  change: Change,
  examples: [Example],
  cuts: [List<parts.Span>],
) -> List<Text>? {
  proved require cuts.size == examples.size
  proved require every at, example in examples { selection.unit.cut(example.original) == cuts[at] }
  claim if result is some(texts) { makes(:taken(selection, change), texts, examples) }
  claim every texts: List<Text> {
    if makes(:taken(selection, change), texts, examples) and are_wanted(texts, examples) {
      result == texts
    }
  }

  var texts = List<Text>()
  for at, example in examples {
    text = try change.apply(try selection.find(example.original, cuts[at]))
    if not example.rewritten.contains(text) { return none }
    texts.push(text)
  }

  texts
}

fn selections(unit: Unit, part_count: Size) -> List<Selection> {
  claim every selection in result {
    selection.unit == unit and (not is_allowed_unit(unit) or is_allowed(:taken(selection, :as_is)))
  }

  claim every selection: Selection {
    if selection.unit == unit
        and is_allowed(:taken(selection, :as_is))
        and selection.first.nth() <= part_count
        and selection.last.nth() <= part_count {
      result.has(selection)
    }
  }

  var found = positions(part_count).map(only => Selection { unit, first: only, last: only })
  ends = positions(min(part_count, run_reach))
  for done, first in ends {
    invariant every only: Position {
      if only.nth() <= part_count { found.has(Selection { unit, first: only, last: only }) }
    }

    invariant every earlier in ends[..done] {
      every last in ends { found.has(Selection { unit, first: earlier, last }) }
    }

    spec before = found
    for last in ends {
      invariant every selection in before { found.has(selection) }

      if first != last { found.push(Selection { unit, first, last }) }
    }
  }

  found
}

fn positions(count: Size) -> List<Position> {
  claim every position: Position { result.has(position) == (position.nth() <= count) }

  var found = List<Position>()
  for nth in 1..=count { found.extend([:from_start(nth), :from_end(nth)]) }
  found
}

// No padding can be wider than the longest number that was typed.
fn changes_to_try(rewritten: Str) -> List<Change> {
  claim has_every_useful(result, rewritten)

  var changes: List<Change> = [:as_is, :upper, :lower, :capitalized, :initial]
  widest = most_digits_in_a_row(rewritten)
  for narrower in 0..widest {
    invariant every change: Change {
      changes.has(change) or (change is :padded(width) and width > narrower)
    }

    changes.push(:padded(narrower + 1))
  }

  prove has_every_useful(changes, rewritten) by { no_padding_is_wider(rewritten, widest) }
  changes
}

fn most_digits_in_a_row(text: Str) -> Size {
  claim has_no_more_digits(text.bytes, text.size, result)

  var most = 0, run = 0
  for at, byte in text.bytes {
    invariant 0 <= run <= most <= at and (run == at or not text.bytes[at - run - 1].is_digit())

    run = if byte.is_digit() { run + 1 } else { 0 }
    most = max(most, run)
  }

  most
}
