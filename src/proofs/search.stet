// The terms that search.stet's helpers are described in, and its lemmas.
part of search

// The piece makes these texts of the examples' originals.
spec fn makes(piece: Piece, texts: [Text], examples: [Example]) -> Bool {
  texts.size == examples.size and every at, example in examples {
    piece.apply(example.original) is some(text) and text == texts[at]
  }
}

spec fn are_wanted(texts: [Text], examples: [Example]) -> Bool {
  texts.size == examples.size
    and every at, example in examples { example.rewritten.contains(texts[at]) }
}

spec fn is_listed(piece: Piece, texts: List<Text>, takes: Takes) -> Bool {
  takes.get(texts) is some(alike) and alike.has(piece)
}

spec fn are_right(takes: Takes, examples: [Example]) -> Bool {
  every texts, alike in takes {
    every piece in alike { is_allowed(piece) and makes(piece, texts, examples) }
  }
}

// If a rule that fits could use the piece, it's listed.
spec fn is_covered(piece: Piece, takes: Takes, examples: [Example]) -> Bool {
  every texts: List<Text> {
    if is_allowed(piece) and makes(piece, texts, examples) and are_wanted(texts, examples) {
      is_listed(piece, texts, takes)
    }
  }
}

spec fn keeps_takes(before: Takes, now: Takes) -> Bool {
  every texts, alike in before {
    every piece in alike { is_listed(piece, texts, now) }
  }
}

// No change is left out that could make a part of `rewritten`.
spec fn has_every_useful(changes: [Change], rewritten: Str) -> Bool {
  every change: Change {
    every text: Text {
      if change.apply(text) is some(made) and rewritten.contains(made) { changes.has(change) }
    }
  }
}

// Up to `end`, the text has no more than `most` digits in a row.
spec fn has_no_more_digits(text: [u8], end: Int, most: Int) -> Bool {
  every from in 0..=end {
    every to in from..=end {
      if pieces.are_digits(text, from, to) { to - from <= most }
    }
  }
}

proof fn no_padding_is_wider(rewritten: Str, widest: Int) {
  require has_no_more_digits(rewritten.bytes, rewritten.size, widest)
  claim every change: Change {
    every text: Text {
      if change is :padded(width)
          and change.apply(text) is some(made)
          and rewritten.contains(made) {
        width <= widest
      }
    }
  } by {
    if change is :padded(width) and change.apply(text) is some(made) {
      at = rewritten.bytes.find_bytes(made.bytes) else 0
      prove pieces.are_digits(rewritten.bytes, at, at + width)
    }
  }
}

spec fn cover_all(takes: Takes, examples: [Example]) -> Bool {
  every selection: Selection {
    every change: Change { is_covered(:taken(selection, change), takes, examples) }
  }
}

spec fn is_place(place: [Int], examples: [Example]) -> Bool {
  place.size == examples.size
    and every at, example in examples { 0 <= place[at] <= example.rewritten.size }
}

// In every example, the piece makes just what stands between the two places.
spec fn leads(piece: Piece, from: [Int], to: [Int], examples: [Example]) -> Bool {
  from.size == examples.size and to.size == examples.size and every at, example in examples {
    piece.apply(example.original) is some(text)
      and to[at] == from[at] + text.size
      and appears_at(example.rewritten.bytes, text.bytes, from[at])
  }
}

spec fn has_move(moves: [(Piece, Place)], piece: Piece, from: [Int], examples: [Example]) -> Bool {
  every to: Place {
    if is_allowed(piece) and leads(piece, from, to, examples) { moves.has((piece, to)) }
  }
}

spec fn are_the_moves(moves: [(Piece, Place)], from: [Int], examples: [Example]) -> Bool {
  every (piece, to) in moves { is_allowed(piece) and leads(piece, from, to, examples) }
    and every piece: Piece { has_move(moves, piece, from, examples) }
}

proof fn taken_is_listed(piece: Piece, from: [Int], takes: Takes, examples: [Example]) {
  require is_covered(piece, takes, examples)
  claim every to: Place {
    if is_allowed(piece) and leads(piece, from, to, examples) {
      any _, alike in takes { alike.has(piece) }
    }
  } by {
    if is_allowed(piece) and leads(piece, from, to, examples) {
      texts = examples.map(example => piece.apply(example.original) else "")
      prove makes(piece, texts, examples)
      prove are_wanted(texts, examples)
      prove is_listed(piece, texts, takes)
    }
  }
}

spec fn is_goal(place: [Int], examples: [Example]) -> Bool {
  place.size == examples.size
    and every at, example in examples { place[at] == example.rewritten.size }
}

spec fn is_start(place: [Int]) -> Bool {
  every made in place { made == 0 }
}

// Each step is a real move, and no place's cost is less than its steps add up to.
spec fn are_sound(arrivals: Arrivals, examples: [Example]) -> Bool {
  arrivals.get(examples.map(_ => 0)) is some(first)
    and first.cost == 0
    and every place, arrival in arrivals {
      is_place(place, examples)
        and arrival.cost >= 0
        and (is_start(place) or arrival.steps.size > 0)
        and every step in arrival.steps {
          is_allowed(step.piece)
            and leads(step.piece, step.from, place, examples)
            and arrivals.get(step.from) is some(earlier)
            and earlier.cost + step.piece.cost() <= arrival.cost
        }
    }
}

spec fn is_queue_for(queue: [(Int, Place)], arrivals: Arrivals) -> Bool {
  is_heap(queue, is_sooner)
    and every (cost, place) in queue { arrivals.get(place) is some(known) and known.cost <= cost }
}

// The move is among the cheapest steps into `to`, or a cheaper one is known.
spec fn is_recorded(from: Place, cost: Int, piece: Piece, to: Place, arrivals: Arrivals) -> Bool {
  arrival = arrivals.get(to) else return false
  arrival.cost < cost + piece.cost()
    or (arrival.cost == cost + piece.cost() and arrival.steps.has(Step { from, piece }))
}

spec fn is_explored(from: Place, cost: Int, arrivals: Arrivals, examples: [Example]) -> Bool {
  opaque
  every piece: Piece {
    every to: Place {
      if is_allowed(piece) and leads(piece, from, to, examples) {
        is_recorded(from, cost, piece, to, arrivals)
      }
    }
  }
}

// Every place has been explored, but for the goal and those that cost more than it.
spec fn are_complete(arrivals: Arrivals, goal: Place, examples: [Example]) -> Bool {
  every place, arrival in arrivals {
    place == goal
      or (arrivals.get(goal) is some(best) and best.cost < arrival.cost)
      or is_explored(place, arrival.cost, arrivals, examples)
  }
}

// A step is only ever dropped for a cheaper one.
spec fn keeps_steps(before: Arrivals, now: Arrivals) -> Bool {
  every place, was in before {
    now.get(place) is some(arrival)
      and (arrival.cost < was.cost
        or (arrival.cost == was.cost and every step in was.steps { arrival.steps.has(step) }))
  }
}

// No step or queued place has been lost, and each place whose cost is new has been queued.
spec fn improves(
  before: Arrivals,
  now: Arrivals,
  queued: [(Int, Place)],
  queue: [(Int, Place)],
) -> Bool {
  keeps_steps(before, now)
    and every entry in queued { queue.has(entry) }
    and every place, arrival in now {
      (before.get(place) is some(was) and was.cost == arrival.cost)
        or queue.has((arrival.cost, place))
    }
}

proof fn explored_stays_explored(before: Arrivals, now: Arrivals, examples: [Example]) {
  require keeps_steps(before, now)
  claim every place, was in before {
    if is_explored(place, was.cost, before, examples) {
      is_explored(place, was.cost, now, examples)
    }
  }
}

proof fn goal_comes_last(place: Place, goal: Place, examples: [Example]) {
  require is_place(place, examples) and is_goal(goal, examples)
  claim place == goal or place < goal
}

proof fn sooner_is_an_order(entries: [(Int, Place)]) {
  claim is_strict_weak_order(entries, is_sooner)
}

spec fn has_arrived(before: Arrivals, now: Arrivals, place: Place, cost: Int, step: Step) -> Bool {
  arrival = now.get(place) else return false
  every other: Place { other == place or now.get(other) == before.get(other) }
    and if before.get(place) is some(was) and was.cost <= cost {
      arrival.cost == was.cost
        and arrival.steps == if was.cost == cost { was.steps + [step] } else { was.steps }
    } else {
      arrival.cost == cost and arrival.steps == [step]
    }
}

proof fn arriving_is_sound(
  before: Arrivals,
  now: Arrivals,
  place: Place,
  cost: Int,
  step: Step,
  examples: [Example],
) {
  require are_sound(before, examples) and has_arrived(before, now, place, cost, step)
  require is_allowed(step.piece) and leads(step.piece, step.from, place, examples)
  require before.get(step.from) is some(earlier) and earlier.cost + step.piece.cost() <= cost
  claim are_sound(now, examples)
}

proof fn moves_explore(
  moves: [(Piece, Place)],
  from: Place,
  cost: Int,
  arrivals: Arrivals,
  examples: [Example],
) {
  require are_the_moves(moves, from, examples)
  require every (piece, to) in moves { is_recorded(from, cost, piece, to, arrivals) }
  claim is_explored(from, cost, arrivals, examples)
}

// The rule's pieces are recorded steps, which lead from the start to this place.
spec fn is_route(rule: [Piece], to: Place, arrivals: Arrivals) -> Bool {
  last = rule.last() else return is_start(to)
  arrival = arrivals.get(to) else return false
  any step in arrival.steps {
    step.piece == last and is_route(rule[..rule.size - 1], step.from, arrivals)
  }
}

spec fn is_ascending(places: [Place]) -> Bool {
  every later in 0..places.size {
    every earlier in 0..later { places[earlier] < places[later] }
  }
}

// Each node has a link for each step into its place.
spec fn mirrors(nodes: [List<Link>], places: [Place], arrivals: Arrivals) -> Bool {
  nodes.size == places.size and every node, links in nodes {
    arrivals.get(places[node]) is some(arrival)
      and links.size == arrival.steps.size
      and every at, link in links {
        link.piece == arrival.steps[at].piece and places.get(link.from) == arrival.steps[at].from
      }
  }
}

proof fn paths_are_routes(
  nodes: [List<Link>],
  places: [Place],
  arrivals: Arrivals,
  end: Int,
  rule: [Piece],
) {
  require mirrors(nodes, places, arrivals) and 0 <= end < places.size
  require every at, place in places { is_start(place) == (at == 0) }
  claim rules.is_path(nodes, end, rule) == is_route(rule, places[end], arrivals)
  decreases rule.size

  if rule.size > 0 {
    start = rule[..rule.size - 1]
    links = nodes[end]
    steps = arrivals[places[end]].steps
    prove every at in 0..links.size {
      links[at].piece == steps[at].piece
        and rules.is_path(nodes, links[at].from, start) == is_route(start, steps[at].from, arrivals)
    } by {
      paths_are_routes(nodes, places, arrivals, links[at].from, start)
    }
  }
}

// The rule makes each example's rewritten line as far as this place.
spec fn reaches(rule: [Piece], place: [Int], examples: [Example]) -> Bool {
  is_place(place, examples)
    and every piece in rule { is_allowed(piece) }
    and every at, example in examples {
      rules.output(rule, example.original) is some(made)
        and made == example.rewritten.bytes[..place[at]]
    }
}

proof fn reaches_further(rule: [Piece], from: Place, to: Place, examples: [Example]) {
  require rule.size > 0 and reaches(rule[..rule.size - 1], from, examples)
  require is_allowed(rule[rule.size - 1]) and leads(rule[rule.size - 1], from, to, examples)
  claim reaches(rule, to, examples)
}

proof fn route_reaches(rule: [Piece], to: Place, arrivals: Arrivals, examples: [Example]) {
  require are_sound(arrivals, examples) and arrivals.has(to) and is_route(rule, to, arrivals)
  claim reaches(rule, to, examples) and cost_of(rule) <= arrivals[to].cost
  decreases rule.size

  if rule.last() is some(last) {
    start = rule[..rule.size - 1]
    if arrivals[to].steps.first_where(step => {
      step.piece == last and is_route(start, step.from, arrivals)
    }) is some(step) {
      route_reaches(start, step.from, arrivals, examples)
      reaches_further(rule, step.from, to, examples)
    }
  }
}

// Where a rule was before its last piece.
spec fn place_before(last: Piece, to: Place, examples: [Example]) -> [Int] {
  range_list(0, min(to.size, examples.size))
    .map(at => { to[at] - (last.apply(examples[at].original) else "").size })
}

proof fn came_from_before(rule: [Piece], from: [Int], to: Place, examples: [Example]) {
  require rule.size > 0 and reaches(rule, to, examples)
  require from == place_before(rule[rule.size - 1], to, examples)
  claim reaches(rule[..rule.size - 1], from, examples)
  claim leads(rule[rule.size - 1], from, to, examples)
}

// The heart of the proof. A rule that's no dearer than the goal only passes through places that
// have been explored, so each of its steps was recorded, unless a cheaper way was known.
proof fn cheap_rule_is_known(
  rule: [Piece],
  to: Place,
  arrivals: Arrivals,
  goal: Place,
  examples: [Example],
) {
  require examples.size > 0 and is_goal(goal, examples)
  require are_sound(arrivals, examples) and are_complete(arrivals, goal, examples)
  require reaches(rule, to, examples)
  require if arrivals.get(goal) is some(best) { cost_of(rule) <= best.cost }
  claim arrivals.get(to) is some(known)
    and known.cost <= cost_of(rule)
    and (known.cost < cost_of(rule) or is_route(rule, to, arrivals))
  decreases rule.size

  if rule.last() is some(last) {
    from = place_before(last, to, examples)
    came_from_before(rule, from, to, examples)
    cheap_rule_is_known(rule[..rule.size - 1], from, arrivals, goal, examples)
    if from == goal {
      prove last.cost() > 0 by {
        prove last.apply(examples[0].original) is some(text) and text.size == 0
      }
    } else {
      prove is_explored(from, arrivals[from].cost, arrivals, examples)
      prove is_recorded(from, arrivals[from].cost, last, to, arrivals)
    }
  }
}

proof fn routes_are_the_simplest(
  found: Rules?,
  arrivals: Arrivals,
  goal: Place,
  examples: [Example],
) {
  require examples.size > 0 and is_goal(goal, examples)
  require are_sound(arrivals, examples) and are_complete(arrivals, goal, examples)
  require (found is not none) == arrivals.has(goal)
  require if found is some(all) {
    every rule: [Piece] { all.has(rule) == is_route(rule, goal, arrivals) }
  }

  claim are_the_simplest(found, examples)

  // The rules that fit are just the routes to the goal.
  prove every rule: [Piece] { fits(rule, examples) == reaches(rule, goal, examples) }

  if found is some(all) {
    best = arrivals[goal].cost
    prove every rule: [Piece] {
      if all.has(rule) { fits(rule, examples) and cost_of(rule) <= best }
    } by {
      if all.has(rule) { route_reaches(rule, goal, arrivals, examples) }
    }

    // No rule that fits is cheaper, and none that's as cheap is left out.
    prove every rule: [Piece] {
      if fits(rule, examples) and cost_of(rule) <= best { cost_of(rule) == best and all.has(rule) }
    } by {
      if fits(rule, examples) and cost_of(rule) <= best {
        // The search has met every step of such a rule.
        cheap_rule_is_known(rule, goal, arrivals, goal, examples)
      }
    }

    rules.has_some_rule(all)
  } else {
    prove every rule: [Piece] { not fits(rule, examples) } by {
      if fits(rule, examples) { cheap_rule_is_known(rule, goal, arrivals, goal, examples) }
    }
  }
}

proof fn places_are_ordered(places: [Place]) {
  claim is_strict_weak_order(places, (a, b) => a < b)
  claim every a in places {
    every b in places { a < b or b < a or a == b }
  }
}
