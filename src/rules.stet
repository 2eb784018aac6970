// A set of rules, and what they say about a line.
//
// Ten pieces with five alternatives each make ten million rules, so they aren't listed. They're the
// paths through a graph, from its first node to its last.
part proofs/rules

import ./pieces { CutLine, Piece }

pub data Link { from: Size, piece: Piece }

// Each node is the list of links that lead into it.
pub data Rules { nodes: List<List<Link>> }
  where nodes.size > 0,
    every node in 1..nodes.size { nodes[node].size > 0 },
    every node in 0..nodes.size {
      every link in nodes[node] { link.from < node }
    }

pub type Verdict =
  | agreed(Text)  // Every rule rewrites the line as this.
  | unhandled     // No rule can handle the line.
  | disputed      // They rewrite it differently, or only some can handle it.

pub spec fn Rules.has(self, rule: [Piece]) -> Bool { is_path(@nodes, @nodes.size - 1, rule) }

pub spec fn is_path(nodes: [List<Link>], end: Int, rule: [Piece]) -> Bool {
  last = rule.last() else return end == 0
  0 <= end < nodes.size and any link in nodes[end] {
    link.piece == last and is_path(nodes, link.from, rule[..rule.size - 1])
  }
}

// So a claim about every rule that's offered is never about nothing.
pub proof fn has_some_rule(all: Rules) {
  claim any rule: [Piece] { all.has(rule) }

  prove all.has(first_path(all, all.nodes.size - 1))
}

// What a rule makes of a line, or none if it can't handle it.
pub spec fn output(rule: [Piece], line: Str) -> [u8]? {
  last = rule.last() else return some([])
  start = try output(rule[..rule.size - 1], line)
  ending = try last.apply(line)
  start + ending.bytes
}

pub spec fn Verdict.is_true_of(self, rule: [Piece], line: Str) -> Bool {
  match self {
    :agreed(text) => output(rule, line) is some(made) and made == text.bytes
    :unhandled => output(rule, line) is none
    :disputed => true
  }
}

// Two of the rules rewrite the line differently, or only one of them can handle it.
pub spec fn Rules.disagree_about(self, line: Str) -> Bool {
  paths_disagree(@nodes, @nodes.size - 1, line)
}

spec fn paths_disagree(nodes: [List<Link>], end: Int, line: Str) -> Bool {
  any one: [Piece] {
    any other: [Piece] {
      is_path(nodes, end, one)
        and is_path(nodes, end, other)
        and output(one, line) != output(other, line)
    }
  }
}

pub fn Rules.verdict(self, line: Str) -> Verdict {
  // No rule's dissent is ever missed.
  claim every rule: [Piece] {
    if @has(rule) { result.is_true_of(rule, line) }
  }

  // She's never asked about a line that they agree on.
  claim (result is :disputed) == @disagree_about(line)

  // The other rules are checked against what the first one makes.
  var cut = CutLine(line)
  if rewrite(@first(), edit cut) is some(text) {
    if @all_make(text, edit cut) { :agreed(text) } else { :disputed }
  } else {
    if @is_handled_by(:any_rule, edit cut) { :disputed } else { :unhandled }
  }
}

fn rewrite(rule: [Piece], edit line: CutLine) -> Text? {
  claim line.text == old line.text
  claim result?.bytes == output(rule, line.text)

  var rewritten = ""
  for at, piece in rule {
    invariant output(rule[..at], line.text) == rewritten.bytes

    rewritten.add(try line.apply(piece))
  }

  rewritten
}

fn Rules.all_make(self, text: [u8], edit line: CutLine) -> Bool {
  claim line.text == old line.text
  claim result == paths_make(@nodes, @nodes.size - 1, line.text, text)

  // For each node, how much of the text the paths that end there make, if they all agree. Keeping
  // each node's own text would take time in the square of the line's length.
  var sizes: List<Size?> = [0]
  prove is_path(@nodes, 0, [])
  for node in 1..@nodes.size {
    // This says exactly what the sizes mean, though the prover can work it out.
    invariant sizes.size == node and are_sizes_made(sizes, @nodes, line.text, text)

    size = size_through(@nodes[node], sizes, text, edit line)
    proof one_more_size(self, sizes, size, line.text, text)
    sizes.push(size)
  }

  sizes[@nodes.size - 1] == text.size
}

fn size_through(links: [Link], earlier: [Size?], text: [u8], edit line: CutLine) -> Size? {
  require links.size > 0
  claim line.text == old line.text
  claim every size: Size {
    (result == size) == every link in links { reaches(link, size, earlier, line.text, text) }
  }

  // Hundreds of links can tie, so it stops at the first sign of a dispute.
  var agreed: Size? = none
  for at, link in links {
    invariant if agreed is some(size) {
      at > 0 and every done in links[..at] { reaches(done, size, earlier, line.text, text) }
    } else {
      at == 0
    }

    start = try earlier[link.from]
    ending = try line.apply(link.piece)
    if not text[start..].starts_with(ending) { return none }
    if at > 0 and agreed != start + ending.size { return none }
    agreed = start + ending.size
  }

  agreed
}

pub fn Rules.all_handle(self, line: Str) -> Bool {
  claim result == every rule: [Piece] {
    if @has(rule) { output(rule, line) is not none }
  }

  var cut = CutLine(line)
  @is_handled_by(:every_rule, edit cut)
}

// How many of the rules have to handle a line.
type Quorum = any_rule | every_rule

fn Rules.is_handled_by(self, quorum: Quorum, edit line: CutLine) -> Bool {
  claim line.text == old line.text
  claim result == enough_paths_handle(quorum, @nodes, @nodes.size - 1, line.text)

  // For each node, whether enough of the paths that end there handle the line.
  var handled: List<Bool> = [true]
  prove is_path(@nodes, 0, [])
  for node in 1..@nodes.size {
    invariant every end in 0..node {
      handled[end] == enough_paths_handle(quorum, @nodes, end, line.text)
    }

    proof handled_through_some_link(self, node, line.text)
    proof handled_through_links(self, node, line.text)
    handled.push(enough_links_handle(quorum, @nodes[node], handled, edit line))
  }

  handled[@nodes.size - 1]
}

// A link handles the line if its piece does, and `earlier` says so of the node that it comes from.
fn enough_links_handle(quorum: Quorum, links: [Link], earlier: [Bool], edit line: CutLine) -> Bool {
  require every link in links { link.from < earlier.size }
  claim line.text == old line.text
  claim result == match quorum {
    :any_rule => any link in links {
      earlier[link.from] and link.piece.apply(line.text) is not none
    }
    :every_rule => every link in links {
      earlier[link.from] and link.piece.apply(line.text) is not none
    }
  }

  // Hundreds of links can tie, so it stops at the first one that settles the answer.
  for link in links {
    handles = earlier[link.from] and line.apply(link.piece) is not none
    match quorum {
      :any_rule => if handles { return true }
      :every_rule => if not handles { return false }
    }
  }

  quorum is :every_rule
}

// One of the rules, to describe to the user.
pub fn Rules.first(self) -> List<Piece> {
  claim @has(result)

  var backward = List<Piece>(), node = @nodes.size - 1
  while @nodes[node].first() is some(link) {
    invariant first_path(self, node) + backward.reversed() == first_path(self, @nodes.size - 1)

    backward.push(link.piece)
    node = link.from
  }

  backward.reversed()
}

pub data Rewrites { texts: List<Text>, has_more: Bool }

// Returns the different rewrites that the rules make of a line, starting with the one that most
// rules make. If there are more than `limit`, it drops the least popular as it goes.
pub fn Rules.rewrites(self, line: Str, limit: Size) -> Rewrites {
  var cut = CutLine(line)

  // For each node, the texts so far, and how many paths make each. That can be too many for an Int.
  var popular: List<List<(Text, F64)>> = [[("", 1.0)]]
  var is_cut: List<Bool> = [false]  // whether each node has more texts than those
  for links in @nodes[1..] {
    var votes = Map<Text, F64>(), follows_cut = false
    for link in links {
      ending = cut.apply(link.piece) else continue
      for (start, paths) in popular[link.from] { votes.get_or_insert(start + ending, 0.0) += paths }
      if is_cut[link.from] { follows_cut = true }
    }

    var ranked = votes.map((text, paths) => (Text(text), paths)).sorted_by(((_, paths)) => -paths)
    is_cut.push(follows_cut or ranked.size > limit)
    ranked.truncate(limit)
    popular.push(ranked)
  }

  last = @nodes.size - 1
  Rewrites { texts: popular[last].map(((text, _)) => text), has_more: is_cut[last] }
}
