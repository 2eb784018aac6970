// A set of rules, and what they say about a line.
//
// Ten pieces with five alternatives each make ten million rules, so they aren't listed. They're the
// paths through a graph, from its first node to its last.
part proofs/rules

import ./pieces { Piece }

pub data Link { from: Size, piece: Piece }

// Each node is the list of links that lead into it.
pub data Rules { nodes: List<List<Link>> }
  where nodes.size > 0,
    every node in 1..nodes.size { nodes[node].size > 0 },
    every node in 0..nodes.size {
      every link in nodes[node] { link.from < node }
    }

pub type Verdict =
  | agreed(Text)  // Every rule rewrites the line as this.
  | unhandled     // No rule can handle the line.
  | disputed      // They rewrite it differently, or only some can handle it.

pub spec fn Rules.has(self, rule: [Piece]) -> Bool { is_path(@nodes, @nodes.size - 1, rule) }

pub spec fn is_path(nodes: [List<Link>], end: Int, rule: [Piece]) -> Bool {
  last = rule.last() else return end == 0
  0 <= end < nodes.size and any link in nodes[end] {
    link.piece == last and is_path(nodes, link.from, rule[..rule.size - 1])
  }
}

// So a claim about every rule that's offered is never about nothing.
pub proof fn has_some_rule(all: Rules) {
  claim any rule: [Piece] { all.has(rule) }

  prove all.has(first_path(all, all.nodes.size - 1))
}

// What a rule makes of a line, or none if it can't handle it.
pub spec fn output(rule: [Piece], line: Str) -> [u8]? {
  last = rule.last() else return some([])
  start = try output(rule[..rule.size - 1], line)
  ending = try last.apply(line)
  start + ending.bytes
}

pub spec fn Verdict.is_true_of(self, rule: [Piece], line: Str) -> Bool {
  match self {
    :agreed(text) => output(rule, line) is some(made) and made == text.bytes
    :unhandled => output(rule, line) is none
    :disputed => true
  }
}

// Two of the rules rewrite the line differently, or only one of them can handle it.
pub spec fn Rules.disagree_about(self, line: Str) -> Bool {
  paths_disagree(@nodes, @nodes.size - 1, line)
}

spec fn paths_disagree(nodes: [List<Link>], end: Int, line: Str) -> Bool {
  any one: [Piece] {
    any other: [Piece] {
      is_path(nodes, end, one)
        and is_path(nodes, end, other)
        and output(one, line) != output(other, line)
    }
  }
}

pub fn Rules.verdict(self, line: Str) -> Verdict {
  // No rule's dissent is ever missed.
  claim every rule: [Piece] {
    if @has(rule) { result.is_true_of(rule, line) }
  }

  // She's never asked about a line that they agree on.
  claim (result is :disputed) == @disagree_about(line)

  // What the paths that end at each node say.
  var verdicts: List<Verdict> = [:agreed("")]
  for node in 1..@nodes.size {
    invariant every end in 0..node {
      every rule: [Piece] {
        if is_path(@nodes, end, rule) { verdicts[end].is_true_of(rule, line) }
      }
    }

    // Each dispute so far is borne out by two paths.
    invariant every end in 0..node {
      if verdicts[end] is :disputed { paths_disagree(@nodes, end, line) }
    }

    verdict = verdict_through(@nodes[node], verdicts, line)
    proof if verdict is :disputed { dispute_is_real(self, node, verdicts, line) }
    verdicts.push(verdict)
  }

  verdicts[@nodes.size - 1]
}

fn verdict_through(links: [Link], earlier: [Verdict], line: Str) -> Verdict {
  require every link in links { link.from < earlier.size }
  claim result is :disputed or every link in links {
    result == earlier[link.from].followed_by(link.piece.apply(line))
  }

  claim if result is :disputed { has_dissent(links, earlier, line) }

  // Hundreds of links can tie, so it stops at the first sign of a dispute.
  first = links[0].verdict(earlier, line)
  if first is :disputed { return :disputed }
  if links[1..].all(link => link.verdict(earlier, line) == first) { first } else { :disputed }
}

fn Link.verdict(self, earlier: [Verdict], line: Str) -> Verdict {
  earlier[@from].followed_by(@piece.apply(line))
}

fn Verdict.followed_by(self, next: Text?) -> Verdict {
  ending = next else return :unhandled
  if self is :agreed(start) { :agreed(start + ending) } else { self }
}

// One of the rules, to describe to the user.
pub fn Rules.first(self) -> List<Piece> {
  claim @has(result)

  var backward = List<Piece>(), node = @nodes.size - 1
  while @nodes[node].first() is some(link) {
    invariant first_path(self, node) + backward.reversed() == first_path(self, @nodes.size - 1)

    backward.push(link.piece)
    node = link.from
  }

  backward.reversed()
}

pub fn Rules.all_handle(self, line: Str) -> Bool {
  claim result == every rule: [Piece] {
    if @has(rule) { output(rule, line) is not none }
  }

  // For each node, whether all the paths that end there handle the line.
  var handled: List<Bool> = [true]
  for node in 1..@nodes.size {
    invariant every end in 0..node { handled[end] == paths_handle(@nodes, end, line) }

    proof handled_through_links(self, node, line)
    handled.push(
      @nodes[node].all(link => handled[link.from] and link.piece.apply(line) is not none)
    )
  }

  handled[@nodes.size - 1]
}

pub data Rewrites { texts: List<Text>, has_more: Bool }

// Returns the different rewrites that the rules make of a line, starting with the one that most
// rules make. If there are more than `limit`, it drops the least popular as it goes.
pub fn Rules.rewrites(self, line: Str, limit: Size) -> Rewrites {
  // For each node, the texts so far, and how many paths make each. That can be too many for an Int.
  var popular: List<List<(Text, F64)>> = [[("", 1.0)]]
  var is_cut: List<Bool> = [false]  // whether each node has more texts than those
  for links in @nodes[1..] {
    var votes = Map<Text, F64>(), follows_cut = false
    for link in links {
      ending = link.piece.apply(line) else continue
      for (start, paths) in popular[link.from] { votes.get_or_insert(start + ending, 0.0) += paths }
      if is_cut[link.from] { follows_cut = true }
    }

    var ranked = votes.map((text, paths) => (Text(text), paths)).sorted_by(((_, paths)) => -paths)
    is_cut.push(follows_cut or ranked.size > limit)
    ranked.truncate(limit)
    popular.push(ranked)
  }

  last = @nodes.size - 1
  Rewrites { texts: popular[last].map(((text, _)) => text), has_more: is_cut[last] }
}
