// Lemmas for rules.stet.
part of rules

// The path that follows each node's first link.
spec fn first_path(all: Rules, end: Int) -> [Piece] {
  claim if 0 <= end < all.nodes.size { is_path(all.nodes, end, result) and result.size <= end }
  decreases max(end, 0)

  if not 0 < end < all.nodes.size { return [] }
  link = all.nodes[end][0]
  first_path(all, link.from) + [link.piece]
}

proof fn path_is_short(all: Rules, end: Int, rule: [Piece]) {
  require is_path(all.nodes, end, rule)
  claim rule.size <= end
  decreases rule.size

  if rule.size > 0 {
    start = rule[..rule.size - 1]
    if all.nodes[end].first_where(link => is_path(all.nodes, link.from, start)) is some(link) {
      path_is_short(all, link.from, start)
    }
  }
}

// The link carries on paths that already disagree.
spec fn is_split(link: Link, earlier: [Verdict], line: Str) -> Bool {
  earlier.get(link.from) is some(:disputed) and link.piece.apply(line) is not none
}

// What all the paths through a link make of the line, unless it's split.
spec fn output_through(link: Link, earlier: [Verdict], line: Str) -> [u8]? {
  :agreed(start) = try earlier.get(link.from) else return none
  ending = try link.piece.apply(line)
  start.bytes + ending.bytes
}

spec fn has_dissent(links: [Link], earlier: [Verdict], line: Str) -> Bool {
  any link in links {
    is_split(link, earlier, line)
      or output_through(link, earlier, line) != output_through(links[0], earlier, line)
  }
}

proof fn one_more_link(all: Rules, node: Int, link: Link, rule: [Piece], line: Str) {
  require 0 < node < all.nodes.size and all.nodes[node].has(link)
  require is_path(all.nodes, link.from, rule)
  claim is_path(all.nodes, node, rule + [link.piece]) and rule.size < node
  claim if output(rule, line) is some(start) and link.piece.apply(line) is some(ending) {
    output(rule + [link.piece], line) is some(made) and made == start + ending.bytes
  } else {
    output(rule + [link.piece], line) is none
  }

  path_is_short(all, link.from, rule)
}

proof fn split_stays_split(all: Rules, node: Int, link: Link, line: Str) {
  require 0 < node < all.nodes.size and all.nodes[node].has(link)
  require paths_disagree(all.nodes, link.from, line) and link.piece.apply(line) is not none
  claim paths_disagree(all.nodes, node, line)

  prove every one: [Piece] {
    every other: [Piece] {
      if is_path(all.nodes, link.from, one)
          and is_path(all.nodes, link.from, other)
          and output(one, line) != output(other, line) {
        paths_disagree(all.nodes, node, line)
      }
    }
  } by {
    one_more_link(all, node, link, one, line)
    one_more_link(all, node, link, other, line)
  }
}

proof fn dispute_is_real(all: Rules, node: Int, earlier: [Verdict], line: Str) {
  require 0 < node < all.nodes.size and earlier.size == node
  require every end in 0..node {
    every rule: [Piece] {
      if is_path(all.nodes, end, rule) { earlier[end].is_true_of(rule, line) }
    }
  }

  require every end in 0..node {
    if earlier[end] is :disputed { paths_disagree(all.nodes, end, line) }
  }

  require has_dissent(all.nodes[node], earlier, line)
  claim paths_disagree(all.nodes, node, line)

  links = all.nodes[node]
  if links.first_where(link => is_split(link, earlier, line)) is some(link) {
    split_stays_split(all, node, link, line)
  } else if links.first_where(link => {
    output_through(link, earlier, line) != output_through(links[0], earlier, line)
  }) is some(link) {
    one = first_path(all, link.from)
    other = first_path(all, links[0].from)
    one_more_link(all, node, link, one, line)
    one_more_link(all, node, links[0], other, line)
    prove earlier[links[0].from].is_true_of(other, line)
  }
}

spec fn paths_handle(nodes: [List<Link>], end: Int, line: Str) -> Bool {
  every rule: [Piece] {
    if is_path(nodes, end, rule) { output(rule, line) is not none }
  }
}

proof fn handled_through_links(all: Rules, node: Int, line: Str) {
  require 0 < node < all.nodes.size
  claim paths_handle(all.nodes, node, line) == every link in all.nodes[node] {
    paths_handle(all.nodes, link.from, line) and link.piece.apply(line) is not none
  }

  if paths_handle(all.nodes, node, line) {
    prove every link in all.nodes[node] {
      paths_handle(all.nodes, link.from, line) and link.piece.apply(line) is not none
    } by {
      link_handles(all, node, link, line)
    }
  }
}

proof fn link_handles(all: Rules, node: Int, link: Link, line: Str) {
  require 0 < node < all.nodes.size and all.nodes[node].has(link)
  require paths_handle(all.nodes, node, line)
  claim paths_handle(all.nodes, link.from, line) and link.piece.apply(line) is not none

  one_more_link(all, node, link, first_path(all, link.from), line)
  prove every rule: [Piece] {
    if is_path(all.nodes, link.from, rule) { output(rule, line) is not none }
  } by {
    one_more_link(all, node, link, rule, line)
  }
}
