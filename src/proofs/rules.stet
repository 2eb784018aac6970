// Lemmas for rules.stet.
part of rules

// The path that follows each node's first link.
spec fn first_path(all: Rules, end: Int) -> [Piece] {
  claim if 0 <= end < all.nodes.size { is_path(all.nodes, end, result) and result.size <= end }
  decreases max(end, 0)

  if not 0 < end < all.nodes.size { return [] }
  link = all.nodes[end][0]
  first_path(all, link.from) + [link.piece]
}

proof fn path_is_short(all: Rules, end: Int, rule: [Piece]) {
  require is_path(all.nodes, end, rule)
  claim rule.size <= end
  decreases rule.size

  if rule.size > 0 {
    start = rule[..rule.size - 1]
    if all.nodes[end].first_where(link => is_path(all.nodes, link.from, start)) is some(link) {
      path_is_short(all, link.from, start)
    }
  }
}

proof fn one_more_link(all: Rules, node: Int, link: Link, rule: [Piece], line: Str) {
  require 0 < node < all.nodes.size and all.nodes[node].has(link)
  require is_path(all.nodes, link.from, rule)
  claim is_path(all.nodes, node, rule + [link.piece]) and rule.size < node
  claim if output(rule, line) is some(start) and link.piece.apply(line) is some(ending) {
    output(rule + [link.piece], line) is some(made) and made == start + ending.bytes
  } else {
    output(rule + [link.piece], line) is none
  }

  path_is_short(all, link.from, rule)
}

spec fn paths_make(nodes: [List<Link>], end: Int, line: Str, text: [u8]) -> Bool {
  every rule: [Piece] {
    if is_path(nodes, end, rule) { output(rule, line) is some(made) and made == text }
  }
}

// A node has a size just if all the paths that end there make that much of the text.
spec fn are_sizes_made(sizes: [Size?], nodes: [List<Link>], line: Str, text: [u8]) -> Bool {
  every end in 0..sizes.size {
    every size: Size {
      (sizes[end] == size) == (size <= text.size and paths_make(nodes, end, line, text[..size]))
    }
  }
}

// The link's piece makes the next part of the text, as far as `size`.
spec fn reaches(link: Link, size: Int, earlier: [Size?], line: Str, text: [u8]) -> Bool {
  link.from < earlier.size
    and earlier[link.from] is some(start)
    and link.piece.apply(line) is some(ending)
    and start <= size <= text.size
    and text[start..size] == ending.bytes
}

proof fn one_more_size(all: Rules, earlier: [Size?], next: Size?, line: Str, text: [u8]) {
  require 0 < earlier.size < all.nodes.size and are_sizes_made(earlier, all.nodes, line, text)
  require every size: Size {
    (next == size)
      == every link in all.nodes[earlier.size] { reaches(link, size, earlier, line, text) }
  }

  claim are_sizes_made(earlier + [next], all.nodes, line, text)

  node = earlier.size
  prove every size: Size {
    (next == size) == (size <= text.size and paths_make(all.nodes, node, line, text[..size]))
  } by {
    made_through_links(all, earlier, size, line, text)
  }
}

proof fn made_through_links(all: Rules, earlier: [Size?], size: Size, line: Str, text: [u8]) {
  require 0 < earlier.size < all.nodes.size and are_sizes_made(earlier, all.nodes, line, text)
  claim (size <= text.size and paths_make(all.nodes, earlier.size, line, text[..size]))
    == every link in all.nodes[earlier.size] { reaches(link, size, earlier, line, text) }

  node = earlier.size
  if size <= text.size and paths_make(all.nodes, node, line, text[..size]) {
    prove every link in all.nodes[node] { reaches(link, size, earlier, line, text) } by {
      link_makes(all, node, link, line, text[..size])
    }
  }

  if every link in all.nodes[node] { reaches(link, size, earlier, line, text) } {
    prove every rule: [Piece] {
      if is_path(all.nodes, node, rule) {
        output(rule, line) is some(made) and made == text[..size]
      }
    }
  }
}

proof fn link_makes(all: Rules, node: Int, link: Link, line: Str, text: [u8]) {
  require 0 < node < all.nodes.size and all.nodes[node].has(link)
  require paths_make(all.nodes, node, line, text)
  claim link.piece.apply(line) is some(ending)
    and ending.size <= text.size
    and text[text.size - ending.size..] == ending.bytes
    and paths_make(all.nodes, link.from, line, text[..text.size - ending.size])

  one_more_link(all, node, link, first_path(all, link.from), line)
  if link.piece.apply(line) is some(ending) {
    prove every rule: [Piece] {
      if is_path(all.nodes, link.from, rule) {
        output(rule, line) is some(made) and made == text[..text.size - ending.size]
      }
    } by {
      one_more_link(all, node, link, rule, line)
    }
  }
}

spec fn enough_paths_handle(quorum: Quorum, nodes: [List<Link>], end: Int, line: Str) -> Bool {
  match quorum {
    :any_rule => some_path_handles(nodes, end, line)
    :every_rule => paths_handle(nodes, end, line)
  }
}

spec fn some_path_handles(nodes: [List<Link>], end: Int, line: Str) -> Bool {
  any rule: [Piece] { is_path(nodes, end, rule) and output(rule, line) is not none }
}

proof fn handled_through_some_link(all: Rules, node: Int, line: Str) {
  require 0 < node < all.nodes.size
  claim some_path_handles(all.nodes, node, line) == any link in all.nodes[node] {
    some_path_handles(all.nodes, link.from, line) and link.piece.apply(line) is not none
  }

  prove every link in all.nodes[node] {
    every rule: [Piece] {
      if is_path(all.nodes, link.from, rule)
          and output(rule, line) is not none
          and link.piece.apply(line) is not none {
        some_path_handles(all.nodes, node, line)
      }
    }
  } by {
    one_more_link(all, node, link, rule, line)
  }
}

spec fn paths_handle(nodes: [List<Link>], end: Int, line: Str) -> Bool {
  every rule: [Piece] {
    if is_path(nodes, end, rule) { output(rule, line) is not none }
  }
}

proof fn handled_through_links(all: Rules, node: Int, line: Str) {
  require 0 < node < all.nodes.size
  claim paths_handle(all.nodes, node, line) == every link in all.nodes[node] {
    paths_handle(all.nodes, link.from, line) and link.piece.apply(line) is not none
  }

  if paths_handle(all.nodes, node, line) {
    prove every link in all.nodes[node] {
      paths_handle(all.nodes, link.from, line) and link.piece.apply(line) is not none
    } by {
      link_handles(all, node, link, line)
    }
  }
}

proof fn link_handles(all: Rules, node: Int, link: Link, line: Str) {
  require 0 < node < all.nodes.size and all.nodes[node].has(link)
  require paths_handle(all.nodes, node, line)
  claim paths_handle(all.nodes, link.from, line) and link.piece.apply(line) is not none

  one_more_link(all, node, link, first_path(all, link.from), line)
  prove every rule: [Piece] {
    if is_path(all.nodes, link.from, rule) { output(rule, line) is not none }
  } by {
    one_more_link(all, node, link, rule, line)
  }
}
