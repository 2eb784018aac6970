// The terms that search.stet's helpers are described in, and its lemmas.
part of search

// The piece makes these texts of the examples' originals.
spec fn makes(piece: Piece, texts: [Text], examples: [Example]) -> Bool {
  texts.size == examples.size and every at, example in examples {
    piece.apply(example.original) is some(text) and text == texts[at]
  }
}

spec fn are_wanted(texts: [Text], examples: [Example]) -> Bool {
  texts.size == examples.size
    and every at, example in examples { example.rewritten.contains(texts[at]) }
}

spec fn is_listed(piece: Piece, texts: List<Text>, takes: Takes) -> Bool {
  takes.get(texts) is some(alike) and alike.has(piece)
}

spec fn are_right(takes: Takes, examples: [Example]) -> Bool {
  every texts, alike in takes {
    every piece in alike { is_allowed(piece) and makes(piece, texts, examples) }
  }
}

// If a rule that fits could use the piece, it's listed.
spec fn is_covered(piece: Piece, takes: Takes, examples: [Example]) -> Bool {
  every texts: List<Text> {
    if is_allowed(piece) and makes(piece, texts, examples) and are_wanted(texts, examples) {
      is_listed(piece, texts, takes)
    }
  }
}

spec fn keeps_takes(before: Takes, now: Takes) -> Bool {
  every texts, alike in before {
    every piece in alike { is_listed(piece, texts, now) }
  }
}

proof fn covered_stays_covered(before: Takes, now: Takes, examples: [Example]) {
  require keeps_takes(before, now)
  claim every piece: Piece {
    if is_covered(piece, before, examples) { is_covered(piece, now, examples) }
  }
}

// No change is left out that could make a part of `rewritten`.
spec fn has_every_useful(changes: [Change], rewritten: Str) -> Bool {
  every change: Change {
    every text: Text {
      if change.apply(text) is some(made) and rewritten.contains(made) { changes.has(change) }
    }
  }
}

// Up to `end`, the text has no more than `most` digits in a row.
spec fn has_no_more_digits(text: [u8], end: Int, most: Int) -> Bool {
  every from in 0..=end {
    every to in from..=end {
      if pieces.are_digits(text, from, to) { to - from <= most }
    }
  }
}

proof fn no_padding_is_wider(rewritten: Str, widest: Int) {
  require has_no_more_digits(rewritten.bytes, rewritten.size, widest)
  claim every change: Change {
    every text: Text {
      if change is :padded(width)
          and change.apply(text) is some(made)
          and rewritten.contains(made) {
        width <= widest
      }
    }
  } by {
    if change is :padded(width) and change.apply(text) is some(made) {
      prove pieces.are_digits(made.bytes, 0, width)
      at = rewritten.bytes.find_bytes(made.bytes) else 0
      prove appears_at(rewritten.bytes, made.bytes, at)
      prove every k in at..at + width { rewritten.bytes[k] == made.bytes[k - at] }
      prove pieces.are_digits(rewritten.bytes, at, at + width)
    }
  }
}
