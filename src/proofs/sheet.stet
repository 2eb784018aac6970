// Lemmas for sheet.stet.
part of sheet

// A change to one line leaves the examples of every other layout as they were.
proof fn other_layouts_keep_their_examples(
  before: [Frozen<Line>],
  now: [Frozen<Line>],
  at: Int,
  layout: Layout,
) {
  require now.size == before.size
  require every other, line in before {
    now[other].original == line.original
      and if other == at { layout_of(line.original) != layout } else { now[other] == line }
  }

  claim lessons.with_layout(examples_in(now), layout)
    == lessons.with_layout(examples_in(before), layout)
  decreases before.size

  if before.size > 0 {
    other_layouts_keep_their_examples(before[..before.size - 1], now[..now.size - 1], at, layout)
  }
}

proof fn same_examples(before: [Frozen<Line>], now: [Frozen<Line>]) {
  require now.size == before.size
  require every at, line in before { now[at].example() == line.example() }
  claim examples_in(now) == examples_in(before)
  decreases before.size

  if before.size > 0 {
    same_examples(before[..before.size - 1], now[..now.size - 1])
  }
}

// The owner's two rules about ~ follow from exactly what `a` does.
pub proof fn accepting_spares_partial_lines(before: Sheet, now: Sheet) {
  require now.follows_accepting_all(before, includes_partial: false)
  claim now.spares_new_layouts(before)
  claim now.spares_remarks(before)

  prove every at, line in before.lines {
    examples = lessons.examples_for(examples_in(before.lines), layout_of(line.original))
    now.lines[at] == line
      or not omissions.may_drop_remark(examples, line.original, now.lines[at].text())
  } by {
    marks_follow_the_rule(before, at)
  }
}
