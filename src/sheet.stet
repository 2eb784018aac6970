// The lines being edited, and the rules that their examples teach.
part accepting, proofs/sheet

import ./layouts { Layout, layout_of }
import ./lessons { Lesson, Lessons }
import ./omissions
import ./pieces { Piece }
import ./rules { Verdict }
import ./search { Example }

// The two reasons to mark a prediction ~. It's called partial if it has either of them.
pub data Doubts {
  is_layout_new: Bool,     // The line's layout has no example.
  lost_words: List<Text>,  // It leaves these out, and they may be a remark.
}

// What the examples suggest for a line.
pub type Outlook =
  | predicted(Text)
  | partial(Text, Doubts)
  | unhandled
  | disputed
  | conflicting  // There's no rule for its layout's examples.
  | untaught     // Its layout has too few examples, and there's no rule for the file's.

spec fn Outlook.verdict(self) -> Verdict? {
  match self {
    :predicted(text) | :partial(text, _) => :agreed(text)
    :unhandled => :unhandled
    :disputed => :disputed
    :conflicting | :untaught => none
  }
}

pub type State =
  | open(Outlook?)  // Still unchanged. There's no outlook until the file has two examples.
  | example(Text)   // Typed or chosen by the user, for the rules to reproduce.
  | kept(Text)      // To be left like this, and not learned from.
  | accepted(Text)  // A prediction that the user accepted.

pub data Line { original: Text, layout: Frozen<Layout>, state: State }

// What a save would write for this line.
pub fn Line.text(self) -> Str {
  claim if @state is :open(_) { result == @original }

  match @state {
    :open(_) => @original
    :example(text) | :kept(text) | :accepted(text) => text
  }
}

pub fn Line.prediction(self) -> Str? {
  if @state is :open(some(:predicted(text) | :partial(text, _))) { text } else { none }
}

fn Line.example(self) -> Example? {
  if @state is :example(rewritten) { Example { original: @original, rewritten } } else { none }
}

pub fn Line.has_layout(self, layout: Layout) -> Bool { @layout.value == layout }

pub fn Line.is_open(self) -> Bool { @state is :open(_) }
pub fn Line.is_partial(self) -> Bool { @state is :open(some(:partial(_, _))) }
pub fn Line.is_disputed(self) -> Bool { @state is :open(some(:disputed)) }
pub fn Line.is_unhandled(self) -> Bool { @state is :open(some(:unhandled | :conflicting)) }
pub fn Line.is_untaught(self) -> Bool { @state is :open(some(:untaught)) }
pub fn Line.is_example(self) -> Bool { @state is :example(_) }

// The lines are frozen so that the versions that are kept for undo can share them.
pub type Sheet { pub readonly lines: List<Frozen<Line>>, pub readonly lessons: Lessons }
  claim every line in @lines { line.layout.value == layout_of(line.original) }

  // What's offered is what today's examples teach, and no outlook is ever out of date.
  claim @lessons.of_file.examples == examples_in(@lines)
  claim every line in @lines {
    if line.state is :open(outlook) {
      outlook == outlook_of(@lessons, line.layout.value, line.original)
    }
  }

  // Open lines have marks just when the file has two examples.
  claim every line in @lines {
    if line.state is :open(outlook) { (outlook is none) == (@lessons.of_file.examples.size < 2) }
  }
  claim every line in @lines {
    is_faithful(line.value, @lessons.for_layout(line.layout.value))
  }

// Every rule that's offered reproduces the line if it's an example, and bears out its outlook if
// it's open.
spec fn is_faithful(line: Line, lesson: Lesson) -> Bool {
  all_rules = lesson.offered else return true
  every rule: [Piece] {
    if all_rules.has(rule) {
      match line.state {
        :example(typed) => rules.output(rule, line.original) is some(made) and made == typed.bytes
        :open(outlook) => outlook is some(given)
          and given.verdict() is some(verdict)
          and verdict.is_true_of(rule, line.original)
        :kept(_) | :accepted(_) => true
      }
    }
  }
}

// In any sheet, every rule that's offered for a line reproduces all of that line's examples.
pub proof fn rules_fit_the_lines_examples(sheet: Sheet, at: Size, rule: [Piece]) {
  require at < sheet.lines.size
  claim if sheet.lessons.for_layout(sheet.lines[at].layout.value).offered is some(all)
      and all.has(rule) {
    search.fits(
      rule,
      lessons.examples_for(examples_in(sheet.lines), layout_of(sheet.lines[at].original)),
    )
  }
}

// In any sheet, a prediction is marked ~ just if today's examples call for that. A line that has no
// rule is marked ! or + by how many examples its layout has.
pub proof fn marks_follow_the_rule(sheet: Sheet, at: Size) {
  require at < sheet.lines.size
  claim is_marked_by_the_rule(sheet.lines[at].value, examples_in(sheet.lines))
  claim if sheet.lines[at].state is :open(some(given)) {
    lesson = sheet.lessons.for_layout(sheet.lines[at].layout.value)
    (given is :conflicting | :untaught) == (lesson.offered is none)
  }

  line = sheet.lines[at].value
  layout = line.layout.value
  prove layout == layout_of(line.original)
  prove if line.state is :open(outlook) {
    outlook == outlook_of(sheet.lessons, layout, line.original)
  }
}

spec fn is_marked_by_the_rule(line: Line, of_file: [Example]) -> Bool {
  layout = layout_of(line.original)
  own = lessons.with_layout(of_file, layout)
  examples = lessons.examples_for(of_file, layout)
  match line.state {
    :open(some(:predicted(text))) =>
      own.size > 0 and not omissions.may_drop_remark(examples, line.original, text)
    :open(some(:partial(text, doubts))) => {
      may_drop_remark = omissions.may_drop_remark(examples, line.original, text)
      (own.size == 0 or may_drop_remark)
        and doubts.is_layout_new == (own.size == 0)
        and (doubts.lost_words.size > 0) == may_drop_remark
    }
    :open(some(:conflicting)) => own.size >= 2
    :open(some(:untaught)) => own.size < 2 <= of_file.size
    else => true
  }
}

fn outlook_of(learned: Lessons, layout: Layout, original: Str) -> Outlook? {
  lesson = learned.for_layout(layout)
  if lesson.examples.size < lessons.examples_needed { return none }
  offered = lesson.offered
    else return if learned.is_taught(layout) { :conflicting } else { :untaught }
  match offered.verdict(original) {
    :agreed(text) => {
      doubts = Doubts {
        is_layout_new: learned.example_count(layout) == 0,
        lost_words: lesson.usual.words_to_warn_of(original, text),
      }

      if doubts.is_layout_new or doubts.lost_words.size > 0 {
        :partial(text, doubts)
      } else {
        :predicted(text)
      }
    }
    :unhandled => :unhandled
    :disputed => :disputed
  }
}

fn examples_in(lines: [Frozen<Line>]) -> List<Example> { lines.filter_map(line => line.example()) }

pub fn Sheet.new(originals: [Text]) -> Sheet {
  claim result.lines.size == originals.size
  claim every at, line in result.lines { line.original == originals[at] and line.state is :open(_) }

  Sheet {
    lines: originals.map(original => Frozen.of(Line {
      original,
      layout: Frozen.of(layout_of(original)),
      state: :open(none),
    })),
    lessons: Lessons(),
  }
}

pub spec fn Sheet.originals(self) -> [Text] { @lines.map(line => line.original) }

pub fn Sheet.texts(self) -> List<Str> { @lines.map(line => line.text()) }

pub fn Sheet.line_count(self, layout: Layout) -> Int {
  @lines.count(line => line.has_layout(layout))
}

pub fn Sheet.example_count(self) -> Int { @lines.count(line => line.is_example()) }

// How many lines are no longer open, and how many of the open ones have each mark.
pub data Counts {
  done: Int = 0,
  predicted: Int = 0,
  partial: Int = 0,
  disputed: Int = 0,
  unhandled: Int = 0,
  untaught: Int = 0,
}

pub fn Sheet.counts(self) -> Counts {
  var counts = Counts {}
  for line in @lines {
    match line.state {
      :example(_) | :kept(_) | :accepted(_) => counts.done += 1
      :open(some(:predicted(_))) => counts.predicted += 1
      :open(some(:partial(_, _))) => counts.partial += 1
      :open(some(:disputed)) => counts.disputed += 1
      :open(some(:unhandled | :conflicting)) => counts.unhandled += 1
      :open(some(:untaught)) => counts.untaught += 1
      :open(none) => {}
    }
  }

  counts
}

// What the user can say about one line.
pub type Decision = teach(Text) | keep | reset

// This is the sheet that `before` becomes by a decision about one line.
pub spec fn Sheet.follows_decision(self, before: Sheet, at: Int, decision: Decision) -> Bool {
  0 <= at < @lines.size and @lines.size == before.lines.size and every other, line in before.lines {
    now = @lines[other]
    now.original == line.original
      and if other == at {
        match decision {
          :teach(typed) => now.state == :example(typed)
          :keep => now.state is :kept(text) and text == line.text()
          :reset => now.state is :open(_)
        }
      } else if line.state is not :open(_) {
        now == line  // Learning a rule forgets no example.
      } else if is_independent(
        line.layout.value,
        before.lines[at].layout.value,
        examples_in(before.lines),
      ) {
        now == line  // Nor does it change another layout's own marks and predictions.
      } else {
        now.state is :open(_)  // Nor does it rewrite anything.
      }
  }
}

// The layout isn't the one that was decided about, and has two or more examples of its own.
spec fn is_independent(layout: Layout, decided: Layout, examples: [Example]) -> Bool {
  layout != decided and lessons.with_layout(examples, layout).size >= 2
}

pub fn Sheet.decide(edit self, at: Size, decision: Decision) {
  require at < @lines.size
  claim @follows_decision(old self, at, decision)

  before = copy @lines[at]
  state: State = match decision {
    :teach(typed) => :example(typed)
    :keep => :kept(before.text())
    :reset => :open(outlook_of(@lessons, before.layout.value, before.original))
  }

  changes_examples = before.is_example() or decision is :teach(_)
  @lines[at] = Frozen.of(Line { ..before.value, state })
  if changes_examples {
    prove every layout: Layout {
      if layout != before.layout.value {
        lessons.with_layout(examples_in(@lines), layout)
          == lessons.with_layout(examples_in(old @lines), layout)
      }
    } by {
      other_layouts_keep_their_examples(old @lines, @lines, at, layout)
    }

    @lessons.relearn(examples_in(@lines), before.layout.value)
    spec stale = @lines
    @lines = @lines.map(line => with_outlook(line, @lessons, before.layout.value))
    proof same_examples(stale, @lines)
  }
}

// Brings a line up to date, after a change to the examples of one layout.
fn with_outlook(line: Frozen<Line>, learned: Lessons, changed: Layout) -> Frozen<Line> {
  claim result.example() == line.example()
  claim if line.is_open()
      and (line.has_layout(changed) or not learned.is_taught(line.layout.value)) {
    is_faithful(result.value, learned.for_layout(line.layout.value))
  }

  layout = line.layout.value
  if line.state is not :open(_) or (layout != changed and learned.is_taught(layout)) { return line }
  Frozen.of(Line { ..line.value, state: :open(outlook_of(learned, layout, line.original)) })
}

// This is `before`, with just the open lines of one layout kept as they were opened.
pub spec fn Sheet.follows_keeping(self, before: Sheet, layout: Layout) -> Bool {
  @lines.size == before.lines.size
    and @lessons == before.lessons
    and every at, line in before.lines {
      now = @lines[at]
      now.original == line.original
        and if line.state is :open(_) and line.layout.value == layout {
          now.state == :kept(line.original)
        } else {
          now == line
        }
    }
}

// Keeps every open line of this layout, and returns how many there were.
pub fn Sheet.keep_layout(edit self, layout: Layout) -> Int {
  claim @follows_keeping(old self, layout)

  var kept = 0
  for at in 0..@lines.size {
    if @lines[at].is_open() and @lines[at].has_layout(layout) {
      @lines[at] = Frozen.of(Line { ..@lines[at].value, state: :kept(@lines[at].original) })
      kept += 1
    }
  }

  kept
}
