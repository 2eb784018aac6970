// The lines being edited, and the rules that their examples teach.
import ./layouts { Layout, layout_of }
import ./lessons { Lesson }
import ./omissions
import ./pieces { Piece }
import ./rules { Rules, Verdict }
import ./search { Example }

// What the examples suggest for a line.
pub type Outlook =
  | predicted(Text)
  | partial(Text, List<Text>)  // A prediction, and the words to warn her that it leaves out.
  | unhandled
  | disputed

spec fn Outlook.verdict(self) -> Verdict {
  match self {
    :predicted(text) | :partial(text, _) => :agreed(text)
    :unhandled => :unhandled
    :disputed => :disputed
  }
}

pub type State =
  | open(Outlook?)  // Still unchanged. There's no outlook while no rule is offered.
  | example(Text)   // Typed or chosen by the user, for the rules to reproduce.
  | kept(Text)      // To be left like this, and not learned from.
  | accepted(Text)  // A prediction that the user accepted.

pub data Line { original: Text, layout: Frozen<Layout>, state: State }

// What a save would write for this line.
pub fn Line.text(self) -> Str {
  claim if @state is :open(_) { result == @original }

  match @state {
    :open(_) => @original
    :example(text) | :kept(text) | :accepted(text) => text
  }
}

pub fn Line.prediction(self) -> Str? {
  if @state is :open(some(:predicted(text) | :partial(text, _))) { text } else { none }
}

fn Line.example(self) -> Example? {
  if @state is :example(rewritten) { Example { original: @original, rewritten } } else { none }
}

pub fn Line.has_layout(self, layout: Layout) -> Bool { @layout.value == layout }

pub fn Line.is_predicted(self) -> Bool { @state is :open(some(:predicted(_))) }
pub fn Line.is_partial(self) -> Bool { @state is :open(some(:partial(_, _))) }
pub fn Line.is_disputed(self) -> Bool { @state is :open(some(:disputed)) }
pub fn Line.is_unhandled(self) -> Bool { @state is :open(some(:unhandled)) }
pub fn Line.is_example(self) -> Bool { @state is :example(_) }

// The lines are frozen so that the versions that are kept for undo can share them.
pub type Sheet { pub readonly lines: List<Frozen<Line>>, pub readonly lesson: Lesson }
  claim every line in @lines { line.layout.value == layout_of(line.original) }

  // What's offered is what today's examples teach, and no outlook is ever out of date.
  claim @lesson.examples == examples_in(@lines)
  claim every line in @lines {
    if line.state is :open(outlook) { outlook == outlook_of(@lesson, line.original) }
  }
  claim every line in @lines { is_faithful(line.value, @lesson.offered) }

// Every rule that's offered reproduces the line if it's an example, and bears out its outlook if
// it's open.
spec fn is_faithful(line: Line, offered: Rules?) -> Bool {
  all_rules = offered else return true
  every rule: [Piece] {
    if all_rules.has(rule) {
      match line.state {
        :example(typed) => rules.output(rule, line.original) is some(made) and made == typed.bytes
        :open(outlook) => outlook is some(given) and given.verdict().is_true_of(rule, line.original)
        :kept(_) | :accepted(_) => true
      }
    }
  }
}

// In any sheet, a prediction is marked ~ just if today's examples call for that.
pub proof fn marks_follow_the_rule(sheet: Sheet, at: Size) {
  require at < sheet.lines.size
  claim is_marked_by_the_rule(sheet.lines[at].value, examples_in(sheet.lines))
}

spec fn is_marked_by_the_rule(line: Line, examples: [Example]) -> Bool {
  match line.state {
    :open(some(:predicted(text))) => not omissions.is_partial(examples, line.original, text)
    :open(some(:partial(text, _))) => omissions.is_partial(examples, line.original, text)
    else => true
  }
}

fn outlook_of(lesson: Lesson, original: Str) -> Outlook? {
  match (try lesson.offered).verdict(original) {
    :agreed(text) => {
      words = lesson.usual.words_to_warn_of(original, text)
      if words.is_empty() { :predicted(text) } else { :partial(text, words) }
    }
    :unhandled => :unhandled
    :disputed => :disputed
  }
}

fn examples_in(lines: [Frozen<Line>]) -> List<Example> { lines.filter_map(line => line.example()) }

pub fn Sheet.new(originals: [Text]) -> Sheet {
  claim result.lines.size == originals.size
  claim every at, line in result.lines { line.original == originals[at] and line.state is :open(_) }

  Sheet {
    lines: originals.map(original => Frozen.of(Line {
      original,
      layout: Frozen.of(layout_of(original)),
      state: :open(none),
    })),
    lesson: Lesson([]),
  }
}

pub spec fn Sheet.originals(self) -> [Text] { @lines.map(line => line.original) }

pub fn Sheet.texts(self) -> List<Str> { @lines.map(line => line.text()) }

pub fn Sheet.example_count(self) -> Int { @lines.count(line => line.is_example()) }
pub fn Sheet.predicted_count(self) -> Int { @lines.count(line => line.is_predicted()) }
pub fn Sheet.partial_count(self) -> Int { @lines.count(line => line.is_partial()) }

// What the user can say about one line.
pub type Decision = teach(Text) | keep | reset

// This is the sheet that `before` becomes by a decision about one line.
pub spec fn Sheet.follows_decision(self, before: Sheet, at: Int, decision: Decision) -> Bool {
  @lines.size == before.lines.size and every other, line in before.lines {
    now = @lines[other]
    now.original == line.original
      and if other == at {
        match decision {
          :teach(typed) => now.state == :example(typed)
          :keep => now.state is :kept(text) and text == line.text()
          :reset => now.state is :open(_)
        }
      } else if line.state is :open(_) {
        now.state is :open(_)  // Learning a rule rewrites nothing.
      } else {
        now == line  // Nor does it forget an example.
      }
  }
}

pub fn Sheet.decide(edit self, at: Size, decision: Decision) {
  require at < @lines.size
  claim @follows_decision(old self, at, decision)

  before = @lines[at].value
  state: State = match decision {
    :teach(typed) => :example(typed)
    :keep => :kept(before.text())
    :reset => :open(outlook_of(@lesson, before.original))
  }

  changes_examples = before.is_example() or decision is :teach(_)
  @lines[at] = Frozen.of(Line { ..before, state })
  if changes_examples {
    @lesson = Lesson(examples_in(@lines))
    @lines = @lines.map(line => with_outlook(line, @lesson))
  }
}

fn with_outlook(line: Frozen<Line>, lesson: Lesson) -> Frozen<Line> {
  claim if not line.is_example() { is_faithful(result.value, lesson.offered) }

  if line.state is not :open(_) { return line }
  Frozen.of(Line { ..line.value, state: :open(outlook_of(lesson, line.original)) })
}

// This is `before`, with just the predictions in `from..to` accepted.
pub spec fn Sheet.follows_accepting(
  self,
  before: Sheet,
  from: Int,
  to: Int,
  includes_partial: Bool,
) -> Bool {
  @lines.size == before.lines.size and @lesson == before.lesson and every at, line in before.lines {
    now = @lines[at]
    now.original == line.original and match line.state {
      :open(some(:predicted(text))) if from <= at < to => now.state == :accepted(text)
      :open(some(:partial(text, _))) if from <= at < to and includes_partial =>
        now.state == :accepted(text)
      else => now == line
    }
  }
}

// Accepts the predictions for the lines in `from..to`.
pub fn Sheet.accept(edit self, from: Size, to: Size, includes_partial: Bool = false) {
  require from <= to <= @lines.size
  claim @follows_accepting(old self, from, to, includes_partial)

  for at in from..to {
    if @lines[at].is_partial() and not includes_partial { continue }
    if @lines[at].prediction() is some(text) {
      @lines[at] = Frozen.of(Line { ..@lines[at].value, state: :accepted(text) })
    }
  }
}
