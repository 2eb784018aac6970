// The lines being edited, and the rules that their examples teach.
part proofs/sheet

import ./layouts { Layout, layout_of }
import ./lessons { Lesson, Lessons }
import ./omissions
import ./pieces { Piece }
import ./rules { Verdict }
import ./search { Example }

// The two reasons to mark a prediction ~. It's called partial if it has either of them.
pub data Doubts {
  is_layout_new: Bool,     // The line's layout has no example.
  lost_words: List<Text>,  // It leaves these out, and they may be a remark.
}

// What the examples suggest for a line.
pub type Outlook =
  | predicted(Text)
  | partial(Text, Doubts)
  | unhandled
  | disputed
  | conflicting  // There's no rule for its layout's examples.
  | untaught     // Its layout has too few examples, and there's no rule for the file's.

spec fn Outlook.verdict(self) -> Verdict? {
  match self {
    :predicted(text) | :partial(text, _) => :agreed(text)
    :unhandled => :unhandled
    :disputed => :disputed
    :conflicting | :untaught => none
  }
}

pub type State =
  | open(Outlook?)  // Still unchanged. There's no outlook until the file has two examples.
  | example(Text)   // Typed or chosen by the user, for the rules to reproduce.
  | kept(Text)      // To be left like this, and not learned from.
  | accepted(Text)  // A prediction that the user accepted.

pub data Line { original: Text, layout: Frozen<Layout>, state: State }

// What a save would write for this line.
pub fn Line.text(self) -> Str {
  claim if @state is :open(_) { result == @original }

  match @state {
    :open(_) => @original
    :example(text) | :kept(text) | :accepted(text) => text
  }
}

pub fn Line.prediction(self) -> Str? {
  if @state is :open(some(:predicted(text) | :partial(text, _))) { text } else { none }
}

fn Line.example(self) -> Example? {
  if @state is :example(rewritten) { Example { original: @original, rewritten } } else { none }
}

pub fn Line.has_layout(self, layout: Layout) -> Bool { @layout.value == layout }

pub fn Line.is_open(self) -> Bool { @state is :open(_) }
pub fn Line.is_predicted(self) -> Bool { @state is :open(some(:predicted(_))) }
pub fn Line.is_partial(self) -> Bool { @state is :open(some(:partial(_, _))) }
pub fn Line.is_disputed(self) -> Bool { @state is :open(some(:disputed)) }
pub fn Line.is_unhandled(self) -> Bool { @state is :open(some(:unhandled | :conflicting)) }
pub fn Line.is_untaught(self) -> Bool { @state is :open(some(:untaught)) }
pub fn Line.is_example(self) -> Bool { @state is :example(_) }

// The lines are frozen so that the versions that are kept for undo can share them.
pub type Sheet { pub readonly lines: List<Frozen<Line>>, pub readonly lessons: Lessons }
  claim every line in @lines { line.layout.value == layout_of(line.original) }

  // What's offered is what today's examples teach, and no outlook is ever out of date.
  claim @lessons.of_file.examples == examples_in(@lines)
  claim every line in @lines {
    if line.state is :open(outlook) {
      outlook == outlook_of(@lessons, line.layout.value, line.original)
    }
  }

  // Open lines have marks just when the file has two examples.
  claim every line in @lines {
    if line.state is :open(outlook) { (outlook is none) == (@lessons.of_file.examples.size < 2) }
  }
  claim every line in @lines {
    is_faithful(line.value, @lessons.for_layout(line.layout.value))
  }

// Every rule that's offered reproduces the line if it's an example, and bears out its outlook if
// it's open.
spec fn is_faithful(line: Line, lesson: Lesson) -> Bool {
  all_rules = lesson.offered else return true
  every rule: [Piece] {
    if all_rules.has(rule) {
      match line.state {
        :example(typed) => rules.output(rule, line.original) is some(made) and made == typed.bytes
        :open(outlook) => outlook is some(given)
          and given.verdict() is some(verdict)
          and verdict.is_true_of(rule, line.original)
        :kept(_) | :accepted(_) => true
      }
    }
  }
}

// In any sheet, every rule that's offered for a line reproduces all of that line's examples.
pub proof fn rules_fit_the_lines_examples(sheet: Sheet, at: Size, rule: [Piece]) {
  require at < sheet.lines.size
  claim if sheet.lessons.for_layout(sheet.lines[at].layout.value).offered is some(all)
      and all.has(rule) {
    search.fits(
      rule,
      lessons.examples_for(examples_in(sheet.lines), layout_of(sheet.lines[at].original)),
    )
  }
}

// In any sheet, a prediction is marked ~ just if today's examples call for that. A line that has no
// rule is marked ! or + by how many examples its layout has.
pub proof fn marks_follow_the_rule(sheet: Sheet, at: Size) {
  require at < sheet.lines.size
  claim is_marked_by_the_rule(sheet.lines[at].value, examples_in(sheet.lines))
  claim if sheet.lines[at].state is :open(some(given)) {
    lesson = sheet.lessons.for_layout(sheet.lines[at].layout.value)
    (given is :conflicting | :untaught) == (lesson.offered is none)
  }

  line = sheet.lines[at].value
  layout = line.layout.value
  prove layout == layout_of(line.original)
  prove if line.state is :open(outlook) {
    outlook == outlook_of(sheet.lessons, layout, line.original)
  }
}

spec fn is_marked_by_the_rule(line: Line, of_file: [Example]) -> Bool {
  layout = layout_of(line.original)
  own = lessons.with_layout(of_file, layout)
  examples = lessons.examples_for(of_file, layout)
  match line.state {
    :open(some(:predicted(text))) =>
      own.size > 0 and not omissions.may_drop_remark(examples, line.original, text)
    :open(some(:partial(text, doubts))) => {
      may_drop_remark = omissions.may_drop_remark(examples, line.original, text)
      (own.size == 0 or may_drop_remark)
        and doubts.is_layout_new == (own.size == 0)
        and (doubts.lost_words.size > 0) == may_drop_remark
    }
    :open(some(:conflicting)) => own.size >= 2
    :open(some(:untaught)) => own.size < 2 <= of_file.size
    else => true
  }
}

fn outlook_of(learned: Lessons, layout: Layout, original: Str) -> Outlook? {
  lesson = learned.for_layout(layout)
  if lesson.examples.size < lessons.examples_needed { return none }
  offered = lesson.offered
    else return if learned.is_taught(layout) { :conflicting } else { :untaught }
  match offered.verdict(original) {
    :agreed(text) => {
      doubts = Doubts {
        is_layout_new: learned.example_count(layout) == 0,
        lost_words: lesson.usual.words_to_warn_of(original, text),
      }

      if doubts.is_layout_new or doubts.lost_words.size > 0 {
        :partial(text, doubts)
      } else {
        :predicted(text)
      }
    }
    :unhandled => :unhandled
    :disputed => :disputed
  }
}

fn examples_in(lines: [Frozen<Line>]) -> List<Example> { lines.filter_map(line => line.example()) }

pub fn Sheet.new(originals: [Text]) -> Sheet {
  claim result.lines.size == originals.size
  claim every at, line in result.lines { line.original == originals[at] and line.state is :open(_) }

  Sheet {
    lines: originals.map(original => Frozen.of(Line {
      original,
      layout: Frozen.of(layout_of(original)),
      state: :open(none),
    })),
    lessons: Lessons(),
  }
}

pub spec fn Sheet.originals(self) -> [Text] { @lines.map(line => line.original) }

pub fn Sheet.texts(self) -> List<Str> { @lines.map(line => line.text()) }

pub fn Sheet.line_count(self, layout: Layout) -> Int {
  @lines.count(line => line.has_layout(layout))
}

pub fn Sheet.example_count(self) -> Int { @lines.count(line => line.is_example()) }
pub fn Sheet.predicted_count(self) -> Int { @lines.count(line => line.is_predicted()) }
pub fn Sheet.partial_count(self) -> Int { @lines.count(line => line.is_partial()) }
pub fn Sheet.untaught_count(self) -> Int { @lines.count(line => line.is_untaught()) }

// What the user can say about one line.
pub type Decision = teach(Text) | keep | reset

// This is the sheet that `before` becomes by a decision about one line.
pub spec fn Sheet.follows_decision(self, before: Sheet, at: Int, decision: Decision) -> Bool {
  0 <= at < @lines.size and @lines.size == before.lines.size and every other, line in before.lines {
    now = @lines[other]
    now.original == line.original
      and if other == at {
        match decision {
          :teach(typed) => now.state == :example(typed)
          :keep => now.state is :kept(text) and text == line.text()
          :reset => now.state is :open(_)
        }
      } else if line.state is not :open(_) {
        now == line  // Learning a rule forgets no example.
      } else if is_independent(
        line.layout.value,
        before.lines[at].layout.value,
        examples_in(before.lines),
      ) {
        now == line  // Nor does it change another layout's own marks and predictions.
      } else {
        now.state is :open(_)  // Nor does it rewrite anything.
      }
  }
}

// The layout isn't the one that was decided about, and has two or more examples of its own.
spec fn is_independent(layout: Layout, decided: Layout, examples: [Example]) -> Bool {
  layout != decided and lessons.with_layout(examples, layout).size >= 2
}

pub fn Sheet.decide(edit self, at: Size, decision: Decision) {
  require at < @lines.size
  claim @follows_decision(old self, at, decision)

  before = copy @lines[at]
  state: State = match decision {
    :teach(typed) => :example(typed)
    :keep => :kept(before.text())
    :reset => :open(outlook_of(@lessons, before.layout.value, before.original))
  }

  changes_examples = before.is_example() or decision is :teach(_)
  @lines[at] = Frozen.of(Line { ..before.value, state })
  if changes_examples {
    prove every layout: Layout {
      if layout != before.layout.value {
        lessons.with_layout(examples_in(@lines), layout)
          == lessons.with_layout(examples_in(old @lines), layout)
      }
    } by {
      other_layouts_keep_their_examples(old @lines, @lines, at, layout)
    }

    @lessons.relearn(examples_in(@lines), before.layout.value)
    spec stale = @lines
    @lines = @lines.map(line => with_outlook(line, @lessons, before.layout.value))
    proof same_examples(stale, @lines)
  }
}

// Brings a line up to date, after a change to the examples of one layout.
fn with_outlook(line: Frozen<Line>, learned: Lessons, changed: Layout) -> Frozen<Line> {
  claim result.example() == line.example()
  claim if line.is_open()
      and (line.has_layout(changed) or not learned.is_taught(line.layout.value)) {
    is_faithful(result.value, learned.for_layout(line.layout.value))
  }

  layout = line.layout.value
  if line.state is not :open(_) or (layout != changed and learned.is_taught(layout)) { return line }
  Frozen.of(Line { ..line.value, state: :open(outlook_of(learned, layout, line.original)) })
}

// This is `before`, with just the predictions in `from..to` accepted.
pub spec fn Sheet.follows_accepting(
  self,
  before: Sheet,
  from: Int,
  to: Int,
  includes_partial: Bool,
) -> Bool {
  @lines.size == before.lines.size
    and @lessons == before.lessons
    and every at, line in before.lines {
      now = @lines[at]
      now.original == line.original and match line.state {
        :open(some(:predicted(text))) if from <= at < to => now.state == :accepted(text)
        :open(some(:partial(text, _))) if from <= at < to and includes_partial =>
          now.state == :accepted(text)
        else => now == line
      }
    }
}

// Each line that differs from `before` has the layout of some example.
pub spec fn Sheet.spares_new_layouts(self, before: Sheet) -> Bool {
  every at, line in before.lines {
    @lines.get(at) == line or any other in before.lines {
      other.state is :example(_) and layout_of(other.original) == layout_of(line.original)
    }
  }
}

// No line that differs from `before` has lost words that call for a ~.
pub spec fn Sheet.spares_remarks(self, before: Sheet) -> Bool {
  @lines.size == before.lines.size and every at, line in before.lines {
    examples = lessons.examples_for(examples_in(before.lines), layout_of(line.original))
    @lines[at] == line or not omissions.may_drop_remark(examples, line.original, @lines[at].text())
  }
}

// Accepts the predictions for the lines in `from..to`.
pub fn Sheet.accept(edit self, from: Size, to: Size, includes_partial: Bool = false) {
  require from <= to <= @lines.size
  claim @follows_accepting(old self, from, to, includes_partial)
  claim includes_partial or @spares_new_layouts(old self)

  for at in from..to {
    if @lines[at].is_partial() and not includes_partial { continue }
    if @lines[at].prediction() is some(text) {
      @lines[at] = Frozen.of(Line { ..@lines[at].value, state: :accepted(text) })
    }
  }
}

// The prediction that a line would have, were it open.
spec fn Sheet.prediction_if_open(self, line: Line) -> Text? {
  offered = try @lessons.for_layout(line.layout.value).offered
  if offered.verdict(line.original) is :agreed(text) { text } else { none }
}

// With this prediction, the line would be marked ~, were it open.
spec fn Sheet.would_be_partial(self, line: Line, prediction: Str) -> Bool {
  layout = line.layout.value
  @lessons.example_count(layout) == 0
    or omissions.may_drop_remark(@lessons.for_layout(layout).examples, line.original, prediction)
}

// In any sheet, those are just the prediction and the mark that a line has if it is open.
pub proof fn open_lines_have_that_prediction(sheet: Sheet, at: Size) {
  require at < sheet.lines.size
  claim if sheet.lines[at].is_open() {
    sheet.lines[at].prediction() == sheet.prediction_if_open(sheet.lines[at].value)
  }

  claim if sheet.lines[at].prediction() is some(text) {
    sheet.lines[at].is_partial() == sheet.would_be_partial(sheet.lines[at].value, text)
  }
}

// The line is accepted, but were it open, it would have another prediction or be marked ?, ! or +.
pub spec fn Sheet.is_to_check(self, line: Line) -> Bool {
  line.state is :accepted(text)
    and @lessons.of_file.examples.size >= 2
    and @prediction_if_open(line) != text
}

// For an accepted line that's to check, this returns the outlook that it would have if it were
// open.
pub fn Sheet.reason_to_check(self, line: Line) -> Outlook? {
  claim (result is not none) == @is_to_check(line)
  claim match result {
    some(:predicted(text)) =>
      @prediction_if_open(line) == text and not @would_be_partial(line, text)
    some(:partial(text, _)) => @prediction_if_open(line) == text and @would_be_partial(line, text)
    some(_) => @prediction_if_open(line) is none
    none => true
  }

  :accepted(text) = line.state else return none

  // Most lines are up to date, and this is quicker than `outlook_of`, which also looks at words.
  lesson = @lessons.for_layout(line.layout.value)
  if lesson.offered?.verdict(line.original) == :agreed(text) { return none }
  outlook_of(@lessons, line.layout.value, line.original)
}

// How many accepted lines were updated, and how many are still to check.
pub data Tally { updated: Int = 0, to_check: Int = 0 }

// Gives the lines that are out of date their new predictions.
fn Sheet.update_accepted(edit self, includes_partial: Bool) -> Tally {
  claim @lines.size == (old @lines).size and @lessons == old @lessons
  claim every at, line in old @lines {
    if line.state is :accepted(_)
        and (old self).prediction_if_open(line.value) is some(text)
        and (includes_partial or not (old self).would_be_partial(line.value, text)) {
      @lines[at].value == Line { ..line.value, state: :accepted(text) }
    } else {
      @lines[at] == line
    }
  }

  var tally = Tally {}
  for at in 0..@lines.size {
    outlook = @reason_to_check(@lines[at].value) else continue
    if outlook is :predicted(text) | :partial(text, _)
        and (includes_partial or outlook is :predicted(_)) {
      @lines[at] = Frozen.of(Line { ..@lines[at].value, state: :accepted(text) })
      tally.updated += 1
    } else {
      tally.to_check += 1
    }
  }

  tally
}

// This is `before`, with its predictions accepted and its accepted lines brought up to date.
pub spec fn Sheet.follows_accepting_all(self, before: Sheet, includes_partial: Bool) -> Bool {
  @lines.size == before.lines.size
    and @lessons == before.lessons
    and every at, line in before.lines {
      now = @lines[at]
      now.original == line.original and match line.state {
        :open(some(:predicted(text))) => now.state == :accepted(text)
        :open(some(:partial(text, _))) if includes_partial => now.state == :accepted(text)
        :accepted(_)
          if before.prediction_if_open(line.value) is some(text)
            and (includes_partial or not before.would_be_partial(line.value, text)) =>
              now.state == :accepted(text)
        else => now == line
      }
    }
}

// The line is out of date, and would be marked ~ if it were open.
spec fn Sheet.has_partial_update(self, line: Line) -> Bool {
  @is_to_check(line) and @prediction_if_open(line) is some(text) and @would_be_partial(line, text)
}

// Counts the lines that `accept_all` rewrites only if it includes the partial predictions.
pub fn Sheet.partial_rewrite_count(self) -> Int {
  claim (result > 0) == any line in @lines { line.is_partial() or @has_partial_update(line.value) }

  @lines.count(line => line.is_partial() or @reason_to_check(line.value) is some(:partial(_, _)))
}

// Each line that she had typed, chosen or kept in `before` is the same.
pub spec fn Sheet.spares_her_lines(self, before: Sheet) -> Bool {
  every at, line in before.lines {
    if line.state is :example(_) | :kept(_) { @lines.get(at) == line }
  }
}

// Updates the accepted lines and accepts the predictions.
pub fn Sheet.accept_all(edit self, includes_partial: Bool) -> Tally {
  claim @follows_accepting_all(old self, includes_partial)
  claim includes_partial or @spares_new_layouts(old self)
  claim includes_partial or @spares_remarks(old self)

  // Updating comes first, so that it doesn't predict again the lines that were just accepted.
  tally = @update_accepted(includes_partial)
  @accept(0, @lines.size, includes_partial)
  proof if not includes_partial { accepting_spares_remarks(old self, self) }
  tally
}

// This is `before`, with just the open lines of one layout kept as they were opened.
pub spec fn Sheet.follows_keeping(self, before: Sheet, layout: Layout) -> Bool {
  @lines.size == before.lines.size
    and @lessons == before.lessons
    and every at, line in before.lines {
      now = @lines[at]
      now.original == line.original
        and if line.state is :open(_) and line.layout.value == layout {
          now.state == :kept(line.original)
        } else {
          now == line
        }
    }
}

// Keeps every open line of this layout, and returns how many there were.
pub fn Sheet.keep_layout(edit self, layout: Layout) -> Int {
  claim @follows_keeping(old self, layout)

  var kept = 0
  for at in 0..@lines.size {
    if @lines[at].is_open() and @lines[at].has_layout(layout) {
      @lines[at] = Frozen.of(Line { ..@lines[at].value, state: :kept(@lines[at].original) })
      kept += 1
    }
  }

  kept
}
