// Accepting predictions, and updating the lines that were accepted. The code comes first, then the
// owner's rules about it, and then the steps and terms that those are proved by.
part of sheet

// Accepts the predictions for the lines in `from..to`.
pub fn Sheet.accept(edit self, from: Size, to: Size, includes_partial: Bool = false) {
  require from <= to <= @lines.size
  claim @follows_accepting(old self, from, to, includes_partial)

  for at in from..to {
    if @lines[at].is_partial() and not includes_partial { continue }
    if @lines[at].prediction() is some(text) {
      @lines[at] = Frozen.of(Line { ..@lines[at].value, state: :accepted(text) })
    }
  }
}

// How many accepted lines were updated, and how many are still to check.
pub data Tally { updated: Int = 0, to_check: Int = 0 }

// Updates the accepted lines and accepts the predictions.
pub fn Sheet.accept_all(edit self, includes_partial: Bool) -> Tally {
  claim @follows_accepting_all(old self, includes_partial)

  // Updating comes first, so that it doesn't predict again the lines that were just accepted.
  tally = @update_accepted(includes_partial)
  @accept(0, @lines.size, includes_partial)
  tally
}

// Gives the lines that are out of date their new predictions.
fn Sheet.update_accepted(edit self, includes_partial: Bool) -> Tally {
  claim @lines.size == (old @lines).size and @lessons == old @lessons
  claim every at, line in old @lines {
    if line.state is :accepted(_)
        and (old self).prediction_if_open(line.value) is some(text)
        and (includes_partial or not (old self).would_be_partial(line.value, text)) {
      @lines[at].value == Line { ..line.value, state: :accepted(text) }
    } else {
      @lines[at] == line
    }
  }

  var tally = Tally {}
  for at in 0..@lines.size {
    outlook = @reason_to_check(@lines[at].value) else continue
    if outlook is :predicted(text) | :partial(text, _)
        and (includes_partial or outlook is :predicted(_)) {
      @lines[at] = Frozen.of(Line { ..@lines[at].value, state: :accepted(text) })
      tally.updated += 1
    } else {
      tally.to_check += 1
    }
  }

  tally
}

// For an accepted line that's to check, this returns the outlook that it would have if it were
// open.
pub fn Sheet.reason_to_check(self, line: Line) -> Outlook? {
  claim (result is not none) == @is_to_check(line)
  claim match result {
    some(:predicted(text)) =>
      @prediction_if_open(line) == text and not @would_be_partial(line, text)
    some(:partial(text, _)) => @prediction_if_open(line) == text and @would_be_partial(line, text)
    some(_) => @prediction_if_open(line) is none
    none => true
  }

  :accepted(text) = line.state else return none

  // Most lines are up to date, and this is quicker than `outlook_of`, which also looks at words.
  lesson = @lessons.for_layout(line.layout.value)
  if lesson.offered?.verdict(line.original) == :agreed(text) { return none }
  outlook_of(@lessons, line.layout.value, line.original)
}

// Counts the lines that `accept_all` rewrites only if it includes the partial predictions.
pub fn Sheet.partial_rewrite_count(self) -> Int {
  claim (result > 0) == any line in @lines { line.is_partial() or @has_partial_update(line.value) }

  @lines.count(line => line.is_partial() or @reason_to_check(line.value) is some(:partial(_, _)))
}

// The owner's rules, from NOTES.md. `App.accept_all` claims the first of both `a` and `A`. The
// other two, one for each reason for a ~, hold unless she has said yes to `A`.

// Each line that she had typed, chosen or kept in `before` is the same.
pub spec fn Sheet.spares_her_lines(self, before: Sheet) -> Bool {
  every at, line in before.lines {
    if line.state is :example(_) | :kept(_) { @lines.get(at) == line }
  }
}

// Each line that differs from `before` has the layout of some example.
pub spec fn Sheet.spares_new_layouts(self, before: Sheet) -> Bool {
  every at, line in before.lines {
    @lines.get(at) == line or any other in before.lines {
      other.state is :example(_) and layout_of(other.original) == layout_of(line.original)
    }
  }
}

// No line that differs from `before` has lost words that call for a ~.
pub spec fn Sheet.spares_remarks(self, before: Sheet) -> Bool {
  @lines.size == before.lines.size and every at, line in before.lines {
    examples = lessons.examples_for(examples_in(before.lines), layout_of(line.original))
    @lines[at] == line or not omissions.may_drop_remark(examples, line.original, @lines[at].text())
  }
}

// The steps to those rules, which say exactly what Space, and what `a` or `A`, does to each line.

// This is `before`, with just the predictions in `from..to` accepted.
pub spec fn Sheet.follows_accepting(
  self,
  before: Sheet,
  from: Int,
  to: Int,
  includes_partial: Bool,
) -> Bool {
  @lines.size == before.lines.size
    and @lessons == before.lessons
    and every at, line in before.lines {
      now = @lines[at]
      now.original == line.original and match line.state {
        :open(some(:predicted(text))) if from <= at < to => now.state == :accepted(text)
        :open(some(:partial(text, _))) if from <= at < to and includes_partial =>
          now.state == :accepted(text)
        else => now == line
      }
    }
}

// This is `before`, with its predictions accepted and its accepted lines brought up to date.
pub spec fn Sheet.follows_accepting_all(self, before: Sheet, includes_partial: Bool) -> Bool {
  @lines.size == before.lines.size
    and @lessons == before.lessons
    and every at, line in before.lines {
      now = @lines[at]
      now.original == line.original and match line.state {
        :open(some(:predicted(text))) => now.state == :accepted(text)
        :open(some(:partial(text, _))) if includes_partial => now.state == :accepted(text)
        :accepted(_)
          if before.prediction_if_open(line.value) is some(text)
            and (includes_partial or not before.would_be_partial(line.value, text)) =>
              now.state == :accepted(text)
        else => now == line
      }
    }
}

// Terms for the claims above. They judge an accepted line as if it were open.

// The prediction that a line would have, were it open.
spec fn Sheet.prediction_if_open(self, line: Line) -> Text? {
  offered = try @lessons.for_layout(line.layout.value).offered
  if offered.verdict(line.original) is :agreed(text) { text } else { none }
}

// With this prediction, the line would be marked ~, were it open.
spec fn Sheet.would_be_partial(self, line: Line, prediction: Str) -> Bool {
  layout = line.layout.value
  @lessons.example_count(layout) == 0
    or omissions.may_drop_remark(@lessons.for_layout(layout).examples, line.original, prediction)
}

// In any sheet, those are just the prediction and the mark that a line has if it is open.
pub proof fn open_lines_have_that_prediction(sheet: Sheet, at: Size) {
  require at < sheet.lines.size
  claim if sheet.lines[at].is_open() {
    sheet.lines[at].prediction() == sheet.prediction_if_open(sheet.lines[at].value)
  }

  claim if sheet.lines[at].prediction() is some(text) {
    sheet.lines[at].is_partial() == sheet.would_be_partial(sheet.lines[at].value, text)
  }
}

// The line is accepted, but were it open, it would have another prediction or be marked ?, ! or +.
pub spec fn Sheet.is_to_check(self, line: Line) -> Bool {
  line.state is :accepted(text)
    and @lessons.of_file.examples.size >= 2
    and @prediction_if_open(line) != text
}

// The line is out of date, and would be marked ~ if it were open.
spec fn Sheet.has_partial_update(self, line: Line) -> Bool {
  @is_to_check(line) and @prediction_if_open(line) is some(text) and @would_be_partial(line, text)
}
