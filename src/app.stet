// The editor's state, and what each command does to it. This module draws nothing.
import io
import extra/tui
import ./layouts { layout_of }
import ./lessons { Lesson }
import ./rules { Rewrites }
import ./sheet { Decision, Line, Sheet }
import ./text_file { CopyNames, NotCopied, TextFile }

// Each has a digit key.
const max_choices = 9

pub data Question { choices: Rewrites, all_rules_handle: Bool }

pub type Mode =
  | browsing
  | retyping(tui.Editor)     // the selected line
  | asking(Question)         // what the selected line should become
  | confirming_partial(Int)  // whether A should rewrite this many lines that a wouldn't
  | confirming_overwrite

type Version { sheet: Frozen<Sheet>, selected: Size } where selected < sheet.lines.size

// The view copies this for each key, so what's large is frozen.
pub type App {
  file: Frozen<TextFile>,
  opened: ProofOnly<List<u8>>,  // what the file held at first
  pub readonly sheet: Frozen<Sheet>,
  pub readonly selected: Size = 0,
  past: List<Version> = [],
  pub mode: Mode = :browsing,
  pub is_confirming_quit: Bool = false,  // The mode waits behind this question.
  pub notice: Text = "",                 // what the last command has to report
}
  claim @selected < @sheet.lines.size

  // With every line as it was at first, a save would write the very bytes that were opened.
  claim @file.endings.size == @sheet.lines.size and @file.with_lines(@sheet.originals()) == @opened
  claim @file.original.contents == @opened
  claim every version in @past { version.sheet.originals() == @sheet.originals() }
  claim every method {
    @opened == old @opened and @sheet.originals() == (old @sheet).originals()
  }

  // Only these commands and their helper change a line. Each command's claim says how.
  claim every method except [
    decide,
    finish_retyping,
    answer,
    keep_layout,
    accept_selected,
    accept_all,
    accept_all_or_confirm,
    change_to,
    undo,
  ] { @sheet == old @sheet }
  claim every method except [save] { @file == old @file }

  // Each command that changes a line adds one version for undo: the one from just before it. The
  // size comes first, to show the prover that the lists aren't too long to compare.
  claim every method except [undo] {
    if @sheet.lines == (old @sheet).lines {
      @past == old @past
    } else {
      @past.size == (old @past).size + 1
        and @past == old @past + [Version { sheet: old @sheet, selected: old @selected }]
    }
  }

// Returns none if the file has no lines.
pub fn App.open(contents: Str) -> App? {
  claim if result is some(app) {
    app.opened == contents.bytes
      and app.past.is_empty()
      and not app.file.has_been_saved
      and not app.has_unsaved_changes()
      and every line in app.sheet.lines { line.state is :open(_) }
  }

  (file, lines) = text_file.parse(contents)
  if lines.is_empty() { return none }
  App { file: Frozen.of(file), opened: proof_only(contents.bytes), sheet: Frozen.of(Sheet(lines)) }
}

pub fn App.line(self) -> read Line { @sheet.lines[@selected].value }

// What the selected line's examples teach.
pub fn App.lesson(self) -> read Lesson { @sheet.lessons.for_layout(@line().layout.value) }

pub fn App.is_layout_new(self) -> Bool { @sheet.lessons.example_count(@line().layout.value) == 0 }

fn App.has_conflict(self) -> Bool { @sheet.lessons.has_conflict(@line().layout.value) }

pub fn App.select(edit self, at: Size) {
  require at < @sheet.lines.size

  @selected = at
}

fn App.select_next(edit self) {
  if @selected + 1 < @sheet.lines.size { @selected += 1 }
}

spec fn needs_attention(current: Sheet, line: Line) -> Bool {
  (line.state is :open(some(outlook)) and outlook is not :predicted(_)) or current.is_to_check(line)
}

// Goes to the next line that's marked ?, !, ~ or +, or that's accepted and to check.
pub fn App.select_next_marked(edit self) {
  claim if any line in @sheet.lines { needs_attention(@sheet.value, line.value) } {
    needs_attention(@sheet.value, @line())
  }

  marked = @find_from(
    @selected + 1,
    line => line.is_disputed()
      or line.is_unhandled()
      or line.is_partial()
      or line.is_untaught()
      or @sheet.reason_to_check(line) is not none,
  )
  if marked is some(at) { @selected = at } else { @notice = "No line is marked ?, !, ~ or +." }
}

pub fn App.edit_selected(edit self) {
  if @line().is_disputed() { @ask() } else { @start_retyping() }
}

pub fn App.start_retyping(edit self) {
  @mode = :retyping(tui.Editor.with_text(@line().prediction() else @line().text(), []))
}

// Makes the selected line an example. It moves on to the next question if this was an answer, and
// otherwise to the next line, unless this one's layout is left with no rule.
pub fn App.finish_retyping(edit self, typed: Str) {
  claim @sheet.follows_decision((old @sheet).value, old @selected, :teach(typed))
  claim if @sheet.lessons.has_conflict((old self).line().layout.value) {
    @mode is :browsing and @selected == old @selected
  } else if (old self).line().is_disputed() {
    @asks_if_in_doubt()
  } else {
    @mode is :browsing and @selected == min(old @selected + 1, @sheet.lines.size - 1)
  }

  if @line().is_disputed() {
    @answer(:teach(typed))
  } else {
    @decide(:teach(typed))
    if not @has_conflict() { @select_next() }
  }
}

pub fn App.decide(edit self, decision: Decision) {
  claim @sheet.follows_decision((old @sheet).value, old @selected, decision)
  claim @mode is :browsing and @selected == old @selected

  var next = copy @sheet.value
  next.decide(@selected, decision)
  @change_to(next)
  @mode = :browsing
}

fn App.change_to(edit self, take next: Sheet) {
  require next.lines.size == @sheet.lines.size
  proved require next.originals() == @sheet.originals()

  if next.lines == @sheet.lines { return }
  @past.push(Version { sheet: @sheet, selected: @selected })
  @sheet = Frozen.of(next)
}

pub fn App.undo(edit self) {
  claim if (old @past).last() is some(version) {
    @sheet == version.sheet and @selected == version.selected and @past + [version] == old @past
  } else {
    @sheet == old @sheet and @past.is_empty()
  }

  version = @past.pop() else {
    @notice = "There's nothing to undo."
    return
  }

  (@sheet, @selected) = (version.sheet, version.selected)
}

pub fn App.accept_selected(edit self) {
  claim @sheet.follows_accepting((old @sheet).value, old @selected, old @selected + 1, true)
  claim if (old self).line().is_disputed() { @mode is :asking(_) and @selected == old @selected }

  if @line().is_disputed() {
    @ask()
  } else if @line().prediction() is not none {
    var next = copy @sheet.value
    next.accept(@selected, @selected + 1, includes_partial: true)
    @change_to(next)
    @select_next()
  }
}

// If any line is marked ?, she's being asked about one that is.
spec fn App.asks_if_in_doubt(self) -> Bool {
  if @sheet.lines.all(line => line.state is not :open(some(:disputed))) { return true }
  @mode is :asking(_) and @sheet.lines[@selected].state is :open(some(:disputed))
}

// Updates the accepted lines, accepts the predictions, and then asks about the disputed lines.
pub fn App.accept_all(edit self, includes_partial: Bool = false) {
  claim @sheet.follows_accepting_all((old @sheet).value, includes_partial)
  claim @asks_if_in_doubt()

  // These are the owner's rules. They follow from the first claim, and must outlast changes to it.
  claim @sheet.spares_her_lines((old @sheet).value)
  claim includes_partial or @sheet.spares_new_layouts((old @sheet).value)
  claim includes_partial or @sheet.spares_remarks((old @sheet).value)

  before = @sheet.counts()
  accepted = before.predicted + if includes_partial { before.partial } else { 0 }
  var next = copy @sheet.value
  tally = next.accept_all(includes_partial)
  proof if not includes_partial { sheet.accepting_spares_partial_lines(@sheet.value, next) }
  @change_to(next)

  left = @sheet.counts()
  @notice = "Accepted {accepted.with_noun("prediction", "predictions")}."
  if tally.updated > 0 { @report("Updated {as_lines(tally.updated)}.") }
  if left.partial > 0 { @report("Left {as_lines(left.partial)} marked ~.") }
  if left.untaught > 0 { @report("Left {as_lines(left.untaught)} marked +.") }
  if tally.to_check > 0 {
    @report("Left {tally.to_check.with_noun("accepted line", "accepted lines")} to check.")
  }

  @ask_next()
}

// This is `A`. It asks first if it would rewrite any line that `a` wouldn't.
pub fn App.accept_all_or_confirm(edit self) {
  claim if (old @sheet).partial_rewrite_count() > 0 {
    @sheet == old @sheet and @mode is :confirming_partial(_)
  } else {
    @sheet.follows_accepting_all((old @sheet).value, false) and @asks_if_in_doubt()
  }

  count = @sheet.partial_rewrite_count()
  if count > 0 { @mode = :confirming_partial(count) } else { @accept_all() }
}

fn App.ask(edit self) {
  offered = @lesson().offered else panic("only rules that are offered can dispute a line")
  line = @line().original
  @mode = :asking(Question {
    choices: offered.rewrites(line, max_choices),
    all_rules_handle: offered.all_handle(line),
  })
}

fn App.ask_next(edit self) {
  claim @asks_if_in_doubt()

  @selected = @find_from(@selected, line => line.is_disputed()) else return
  @ask()
}

// Looks from `start` to the last line, and then from the first.
fn App.find_from(self, start: Size, is_wanted: fn(Line) -> Bool) -> Size? {
  require start <= @sheet.lines.size

  later = @sheet.lines[start..].find_where(line => is_wanted(line.value))
  if later is some(offset) { return start + offset }
  @sheet.lines[..start].find_where(line => is_wanted(line.value))
}

// An answer often settles other disputed lines too, which then have predictions to be accepted.
pub fn App.answer(edit self, decision: Decision) {
  claim @sheet.follows_decision((old @sheet).value, old @selected, decision)
  claim if decision is :teach(_) and @sheet.lessons.has_conflict((old self).line().layout.value) {
    @mode is :browsing and @selected == old @selected
  } else {
    @asks_if_in_doubt()
  }

  @decide(decision)
  if decision is :teach(_) and @has_conflict() { return }
  @leave_question()
}

fn App.leave_question(edit self) {
  claim @asks_if_in_doubt()

  @mode = :browsing
  @ask_next()
  if @mode is :browsing and @sheet.counts().predicted > 0 {
    @report("Check the new predictions, and press a to accept them.")
  }
}

// Keeps every open line of the selected line's layout. In a question, it goes on to the next one.
pub fn App.keep_layout(edit self) {
  claim @sheet.follows_keeping((old @sheet).value, layout_of((old self).line().original))
  claim if old @mode is :asking(_) { @asks_if_in_doubt() }

  var next = copy @sheet.value
  kept = next.keep_layout(@line().layout.value)
  @change_to(next)
  @notice = "Kept {as_lines(kept)}."
  if @mode is :asking(_) { @leave_question() }
}

// What may be saved for a line. A prediction never may, and nothing may replace what she typed.
spec fn is_settled_as(line: Line, text: Str) -> Bool {
  match line.state {
    :open(_) => text == line.original
    :example(settled) | :kept(settled) | :accepted(settled) => text == settled
  }
}

pub fn App.has_unsaved_changes(self) -> Bool {
  claim result == (@file.is_in_doubt or @file.with_lines(@sheet.texts()) != @file.contents.bytes)

  not @file.holds(@sheet.texts())
}

pub fn App.has_work_to_lose(self) -> Bool { @has_unsaved_changes() or @mode is :retyping(_) }

pub fn App.save(edit self, path: Path, overwrites: Bool = false) {
  claim before TextFile.save(file, to, texts, is_forced, _) {
    file == (old @file).value
      and to == path
      and is_forced == overwrites
      and texts.size == (old @sheet).lines.size
      and every at, line in (old @sheet).lines { is_settled_as(line.value, texts[at]) }
  }

  claim TextFile.save.calls.size == 1
  claim @file.opening == (old @file).opening and @file.endings == (old @file).endings
  claim @file.has_been_saved == ((old @file).has_been_saved or TextFile.save returned _)

  // Her work counts as saved only if it was.
  claim if TextFile.save returned _ {
    not @has_unsaved_changes()
  } else {
    @file.is_in_doubt or (@file.contents == (old @file).contents and not (old @file).is_in_doubt)
  }

  @mode = :browsing
  var next = copy @file.value, copies = CopyNames {}
  {
    next.save(path, @sheet.texts(), overwrites, edit copies)
    @notice = saved_message(@sheet.value)
  } catch e {
    match e {
      NotCopied(failure) => @notice = "Not saved: couldn't make a copy first: {failure.cause}."
      io.Error { reason: :changed, .. } => @mode = :confirming_overwrite
      io.Error(cause) => @notice = "Not saved: {cause}."
    }
  }

  // Even a save that failed may have made its copies, or left the file in doubt.
  @file = Frozen.of(next)
  if copies.original is some(name) { @report("The original is in {name}.") }
  if copies.change is some(name) { @report("The other changes are in {name}.") }
}

fn saved_message(saved: Sheet) -> Text {
  open = saved.lines.count(line => line.is_open())
  if open == 0 { "Saved." } else { "Saved, with {as_lines(open)} not rewritten." }
}

// Adds a sentence to the notice.
fn App.report(edit self, sentence: Str) {
  if not @notice.is_empty() { @notice.push(' ') }
  @notice.add(sentence)
}

fn as_lines(count: Int) -> Text { count.with_noun("line", "lines") }
