// The editor's state, and what each command does to it. This module draws nothing.
import ./sheet { Decision, Line, Sheet }
import ./text_file { TextFile }

pub type Mode =
  | browsing
  | retyping(Text)  // the selected line
  | confirming_overwrite
  | confirming_quit

// The view copies this for each key, so what's large is frozen.
pub type App {
  file: Frozen<TextFile>,
  pub readonly sheet: Frozen<Sheet>,
  pub readonly selected: Size = 0,
  pub mode: Mode = :browsing,
  pub notice: Text = "",  // what the last command has to report
}
  claim @selected < @sheet.lines.size

// Returns none if the file has no lines.
pub fn App.open(contents: Str) -> App? {
  (file, lines) = text_file.parse(contents)
  if lines.is_empty() { return none }
  App { file: Frozen.of(file), sheet: Frozen.of(Sheet(lines)) }
}

pub fn App.line(self) -> read Line { @sheet.lines[@selected].value }

pub fn App.select(edit self, at: Size) {
  require at < @sheet.lines.size

  @selected = at
}

fn App.select_next(edit self) {
  if @selected + 1 < @sheet.lines.size { @selected += 1 }
}

pub fn App.start_retyping(edit self) { @mode = :retyping(@line().prediction() else @line().text()) }

// Makes the selected line an example, and moves on to the next.
pub fn App.finish_retyping(edit self, typed: Str) {
  @decide(:teach(typed))
  @select_next()
}

fn App.decide(edit self, decision: Decision) {
  var next = copy @sheet.value
  next.decide(@selected, decision)
  @sheet = Frozen.of(next)
  @mode = :browsing
}

pub fn App.accept_selected(edit self) {
  if @line().prediction() is none { return }
  @accept(@selected, @selected + 1)
  @select_next()
}

pub fn App.accept_all(edit self) {
  predicted = @sheet.lines.count(line => line.prediction() is not none)
  if predicted > 0 { @accept(0, @sheet.lines.size) }
  @notice = "Accepted {predicted.with_noun("prediction", "predictions")}."
}

fn App.accept(edit self, from: Size, to: Size) {
  var next = copy @sheet.value
  next.accept(from, to)
  @sheet = Frozen.of(next)
}

pub fn App.has_unsaved_changes(self) -> Bool { not @file.holds(@sheet.texts()) }

pub fn App.save(edit self, path: Path, overwrites: Bool = false) {
  @mode = :browsing
  var saved = copy @file.value
  saved.save(path, @sheet.texts(), overwrites) catch e {
    if e.reason is :changed { @mode = :confirming_overwrite } else { @notice = "Not saved: {e}" }
    return
  }

  @file = Frozen.of(saved)
  open = @sheet.lines.count(line => line.state is :open(_))
  @notice = if open == 0 {
    "Saved."
  } else {
    "Saved, with {open.with_noun("line", "lines")} not rewritten."
  }
}
