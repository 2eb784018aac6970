// The editor's state, and what each command does to it. This module draws nothing.
import ./sheet { Decision, Line, Sheet }
import ./text_file

pub type Mode =
  | browsing
  | retyping(Text)  // the selected line

// The view copies this for each key, so what's large is frozen.
pub type App {
  pub readonly sheet: Frozen<Sheet>,
  pub readonly selected: Size = 0,
  pub mode: Mode = :browsing,
}
  claim @selected < @sheet.lines.size

// Returns none if the file has no lines.
pub fn App.open(contents: Str) -> App? {
  (_, lines) = text_file.parse(contents)
  if lines.is_empty() { return none }
  App { sheet: Frozen.of(Sheet(lines)) }
}

pub fn App.line(self) -> read Line { @sheet.lines[@selected].value }

pub fn App.select(edit self, at: Size) {
  require at < @sheet.lines.size

  @selected = at
}

pub fn App.start_retyping(edit self) { @mode = :retyping(@line().prediction() else @line().text()) }

// Makes the selected line an example, and moves on to the next.
pub fn App.finish_retyping(edit self, typed: Str) {
  @decide(:teach(typed))
  if @selected + 1 < @sheet.lines.size { @selected += 1 }
}

fn App.decide(edit self, decision: Decision) {
  var next = copy @sheet.value
  next.decide(@selected, decision)
  @sheet = Frozen.of(next)
  @mode = :browsing
}
