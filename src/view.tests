// A Session runs the view with no terminal.
import extra/tui { Frame }
import ./samples { elm, notes, oak }

const up = "\x1b[A"
const down = "\x1b[B"
const escape = "\x1b"
const clear = "\x15"

type Editor { app: App, session: ui.Session }

fn Editor.new(size: (Int, Int) = (80, 24)) -> Editor {
  app = App.open(notes.join("\n")) else panic("there are lines")
  Editor { app, session: ui.Session.new(size) }
}

fn Editor.frame(edit self) -> Frame {
  @session.render((edit provider) => with ui.View = edit provider { show(edit @app) })
}

fn Editor.press(edit self, keys: Str) {
  @session.send_keys(keys)
  _ = @frame()
}

// Runs of spaces on the screen count as one.
fn Editor.shows(edit self, text: Str) -> Bool {
  @frame().text().lines().any(line => line.words().list().join(" ").contains(text))
}

fn retyped(text: Str) -> Text { "\r{clear}{text}\r" }

// The first two lines have been retyped, and the third is selected.
fn taught() -> Editor {
  var editor = Editor()
  editor.press(retyped(oak) + retyped(elm))
  editor
}

test "it asks for one line, and then for a second" {
  var editor = Editor()
  expect editor.shows("retype a line")
  editor.press(retyped(oak))
  expect editor.shows("1 12 oak street 4531 * {oak}") and editor.shows("retype a second line")
}

test "predictions are faint, beside their lines, and the other lines are marked" {
  var editor = taught()
  expect editor.shows("7 3 park avenue 12 → Park Avenue 3: 000012")
  expect editor.frame()
    .runs()
    .any(row => row.any(run => run.text.contains("Park") and run.style.dim))
  expect editor.shows("4 no access ! the rule can't handle this")
  expect editor.shows("5 12a oak street 45 ? the rules disagree")
}

test "a correction starts from the prediction, and Esc drops it" {
  var editor = taught()
  editor.press("\r!")
  expect editor.shows("> Mill Lane 140: 000007!")
  editor.press(escape)
  expect editor.app.mode is :browsing and editor.app.sheet == taught().app.sheet
}

test "correcting a prediction refines the rule" {
  var editor = Editor()
  editor.press(retyped("oak street 4531") + retyped("elm road 88"))
  expect editor.shows("→ mill lane 7")
  editor.press("\r\x7f07\r")
  expect editor.shows("* mill lane 07") and editor.shows("→ park avenue 12")
}

test "what's typed stays with its line, and isn't taken for commands" {
  var editor = Editor()
  editor.press("\r{clear}q{down}\ta\r")
  expect editor.shows("1 12 oak street 4531 * qa") and not editor.session.has_quit()
}

test "it says so when no rule fits, and an example can be mended" {
  var editor = taught()
  editor.press("\r!\r")
  expect editor.shows("No rule fits all 3 examples") and not editor.shows("→")
  editor.press("{up}\r\x7f\r")
  expect editor.shows("→ Park Avenue 3: 000012")
}
