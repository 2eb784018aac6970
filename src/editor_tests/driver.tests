// Runs the whole editor with no terminal, for the tests beside this file. They press its keys, and
// read its screen and its files.
import io
import extra/term_ui as ui
import extra/tui { Frame }
import ../app { App }
import ../samples { elm, mixed, notes, oak }
import ../view

pub const up = "\x1b[A"
pub const down = "\x1b[B"
pub const left = "\x1b[D"
pub const escape = "\x1b"
pub const clear = "\x15"

pub data Editor { app: App, path: Path, session: ui.Session }

pub fn Editor.new(lines: [Text] = notes) -> Editor {
  io.save("notes.txt", lines.join("\n"))
  Editor.open()
}

pub fn Editor.open(path: Path = "notes.txt") -> Editor {
  app = App.open(io.read_text(path)) else panic("there are lines")
  Editor { app, path, session: ui.Session.new((80, 24)) }
}

pub fn Editor.frame(edit self) -> Frame {
  @session.render((edit provider) => with ui.View = edit provider { view.show(edit @app, @path) })
}

pub fn Editor.press(edit self, keys: Str) {
  @session.send_keys(keys)
  _ = @frame()
}

// Runs of spaces on the screen count as one.
pub fn squeezed(text: Str) -> Text { text.words().list().join(" ") }

pub fn Editor.rows(edit self) -> List<Text> { @frame().text().lines().map(row => squeezed(row)) }

// The text is within one row.
pub fn Editor.shows(edit self, text: Str) -> Bool { @rows().any(row => row.contains(text)) }

// The text is all that's on some row.
pub fn Editor.has_row(edit self, text: Str) -> Bool { @rows().has(text) }

// The text may wrap from one row to the next.
pub fn Editor.says(edit self, text: Str) -> Bool { squeezed(@frame().text()).contains(text) }

// The words that come into view as she holds Down.
pub fn Editor.words_by_scrolling(edit self) -> Set<Text> {
  var seen = Set<Text>(), screen = ""
  while @frame().text() != screen {
    screen = @frame().text()
    for word in screen.replace("┃", " ").words() { seen.add(word) }  // That's the scroll bar.
    @press(down)
  }

  seen
}

// The mark beside each line on the screen.
pub fn Editor.marks(edit self) -> Text {
  var marks = ""
  for at, line in copy @app.sheet.lines {
    for mark in "*✓=→~?!+".chars {
      if @shows("{at + 1} {line.original} {mark}") { marks.push_char(mark) }
    }
  }

  marks
}

pub fn Editor.go_to(edit self, line_number: Int) { @press("\x1b[H" + down.repeat(line_number - 1)) }

// If the line is marked ?, this is her answer to its question.
pub fn Editor.retype(edit self, line_number: Int, text: Str) {
  @go_to(line_number)
  if @app.line().is_disputed() { @press("\r") }
  @press(retyped(text))
}

pub fn Editor.choices(self) -> List<Text> {
  :asking(question) = @app.mode else panic("it's asking")
  question.choices.texts
}

pub fn saved_lines() -> List<Text> { io.read_text("notes.txt").lines().map(line => Text(line)) }

// What each copy of the notes holds.
pub fn copies() -> List<Text> {
  names = io.list_names(".").filter(name => name.starts_with("notes.txt.orig"))
  names.map(name => io.read_text("./{name}"))
}

pub fn retyped(text: Str) -> Text { "\r{clear}{text}\r" }

pub fn pasted(text: Str) -> Text { "\x1b[200~{text}\x1b[201~" }

// The first two lines have been retyped, and the third is selected.
pub fn taught(lines: [Text] = notes) -> Editor {
  var editor = Editor(lines)
  editor.press(retyped(oak) + retyped(elm))
  editor
}

// In the mixed notes, she has answered a question with the first example of a second layout.
pub fn half_taught() -> Editor {
  var editor = taught(mixed)
  editor.retype(4, "Ash Lane 3: 000905")
  editor.press(escape)
  editor
}

// She has gone on to give that layout its second example.
pub fn taught_twice() -> Editor {
  var editor = half_taught()
  editor.retype(5, "Park Avenue 28: 000061")
  editor
}
