// Moving through the lines, and fitting them and the title bar on the screen.
import system { FakeDisk }
import ../samples { notes, untidy_notes }
import ./driver { down, escape, taught }

with Fs, Disk, FileInfo, FileControl = FakeDisk.new()

test "End, Home and the page keys move through the lines" {
  var editor = taught()
  editor.press(each("\x1b[F", "\x1b[6~"))
  expect editor.app.selected == notes.size - 1
  editor.press(each("\x1b[H", "\x1b[5~"))
  expect editor.app.selected == 0
}

test "n goes around the marked lines" {
  var editor = taught()
  for expected in [3, 4, 5, 3] {
    editor.press("n")
    expect editor.app.selected == expected
  }
}

test "the title bar drops its words to fit all five counts" {
  var editor = taught(untidy_notes[..2] + List.filled_by(700, at => untidy_notes[2 + at % 7]))
  expect editor.shows("notes.txt unsaved ✓ 2 → 200 ~ 200 ? 200 ! 100")
}

test "a screen of any size can be drawn" (columns: u8, rows: u8) {
  var editor = taught()
  editor.session.resize((Int(columns), Int(rows)))
  for keys in [down, "a", "\r", escape, "q"] { editor.press(keys) }
}
