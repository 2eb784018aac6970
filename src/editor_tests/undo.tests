// Undoing a series of changes.
import io
import system { FakeDisk }
import ../samples { notes }
import ./driver { clear, down, escape, pasted, saved_lines, taught, up }

with Fs, Disk, FileInfo, FileControl = FakeDisk.new()

test "u takes back one change at a time, even after a save" {
  var editor = taught()
  editor.press("a1su")
  expect editor.app.line().is_disputed() and editor.shows("✓ Mill Lane") and editor.shows("unsaved")
  editor.press("u")
  expect editor.app.sheet == taught().app.sheet and editor.app.selected == 2
  editor.press("uuu")
  expect editor.shows("nothing to undo")
}

test "whatever keys are pressed, undoing them all restores the file" (choices: List<u8>) {
  set_time_limit(120s)
  keys = [
    up,
    down,
    escape,
    clear,
    "\r",
    " ",
    "a",
    "A",
    "y",
    "n",
    "k",
    "K",
    "r",
    "u",
    "s",
    "1",
    "2",
    pasted("x\ny"),
  ]
  var editor = taught()
  for choice in choices {
    editor.press(keys[choice % keys.size])
    expect io.read_text("notes.txt").count("\n") == notes.size - 1
  }

  editor.press(escape)
  editor.press("u".repeat(choices.size + 2) + "s")
  expect saved_lines() == notes
}
