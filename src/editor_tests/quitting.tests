// Quitting with work that isn't saved.
import io
import system { FakeDisk }
import ../samples { notes }
import ./driver { Editor, clear, down, escape, left, saved_lines, taught }

with Fs, Disk, FileInfo, FileControl = FakeDisk.new()

test "it asks before quitting with unsaved changes" {
  var editor = taught()
  quit = each("q", "\x03")
  editor.press("{quit}n{quit}")
  expect editor.shows("Quit without saving") and not editor.session.has_quit()
  editor.press(each("y", "\x03"))
  expect editor.session.has_quit() and saved_lines() == notes
}

test "Ctrl-C asks before it drops the line that's being typed, and no goes back to it" {
  var editor = Editor()
  editor.press("\r{clear}Oak Str\x03")
  expect not editor.session.has_quit() and editor.shows("Quit without saving")
  editor.press("n")
  expect editor.shows("> Oak Str")
}

test "whatever she's doing, she carries on after Ctrl-C and no as if she hadn't pressed them" {
  var editor = taught(), undisturbed = taught()
  io.save("notes.txt", "newer")
  for _ in 0..3 {
    key = each("\r", "a", "s", left, escape)
    editor.press(key)
    undisturbed.press(key)
  }

  editor.press("\x03{down}")
  editor.press(each("n", escape))
  editor.press("x")
  undisturbed.press("x")
  expect editor.frame().text() == undisturbed.frame().text()
}
