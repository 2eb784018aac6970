// Keeping a line with k, or a layout's lines with K.
import io
import system { FakeDisk }
import ../samples { elm, mixed, notes, oak }
import ./driver {
  Editor, copies, down, escape, half_taught, retyped, saved_lines, taught, taught_twice, up,
}

with Fs, Disk, FileInfo, FileControl = FakeDisk.new()

test "a line that fits no rule can be kept as a one-off, and reset" {
  var editor = taught()
  editor.press(down + retyped("CALL BACK") + up + "k")
  expect editor.shows("4 no access = CALL BACK") and editor.shows("→ Mill Lane")
  editor.press("r")
  expect editor.app.sheet == taught().app.sheet
}

test "K keeps the open lines of a layout and says how many, and one u takes that back" {
  var editor = taught_twice()
  editor.press(escape)
  editor.go_to(7)
  editor.press("K")
  expect editor.marks() == "**→**→==??" and editor.shows("Kept 2 lines.")
  expect editor.app.mode is :browsing and editor.app.selected == 6
  expect editor.shows("k keep as it is K keep layout r reset line u undo")
  editor.press("u")
  expect editor.marks() == "**→**→++??"
}

test "K leaves examples and accepted lines alone" {
  var editor = half_taught()
  editor.press("a{escape}")
  editor.retype(5, "Park Avenue 28: 000061")
  editor.go_to(1)
  editor.press("K")
  expect editor.marks() == "**✓**→++=?" and editor.shows("Kept 1 line.")

  // With nothing left to keep, there's no more to undo.
  editor.press("K")
  expect editor.shows("Kept 0 lines.")
  editor.press("u")
  expect editor.marks() == "**✓**→++??"
}

test "K in a question goes on to the next one" {
  var editor = taught(mixed)
  editor.press(down + "\r")
  expect editor.shows("choose Enter type it k keep as it is K keep layout Esc decide later")
  editor.press("K")
  expect editor.shows("Kept 4 lines.") and editor.shows("What should line 9 become?")
  editor.press("K")
  expect editor.marks() == "**====!!==" and editor.shows("Kept 2 lines.")
}

test "she's told of predictions that are left, if K settles the last question" {
  var editor = taught(mixed[..6])
  editor.press(down + "\rK")
  expect editor.shows("Kept 3 lines. Check the new predictions, and press a to accept them.")
}

test "K keeps the finished lines of a half-done file, to the byte" {
  park = "Park Avenue 28: 000061"
  var editor = Editor([oak, elm, "140 mill lane 7", "9 high street 20417", "3 ash lane 905", park])
  editor.retype(3, "Mill Lane 140: 000007")
  editor.retype(4, "High Street 9: 020417")
  editor.press("a")
  expect editor.shows("✓ Ash Lane 3: 000905") and editor.shows("What should line 6 become?")
  editor.press("K")
  expect editor.marks() == "==**✓=" and editor.app.mode is :browsing
  editor.press("s")
  expect io.read_text("notes.txt")
    == "{oak}\n{elm}\nMill Lane 140: 000007\nHigh Street 9: 020417\nAsh Lane 3: 000905\n{park}"
}

test "K works before there's any example, and leaves nothing to save" {
  lines: List<Text> = ["no access", notes[0], "gate locked"]
  var editor = Editor(lines)
  editor.press("K")
  expect editor.has_row("Kept 2 lines.") and editor.marks() == "=="
  expect editor.shows("1 no access = no access") and editor.shows("3 gate locked = gate locked")
  editor.press("a")
  expect editor.has_row("Accepted 0 predictions.")
  editor.press("u")
  expect editor.marks() == ""
  editor.press("u")
  expect editor.has_row("There's nothing to undo.")
  editor.press("Kq")
  expect editor.session.has_quit() and saved_lines() == lines and copies().is_empty()
}
