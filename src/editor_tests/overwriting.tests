// Saving after something else has changed the file.
import file_details
import io
import system { FakeDisk }
import tasks
import ../samples { elm, notes, oak, three_notes }
import ./driver { Editor, copies, retyped, saved_lines, taught }

with Fs, Disk, FileInfo, FileControl = FakeDisk.new()

test "it asks before saving over someone else's change" {
  var editor = taught()
  io.save("notes.txt", "newer")
  editor.press("s")
  expect editor.shows("Something else has changed the file")
  editor.press("n")
  expect saved_lines() == ["newer"]
  editor.press("sy")
  expect saved_lines()[0] == oak
}

test "if the file has changed or gone, the copies wait for a yes, and the first has what she opened" {
  var editor = taught()
  change: List<Text> = each([], [""], ["newer"])
  if change is [text] { io.save("notes.txt", text) } else { io.remove("notes.txt") }
  editor.press("sn")
  expect copies().is_empty()
  editor.press("sy")
  expect editor.shows("notes.txt.orig") and copies() == [notes.join("\n")] + change
  expect editor.says("other changes") == (change.size == 1) and saved_lines()[0] == oak
}

test "each overwrite first copies the other change, and says which copy holds what" {
  var editor = taught(three_notes)
  editor.press("a")
  opened = three_notes.join("\n")
  with_note = "{opened}\n9 high street 20417"
  io.save("notes.txt", with_note)
  editor.press("sn")
  expect copies().is_empty()
  editor.press("sy")
  expect saved_lines() == [oak, elm, "Ash Lane 3: 000009"] and copies() == [opened, with_note]
  expect editor.says(
    "Saved. The original is in notes.txt.orig. The other changes are in notes.txt.orig.2."
  )

  io.save("notes.txt", [0xff, 0x0a])
  editor.press("sy")
  expect editor.has_row("Saved. The other changes are in notes.txt.orig.3.")
  editor.press(retyped("changed") + "s")
  expect editor.has_row("Saved.") and io.read("notes.txt.orig.3") == [0xff, 0x0a]
  io.remove("notes.txt.orig.3")
  expect copies() == [opened, with_note]
}

test "a yes copies the file even if it has been changed back" {
  var editor = taught(three_notes)
  opened = three_notes.join("\n")
  io.save("notes.txt", "newer")
  editor.press("s")
  expect editor.shows("Something else has changed the file")
  io.save("notes.txt", opened)
  editor.press("y")
  expect editor.says(
    "Saved, with 1 line not rewritten. The original is in notes.txt.orig."
      + " The other changes are in notes.txt.orig.2."
  )
  expect copies() == [opened, opened]
}

test "if the link that she opened now leads to another file, overwriting copies that file" {
  opened = three_notes.join("\n")
  io.save("notes.txt", opened)
  io.save("feb.txt", "february\n")
  file_details.make_symlink("notes.txt", "today")
  var editor = Editor.open("today")
  editor.press(retyped(oak) + retyped(elm))
  io.remove("today")
  file_details.make_symlink("feb.txt", "today")
  editor.press("sy")
  expect io.read_text("feb.txt") == "{oak}\n{elm}\n3 ash lane 9"
  expect io.read_text("notes.txt") == opened and io.read_text("today.orig") == opened
  expect io.read_text("today.orig.2") == "february\n"
}

test "if the link now leads nowhere, there's nothing more to copy, and the save follows it" {
  var editor = taught()
  io.remove("notes.txt")
  file_details.make_symlink("feb.txt", "notes.txt")
  editor.press("sy")
  expect io.read_text("feb.txt").starts_with(oak) and copies() == [notes.join("\n")]
}

test "if the other change can't be copied, she's told why, and nothing is saved" {
  var editor = taught()
  change = "newer ".repeat(100)
  io.save("notes.txt", change)
  editor.press("s")
  why = each("full", "denied")

  // There's room for the original's copy, and for her own lines.
  if why == "full" { Fs.free_bytes = change.size } else { Fs.denied = ["notes.txt"] }
  editor.press("y")
  Fs.denied = []
  expect editor.says("Not saved: couldn't make a copy first") and editor.says(why)
  expect io.read_text("notes.txt") == change and not io.exists("notes.txt.orig.2")
  expect editor.shows("unsaved")
}

test "if the file changes again while it's being copied, she's told of the copies, and asked again" {
  var editor = taught()
  io.save("notes.txt", "newer")
  editor.press("s")
  _ = tasks.all(
    () => editor.press("y"),
    () => io.update("notes.txt", _ => {
      _ = tasks.sleep(1s)
      copy "newest".bytes
    }),
  )

  expect editor.says("The other changes are in notes.txt.orig.2. Something else has changed")
  editor.press("y")
  expect saved_lines()[0] == oak and copies() == [notes.join("\n"), "newer", "newest"]
}

test "both copies are named, even if the file's name is long" {
  name = "meter-notes-".repeat(6)
  io.save("./{name}", "a")
  var editor = Editor.open("./{name}")
  io.save("./{name}", "b")
  editor.press("sy")
  expect editor.says("The original is in {name}.orig. The other changes are in {name}.orig.2.")
}
