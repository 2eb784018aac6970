// Saving, the copy of what was opened, and saves that fail.
import file_details
import io
import system { FakeDisk }
import ../samples { elm, notes, oak, remarks, three_notes }
import ./driver { Editor, copies, retyped, saved_lines, taught }

with Fs, Disk, FileInfo, FileControl = FakeDisk.new()

// The copy takes two. Then the new file is synced and renamed, but its folder isn't synced.
const syncs_until_renamed = 3

const calls_in_a_save = 90  // at most, with both copies

test "Space accepts one prediction, and a save leaves out the others" {
  var editor = taught()
  editor.press(" ")
  expect editor.shows("notes.txt unsaved ✓ 3 done → 1 predicted ? 2 in doubt ! 1 unhandled")
  editor.press("s")
  expect editor.shows("Saved, with 4 lines not rewritten.") and not editor.shows("unsaved")
  expect saved_lines()[..3] == [oak, elm, "Mill Lane 140: 000007"]
  expect saved_lines()[3..] == notes[3..]
}

test "each run that saves makes one copy of what it opened, and names it" {
  var editor = taught(remarks)
  editor.press("s")
  expect editor.shows("Saved, with 4 lines not rewritten. The original is in notes.txt.orig.")
  expect io.read_text("notes.txt.orig") == remarks.join("\n")
  editor.press("Ays")
  expect editor.shows("Saved.") and not editor.shows("orig") and copies() == [remarks.join("\n")]

  rewritten = io.read_text("notes.txt")
  editor = Editor.open()
  editor.press("q")
  expect editor.session.has_quit() and copies().size == 1

  editor = Editor.open()
  editor.press(retyped("changed") + "s")
  expect editor.shows("The original is in notes.txt.orig.2.")
  expect copies() == [remarks.join("\n"), rewritten]
}

test "another hard link to the file keeps the old notes" {
  var editor = taught(three_notes)
  file_details.make_hard_link("notes.txt", "other.txt")
  editor.press("as")
  opened = three_notes.join("\n")
  expect saved_lines() == [oak, elm, "Ash Lane 3: 000009"]
  expect io.read_text("other.txt") == opened and io.read_text("notes.txt.orig") == opened
}

test "after a save, r goes back to the line as it was opened, and saving that makes no copy" {
  var editor = taught(three_notes)
  editor.press("asr")
  expect editor.has_row("3 3 ash lane 9 → Ash Lane 3: 000009") and editor.shows("unsaved")
  editor.press("s")
  expect editor.has_row("Saved, with 1 line not rewritten.")
  expect saved_lines() == [oak, elm, "3 ash lane 9"] and copies() == [three_notes.join("\n")]
}

test "a failed save is reported, and can be tried again" {
  var editor = taught()
  Fs.free_bytes = 0
  editor.press("s")
  expect editor.shows("Not saved") and editor.shows("unsaved") and saved_lines() == notes
  Fs.free_bytes = 1 << 20
  editor.press("s")
  expect not editor.shows("Not saved") and saved_lines()[0] == oak
}

test "lines that she undid count as unsaved, if a failed save has put them in the file" {
  var editor = taught()
  Fs.syncs_before_failure = syncs_until_renamed
  editor.press("s")
  expect editor.shows("Not saved") and saved_lines()[0] == oak
  editor.press("uuq")
  expect not editor.session.has_quit() and editor.shows("unsaved")
}

test "her own failed save isn't taken for someone else's change" {
  var editor = taught()
  Fs.syncs_before_failure = syncs_until_renamed
  editor.press("s")
  Fs.syncs_before_failure = none
  editor.press("s")
  expect editor.shows("Saved") and not editor.shows("unsaved")
}

test "if the disk fills during the copy, nothing is saved until there's room" {
  var editor = taught(remarks)
  Fs.free_bytes = 20
  editor.press("s")
  expect editor.shows("Not saved: couldn't make a copy first") and editor.shows("full")
  expect saved_lines() == remarks and io.list_names(".") == ["notes.txt"]
  editor.press("q")
  expect editor.shows("Quit without saving")
  Fs.free_bytes = 1 << 20
  editor.press("ns")
  expect editor.shows("The original is in notes.txt.orig.") and saved_lines()[0] == oak
  expect copies() == [remarks.join("\n")]
}

test "after a save that had room only for the copy, there's one copy, even if she removed that" {
  var editor = taught()
  Fs.free_bytes = notes.join("\n").size
  editor.press("s")
  expect editor.shows("Not saved") and saved_lines() == notes and copies().size == 1
  if each(false, true) { io.remove("notes.txt.orig") }
  Fs.free_bytes = 1 << 20
  editor.press("s")
  expect editor.shows("The original is in notes.txt.orig.") and copies() == [notes.join("\n")]
}

test "the tests of failing calls reach the end of a save" {
  var editor = taught()
  overwrites = each(false, true)
  if overwrites {
    io.save("notes.txt", "newer")
    editor.press("s")
  }

  Fs.failing_calls = [calls_in_a_save]
  editor.press(if overwrites { "y" } else { "s" })
  expect editor.shows("Saved") and not Fs.failing_calls.is_empty()
}

test "wherever a save fails, the lines count as saved only if the file holds them" {
  set_time_limit(120s)
  var editor = taught()
  overwrites = each(false, true)
  if overwrites {
    io.save("notes.txt", "newer")
    editor.press("s")
  }

  // One call fails, or the next one does too.
  Fs.failing_calls = [each(0..calls_in_a_save)]
  if each(false, true) { Fs.failing_calls.push(0) }
  editor.press(if overwrites { "y" } else { "s" })
  Fs.failing_calls = []
  if editor.shows("Not saved") { expect editor.shows("unsaved") }
  var wanted: List<Text> = [notes.join("\n")]
  if overwrites { wanted.push("newer") }
  if saved_lines()[0] == oak {
    expect copies() == wanted and editor.says("The original is in notes.txt.orig.")
    expect editor.says("The other changes are in notes.txt.orig.2.") == overwrites
  }

  for key in ["", "u", "u"] {
    editor.press(key)
    holds_them = io.read_text("notes.txt") == editor.app.sheet.texts().join("\n")
    expect holds_them or editor.shows("unsaved")
  }

  // If a failed save couldn't be read back either, it looks like someone else's change.
  editor.press("s")
  if editor.app.mode is :confirming_overwrite { wanted.push_unique(io.read_text("notes.txt")) }
  editor.press("y")
  expect saved_lines() == notes and not editor.shows("unsaved")
  expect copies() == wanted
}
