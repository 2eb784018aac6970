import system { FakeDisk }
import tasks

with Fs, Disk, FileInfo, FileControl = FakeDisk.new()

fn file_with(contents: Str) -> TextFile {
  io.save("notes", contents)
  parse(contents).0
}

fn TextFile.save_notes(edit self, lines: [Str], overwrites: Bool = false) {
  var names = CopyNames {}
  @save("notes", lines, overwrites, edit names)
}

test "lines come without their endings or a byte-order mark" {
  expect parse("\u{feff}a\r\n\nb\rc\nd").1 == ["a", "", "b\rc", "d"]
  expect parse("").1.is_empty()
}

test "unchanged lines give back the same bytes" (chunks: List<(Text, u8)>) {
  breaks = ["\n", "\r\n", "\r", "", byte_order_mark]
  contents = chunks.map(((text, pick)) => text + breaks[pick % breaks.size]).join("")
  (file, lines) = parse(contents)
  expect file.render(lines.map(line => line[..])) == contents
}

test "a save keeps each line's ending, and can be done again" {
  var file = file_with("\u{feff}a\r\nb\nc")
  file.save_notes(["A", "b", "c"])
  file.save_notes(["A", "b", "C"])
  expect io.read_text("notes") == "\u{feff}A\r\nb\nC" and file.holds(["A", "b", "C"])
}

test "someone else's change is only overwritten on request" {
  var file = file_with("a\n")
  io.save("notes", "a\nb\n")
  expect file.save_notes(["A"]) fails io.Error { reason: :changed, .. }
  expect io.read_text("notes") == "a\nb\n"
  file.save_notes(["A"], overwrites: true)
  expect io.read_text("notes") == "A\n"
}

test "a full disk leaves the old file, and the lines count as unsaved" {
  var file = file_with("a\n")
  overwrites = each(false, true)
  Fs.free_bytes = 0
  expect file.save_notes(["A"], overwrites) fails NotCopied {
    cause: io.Error { reason: :full, .. },
  }

  expect io.read_text("notes") == "a\n" and not file.holds(["A"])

  Fs.free_bytes = if overwrites { 4 } else { 2 }  // just enough for the copies
  expect file.save_notes(["A"], overwrites) fails io.Error { reason: :full, .. }
  expect io.read_text("notes") == "a\n" and not file.holds(["A"])
}

test "a power cut leaves the old file, or the new one and a whole copy" {
  var file = file_with("a\nb\n"), is_saved = true
  changes = each(0..=24)
  Disk.power_loss_after = changes
  file.save_notes(["A", "B"], each(false, true)) catch _ { is_saved = false }
  if changes == 24 { expect is_saved }  // So the power has been cut at every step.
  Disk.restart(each(0..10))
  contents = io.read_text("notes")
  expect contents == "A\nB\n" or (contents == "a\nb\n" and not is_saved)
  if contents == "A\nB\n" or io.exists("notes.orig") {
    expect io.read_text("notes.orig") == "a\nb\n"
  }
}

const theirs: List<u8> = [0xff, '\n']

// Something else has changed this file, either before her first save or after it.
fn changed_file() -> TextFile {
  var file = file_with("a\n")
  if each(false, true) { file.save_notes(["b"]) }
  io.save("notes", theirs)
  file
}

fn expect_their_change_is_kept() {
  if io.read("notes") != theirs or io.exists("notes.orig.2") {
    expect io.read_text("notes.orig") == "a\n" and io.read("notes.orig.2") == theirs
  }
}

test "wherever the power is cut in an overwrite, the other change is in the file or a whole copy" {
  set_time_limit(120s)
  var file = changed_file(), is_saved = true
  changes = each(0..=36)
  Disk.power_loss_after = changes
  file.save_notes(["A"], overwrites: true) catch _ { is_saved = false }
  if changes == 36 { expect is_saved }  // So the power has been cut at every step.
  Disk.restart(each(0..10))
  expect_their_change_is_kept()
}

test "wherever an overwrite fails, the other change is kept, and trying again leaves one copy of it" {
  set_time_limit(120s)
  var file = changed_file()
  calls = each(0..=90)
  Fs.failing_calls = [calls]
  file.save_notes(["A"], overwrites: true) catch _ {}
  if calls == 90 { expect not Fs.failing_calls.is_empty() }  // So every call has failed in turn.
  Fs.failing_calls = []
  expect_their_change_is_kept()

  file.save_notes(["A"], overwrites: io.read("notes") == theirs)
  expect_their_change_is_kept()
  expect io.read_text("notes") == "A\n" and not io.exists("notes.orig.3")
}

// A save has to wait its turn after this, so this change lands between the copying and the saving.
fn change_slowly() {
  io.update("notes", _ => {
    _ = tasks.sleep(1s)
    copy "later".bytes
  })
}

test "a change that comes while the one before it is being copied isn't overwritten" {
  var file = changed_file()
  expect tasks.all(() => file.save_notes(["A"], overwrites: true), change_slowly) fails io.Error {
    reason: :changed,
    ..,
  }

  file.save_notes(["A"], overwrites: true)
  expect io.read("notes.orig.2") == theirs and io.read_text("notes.orig.3") == "later"
}
