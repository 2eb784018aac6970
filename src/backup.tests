import file_details
import system { FakeDisk }
import tasks

with Fs, Disk, FileInfo, FileControl = FakeDisk.new()

const opened = "\u{feff}a\r\nb\nc"

fn name_of(path: Path) -> Text { path.display().trim_prefix("./") }

// What a new run calls its copy.
fn new_copy(contents: Str = opened) -> Text {
  var backup = Backup(contents)
  name_of(backup.make("notes"))
}

test "each run's copy has the very bytes, and the first free name" {
  io.save("notes.orig.3", "mine")
  for name in ["notes.orig", "notes.orig.2", "notes.orig.4"] {
    expect new_copy() == name and io.read_text("./{name}") == opened
  }

  expect io.read_text("notes.orig.3") == "mine"
}

test "a folder and a link to nothing keep their names" {
  io.make_folders("notes.orig")
  file_details.make_symlink("nothing", "notes.orig.2")
  expect new_copy() == "notes.orig.3"
  expect io.list_names("notes.orig").is_empty() and not io.exists("nothing")
  expect file_details.link_target("notes.orig.2") == "nothing".bytes
}

test "only its owner can read a copy, even if the file has gone" {
  _ = new_copy()
  expect file_details.metadata("notes.orig", follow: false)?.mode == 0o600
}

test "runs that make their copies at once each get their own" {
  contents: List<Text> = ["one", "two", "three"]
  names = tasks.map(contents, text => new_copy(text))
  for at, name in names { expect io.read_text("./{name}") == contents[at] }
}

test "a disk that fills leaves no part of a copy" {
  var backup = Backup(opened)
  Fs.free_bytes = each(0..opened.size)
  expect backup.make("notes") fails io.Error { reason: :full, .. }
  expect io.list_names(".").is_empty()
}

test "wherever it fails, trying again leaves just one new copy, which outlasts a power cut" {
  io.save("notes.orig", opened)  // An earlier run's copy mustn't be taken for this one's.
  var backup = Backup(opened)
  Fs.failing_calls = [each(0..25)]
  if each(false, true) { Fs.failing_calls.push(each(0..3)) }
  _ = backup.make("notes") catch _ {}
  Fs.failing_calls = []
  expect not io.exists("notes.orig.2") or io.read_text("notes.orig.2") == opened

  expect name_of(backup.make("notes")) == "notes.orig.2"
  Disk.restart(each(0..4))
  expect io.read_text("notes.orig") == opened and io.read_text("notes.orig.2") == opened
  expect not io.exists("notes.orig.3")
}

test "a copy that has been removed is made again, and one that has been changed is left alone" {
  var backup = Backup(opened)
  io.remove(backup.make("notes"))
  expect name_of(backup.make("notes")) == "notes.orig"
  io.save("notes.orig", "mine")
  expect name_of(backup.make("notes")) == "notes.orig.2"
  expect io.read_text("notes.orig") == "mine" and io.read_text("notes.orig.2") == opened
}

test "a copy isn't used again if the file has become a link to it, since a save would replace it" {
  var backup = Backup(opened)
  _ = backup.make("notes")
  file_details.make_symlink("notes.orig", "notes")
  expect name_of(backup.make("notes")) == "notes.orig.2"
}
