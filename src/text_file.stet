// Reads a file as lines, and writes it back with nothing changed but their text.
part proofs/text_file

import file_changes { Snapshot }
import io
import system { FileName }
import ./backup { Backup }

const byte_order_mark = "\u{feff}"

// `contents` is what the file held when it was last read or saved. There's an ending for each line.
pub type TextFile {
  pub readonly contents: Text,
  pub readonly opening: Text,
  pub readonly endings: List<Text>,
  pub readonly is_in_doubt: Bool = false,  // A save that failed may have changed the file.
  pub readonly has_been_saved: Bool = false,

  // These outlast a save that fails, so that the next try makes no second copy of the same bytes.
  pub readonly original: Backup,  // of what was opened
  change: Backup = Backup([]),    // of someone else's change, once there's one to overwrite
}

// The copies that one try at saving made sure of, whether or not it went on to succeed.
pub data CopyNames { original: FileName? = none, change: FileName? = none }

pub data NotCopied { cause: io.Error }

// The bytes of the file, if these were its lines.
pub spec fn TextFile.with_lines(self, lines: [Str]) -> [u8] {
  @opening.bytes + joined(lines, @endings)
}

spec fn joined(lines: [Str], endings: [Text]) -> [u8] {
  last = lines.last() else return []
  ending = endings.last() else return []
  joined(lines[..lines.size - 1], endings[..endings.size - 1]) + last.bytes + ending.bytes
}

// The ending is a whole line break or nothing, and no part of one is left in the line.
spec fn is_cut_well(line: Str, ending: Str) -> Bool {
  not line.has('\n')
    and (ending == "" or ending == "\r\n" or (ending == "\n" and not line.ends_with("\r")))
}

// Returns the file and its lines.
pub fn parse(contents: Str) -> (TextFile, List<Text>) {
  claim result.0.contents == contents and result.0.endings.size == result.1.size
  claim result.0.with_lines(result.1) == contents.bytes
  claim result.0.original.contents == contents.bytes and not result.0.has_been_saved
  claim result.0.opening == if contents.starts_with(byte_order_mark) { byte_order_mark } else { "" }
  claim every at, line in result.1 { is_cut_well(line, result.0.endings[at]) }

  opening = if contents.starts_with(byte_order_mark) { byte_order_mark } else { "" }
  var lines = List<Text>(), endings = List<Text>()
  whole_lines = contents[opening.size..].split_inclusive('\n')
  proof parts_make_the_whole(contents[opening.size..])
  for at, line in whole_lines {
    invariant joined(lines, endings) == whole_lines[..at].flat_map(part => part.bytes)

    text = line.strip_suffix("\r\n") else line.trim_suffix("\n")
    lines.push(text)
    endings.push(line[text.size..])
  }

  (TextFile { contents, opening, endings, original: Backup(contents) }, lines)
}

fn TextFile.render(self, lines: [Str]) -> Text {
  require lines.size == @endings.size
  claim result.bytes == @with_lines(lines)

  var rendered = copy @opening
  for at, line in lines {
    rendered.add(line)
    rendered.add(@endings[at])
  }

  rendered
}

pub fn TextFile.holds(self, lines: [Str]) -> Bool {
  claim result == (not @is_in_doubt and @with_lines(lines) == @contents.bytes)

  not @is_in_doubt and @render(lines) == @contents
}

spec fn has_copied(contents: [u8]) -> Bool {
  any Backup.make(backup, _) returned _ { backup.contents == contents }
}

// This first copies what was opened, unless it has saved before, and then whatever it `overwrites`,
// and puts those copies in `names`. It fails with NotCopied if it can't, and with the reason
// `changed` if the file has someone else's change that it hasn't copied.
pub fn TextFile.save(edit self, path: Path, lines: [Str], overwrites: Bool, edit names: CopyNames) {
  // This write replaces the whole file at once, or leaves it alone.
  claim never uses files except [files.read, Snapshot.replace_if_unchanged, Backup.make]
  claim before Snapshot.replace_if_unchanged(expected, to, bytes, _) {
    (overwrites or expected.bytes == (old @contents).bytes)
      and to == path
      and bytes == (old self).with_lines(lines)
  }

  // It isn't made until there has been a whole copy of what was opened.
  claim before Snapshot.replace_if_unchanged(_, _, _, _) {
    old @has_been_saved or has_copied((old @original).contents)
  }

  // Whatever it replaces is what she last read or saved, or else has just been copied.
  claim before Snapshot.replace_if_unchanged(expected, _, _, _) {
    if expected.bytes is some(replaced) {
      replaced == (old @contents).bytes or has_copied(replaced)
    }
  }

  // Once a save has succeeded, only overwriting makes a copy.
  claim before Backup.make(backup, beside) {
    beside == path and (overwrites or (backup == old @original and not old @has_been_saved))
  }

  claim @has_been_saved == (old @has_been_saved or succeeds)

  claim if succeeds {
    Snapshot.replace_if_unchanged returned _ and @contents.bytes == (old self).with_lines(lines)
  }

  claim if fails {
    (@contents == old @contents and @is_in_doubt == old @is_in_doubt)
      or (@is_in_doubt and (@contents == old @contents or @contents.bytes == @with_lines(lines)))
  }

  claim @opening == old @opening and @endings == old @endings
  claim @original.contents == (old @original).contents

  rendered = @render(lines)
  {
    expected = if overwrites {
      @prepare_to_overwrite(path, edit names)
    } else {
      @prepare_to_save(path, edit names)
    }

    // Even after a yes, it checks that the file hasn't changed since it was copied. Without the
    // mode, a file that had gone would come back private.
    expected.replace_if_unchanged(path, rendered, mode: 0o666)
  } catch e {
    if e is not io.Error { reason: :changed, .. } { @check_after_failure(path, rendered) }
    fail e
  }

  (@contents, @is_in_doubt, @has_been_saved) = (rendered, false, true)
  @change = Backup([])  // A later change gets its own copy, even if it has the same bytes.
}

// Makes the copy that a plain save needs, and returns what that save may replace.
fn TextFile.prepare_to_save(edit self, path: Path, edit names: CopyNames) -> Snapshot {
  if not @has_been_saved {
    // Look first, so that there's no copy if she then chooses not to overwrite.
    if file_changes.snapshot(path).bytes != @contents.bytes { fail io.error(path, :changed) }
    names.original = make_copy(edit @original, path)
  }

  Snapshot { bytes: copy @contents.bytes }
}

// Makes the copies that overwriting needs, and returns what it may replace.
fn TextFile.prepare_to_overwrite(edit self, path: Path, edit names: CopyNames) -> Snapshot {
  found = file_changes.snapshot(path) catch cause { fail NotCopied { cause } }
  if not @has_been_saved { names.original = make_copy(edit @original, path) }
  if found.bytes is some(theirs) {
    if @change.contents != theirs { @change = Backup(theirs) }
    names.change = make_copy(edit @change, path)
  }

  found
}

fn make_copy(edit backup: Backup, path: Path) -> FileName? {
  made = backup.make(path) catch cause { fail NotCopied { cause } }
  made.name()
}

// A save can fail after it has replaced the file, and then a power cut may yet take that back.
fn TextFile.check_after_failure(edit self, path: Path, rendered: Str) {
  found: Text? = io.read_text(path) catch _ { none }
  if found != @contents {
    @is_in_doubt = true
    if found == rendered { @contents = rendered }
  }
}
