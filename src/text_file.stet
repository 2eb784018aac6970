// Reads a file as lines, and writes it back with nothing changed but their text.
import file_changes { Snapshot }
import io

const byte_order_mark = "\u{feff}"

// `contents` is what the file held when it was last read or saved. There's an ending for each line.
pub type TextFile { contents: Text, opening: Text, endings: List<Text> }

// Returns the file and its lines.
pub fn parse(contents: Str) -> (TextFile, List<Text>) {
  opening = if contents.starts_with(byte_order_mark) { byte_order_mark } else { "" }
  var lines = List<Text>(), endings = List<Text>()
  for line in contents[opening.size..].split_inclusive('\n') {
    text = line.strip_suffix("\r\n") else line.trim_suffix("\n")
    lines.push(text)
    endings.push(line[text.size..])
  }

  (TextFile { contents, opening, endings }, lines)
}

fn TextFile.render(self, lines: [Str]) -> Text {
  require lines.size == @endings.size

  var rendered = copy @opening
  for at, line in lines {
    rendered.add(line)
    rendered.add(@endings[at])
  }

  rendered
}

pub fn TextFile.holds(self, lines: [Str]) -> Bool { @render(lines) == @contents }

// Unless it `overwrites`, this fails with the reason `changed` if something else has changed the
// file.
pub fn TextFile.save(edit self, path: Path, lines: [Str], overwrites: Bool = false) {
  rendered = @render(lines)
  if overwrites {
    io.save(path, rendered)
  } else {
    Snapshot { bytes: copy @contents.bytes }.replace_if_unchanged(path, rendered)
  }

  @contents = rendered
}
