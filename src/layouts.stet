// The layout of a note: the order of its numbers, texts and separators.

pub table Element | label: Str {
  number          | "number"
  text            | "text"
  comma           | ","
  semicolon       | ";"
  colon           | ":"
  bar             | "|"
  equals          | "="
  tab             | "tab"
}

pub type Layout = List<Element>

table separator(char: Char) -> Element? {
  ','  => :comma
  ';'  => :semicolon
  ':'  => :colon
  '|'  => :bar
  '='  => :equals
  '\t' => :tab
  else => none
}

pub fn layout_of(line: Str) -> Layout {
  var layout = Layout(), is_inside_piece = false
  for char in line.chars {
    if separator(char) is some(element) {
      layout.push(element)
      is_inside_piece = false
    } else if char.is_space() {
      is_inside_piece = false
    } else if not is_inside_piece {
      is_inside_piece = true
      if char is '0'..='9' {
        layout.push(:number)
      } else if layout.last() is not some(:text) {
        layout.push(:text)
      }
    }
  }

  layout
}

pub fn describe(layout: [Element]) -> Text {
  if layout.is_empty() { "blank" } else { layout.map(element => element.label).join(" ") }
}
