// Typing and pasting into a line.
import system { FakeDisk }
import ./driver { Editor, clear, down, left, pasted, retyped }

with Fs, Disk, FileInfo, FileControl = FakeDisk.new()

test "what's typed stays with its line, and isn't taken for commands" {
  var editor = Editor()
  editor.press("\r{clear}q{down}\ta\r")
  expect editor.shows("1 12 oak street 4531 * q a") and not editor.session.has_quit()
}

test "retyping a line keeps its tabs and control characters" {
  line = "a\tb\x07\x1b[31m\rc "
  var editor = Editor([Text(line)])
  editor.press("\r!\r")
  expect editor.app.line().text() == "{line}!"
}

test "she can retype notes whose fields are separated by tabs" {
  var editor = Editor(["12\toak\t45", "7\telm\t88", "9\tash\t1"])
  editor.press(retyped("oak\t12\t45") + retyped("elm\t7\t88"))
  expect editor.app.line().prediction() == "ash\t9\t1"
}

test "each character that she types or pastes goes in at the cursor" {
  ascii = List.filled_by(95, at => Char(u8(32 + at)))
  for char in ascii + "\té’³水\u{a0}".char_list() {
    var editor = Editor()
    editor.press(retyped("{char}ab{left}{char}{pasted("{char}")}c"))
    expect editor.app.sheet.lines[0].text() == "{char}a{char}{char}cb"
  }
}

test "neither a key nor a paste puts a line break in a line" {
  var editor = Editor()
  ending = each("\n", "\r", "\r\n")
  editor.press("\r{clear}" + pasted("a{ending}b{ending}") + each("", "\n", "\x1b\r"))
  if editor.app.mode is :retyping(_) { editor.press("\r") }
  expect editor.app.sheet.lines[0].text() == "a b"
}

test "no control key keeps her from typing on" {
  key = Char(u8(each(1..32)))
  if key is '\r' | '\x03' | '\x1a' | '\x1b' { return }  // Enter, Ctrl-C, Ctrl-Z and Esc
  var editor = Editor()
  editor.press("\r{clear}{key}")
  editor.press("ab\r")
  line = editor.app.sheet.lines[0]
  expect line.is_example() and line.text().contains("ab") and not line.text().has('\n')
}
