import io
import random
import system { FakeDisk }
import ./editor_tests/driver {
  Editor, clear, down, escape, left, pasted, retyped, saved_lines, taught, up,
}
import ./samples { notes, oak, untidy_notes }

with Fs, Disk, FileInfo, FileControl = FakeDisk.new()

test "it asks for one line, and then for a second" {
  var editor = Editor()
  expect editor.shows("retype a line")
  editor.press(retyped(oak))
  expect editor.shows("1 12 oak street 4531 * {oak}") and editor.shows("retype a second line")
}

test "predictions are faint, beside their lines, and the other lines are marked" {
  var editor = taught()
  expect editor.shows("7 3 park avenue 12 → Park Avenue 3: 000012")
  expect editor.frame()
    .runs()
    .any(row => row.any(run => run.text.contains("Park") and run.style.dim))
  expect editor.shows("4 no access ! the rule can't handle this")
  expect editor.shows("5 12a oak street 45 ? the rules disagree")
}

test "the rule is shown in words" {
  var editor = taught()
  expect editor.shows("Rule: [phrase 1, capitalized] [number 1]: [last number, 6 digits]")
}

test "a correction starts from the prediction, and Esc drops it" {
  var editor = taught()
  editor.press("\r!")
  expect editor.shows("> Mill Lane 140: 000007!")
  editor.press(escape)
  expect editor.app.mode is :browsing and editor.app.sheet == taught().app.sheet
}

test "correcting a prediction refines the rule" {
  var editor = Editor()
  editor.press(retyped("oak street 4531") + retyped("elm road 88"))
  expect editor.shows("→ mill lane 7")
  editor.press("\r\x7f07\r")
  expect editor.shows("* mill lane 07") and editor.shows("→ park avenue 12")
}

test "what's typed stays with its line, and isn't taken for commands" {
  var editor = Editor()
  editor.press("\r{clear}q{down}\ta\r")
  expect editor.shows("1 12 oak street 4531 * q a") and not editor.session.has_quit()
}

test "it says so when no rule fits, and an example can be mended" {
  var editor = taught()
  editor.press("\r!\r")
  expect editor.shows("No rule fits this layout's 3 examples") and not editor.shows("→")
  editor.press("\r\x7f\r")
  expect editor.shows("→ Park Avenue 3: 000012")
}

test "the title bar drops its words to fit all five counts" {
  var editor = taught(untidy_notes[..2] + List.filled_by(700, at => untidy_notes[2 + at % 7]))
  expect editor.shows("notes.txt unsaved ✓ 2 → 200 ~ 200 ? 200 ! 100")
}

test "as README.md warns, fixed text can put a wrong word in" {
  var editor = Editor(["5 jan 2027", "6 jan 2027", "30 dec 2026"])
  editor.press(retyped("2027-01-05") + retyped("2027-01-06"))
  expect editor.shows("3 30 dec 2026 → 2026-01-30")
}

test "End, Home and the page keys move through the lines" {
  var editor = taught()
  editor.press(each("\x1b[F", "\x1b[6~"))
  expect editor.app.selected == notes.size - 1
  editor.press(each("\x1b[H", "\x1b[5~"))
  expect editor.app.selected == 0
}

test "n goes around the marked lines" {
  var editor = taught()
  for expected in [3, 4, 5, 3] {
    editor.press("n")
    expect editor.app.selected == expected
  }
}

test "u takes back one change at a time, even after a save" {
  var editor = taught()
  editor.press("a1su")
  expect editor.app.line().is_disputed() and editor.shows("✓ Mill Lane") and editor.shows("unsaved")
  editor.press("u")
  expect editor.app.sheet == taught().app.sheet and editor.app.selected == 2
  editor.press("uuu")
  expect editor.shows("nothing to undo")
}

test "retyping a line keeps its tabs and control characters" {
  line = "a\tb\x07\x1b[31m\rc "
  var editor = Editor([Text(line)])
  editor.press("\r!\r")
  expect editor.app.line().text() == "{line}!"
}

test "she can retype notes whose fields are separated by tabs" {
  var editor = Editor(["12\toak\t45", "7\telm\t88", "9\tash\t1"])
  editor.press(retyped("oak\t12\t45") + retyped("elm\t7\t88"))
  expect editor.app.line().prediction() == "ash\t9\t1"
}

test "each character that she types or pastes goes in at the cursor" {
  ascii = List.filled_by(95, at => Char(u8(32 + at)))
  for char in ascii + "\té’³水\u{a0}".char_list() {
    var editor = Editor()
    editor.press(retyped("{char}ab{left}{char}{pasted("{char}")}c"))
    expect editor.app.sheet.lines[0].text() == "{char}a{char}{char}cb"
  }
}

test "neither a key nor a paste puts a line break in a line" {
  var editor = Editor()
  ending = each("\n", "\r", "\r\n")
  editor.press("\r{clear}" + pasted("a{ending}b{ending}") + each("", "\n", "\x1b\r"))
  if editor.app.mode is :retyping(_) { editor.press("\r") }
  expect editor.app.sheet.lines[0].text() == "a b"
}

test "no control key keeps her from typing on" {
  key = Char(u8(each(1..32)))
  if key is '\r' | '\x03' | '\x1a' | '\x1b' { return }  // Enter, Ctrl-C, Ctrl-Z and Esc
  var editor = Editor()
  editor.press("\r{clear}{key}")
  editor.press("ab\r")
  line = editor.app.sheet.lines[0]
  expect line.is_example() and line.text().contains("ab") and not line.text().has('\n')
}

test "whatever keys are pressed, undoing them all restores the file" (choices: List<u8>) {
  set_time_limit(120s)
  keys = [
    up,
    down,
    escape,
    clear,
    "\r",
    " ",
    "a",
    "A",
    "y",
    "n",
    "k",
    "K",
    "r",
    "u",
    "s",
    "1",
    "2",
    pasted("x\ny"),
  ]
  var editor = taught()
  for choice in choices {
    editor.press(keys[choice % keys.size])
    expect io.read_text("notes.txt").count("\n") == notes.size - 1
  }

  editor.press(escape)
  editor.press("u".repeat(choices.size + 2) + "s")
  expect saved_lines() == notes
}

test "a screen of any size can be drawn" (columns: u8, rows: u8) {
  var editor = taught()
  editor.session.resize((Int(columns), Int(rows)))
  for keys in [down, "a", "\r", escape, "q"] { editor.press(keys) }
}

test "it says so when the search gives up, and carries on" {
  set_time_limit(120s)
  var generator = random.new(1)
  lines =
    List.filled_by(2, _ => List.filled_by(30, _ => "0".repeat(generator.below(6) + 1)).join(" "))
  var editor = Editor(lines + [lines[0], "no access"])
  for line in lines { editor.press(retyped(line.replace(" ", ""))) }
  expect editor.shows("too many ways") and editor.app.lesson().offered is none
  expect editor.app.sheet.example_count() == 2 and editor.app.selected == 1
  expect editor.shows("! this layout has no rule") and editor.shows("4 no access + retype a line")
  editor.go_to(4)
  expect editor.says("the file's examples match in too many ways. No other line has this layout")
  editor.press("u")
  expect editor.shows("retype a second line")
}
