import io
import random
import system { FakeDisk }
import ./editor_tests/driver {
  Editor, clear, copies, down, escape, half_taught, left, pasted, retyped, saved_lines, taught,
  taught_twice, up,
}
import ./samples { capitals, elm, mill, mixed, notes, oak, untidy_notes }

with Fs, Disk, FileInfo, FileControl = FakeDisk.new()

test "it asks for one line, and then for a second" {
  var editor = Editor()
  expect editor.shows("retype a line")
  editor.press(retyped(oak))
  expect editor.shows("1 12 oak street 4531 * {oak}") and editor.shows("retype a second line")
}

test "predictions are faint, beside their lines, and the other lines are marked" {
  var editor = taught()
  expect editor.shows("7 3 park avenue 12 → Park Avenue 3: 000012")
  expect editor.frame()
    .runs()
    .any(row => row.any(run => run.text.contains("Park") and run.style.dim))
  expect editor.shows("4 no access ! the rule can't handle this")
  expect editor.shows("5 12a oak street 45 ? the rules disagree")
}

test "the rule is shown in words" {
  var editor = taught()
  expect editor.shows("Rule: [phrase 1, capitalized] [number 1]: [last number, 6 digits]")
}

test "the selected line's layout is shown, with how many lines and examples have it" {
  var editor = Editor(mixed)
  expect editor.shows("Layout (4 lines, 0 examples): number text number")
  editor.press(retyped(oak))
  expect editor.shows("Layout (4 lines, 1 example): number text number")
  editor.go_to(7)
  expect editor.shows("Layout (2 lines, 0 examples): text")

  // A line keeps the layout that it was opened with.
  editor.press(retyped("1; 2"))
  editor.go_to(7)
  expect editor.shows("Layout (2 lines, 1 example): text")
}

test "a correction starts from the prediction, and Esc drops it" {
  var editor = taught()
  editor.press("\r!")
  expect editor.shows("> Mill Lane 140: 000007!")
  editor.press(escape)
  expect editor.app.mode is :browsing and editor.app.sheet == taught().app.sheet
}

test "correcting a prediction refines the rule" {
  var editor = Editor()
  editor.press(retyped("oak street 4531") + retyped("elm road 88"))
  expect editor.shows("→ mill lane 7")
  editor.press("\r\x7f07\r")
  expect editor.shows("* mill lane 07") and editor.shows("→ park avenue 12")
}

test "what's typed stays with its line, and isn't taken for commands" {
  var editor = Editor()
  editor.press("\r{clear}q{down}\ta\r")
  expect editor.shows("1 12 oak street 4531 * q a") and not editor.session.has_quit()
}

test "it says so when no rule fits, and an example can be mended" {
  var editor = taught()
  editor.press("\r!\r")
  expect editor.shows("No rule fits this layout's 3 examples") and not editor.shows("→")
  editor.press("\r\x7f\r")
  expect editor.shows("→ Park Avenue 3: 000012")
}

test "the title bar drops its words to fit all five counts" {
  var editor = taught(untidy_notes[..2] + List.filled_by(700, at => untidy_notes[2 + at % 7]))
  expect editor.shows("notes.txt unsaved ✓ 2 → 200 ~ 200 ? 200 ! 100")
}

test "an answer about one layout leaves the rule of another, and asks for more examples" {
  var editor = taught(mixed)
  expect editor.marks() == "**→???!!??" and editor.shows("→ Mill Lane 140: 000007")
  editor.retype(4, "Ash Lane 3: 000905")
  expect editor.shows("What should line 9 become?")
  editor.press(escape)
  expect editor.marks() == "**→*++++?+" and editor.shows("→ Mill Lane 140: 000007")
  expect editor.shows("10 8, 14 broadway + retype a line of this layout")
}

test "the title bar counts + lines separately, and n stops at them" {
  var editor = half_taught()
  expect editor.shows("notes.txt unsaved ✓ 3 done → 1 predicted ? 1 in doubt + 5 to teach")
  expect editor.app.selected == 8
  editor.press("n")
  expect editor.app.selected == 9
  expect editor.shows("Layout (4 lines, 1 example): number , number text")
}

test "a and A leave the + lines, and say how many" {
  var editor = half_taught()
  editor.press(each("a", "A"))
  expect editor.shows("Accepted 1 prediction. Left 5 lines marked +.")
  expect editor.shows("What should line 9 become?")
  editor.press(escape)
  expect editor.marks() == "**✓*++++?+"
}

test "a layout's second example gives it its own rule" {
  var editor = taught_twice()
  expect editor.app.selected == 5 and editor.shows("→ High Street 9: 020417")
  expect editor.marks() == "**→**→++??"
  expect editor.shows("Rule: [phrase 1, capitalized] [last number]: [number 1, 6 digits]")
  editor.go_to(1)
  expect editor.shows("Rule: [phrase 1, capitalized] [number 1]: [last number, 6 digits]")
}

test "a line with no rule says why, and what to do" {
  var editor = half_taught()
  editor.go_to(each(4, 5))
  expect editor.says("No rule fits the file's 3 examples. Retype a second line of this layout")
  editor.go_to(7)
  expect editor.says("No rule fits the file's 3 examples. Retype two lines of this layout")

  editor = taught()
  editor.press(down + retyped("CALL BACK") + up)
  expect editor.says("No other line has this layout, so retyping this one is enough.")
}

test "she stays on an answer that leaves its layout with no rule, and can keep it as a one-off" {
  var editor = taught_twice()
  editor.go_to(9)
  editor.press("\r")
  choices = editor.choices()
  editor.press(escape)

  editor.retype(10, "see the office")
  expect editor.app.selected == 9 and editor.app.mode is :browsing
  expect editor.shows("No rule fits this layout's 3 examples.") and not editor.shows("press a")
  expect editor.marks() == "**→**!++?*" and editor.shows("! this layout has no rule")
  editor.press(up + "\r")
  expect editor.choices() == choices

  editor.press(escape)
  editor.press(down + "k")
  expect editor.shows("= see the office") and editor.shows("→ High Street 9: 020417")
}

test "she stays on a retyped line only if its own layout has two examples and no rule" {
  var editor = taught_twice()
  editor.retype(7, "call back")
  expect editor.app.selected == 7
  editor.retype(8, "bring the key")
  expect editor.app.selected == 7 and editor.shows("No rule fits this layout's 2 examples.")
  editor.retype(6, "High Street 9: 020417")
  expect editor.app.selected == 6
}

test "as README.md warns, fixed text can put a wrong word in" {
  var editor = Editor(["5 jan 2027", "6 jan 2027", "30 dec 2026"])
  editor.press(retyped("2027-01-05") + retyped("2027-01-06"))
  expect editor.shows("3 30 dec 2026 → 2026-01-30")
}

test "K keeps the open lines of a layout and says how many, and one u takes that back" {
  var editor = taught_twice()
  editor.press(escape)
  editor.go_to(7)
  editor.press("K")
  expect editor.marks() == "**→**→==??" and editor.shows("Kept 2 lines.")
  expect editor.app.mode is :browsing and editor.app.selected == 6
  expect editor.shows("k keep as it is K keep layout r reset line u undo")
  editor.press("u")
  expect editor.marks() == "**→**→++??"
}

test "K leaves examples and accepted lines alone" {
  var editor = half_taught()
  editor.press("a{escape}")
  editor.retype(5, "Park Avenue 28: 000061")
  editor.go_to(1)
  editor.press("K")
  expect editor.marks() == "**✓**→++=?" and editor.shows("Kept 1 line.")

  // With nothing left to keep, there's no more to undo.
  editor.press("K")
  expect editor.shows("Kept 0 lines.")
  editor.press("u")
  expect editor.marks() == "**✓**→++??"
}

test "K in a question goes on to the next one" {
  var editor = taught(mixed)
  editor.press(down + "\r")
  expect editor.shows("choose Enter type it k keep as it is K keep layout Esc decide later")
  editor.press("K")
  expect editor.shows("Kept 4 lines.") and editor.shows("What should line 9 become?")
  editor.press("K")
  expect editor.marks() == "**====!!==" and editor.shows("Kept 2 lines.")
}

test "she's told of predictions that are left, if K settles the last question" {
  var editor = taught(mixed[..6])
  editor.press(down + "\rK")
  expect editor.shows("Kept 3 lines. Check the new predictions, and press a to accept them.")
}

test "K keeps the finished lines of a half-done file, to the byte" {
  park = "Park Avenue 28: 000061"
  var editor = Editor([oak, elm, "140 mill lane 7", "9 high street 20417", "3 ash lane 905", park])
  editor.retype(3, "Mill Lane 140: 000007")
  editor.retype(4, "High Street 9: 020417")
  editor.press("a")
  expect editor.shows("✓ Ash Lane 3: 000905") and editor.shows("What should line 6 become?")
  editor.press("K")
  expect editor.marks() == "==**✓=" and editor.app.mode is :browsing
  editor.press("s")
  expect io.read_text("notes.txt")
    == "{oak}\n{elm}\nMill Lane 140: 000007\nHigh Street 9: 020417\nAsh Lane 3: 000905\n{park}"
}

// She has accepted lines by these keys, and only then corrected the capitals of line 3.
fn corrected_late(keys: Str = "a", lines: [Text] = capitals) -> Editor {
  var editor = taught(lines)
  editor.press(keys)
  editor.retype(3, mill)
  editor
}

test "an accepted line that's out of date keeps its text, and shows its new prediction if selected" {
  var editor = corrected_late()
  expect editor.app.selected == 3 and editor.shows("4 3 ash lane 905 ✓ ash lane 3: 000905")
  expect editor.shows("out of date") and editor.shows("Ash Lane 3: 000905")
  expect not editor.shows("Park Avenue")

  screen = editor.frame().text()
  editor.press(" ")
  expect editor.frame().text() == screen and editor.app.selected == 3

  editor.go_to(each(3, 6))
  expect not editor.shows("out of date")
}

test "Enter starts from the accepted text of a line that's out of date, and n stops there" {
  var editor = corrected_late()
  for expected in [4, 3] {
    editor.press("n")
    expect editor.app.selected == expected
  }

  editor.press("\r")
  expect editor.shows("> ash lane 3: 000905")
}

test "a very long line that's out of date leaves room at 80 by 24 for its new prediction" {
  long = "ash lane" + "; ring first".repeat(40)
  var editor = Editor(["oak; street", "elm; road; 7", long])
  editor.press(retyped("oak; street.") + retyped("elm; road; 7.") + "Ay")
  editor.retype(1, "OAK; STREET.")
  editor.retype(2, "ELM; ROAD; 7.")
  expect editor.shows("Rule: [") and editor.shows("3 ash lane; ring first")
  expect editor.shows("✓ ash lane; ring first") and editor.shows("ASH LANE; RING FIRST")
  expect editor.shows("q quit") and editor.shows("u undo")
}

// What's beside lines 4 to 6 of the notes with odd capitals.
fn Editor.shows_last_lines(edit self, wanted: [Text]) -> Bool {
  [3, 4, 5].all(at => @has_row("{at + 1} {capitals[at]} {wanted[at - 3]}"))
}

const out_of_date: List<Text> = [
  "✓ ash lane 3: 000905",
  "✓ PARK AVENUE 28: 000061",
  "✓ High Street 9: 020417",
]

const up_to_date: List<Text> = [
  "✓ Ash Lane 3: 000905",
  "✓ Park Avenue 28: 000061",
  "✓ High Street 9: 020417",
]

test "a and A carry a late correction to the accepted lines, and one u takes that back" {
  var editor = corrected_late()
  key = each("a", "A")
  editor.press(key)
  expect editor.has_row("Accepted 0 predictions. Updated 2 lines.")
  expect editor.shows_last_lines(up_to_date) and not editor.shows("out of date")
  editor.press(key)
  expect editor.has_row("Accepted 0 predictions.")
  editor.press("u")
  expect editor.shows_last_lines(out_of_date) and editor.shows("* {mill}")
}

test "a line that she keeps while it's out of date isn't updated" {
  var editor = corrected_late()
  editor.go_to(5)
  editor.press("kA")
  expect editor.has_row("Accepted 0 predictions. Updated 1 line.")
  expect editor.shows("= PARK AVENUE 28: 000061") and not editor.shows("out of date")
}

test "one a accepts some lines and updates one that Space accepted, and one u takes back both" {
  var editor = corrected_late("{down} ")
  before = copy editor.app.sheet
  editor.press("a")
  expect editor.has_row("Accepted 2 predictions. Updated 1 line.")
  expect editor.shows_last_lines(up_to_date)
  editor.press("u")
  expect editor.app.sheet == before
}

test "accepted lines stay as they are if no rule fits" {
  var editor = taught(capitals)
  editor.press("a")
  editor.retype(3, "see the office")
  before = copy editor.app.sheet
  editor.press(each("a", "A"))
  expect editor.has_row("Accepted 0 predictions. Left 3 accepted lines to check.")
  expect editor.app.sheet == before
}

test "an accepted line that would be marked ? or ! stays as it is, and she isn't asked" {
  (line, mark) = each(("12a oak street 45", "?"), ("no access", "!"))
  var editor = Editor(notes[..2] + [Text(line)])
  editor.press(retyped("{notes[0]}.") + retyped("{notes[1]}.") + " ")
  editor.retype(1, oak)
  editor.retype(2, elm)
  editor.press(each("a", "A"))
  expect editor.has_row("Accepted 0 predictions. Left 1 accepted line to check.")
  expect editor.app.mode is :browsing
  expect editor.has_row("✓ {line}.") and not editor.shows("out of date")
  editor.press("r")
  expect editor.marks() == "**{mark}"
}

test "a save writes what she accepted until she updates it, and there's still one copy" {
  var editor = corrected_late()
  editor.press("s")
  expect saved_lines()[3] == "ash lane 3: 000905" and not editor.shows("unsaved")
  editor.press("a")
  expect editor.shows("notes.txt unsaved")
  editor.press("s")
  expect saved_lines()[3] == "Ash Lane 3: 000905" and copies() == [capitals.join("\n")]
}

test "each line is updated by its own layout's rule, whichever line is selected" {
  var editor = taught(
    capitals[..2] + [
      "140 Mill Lane 7",
      "905, 3 Ash Lane",
      "61, 28 Park Avenue",
      "20417, 9 HIGH STREET",
      "8, 14 church lane",
    ]
  )
  editor.retype(4, "Ash Lane 3: 000905")
  editor.retype(5, "Park Avenue 28: 000061")
  editor.press("a")
  editor.retype(6, "High Street 9: 020417")
  editor.go_to(1)
  before = copy editor.app.sheet
  editor.press("a")
  expect editor.has_row("Accepted 0 predictions. Updated 1 line.")
  expect editor.shows("✓ Church Lane 14: 000008")
  expect editor.app.sheet.lines[..6] == before.lines[..6]
}

// The last of these has a prediction, but its layout has no example.
const with_new_layout: List<Text> =
  ["12 Oak Street 4531 est"] + capitals[1..4] + ["8 church lane 14 est; dog"]

test "only A updates a line whose layout has no example, and selecting it says so" {
  var editor = corrected_late("Ay", with_new_layout)
  expect editor.shows("This line is out of date. Press a to make it:")
  editor.press("{down}a")
  expect editor.has_row("Accepted 0 predictions. Updated 1 line. Left 1 accepted line to check.")
  expect editor.has_row("✓ church lane 8: 000014") and editor.has_row("Church Lane 8: 000014")
  expect editor.shows("Its layout has no example, so press A to make it:")
  editor.press("Ay")
  expect editor.has_row("Accepted 0 predictions. Updated 1 line.")
  expect editor.has_row("✓ Church Lane 8: 000014")
}

test "the number updated comes before the number left, even if a goes on to a question" {
  var editor = corrected_late("{down} ", with_new_layout + ["12a oak street 45"])
  editor.press("a")
  expect editor.has_row("Accepted 0 predictions. Updated 1 line. Left 1 line marked ~.")
  expect editor.shows("What should line 6 become?")
}

// She has accepted lines 3 and 4 in capitals, and then taught a rule that drops the last field.
fn corrected_to_drop(remark: Str = "bad leak") -> Editor {
  var editor =
    Editor(["Oak Street;4531;ok", "Elm Road;88;ok", "Ash Lane;905;{remark}", "Mill Lane;7;ok"])
  editor.press(retyped("OAK STREET;4531;OK") + retyped("ELM ROAD;88;OK") + "a")
  editor.retype(1, "OAK STREET: 4531")
  editor.retype(2, "ELM ROAD: 88")
  editor
}

test "a doesn't drop a remark from an accepted line" {
  var editor = corrected_to_drop()
  editor.press("a")
  expect editor.shows("✓ ASH LANE;905;BAD LEAK") and editor.shows("✓ MILL LANE: 7")
  expect editor.has_row("Accepted 0 predictions. Updated 1 line. Left 1 accepted line to check.")
}

test "selecting a line whose update would drop a remark names its words, and says to press A" {
  var editor = corrected_to_drop()
  editor.press("a")
  editor.go_to(1)
  editor.press("n")
  expect editor.app.selected == 2
  expect editor.shows("so press A to make it:") and editor.has_row("ASH LANE: 905")
  expect editor.has_row("Leaves out 2 words that no example does: bad, leak")
  editor.press("A")
  expect editor.shows("Also rewrite 1 line") and editor.shows("✓ ASH LANE;905;BAD LEAK")
  editor.press("y")
  expect editor.has_row("✓ ASH LANE: 905") and not editor.shows("Leaves out")
  editor.press("u")
  expect editor.has_row("✓ ASH LANE;905;BAD LEAK")
}

test "a very long line that would be ~ for both reasons leaves room at 80 by 24 to give both" {
  var editor =
    Editor(["oak;est", "elm; road; 7;est", "ash" + "; ring first".repeat(40) + ";bad leak"])
  editor.press(retyped("oak;est.") + retyped("elm; road; 7;est.") + " ")
  editor.retype(1, "OAK")
  editor.retype(2, "ELM; ROAD; 7")
  expect editor.shows("✓ ash; ring first") and editor.shows("ASH; RING FIRST")
  expect editor.shows("Its layout has no example, so press A") and editor.shows(": bad, leak")
  expect editor.shows("q quit") and editor.shows("u undo")
}

test "a and A count an accepted line that the rules now disagree about, and n finds it" {
  lines: List<Text> = [
    "Oak Street 104531", "Elm Road 200088", "Mill Lane 7", "Ash Lane 905", "Old Mill Road 61",
  ]
  var editor = Editor(lines)
  editor.press("\r m3\r\r m3\ra" + retyped("Mill Lane 000007 m3") + "a")
  expect editor.has_row("Accepted 0 predictions. Updated 1 line. Left 1 accepted line to check.")
  editor.press("n")
  expect editor.app.selected == 4 and editor.has_row("✓ Old Mill Road 61 m3")
  expect editor.shows("the rules now disagree about it")
  editor.press("A")
  expect editor.has_row("Accepted 0 predictions. Left 1 accepted line to check.")
  expect editor.app.mode is :browsing and editor.has_row("notes.txt unsaved ✓ 5 done")

  editor.press("ka")
  expect editor.has_row("Accepted 0 predictions.")
  editor.press("n")
  expect editor.shows("No line is marked")
}

test "a counts an accepted line that only A updates, and n finds it" {
  var editor = Editor(["Oak Street 4531", "Elm Road 88", "MILL LANE 7", "ASH LANE, 905"])
  editor.press("\r m3\r\r m3\rAyn")
  expect editor.shows("No line is marked")
  editor.press("A")
  expect editor.has_row("Accepted 0 predictions.")

  editor.press(retyped("Mill Lane 7 m3") + "a")
  expect editor.has_row("Accepted 0 predictions. Left 1 accepted line to check.")
  editor.go_to(1)
  editor.press("n")
  expect editor.app.selected == 3 and editor.has_row("✓ ASH LANE, 905 m3")
  editor.press("Ay")
  expect editor.has_row("✓ Ash Lane, 905 m3")
}

test "End, Home and the page keys move through the lines" {
  var editor = taught()
  editor.press(each("\x1b[F", "\x1b[6~"))
  expect editor.app.selected == notes.size - 1
  editor.press(each("\x1b[H", "\x1b[5~"))
  expect editor.app.selected == 0
}

test "n goes around the marked lines" {
  var editor = taught()
  for expected in [3, 4, 5, 3] {
    editor.press("n")
    expect editor.app.selected == expected
  }
}

test "a line that fits no rule can be kept as a one-off, and reset" {
  var editor = taught()
  editor.press(down + retyped("CALL BACK") + up + "k")
  expect editor.shows("4 no access = CALL BACK") and editor.shows("→ Mill Lane")
  editor.press("r")
  expect editor.app.sheet == taught().app.sheet
}

test "u takes back one change at a time, even after a save" {
  var editor = taught()
  editor.press("a1su")
  expect editor.app.line().is_disputed() and editor.shows("✓ Mill Lane") and editor.shows("unsaved")
  editor.press("u")
  expect editor.app.sheet == taught().app.sheet and editor.app.selected == 2
  editor.press("uuu")
  expect editor.shows("nothing to undo")
}

test "retyping a line keeps its tabs and control characters" {
  line = "a\tb\x07\x1b[31m\rc "
  var editor = Editor([Text(line)])
  editor.press("\r!\r")
  expect editor.app.line().text() == "{line}!"
}

test "she can retype notes whose fields are separated by tabs" {
  var editor = Editor(["12\toak\t45", "7\telm\t88", "9\tash\t1"])
  editor.press(retyped("oak\t12\t45") + retyped("elm\t7\t88"))
  expect editor.app.line().prediction() == "ash\t9\t1"
}

test "each character that she types or pastes goes in at the cursor" {
  ascii = List.filled_by(95, at => Char(u8(32 + at)))
  for char in ascii + "\té’³水\u{a0}".char_list() {
    var editor = Editor()
    editor.press(retyped("{char}ab{left}{char}{pasted("{char}")}c"))
    expect editor.app.sheet.lines[0].text() == "{char}a{char}{char}cb"
  }
}

test "neither a key nor a paste puts a line break in a line" {
  var editor = Editor()
  ending = each("\n", "\r", "\r\n")
  editor.press("\r{clear}" + pasted("a{ending}b{ending}") + each("", "\n", "\x1b\r"))
  if editor.app.mode is :retyping(_) { editor.press("\r") }
  expect editor.app.sheet.lines[0].text() == "a b"
}

test "no control key keeps her from typing on" {
  key = Char(u8(each(1..32)))
  if key is '\r' | '\x03' | '\x1a' | '\x1b' { return }  // Enter, Ctrl-C, Ctrl-Z and Esc
  var editor = Editor()
  editor.press("\r{clear}{key}")
  editor.press("ab\r")
  line = editor.app.sheet.lines[0]
  expect line.is_example() and line.text().contains("ab") and not line.text().has('\n')
}

test "whatever keys are pressed, undoing them all restores the file" (choices: List<u8>) {
  set_time_limit(120s)
  keys = [
    up,
    down,
    escape,
    clear,
    "\r",
    " ",
    "a",
    "A",
    "y",
    "n",
    "k",
    "K",
    "r",
    "u",
    "s",
    "1",
    "2",
    pasted("x\ny"),
  ]
  var editor = taught()
  for choice in choices {
    editor.press(keys[choice % keys.size])
    expect io.read_text("notes.txt").count("\n") == notes.size - 1
  }

  editor.press(escape)
  editor.press("u".repeat(choices.size + 2) + "s")
  expect saved_lines() == notes
}

test "a screen of any size can be drawn" (columns: u8, rows: u8) {
  var editor = taught()
  editor.session.resize((Int(columns), Int(rows)))
  for keys in [down, "a", "\r", escape, "q"] { editor.press(keys) }
}

test "it says so when the search gives up, and carries on" {
  set_time_limit(120s)
  var generator = random.new(1)
  lines =
    List.filled_by(2, _ => List.filled_by(30, _ => "0".repeat(generator.below(6) + 1)).join(" "))
  var editor = Editor(lines + [lines[0], "no access"])
  for line in lines { editor.press(retyped(line.replace(" ", ""))) }
  expect editor.shows("too many ways") and editor.app.lesson().offered is none
  expect editor.app.sheet.example_count() == 2 and editor.app.selected == 1
  expect editor.shows("! this layout has no rule") and editor.shows("4 no access + retype a line")
  editor.go_to(4)
  expect editor.says("the file's examples match in too many ways. No other line has this layout")
  editor.press("u")
  expect editor.shows("retype a second line")
}
