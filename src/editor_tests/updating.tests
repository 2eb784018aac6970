// Accepted lines after a change of rule: updating them, and finding those that are to check.
import system { FakeDisk }
import ../samples { capitals, elm, mill, notes, oak }
import ./driver { Editor, copies, down, retyped, saved_lines, taught }

with Fs, Disk, FileInfo, FileControl = FakeDisk.new()

// The last of these has a prediction, but its layout has no example.
const with_new_layout: List<Text> =
  ["12 Oak Street 4531 est"] + capitals[1..4] + ["8 church lane 14 est; dog"]

const out_of_date: List<Text> = [
  "✓ ash lane 3: 000905",
  "✓ PARK AVENUE 28: 000061",
  "✓ High Street 9: 020417",
]

const up_to_date: List<Text> = [
  "✓ Ash Lane 3: 000905",
  "✓ Park Avenue 28: 000061",
  "✓ High Street 9: 020417",
]

// She has accepted lines by these keys, and only then corrected the capitals of line 3.
fn corrected_late(keys: Str = "a", lines: [Text] = capitals) -> Editor {
  var editor = taught(lines)
  editor.press(keys)
  editor.retype(3, mill)
  editor
}

// She has accepted lines 3 and 4 in capitals, and then taught a rule that drops the last field.
fn corrected_to_drop(remark: Str = "bad leak") -> Editor {
  var editor =
    Editor(["Oak Street;4531;ok", "Elm Road;88;ok", "Ash Lane;905;{remark}", "Mill Lane;7;ok"])
  editor.press(retyped("OAK STREET;4531;OK") + retyped("ELM ROAD;88;OK") + "a")
  editor.retype(1, "OAK STREET: 4531")
  editor.retype(2, "ELM ROAD: 88")
  editor
}

// What's beside lines 4 to 6 of the notes with odd capitals.
fn Editor.shows_last_lines(edit self, wanted: [Text]) -> Bool {
  [3, 4, 5].all(at => @has_row("{at + 1} {capitals[at]} {wanted[at - 3]}"))
}

test "an accepted line that's out of date keeps its text, and shows its new prediction if selected" {
  var editor = corrected_late()
  expect editor.app.selected == 3 and editor.shows("4 3 ash lane 905 ✓ ash lane 3: 000905")
  expect editor.shows("out of date") and editor.shows("Ash Lane 3: 000905")
  expect not editor.shows("Park Avenue")

  screen = editor.frame().text()
  editor.press(" ")
  expect editor.frame().text() == screen and editor.app.selected == 3

  editor.go_to(each(3, 6))
  expect not editor.shows("out of date")
}

test "Enter starts from the accepted text of a line that's out of date, and n stops there" {
  var editor = corrected_late()
  for expected in [4, 3] {
    editor.press("n")
    expect editor.app.selected == expected
  }

  editor.press("\r")
  expect editor.shows("> ash lane 3: 000905")
}

test "a very long line that's out of date leaves room at 80 by 24 for its new prediction" {
  long = "ash lane" + "; ring first".repeat(40)
  var editor = Editor(["oak; street", "elm; road; 7", long])
  editor.press(retyped("oak; street.") + retyped("elm; road; 7.") + "Ay")
  editor.retype(1, "OAK; STREET.")
  editor.retype(2, "ELM; ROAD; 7.")
  expect editor.shows("Rule: [") and editor.shows("3 ash lane; ring first")
  expect editor.shows("✓ ash lane; ring first") and editor.shows("ASH LANE; RING FIRST")
  expect editor.shows("q quit") and editor.shows("u undo")
}

test "a and A carry a late correction to the accepted lines, and one u takes that back" {
  var editor = corrected_late()
  key = each("a", "A")
  editor.press(key)
  expect editor.has_row("Accepted 0 predictions. Updated 2 lines.")
  expect editor.shows_last_lines(up_to_date) and not editor.shows("out of date")
  editor.press(key)
  expect editor.has_row("Accepted 0 predictions.")
  editor.press("u")
  expect editor.shows_last_lines(out_of_date) and editor.shows("* {mill}")
}

test "a line that she keeps while it's out of date isn't updated" {
  var editor = corrected_late()
  editor.go_to(5)
  editor.press("kA")
  expect editor.has_row("Accepted 0 predictions. Updated 1 line.")
  expect editor.shows("= PARK AVENUE 28: 000061") and not editor.shows("out of date")
}

test "one a accepts some lines and updates one that Space accepted, and one u takes back both" {
  var editor = corrected_late("{down} ")
  before = copy editor.app.sheet
  editor.press("a")
  expect editor.has_row("Accepted 2 predictions. Updated 1 line.")
  expect editor.shows_last_lines(up_to_date)
  editor.press("u")
  expect editor.app.sheet == before
}

test "accepted lines stay as they are if no rule fits" {
  var editor = taught(capitals)
  editor.press("a")
  editor.retype(3, "see the office")
  before = copy editor.app.sheet
  editor.press(each("a", "A"))
  expect editor.has_row("Accepted 0 predictions. Left 3 accepted lines to check.")
  expect editor.app.sheet == before
}

test "an accepted line that would be marked ? or ! stays as it is, and she isn't asked" {
  (line, mark) = each(("12a oak street 45", "?"), ("no access", "!"))
  var editor = Editor(notes[..2] + [Text(line)])
  editor.press(retyped("{notes[0]}.") + retyped("{notes[1]}.") + " ")
  editor.retype(1, oak)
  editor.retype(2, elm)
  editor.press(each("a", "A"))
  expect editor.has_row("Accepted 0 predictions. Left 1 accepted line to check.")
  expect editor.app.mode is :browsing
  expect editor.has_row("✓ {line}.") and not editor.shows("out of date")
  editor.press("r")
  expect editor.marks() == "**{mark}"
}

test "a save writes what she accepted until she updates it, and there's still one copy" {
  var editor = corrected_late()
  editor.press("s")
  expect saved_lines()[3] == "ash lane 3: 000905" and not editor.shows("unsaved")
  editor.press("a")
  expect editor.shows("notes.txt unsaved")
  editor.press("s")
  expect saved_lines()[3] == "Ash Lane 3: 000905" and copies() == [capitals.join("\n")]
}

test "each line is updated by its own layout's rule, whichever line is selected" {
  var editor = taught(
    capitals[..2] + [
      "140 Mill Lane 7",
      "905, 3 Ash Lane",
      "61, 28 Park Avenue",
      "20417, 9 HIGH STREET",
      "8, 14 church lane",
    ]
  )
  editor.retype(4, "Ash Lane 3: 000905")
  editor.retype(5, "Park Avenue 28: 000061")
  editor.press("a")
  editor.retype(6, "High Street 9: 020417")
  editor.go_to(1)
  before = copy editor.app.sheet
  editor.press("a")
  expect editor.has_row("Accepted 0 predictions. Updated 1 line.")
  expect editor.shows("✓ Church Lane 14: 000008")
  expect editor.app.sheet.lines[..6] == before.lines[..6]
}

test "only A updates a line whose layout has no example, and selecting it says so" {
  var editor = corrected_late("Ay", with_new_layout)
  expect editor.shows("This line is out of date. Press a to make it:")
  editor.press("{down}a")
  expect editor.has_row("Accepted 0 predictions. Updated 1 line. Left 1 accepted line to check.")
  expect editor.has_row("✓ church lane 8: 000014") and editor.has_row("Church Lane 8: 000014")
  expect editor.shows("Its layout has no example, so press A to make it:")
  editor.press("Ay")
  expect editor.has_row("Accepted 0 predictions. Updated 1 line.")
  expect editor.has_row("✓ Church Lane 8: 000014")
}

test "the number updated comes before the number left, even if a goes on to a question" {
  var editor = corrected_late("{down} ", with_new_layout + ["12a oak street 45"])
  editor.press("a")
  expect editor.has_row("Accepted 0 predictions. Updated 1 line. Left 1 line marked ~.")
  expect editor.shows("What should line 6 become?")
}

test "a leaves an open ~ line and an accepted one, A asks about both, and u takes back only A" {
  var editor =
    taught(with_new_layout[..4] + [capitals[5], with_new_layout[4], "9 ash lane 17 LEAK call back"])
  for line_number in [4, 6] {
    editor.go_to(line_number)
    editor.press(" ")
  }

  editor.retype(3, mill)
  editor.press("a")
  expect editor.says(
    "Accepted 1 prediction. Updated 1 line. Left 1 line marked ~. Left 1 accepted line to check."
  )
  editor.press("A")
  expect editor.shows("Also rewrite 2 lines")
  editor.press("y")
  expect editor.has_row("Accepted 1 prediction. Updated 1 line.")
  editor.press("u")
  expect editor.shows("✓ church lane 8: 000014") and editor.shows("~ Ash Lane 9: 000017")
  expect editor.shows("✓ Ash Lane 3: 000905")
}

test "a doesn't drop a remark from an accepted line" {
  var editor = corrected_to_drop()
  editor.press("a")
  expect editor.shows("✓ ASH LANE;905;BAD LEAK") and editor.shows("✓ MILL LANE: 7")
  expect editor.has_row("Accepted 0 predictions. Updated 1 line. Left 1 accepted line to check.")
}

test "selecting a line whose update would drop a remark names its words, and says to press A" {
  var editor = corrected_to_drop()
  editor.press("a")
  editor.go_to(1)
  editor.press("n")
  expect editor.app.selected == 2
  expect editor.shows("so press A to make it:") and editor.has_row("ASH LANE: 905")
  expect editor.has_row("Leaves out 2 words that no example does: bad, leak")
  editor.press("A")
  expect editor.shows("Also rewrite 1 line") and editor.shows("✓ ASH LANE;905;BAD LEAK")
  editor.press("y")
  expect editor.has_row("✓ ASH LANE: 905") and not editor.shows("Leaves out")
  editor.press("u")
  expect editor.has_row("✓ ASH LANE;905;BAD LEAK")
}

test "a very long line that would be ~ for both reasons leaves room at 80 by 24 to give both" {
  var editor =
    Editor(["oak;est", "elm; road; 7;est", "ash" + "; ring first".repeat(40) + ";bad leak"])
  editor.press(retyped("oak;est.") + retyped("elm; road; 7;est.") + " ")
  editor.retype(1, "OAK")
  editor.retype(2, "ELM; ROAD; 7")
  expect editor.shows("✓ ash; ring first") and editor.shows("ASH; RING FIRST")
  expect editor.shows("Its layout has no example, so press A") and editor.shows(": bad, leak")
  expect editor.shows("q quit") and editor.shows("u undo")
}

test "a and A count an accepted line that the rules now disagree about, and n finds it" {
  lines: List<Text> = [
    "Oak Street 104531", "Elm Road 200088", "Mill Lane 7", "Ash Lane 905", "Old Mill Road 61",
  ]
  var editor = Editor(lines)
  editor.press("\r m3\r\r m3\ra" + retyped("Mill Lane 000007 m3") + "a")
  expect editor.has_row("Accepted 0 predictions. Updated 1 line. Left 1 accepted line to check.")
  editor.press("n")
  expect editor.app.selected == 4 and editor.has_row("✓ Old Mill Road 61 m3")
  expect editor.shows("the rules now disagree about it")
  editor.press("A")
  expect editor.has_row("Accepted 0 predictions. Left 1 accepted line to check.")
  expect editor.app.mode is :browsing and editor.has_row("notes.txt unsaved ✓ 5 done")

  editor.press("ka")
  expect editor.has_row("Accepted 0 predictions.")
  editor.press("n")
  expect editor.shows("No line is marked")
}

test "a counts an accepted line that only A updates, and n finds it" {
  var editor = Editor(["Oak Street 4531", "Elm Road 88", "MILL LANE 7", "ASH LANE, 905"])
  editor.press("\r m3\r\r m3\rAyn")
  expect editor.shows("No line is marked")
  editor.press("A")
  expect editor.has_row("Accepted 0 predictions.")

  editor.press(retyped("Mill Lane 7 m3") + "a")
  expect editor.has_row("Accepted 0 predictions. Left 1 accepted line to check.")
  editor.go_to(1)
  editor.press("n")
  expect editor.app.selected == 3 and editor.has_row("✓ ASH LANE, 905 m3")
  editor.press("Ay")
  expect editor.has_row("✓ Ash Lane, 905 m3")
}
