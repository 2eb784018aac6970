// Giving examples, and the rule and the predictions that they bring.
import random
import system { FakeDisk }
import ../samples { oak }
import ./driver { Editor, escape, retyped, taught }

with Fs, Disk, FileInfo, FileControl = FakeDisk.new()

test "it asks for one line, and then for a second" {
  var editor = Editor()
  expect editor.shows("retype a line")
  editor.press(retyped(oak))
  expect editor.shows("1 12 oak street 4531 * {oak}") and editor.shows("retype a second line")
}

test "predictions are faint, beside their lines, and the other lines are marked" {
  var editor = taught()
  expect editor.shows("7 3 park avenue 12 → Park Avenue 3: 000012")
  expect editor.frame()
    .runs()
    .any(row => row.any(run => run.text.contains("Park") and run.style.dim))
  expect editor.shows("4 no access ! the rule can't handle this")
  expect editor.shows("5 12a oak street 45 ? the rules disagree")
}

test "the rule is shown in words" {
  var editor = taught()
  expect editor.shows("Rule: [phrase 1, capitalized] [number 1]: [last number, 6 digits]")
}

test "a rule can drop leading zeros, lower the case and take an initial" {
  var editor = Editor(["ann LEE 007", "bob ROY 0120", "cy DAY 03"])
  editor.press(retyped("7 lee, A.") + retyped("120 roy, B."))
  expect editor.has_row("3 cy DAY 03 → 3 day, C.")
  expect editor.has_row(
    "Rule: [number 1, no leading zeros] [last word, lower case], [word 1, initial]."
  )
}

test "a correction starts from the prediction, and Esc drops it" {
  var editor = taught()
  editor.press("\r!")
  expect editor.shows("> Mill Lane 140: 000007!")
  editor.press(escape)
  expect editor.app.mode is :browsing and editor.app.sheet == taught().app.sheet
}

test "correcting a prediction refines the rule" {
  var editor = Editor()
  editor.press(retyped("oak street 4531") + retyped("elm road 88"))
  expect editor.shows("→ mill lane 7")
  editor.press("\r\x7f07\r")
  expect editor.shows("* mill lane 07") and editor.shows("→ park avenue 12")
}

test "as README.md warns, fixed text can put a wrong word in" {
  var editor = Editor(["5 jan 2027", "6 jan 2027", "30 dec 2026"])
  editor.press(retyped("2027-01-05") + retyped("2027-01-06"))
  expect editor.shows("3 30 dec 2026 → 2026-01-30")
}

test "it says so when no rule fits, and an example can be mended" {
  var editor = taught()
  editor.press("\r!\r")
  expect editor.shows("No rule fits this layout's 3 examples") and not editor.shows("→")
  editor.press("\r\x7f\r")
  expect editor.shows("→ Park Avenue 3: 000012")
}

test "it says so when the search gives up, and carries on" {
  set_time_limit(120s)
  var generator = random.new(1)
  lines =
    List.filled_by(2, _ => List.filled_by(30, _ => "0".repeat(generator.below(6) + 1)).join(" "))
  var editor = Editor(lines + [lines[0], "no access"])
  for line in lines { editor.press(retyped(line.replace(" ", ""))) }
  expect editor.shows("too many ways") and editor.app.lesson().offered is none
  expect editor.app.sheet.example_count() == 2 and editor.app.selected == 1
  expect editor.shows("! this layout has no rule") and editor.shows("4 no access + retype a line")
  editor.go_to(4)
  expect editor.says("the file's examples match in too many ways. No other line has this layout")
  editor.press("u")
  expect editor.shows("retype a second line")
}
