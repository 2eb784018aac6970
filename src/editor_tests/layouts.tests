// Files with several layouts: whose examples a line goes by, and the lines that have no rule.
import system { FakeDisk }
import ../samples { mixed, oak }
import ./driver { Editor, down, escape, half_taught, retyped, taught, taught_twice, up }

with Fs, Disk, FileInfo, FileControl = FakeDisk.new()

test "the selected line's layout is shown, with how many lines and examples have it" {
  var editor = Editor(mixed)
  expect editor.shows("Layout (4 lines, 0 examples): number text number")
  editor.press(retyped(oak))
  expect editor.shows("Layout (4 lines, 1 example): number text number")
  editor.go_to(7)
  expect editor.shows("Layout (2 lines, 0 examples): text")

  // A line keeps the layout that it was opened with.
  editor.press(retyped("1; 2"))
  editor.go_to(7)
  expect editor.shows("Layout (2 lines, 1 example): text")
}

test "an answer about one layout leaves the rule of another, and asks for more examples" {
  var editor = taught(mixed)
  expect editor.marks() == "**→???!!??" and editor.shows("→ Mill Lane 140: 000007")
  editor.retype(4, "Ash Lane 3: 000905")
  expect editor.shows("What should line 9 become?")
  editor.press(escape)
  expect editor.marks() == "**→*++++?+" and editor.shows("→ Mill Lane 140: 000007")
  expect editor.shows("10 8, 14 broadway + retype a line of this layout")
}

test "the title bar counts + lines separately, and n stops at them" {
  var editor = half_taught()
  expect editor.shows("notes.txt unsaved ✓ 3 done → 1 predicted ? 1 in doubt + 5 to teach")
  expect editor.app.selected == 8
  editor.press("n")
  expect editor.app.selected == 9
  expect editor.shows("Layout (4 lines, 1 example): number , number text")
}

test "a and A leave the + lines, and say how many" {
  var editor = half_taught()
  editor.press(each("a", "A"))
  expect editor.shows("Accepted 1 prediction. Left 5 lines marked +.")
  expect editor.shows("What should line 9 become?")
  editor.press(escape)
  expect editor.marks() == "**✓*++++?+"
}

test "a layout's second example gives it its own rule" {
  var editor = taught_twice()
  expect editor.app.selected == 5 and editor.shows("→ High Street 9: 020417")
  expect editor.marks() == "**→**→++??"
  expect editor.shows("Rule: [phrase 1, capitalized] [last number]: [number 1, 6 digits]")
  editor.go_to(1)
  expect editor.shows("Rule: [phrase 1, capitalized] [number 1]: [last number, 6 digits]")
}

test "a line with no rule says why, and what to do" {
  var editor = half_taught()
  editor.go_to(each(4, 5))
  expect editor.says("No rule fits the file's 3 examples. Retype a second line of this layout")
  editor.go_to(7)
  expect editor.says("No rule fits the file's 3 examples. Retype two lines of this layout")

  editor = taught()
  editor.press(down + retyped("CALL BACK") + up)
  expect editor.says("No other line has this layout, so retyping this one is enough.")
}

test "she stays on an answer that leaves its layout with no rule, and can keep it as a one-off" {
  var editor = taught_twice()
  editor.go_to(9)
  editor.press("\r")
  choices = editor.choices()
  editor.press(escape)

  editor.retype(10, "see the office")
  expect editor.app.selected == 9 and editor.app.mode is :browsing
  expect editor.shows("No rule fits this layout's 3 examples.") and not editor.shows("press a")
  expect editor.marks() == "**→**!++?*" and editor.shows("! this layout has no rule")
  editor.press(up + "\r")
  expect editor.choices() == choices

  editor.press(escape)
  editor.press(down + "k")
  expect editor.shows("= see the office") and editor.shows("→ High Street 9: 020417")
}

test "she stays on a retyped line only if its own layout has two examples and no rule" {
  var editor = taught_twice()
  editor.retype(7, "call back")
  expect editor.app.selected == 7
  editor.retype(8, "bring the key")
  expect editor.app.selected == 7 and editor.shows("No rule fits this layout's 2 examples.")
  editor.retype(6, "High Street 9: 020417")
  expect editor.app.selected == 6
}
