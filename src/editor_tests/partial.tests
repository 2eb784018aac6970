// Open lines that are marked ~: when they are, what she's told, and what accepts them.
// updating.tests has the accepted lines that would be marked ~.
import system { FakeDisk }
import ../model
import ../samples { elm, oak, remarks }
import ../search
import ./driver { Editor, copies, down, escape, pasted, retyped, saved_lines, taught, up }

with Fs, Disk, FileInfo, FileControl = FakeDisk.new()

type Remark = List<u8> where it.size <= 4

// There are few words, spelled in several ways, so that lines often share them.
fn remark_text(remark: Remark) -> Text {
  tokens = [" est", " EST", " leak", "-Leak", " café", " CAFÉ", " ash", " dog's", "5", " 005", " 0"]
  remark.map(pick => tokens[pick % tokens.size]).join("")
}

test "a prediction that leaves out unusual words is marked ~, and counted separately" {
  var editor = taught(remarks)
  expect editor.shows("3 9 ash lane 17 LEAK call back ~ Ash Lane 9: 000017")
  expect editor.shows("4 3 mill lane 5 EST → Mill Lane 3: 000005")
  expect editor.shows("5 140 mill lane 0007 → Mill Lane 140: 000007")
  expect editor.shows("6 4 elm road 60 leak ~ Elm Road 4: 000060")
  expect editor.shows("✓ 2 done → 2 predicted ~ 2 partial")
  expect editor.shows("a accept all A with ~ too s save q quit")
}

test "the ~ marks follow today's examples" {
  var editor = taught(remarks)
  editor.press("\r\r")
  expect editor.marks() == "***→→→" and editor.shows("* Ash Lane 9: 000017")
  (keys, marks) = each(("u", "**~→→~"), ("{up}r", "**~→→~"), ("{up}k", "**=→→~"), ("ukr", "**~→→~"))
  editor.press(keys)
  expect editor.marks() == marks
}

test "a field that every example leaves out brings no ~, unless it has more words" {
  var editor = taught([
    "ann;12;oak street;4531",
    "bob;7;elm road;88",
    "cy;9;ash lane;17",
    "ann LEAK;3;mill lane;5",
  ])
  expect editor.shows("→ Ash Lane 9: 000017") and editor.shows("~ Mill Lane 3: 000005")
  editor.press("n")
  expect editor.shows("Leaves out 1 word that no example does: LEAK")
}

test "only its own layout's examples excuse the words that a line leaves out" {
  var editor = Editor([
    "oak street;12;ann",
    "elm road;7;bob",
    "3;mill lane;cy leak",
    "9;ash lane;di dog",
    "5;park avenue;cy leak",
    "high street;4;ann leak",
  ])
  for at, typed in ["12 oak street", "7 elm road", "3 mill lane", "9 ash lane"] {
    editor.retype(at + 1, typed)
    editor.press(escape)
  }

  expect editor.shows("→ 5 park avenue") and editor.shows("~ 4 high street")
  editor.go_to(6)
  expect editor.shows("Leaves out 1 word that no example of this layout does: leak")
}

test "as README.md warns, two examples that drop a remark let their layout lose another" {
  var editor = taught(remarks)
  expect editor.shows("~ Elm Road 4: 000060")
  editor.retype(4, "Mill Lane 3: 000005")
  expect editor.shows("4 elm road 60 leak → Elm Road 4: 000060")
}

test "a prediction is marked ~ until its layout has an example, and a leaves it" {
  var editor = Editor(["oak street 12", "elm road 7", "mill lane 140", "no access", "gate locked"])
  editor.press(retyped("OAK STREET 12") + retyped("ELM ROAD 7"))
  expect editor.shows("→ MILL LANE 140") and not editor.shows("has no example")
  expect editor.shows("~ NO ACCESS") and editor.shows("~ GATE LOCKED")
  editor.press("an")
  expect editor.marks() == "**✓~~"
  expect editor.shows("layout has no example") and not editor.shows("Leaves out")

  // Neither accepting nor keeping makes an example.
  editor.press(each(" ", "k"))
  expect editor.shows("~ GATE LOCKED")
  editor.press("u\r\r")
  expect editor.marks() == "**✓*→" and editor.shows("→ GATE LOCKED")
}

test "selecting a ~ line names the words that no example leaves out, and n goes to the next" {
  var editor = taught(remarks)
  expect editor.shows("Leaves out 3 words that no example does: LEAK, call, back")
  editor.press("n")
  expect editor.app.selected == 5 and editor.shows("Leaves out 1 word that no example does: leak")
  editor.press(up)
  expect not editor.shows("Leaves out")
}

test "all the words of a long remark are named, and she can still move on" {
  words = List.filled_by(150, at => "x{Char(u8(97 + at % 26))}{Char(u8(97 + at / 26))}")
  var editor = taught(remarks[..2] + ["9 ash lane 17 {words.join(" ")} dog"] + remarks[3..])
  for word in words { expect editor.shows("{word},") }
  expect editor.shows("dog") and editor.shows("u undo")
  editor.press(down)
  expect editor.app.selected == 3
}

test "a ~ line whose layout has no example still has its left-out words named" {
  var editor = taught(remarks[..2] + ["9 ash lane 17 LEAK; call back"])
  expect editor.shows("layout has no example")
  expect editor.shows("Leaves out 3 words that no example does: LEAK, call, back")
}

test "a very long note leaves room at 80 by 24 for its counts, its rule, its ~ and the keys" {
  long = "9 ash lane 17 LEAK" + "; ring first".repeat(40)
  var editor = taught(remarks[..2] + [long])
  expect editor.shows("Layout (1 line, 0 examples): number text number text ; text ; text")
  expect editor.shows("Rule: [") and editor.shows("3 9 ash lane 17 LEAK; ring first")
  expect editor.shows("layout has no example") and editor.shows("LEAK, ring, first")
  expect editor.shows("q quit") and editor.shows("u undo")
}

test "accepting all doesn't drop a remark that no example dropped" {
  var editor = taught(remarks)
  editor.press("as")
  expect saved_lines()[2] == "9 ash lane 17 LEAK call back"
  expect saved_lines()[3..]
    == ["Mill Lane 3: 000005", "Mill Lane 140: 000007", "4 elm road 60 leak"]
}

test "a says how many ~ lines it left, even if it goes on to a question" {
  var editor = taught(each(remarks, remarks + ["12a oak street 45"]))
  editor.press("a")
  expect editor.shows("Accepted 2 predictions. Left 2 lines marked ~.")
}

test "whatever the remarks, a accepts a prediction unless the model warns of its words or layout" (
  first: Remark,
  second: Remark,
  others: [Remark; 5],
) {
  set_time_limit(120s)
  examples = [
    search.Example { original: "12 oak street;{remark_text(first)}; 4531", rewritten: oak },
    search.Example { original: "7 elm road;{remark_text(second)}; 88", rewritten: elm },
  ]
  lines = others.map(remark => "9 ash lane;{remark_text(remark)}; 17")
  var editor = taught(examples.map(example => example.original) + lines)
  offered = search.simplest_rules(examples) else panic("a rule fits")
  editor.press("a")
  editor.press(escape)
  editor.press("s")
  for at, line in lines {
    :agreed(prediction) = offered.verdict(line) else continue
    words = model.words_to_warn_of(examples, line, prediction)
    is_known = examples.any(example => model.layout_of(example.original) == model.layout_of(line))
    expect saved_lines()[at + 2] == if is_known and words.is_empty() { prediction } else { line }
  }
}

test "Space accepts one ~ line, A accepts the rest, and one u takes that back" {
  var editor = taught(remarks)
  editor.press(" ")
  expect editor.marks() == "**✓→→~"
  editor.press("Ay")
  expect editor.marks() == "**✓✓✓✓" and editor.shows("Accepted 3 predictions.")
  expect editor.shows("✓ Ash Lane 9: 000017") and editor.shows("✓ Elm Road 4: 000060")
  editor.press("u")
  expect editor.marks() == "**✓→→~"
}

test "typing a line without pressing Enter loses no remark, and saves nothing" {
  lines = remarks[..2] + ["3 ash lane 905", remarks[2]]
  var editor = taught(lines)
  for key in "Ash La".chars {
    editor.press("{key}")
    expect editor.shows("Also rewrite 1 line whose prediction may be wrong (~)?")
  }

  editor.press("ne")
  expect editor.app.mode is :browsing and editor.marks() == "**→~"
  expect saved_lines() == lines and copies().is_empty()
}

test "no other key answers A's question, and no changes nothing" {
  var editor = taught(remarks)
  screen = editor.frame().text()
  editor.press("A")
  editor.press(each("a", "A", "Y", " ", "\r", "s", "u", "k", "q", down, pasted("y"), "\x03n"))
  expect editor.shows("Also rewrite 2 lines whose predictions may be wrong (~)?")
  editor.press(each("n", escape))
  expect editor.frame().text() == screen and copies().is_empty()
  editor.press("u")
  expect editor.marks() == "*"
}

test "a yes to A's question goes on to ask about the ? lines" {
  var editor = taught(remarks + ["12a oak street 45"])
  editor.press("Ay")
  expect editor.has_row("Accepted 4 predictions.") and editor.shows("What should line 7 become?")
}
