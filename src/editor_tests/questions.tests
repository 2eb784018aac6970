// Lines that are marked ?: when she's asked, how she answers, and what a question shows.
import system { FakeDisk }
import ../app { Question }
import ../model
import ../pieces
import ../rules { Rewrites }
import ../samples { mixed, notes }
import ./driver { Editor, down, escape, retyped, saved_lines, taught }

with Fs, Disk, FileInfo, FileControl = FakeDisk.new()

const more_rewrites = "There are more rewrites than these 9."
const some_cannot = "Some of the rules can't handle this line."

// After README's two examples, she presses Enter on this line.
fn asked_about(line: Str) -> Editor {
  var editor = taught(notes[..2] + [Text(line)])
  editor.press("\r")
  editor
}

test "accepting all asks about a disputed line, and the answer settles the ones like it" {
  var editor = taught()
  editor.press("a")
  expect editor.shows("What should line 5 become?")
  choices = editor.choices()
  wanted = choices.find("Oak Street 12a: 000045") else panic("it's among {choices}")
  expect editor.shows("{wanted + 1} Oak Street 12a: 000045")
  editor.press("{wanted + 1}")
  expect editor.app.mode is :browsing and editor.shows("→ Elm Road 9b: 000301")
  expect editor.shows("press a to accept them")
  editor.press("as")
  expect saved_lines()[3..6] == ["no access", "Oak Street 12a: 000045", "Elm Road 9b: 000301"]
}

test "she isn't told to press a while there's another question" {
  var editor = taught()
  editor.press("{down}{down}\rk")
  expect editor.shows("What should line 6 become?") and not editor.shows("press a")
}

test "a disputed line stays as it is until it's answered" {
  var editor = taught()
  editor.press(each("a", "{down}{down} ", "{down}{down}\r"))
  expect editor.app.mode is :asking(_)
  editor.press(escape)
  editor.press("s")
  expect saved_lines()[3..6] == notes[3..6]
}

test "she can keep a disputed line, or type her own answer" {
  var editor = taught()
  editor.press("ak")
  expect editor.shows("= 12a oak street 45") and editor.shows("What should line 6 become?")
  editor.press(retyped("Elm Road 9B: 000301") + "s")
  expect saved_lines()[4..6] == ["12a oak street 45", "Elm Road 9B: 000301"]
}

test "after an answer that she types, she's asked about the next disputed line" {
  var editor = taught(notes[..2] + ["31 old mill road 20417", "12a oak street 45"])
  editor.press("a" + retyped("Old Mill Road 31: 020417"))
  expect editor.shows("What should line 4 become?")
}

test "a question says that there are more rewrites than its nine" {
  var editor = asked_about("5 oak street 8 9")
  expect editor.shows("1-9 choose") and editor.shows(more_rewrites)
}

test "a question with a single choice says that some of the rules can't handle the line" {
  var editor = asked_about("5 oak street -8")
  expect editor.shows("1 Oak Street 5: 000008") and editor.shows("1 choose")
  expect editor.shows(some_cannot) and not editor.shows(more_rewrites)
}

test "a question that shows all there is says no more" {
  var editor = asked_about("5 oak street 45.5")
  expect editor.shows("1-6 choose")
  expect not editor.shows(more_rewrites) and not editor.shows(some_cannot)
}

test "a question accounts for what every rule makes of its line" (picks: [u8; 5]) {
  set_time_limit(120s)
  tokens = ["", " oak", " old mill", " 8", " 9", "a", " -7", ".5"]
  line = "5" + picks.map(pick => tokens[pick % tokens.size]).join("")
  var editor = asked_about(line)
  offered = copy editor.app.lesson().offered else panic("a rule fits")
  made = model.paths_into(offered, offered.nodes.size - 1)
    .map(rule => pieces.rewrite_for_tests(rule, line))
  if made.all(text => text == made[0]) { return }

  rewrites = Set.of(made.filter_map(text => text))
  rows = Set.of(editor.frame().text().lines().map(row => Text(row.trim())))
  shown = rewrites.count(text => "123456789".chars.any(key => rows.has("{key} {text}")))
  expect shown == min(rewrites.size, 9)
  expect editor.shows(more_rewrites) == (shown < rewrites.size)
  expect editor.shows(some_cannot) == made.has(none)
}

test "a question says if its line's layout has no example" {
  var editor = taught(mixed)
  editor.press(down + "\r")
  expect editor.shows("What should line 4 become?") and editor.shows("layout has no example")
  editor.press(retyped("Ash Lane 3: 000905"))
  expect editor.shows("What should line 9 become?") and not editor.shows("has no example")
}

test "she can see how the choices for a long note differ, even at its end" {
  remark = "ring first, ".repeat(25) + "dog"
  var editor = Editor(["12 oak street; ok", "7 elm road; all fine", "31 old mill quay; {remark}"])
  editor.press(retyped("ok; Oak Street 12") + retyped("all fine; Elm Road 7") + "a")
  expect editor.choices().has("{remark}; Old Mill Quay 31")
  expect editor.words_by_scrolling().has("Quay")
}

test "all of a question's line and choices can be read, however many and long they are" {
  set_time_limit(120s)
  (choice_count, word_count) = (each(1, 2, 9), each(1, 15, 70))
  texts = List.filled_by(choice_count + 1, text => {
    List.filled_by(word_count, word => "w{text}.{word}").join(" ")
  })

  var editor = Editor(texts[..1])
  editor.session.resize(each((40, 12), (80, 24), (200, 50)))
  says_more = each(false, true)
  editor.app.mode = :asking(Question {
    choices: Rewrites { texts: texts[1..], has_more: says_more },
    all_rules_handle: not says_more,
  })

  expect editor.shows("become?")
  seen = editor.words_by_scrolling()
  for word in texts.join(" ").words() { expect seen.has(word) }
}
