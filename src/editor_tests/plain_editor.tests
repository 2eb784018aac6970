// A plain model of the editor, written from README.md and NOTES.md, and the comparison with it. It
// uses the real search and verdicts, which have models of their own, but must never call the code
// that marks, accepts or saves lines, or one slip would change both.
import io
import system { FakeDisk }
import ../model
import ../samples { tidy_notes, untidy_notes }
import ../search
import ./driver { Editor, escape, retyped, squeezed }

with Fs, Disk, FileInfo, FileControl = FakeDisk.new()

pub type Action =
  | retype_tidily
  | retype_oddly
  | choose(u8)
  | accept
  | accept_all
  | accept_even_partial
  | next_marked
  | keep
  | keep_layout
  | reset
  | undo
  | save
  | save_to_full_disk

// A line's mark and its text. The text of a line with no mark is its original.
type Row = (Text, Text)

fn examples_among(rows: [Row]) -> List<search.Example> {
  var examples = List<search.Example>()
  for at, (mark, rewritten) in rows {
    if mark == "*" {
      examples.push(search.Example { original: untidy_notes[at], rewritten })
    }
  }

  examples
}

// What should be beside each line. It searches afresh each time, and remembers nothing.
fn outcomes(rows: [Row]) -> List<Row> {
  examples = examples_among(rows)
  rows.map(((mark, text)) => if mark == "" { outcome(text, examples) } else { (mark, text) })
}

fn outcome(line: Str, of_file: [search.Example]) -> Row {
  if of_file.size < 2 { return ("", "") }
  own = of_file.filter(example => model.layout_of(example.original) == model.layout_of(line))
  examples = if own.size >= 2 { own[..] } else { of_file }
  match search.simplest_rules(examples)?.verdict(line) {
    none if own.size >= 2 => ("!", "this layout has no rule")
    none => ("+", "retype a line of this layout")
    some(:agreed(prediction)) => (
      if own.size > 0 and model.words_to_warn_of(examples, line, prediction).is_empty() {
        "→"
      } else {
        "~"
      },
      prediction,
    )
    some(:disputed) => ("?", "the rules disagree")
    some(:unhandled) => ("!", "the rule can't handle this")
  }
}

// The mark and the prediction that a line would have, if it's accepted and out of date.
fn update_of(rows: [Row], at: Int) -> Row? {
  if rows[at].0 != "✓" { return none }
  (mark, text) = outcome(untidy_notes[at], examples_among(rows))
  if mark is "→" | "~" and text != rows[at].1 { (mark, text) } else { none }
}

// What she should be told about a line, if it's accepted and to check.
fn warning_for(rows: [Row], at: Int) -> Text? {
  if rows[at].0 != "✓" { return none }
  (mark, text) = outcome(untidy_notes[at], examples_among(rows))
  match mark {
    "→" | "~" if text != rows[at].1 => "This line is out of date."
    "?" => "Check this line: the rules now disagree about it."
    "!" if text.contains("handle") => "Check this line: the rule now can't handle it."
    "!" => "Check this line: its layout now has no rule."
    "+" => "Check this line: its layout now needs more examples."
    else => none
  }
}

fn file_of(rows: [Row]) -> Text {
  endings = ["\r\n", "\n", "\n", "\r\n", "\r\n", "\n", "\n", "\r\n", ""]
  "\u{feff}" + List.filled_by(rows.size, at => rows[at].1 + endings[at]).join("")
}

// Does the action on the selected line, and does to `rows` what README.md says that it does.
fn Editor.act(edit self, action: Action, edit rows: List<Row>) {
  at = @app.selected
  before = outcomes(rows)
  is_asked = before[at].0 == "?"
  match action {
    :retype_tidily | :retype_oddly => {
      typed = if action is :retype_tidily { tidy_notes[at] } else { untidy_notes[at].upper_ascii() }
      @press(if is_asked { "\r" + retyped(typed) } else { retyped(typed) })
      rows[at] = ("*", typed)
    }
    :choose(pick) => if is_asked {
      @press("\r")
      choices = @choices()
      (key, choice) = (pick % choices.size + 1, copy choices[pick % choices.size])
      expect @shows("{key} {choice}")
      @press("{key}")
      rows[at] = ("*", choice)
    }
    :accept => {
      @press(" ")
      if before[at].0 is "→" | "~" { rows[at] = ("✓", before[at].1) }
    }
    :accept_all | :accept_even_partial => {
      @press(if action is :accept_all { "a" } else { "A" })
      offers = List.filled_by(rows.size, other => update_of(rows, other) else before[other])
      in_doubt = if action is :accept_all { 0 } else { offers.count(((mark, _)) => mark == "~") }
      expect @shows("Also rewrite") == (in_doubt > 0)
      if in_doubt > 0 {
        expect @shows("Also rewrite {in_doubt} line")
        @press("y")
      }

      for other, (mark, text) in offers {
        if mark == "→" or (mark == "~" and action is :accept_even_partial) {
          rows[other] = ("✓", text)
        }
      }

      count =
        List.filled_by(rows.size, other => warning_for(rows, other)).count(why => why is not none)
      ending = " Left {count.with_noun("accepted line", "accepted lines")} to check."
      expect if count == 0 { not @says("to check") } else { @app.notice.ends_with(ending) }
    }
    :next_marked => {
      @press("n")
      stop = List.filled_by(rows.size, step => (at + 1 + step) % rows.size).first_where(other => {
        before[other].0 is "?" | "!" | "~" | "+" or warning_for(rows, other) is not none
      })

      expect @app.selected == (stop else at) and @shows("No line is marked") == (stop is none)
    }
    :keep => {
      @press("k")
      rows[at].0 = "="
    }
    :keep_layout => {
      @press("K")
      for edit row in rows {
        if row.0 == "" and model.layout_of(row.1) == model.layout_of(untidy_notes[at]) {
          row.0 = "="
        }
      }
    }
    :reset => {
      @press("r")
      rows[at] = ("", untidy_notes[at])
    }
    :undo => @press("u")
    :save | :save_to_full_disk => {
      Fs.free_bytes = if action is :save { 1 << 20 } else { 0 }
      @press("s")
    }
  }

  @press(escape)
}

// Teaches two lines, and then does each action on its line.
pub fn expect_what_the_model_says(steps: [(u8, Action)]) {
  var rows: List<Row> = untidy_notes.map(note => (Text(""), note)), past = List<List<Row>>()
  var on_disk = file_of(rows)
  io.save("notes.txt", on_disk)
  var editor = Editor.open()

  start: List<(u8, Action)> = [(0, :retype_tidily), (1, :retype_tidily)]
  for (line, action) in start + steps {
    editor.go_to(line % untidy_notes.size + 1)
    before = copy rows
    editor.act(action, edit rows)
    if rows != before { past.push(before) }
    if action is :undo and past.pop() is some(earlier) { rows = earlier }
    if action is :save { on_disk = file_of(rows) }

    expect io.read_text("notes.txt") == on_disk
    expect editor.shows("unsaved") == (file_of(rows) != on_disk)
    screen = editor.rows()
    for at, (mark, text) in outcomes(rows) {
      expect screen.has(squeezed("{at + 1} {untidy_notes[at]} {mark} {text}"))
    }

    if warning_for(rows, editor.app.selected) is some(warning) {
      expect editor.shows(warning)
    } else {
      expect not editor.shows("Check this line")
    }

    update = update_of(rows, editor.app.selected)
    expect editor.shows("out of date") == (update is not none)
    if update is some((mark, text)) {
      expect screen.has(text) and editor.shows("press A") == (mark == "~")
    }
  }
}
