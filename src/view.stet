// What the screen shows, and what each key does.
import extra/term_ui as ui
import extra/tui { Style }
import ./app { App, Question }
import ./layouts { Layout }
import ./sheet { Line, Outlook, Sheet }
import ./wording

const faint = Style { dim: true }
const good = Style { color: :green }
const doubtful = Style { color: :yellow }
const question_style = Style { color: :yellow, bold: true }
const bad = Style { color: :red }

const no_example = "This line's layout has no example, so the rule may not suit it."

const paragraph_rows = 3
const title_gap = 2
const line_breaks = ascii_set("\r\n")

// This runs again after every key, so it changes the state only inside a handler.
pub fn show(edit app: App, path: Path) {
  // Nothing is accepted or saved but by its own key. Rewriting all the ~ lines takes a yes, and so
  // does overwriting.
  claim before App.accept_selected(_) { ui.is_pressed(:char(' '), _, _) returned true }
  claim before App.accept_all(_, includes_partial) {
    if includes_partial {
      (old app).mode is :confirming_partial(_) and ui.is_pressed(:char('y'), _, _) returned true
    } else {
      ui.is_pressed(:char('a'), _, _) returned true or ui.is_pressed(:char('A'), _, _) returned true
    }
  }

  claim before App.save(_, to, overwrites) {
    to == path
      and if overwrites {
        (old app).mode is :confirming_overwrite and ui.is_pressed(:char('y'), _, _) returned true
      } else {
        ui.is_pressed(:char('s'), _, _) returned true
      }
  }

  ui.intercept_keys(event => {
    app.notice.clear()
    if event is not :key(:char('c'), :ctrl) { return false }

    // Ctrl-C asks before it drops any work, and a second one goes through.
    asks = app.has_work_to_lose() and not app.is_confirming_quit
    if asks { app.is_confirming_quit = true }
    asks
  })

  title_bar(app, path)
  paragraph(layout_summary(app.sheet.value, app.line().layout.value), Style { color: :cyan })
  paragraph(rule_summary(app), Style { color: :cyan })
  line_list(edit app)
  ui.separator()
  match app.mode {
    _ if app.is_confirming_quit => confirm_quit(edit app)
    :browsing => browse(edit app, path)
    :retyping(_) => retype(edit app)
    :asking(question) => ask(edit app, question)
    :confirming_partial(count) => confirm_partial(edit app, count)
    :confirming_overwrite => confirm_overwrite(edit app, path)
  }
}

// The title bar uses the brief forms if the full ones don't fit, so that no count is cut off.
data Label { full: Text, brief: Text, style: Style = Style {} }

fn title_bar(app: App, path: Path) {
  counts = app.sheet.counts()
  tallies = [
    ("✓", counts.done, "done", good),
    ("→", counts.predicted, "predicted", faint),
    ("~", counts.partial, "partial", doubtful),
    ("?", counts.disputed, "in doubt", doubtful),
    ("!", counts.unhandled, "unhandled", bad),
    ("+", counts.untaught, "to teach", doubtful),
  ]
  var labels = List<Label>()
  if app.has_unsaved_changes() { labels.push(Label { full: "unsaved", brief: "unsaved" }) }
  for (mark, count, what, style) in tallies {
    if count > 0 {
      labels.push(Label { full: "{mark} {count} {what}", brief: "{mark} {count}", style })
    }
  }

  ui.with_size(height: :fixed(1), (columns, _) => ui.row(gap: title_gap, () => {
    ui.label("{path.display()}", style: Style { bold: true }, width: :fill)
    has_room = labels.sum(label => title_gap + label.full.char_count()) <= columns
    for label in labels {
      ui.label(if has_room { label.full } else { label.brief }, style: label.style)
    }
  }))
}

// The counts come first, since a very long layout is cut short.
fn layout_summary(current: Sheet, layout: Layout) -> Text {
  (lines, examples) = (current.line_count(layout), current.lessons.example_count(layout))
  counts = "{lines.with_noun("line", "lines")}, {examples.with_noun("example", "examples")}"
  "Layout ({counts}): {layouts.describe(layout)}"
}

// The selected line's rule, or why it has none and what to do.
fn rule_summary(app: App) -> Text {
  lesson = app.lesson()
  if lesson.offered is some(offered) { return "Rule: {wording.describe(offered.first())}" }

  examples = lesson.examples.size
  if examples == 0 {
    return "No examples yet. Press Enter, and retype a line the way you want it."
  }

  if examples == 1 {
    return "A rule needs two examples. Now retype a second line."
  }

  layout = app.line().layout.value
  is_taught = app.sheet.lessons.is_taught(layout)
  whose = if is_taught { "this layout's" } else { "the file's" }
  why = if lesson.has_given_up {
    "The search gave up, since {whose} examples match in too many ways."
  } else {
    "No rule fits {whose} {examples} examples."
  }

  advice = if is_taught and lesson.has_given_up {
    "Undo (u), and try other lines."
  } else if is_taught {
    "Mend one, undo (u), or keep one as a one-off (k)."
  } else if app.sheet.line_count(layout) == 1 {
    "No other line has this layout, so retyping this one is enough."
  } else if app.is_layout_new() {
    "Retype two lines of this layout to give it its own rule, or keep its lines (K)."
  } else {
    "Retype a second line of this layout to give it its own rule."
  }

  "{why} {advice}"
}

fn line_list(edit app: App) {
  count = app.sheet.lines.size
  selected = ui.list("lines", count, app.selected, takes_focus: false, at => {
    line = app.sheet.lines[at].value
    (outcome, style) = outcome_of(line)
    ui.row(gap: 1, () => {
      ui.label("{at + 1}", style: faint, align: :right, width: :fixed("{count}".size))
      ui.label(line.original, width: :fill)
      ui.label(outcome, style: style, width: :fill)
    })
  })

  // What's being typed belongs to the selected line, so the selection has to stay there.
  if app.mode is :browsing and not app.is_confirming_quit { app.select(selected) }
}

// What's shown beside a line. Each state has its own mark, so that it doesn't depend on color.
fn outcome_of(line: Line) -> (Text, Style) {
  match line.state {
    :open(none) => ("", faint)
    :open(some(:predicted(text))) => ("→ {text}", faint)
    :open(some(:partial(text, _))) => ("~ {text}", Style { ..doubtful, dim: true })
    :open(some(:disputed)) => ("? the rules disagree", doubtful)
    :open(some(:unhandled)) => ("! the rule can't handle this", bad)
    :open(some(:conflicting)) => ("! this layout has no rule", bad)
    :open(some(:untaught)) => ("+ retype a line of this layout", doubtful)
    :example(text) => ("* {text}", Style { ..good, bold: true })
    :accepted(text) => ("✓ {text}", good)
    :kept(text) => ("= {text}", Style {})
  }
}

fn browse(edit app: App, path: Path) {
  line_details(app)
  browsing_keys(edit app, path)
  notice(app)
  help([
    ("Enter", "retype"),
    ("Space", "accept"),
    ("a", "accept all"),
    ("A", "with ~ too"),
    ("s", "save"),
    ("q", "quit"),
  ])
  help([
    ("n", "next marked line"),
    ("k", "keep as it is"),
    ("K", "keep layout"),
    ("r", "reset line"),
    ("u", "undo"),
  ])
}

fn browsing_keys(edit app: App, path: Path) {
  if ui.is_pressed(:enter) { app.edit_selected() }
  if ui.is_pressed(:char(' ')) { app.accept_selected() }
  if ui.is_pressed(:char('a')) { app.accept_all() }
  if ui.is_pressed(:char('A')) { app.accept_all_or_confirm() }
  if ui.is_pressed(:char('n')) { app.select_next_marked() }
  if ui.is_pressed(:char('k')) { app.decide(:keep) }
  if ui.is_pressed(:char('K')) { app.keep_layout() }
  if ui.is_pressed(:char('r')) { app.decide(:reset) }
  if ui.is_pressed(:char('u')) { app.undo() }
  if ui.is_pressed(:char('s')) { app.save(path) }
  if ui.is_pressed(:char('q')) {
    if app.has_work_to_lose() { app.is_confirming_quit = true } else { ui.quit() }
  }
}

// The selected line, and any reason to check it.
fn line_details(app: App) {
  // The list may have had to cut these short.
  (outcome, style) = outcome_of(app.line())
  paragraph("  {app.line().original}")
  paragraph(outcome, style)
  if app.line().state is :open(some(:partial(_, doubts))) {
    if doubts.is_layout_new { paragraph(no_example, doubtful) }
    left_out_words(app, doubts.lost_words)
  }

  if app.sheet.reason_to_check(app.line()) is some(outlook) { why_to_check(app, outlook) }
}

// `outlook` is what the selected line would have, if it were open.
fn why_to_check(app: App, outlook: Outlook) {
  match outlook {
    :predicted(text) => offer_update("Press a", text)
    :partial(text, doubts) => {
      why = if doubts.is_layout_new { "Its layout has no example" } else { "It would lose words" }
      offer_update("{why}, so press A", text)
      left_out_words(app, doubts.lost_words)
    }
    :disputed => paragraph("Check this line: the rules now disagree about it.", doubtful)
    :unhandled => paragraph("Check this line: the rule now can't handle it.", doubtful)
    :conflicting => paragraph("Check this line: its layout now has no rule.", doubtful)
    :untaught => paragraph("Check this line: its layout now needs more examples.", doubtful)
  }
}

fn offer_update(how: Str, update: Str) {
  paragraph("This line is out of date. {how} to make it:", doubtful)
  paragraph("  {update}", faint)
}

// A long remark takes its rows from the list of lines, but never from the keys below it.
fn left_out_words(app: App, words: [Text]) {
  if words.is_empty() { return }
  goes_by_all = app.lesson().examples.size == app.sheet.example_count()
  example = if goes_by_all { "example" } else { "example of this layout" }
  ui.scroll("left out", takes_focus: false, height: :fit, () => {
    ui.text(
      "Leaves out {words.size.with_noun("word", "words")} that no {example} does: {words.join(", ")}",
      style: doubtful,
    )
  })
}

fn retype(edit app: App) {
  paragraph("  {app.line().original}")
  ui.row(gap: 1, () => {
    ui.label(">")
    if edit app.mode is :retyping(draft) and line_input(edit draft) {
      typed = draft.text()
      app.finish_retyping(typed)
    }
  })

  if ui.is_pressed(:escape) { app.mode = :browsing }
  help([("Enter", "use as an example"), ("Ctrl-U", "clear"), ("Esc", "cancel")])
}

// Returns true at Enter. It isn't a `ui.text_input`, since that has no way to type a tab.
fn line_input(edit draft: tui.Editor) -> Bool {
  ui.intercept_keys(event => {
    match event {
      :key(:tab, :plain) => _ = draft.handle_event(:paste("\t"))
      :paste(text) => _ = draft.handle_event(:paste(as_one_line(text)))

      // These would start a second line, or search a history that there isn't.
      :key(:enter, mods) if mods is not :plain => {}
      :key(:char('j' | 'r' | 's'), :ctrl) => {}
      else => return false
    }

    true
  })

  ui.autofocus("line")
  ui.command_input("line", edit draft, max_rows: paragraph_rows)
}

fn as_one_line(text: Str) -> Text {
  text.split_in(line_breaks).filter(line => not line.is_empty()).join(" ")
}

fn ask(edit app: App, question: Question) {
  choices = question.choices.texts
  if not app.notice.is_empty() { notice(app) }

  // Nothing here is cut short, since two choices may differ only at their ends.
  name = "question {app.selected}"  // So each line's question starts at its top.
  ui.autofocus(name)
  ui.scroll(name, height: :fit, () => {
    ui.text(
      "The simplest rules disagree. What should line {app.selected + 1} become?",
      style: question_style,
    )
    if app.is_layout_new() { ui.text(no_example, style: doubtful) }
    ui.text("  {app.line().original}")
    for at, choice in choices {
      ui.row(gap: 1, () => {
        ui.label("{at + 1}", style: question_style)
        ui.text(choice, width: :fill)
      })
    }
  })

  if question.choices.has_more {
    paragraph("There are more rewrites than these {choices.size}.", doubtful)
  }

  if not question.all_rules_handle {
    paragraph("Some of the rules can't handle this line.", doubtful)
  }

  for at, choice in choices {
    if ui.is_pressed(:char(Char(u8('1') + u8(at)))) { app.answer(:teach(choice)) }
  }

  if ui.is_pressed(:enter) { app.start_retyping() }
  if ui.is_pressed(:char('k')) { app.answer(:keep) }
  if ui.is_pressed(:char('K')) { app.keep_layout() }
  if ui.is_pressed(:escape) { app.mode = :browsing }
  digits = if choices.size == 1 { "1" } else { "1-{choices.size}" }
  help([
    (digits, "choose"),
    ("Enter", "type it"),
    ("k", "keep as it is"),
    ("K", "keep layout"),
    ("Esc", "decide later"),
  ])
}

fn confirm_partial(edit app: App, count: Int) {
  lines = count.with_noun("line whose prediction", "lines whose predictions")
  is_yes = yes_or_no("Also rewrite {lines} may be wrong (~)?") else return
  app.mode = :browsing
  if is_yes { app.accept_all(includes_partial: true) }
}

fn confirm_overwrite(edit app: App, path: Path) {
  if not app.notice.is_empty() { notice(app) }  // The file can change after it has been copied.
  is_yes = yes_or_no("Something else has changed the file. Save over those changes?") else return
  if is_yes { app.save(path, overwrites: true) } else { app.mode = :browsing }
}

fn confirm_quit(edit app: App) {
  is_yes = yes_or_no("Quit without saving your changes?") else return
  if is_yes { ui.quit() } else { app.is_confirming_quit = false }
}

// Returns none until the user answers.
fn yes_or_no(question: Str) -> Bool? {
  ui.text(question, style: question_style)
  help([("y", "yes"), ("n", "no")])
  if ui.is_pressed(:char('y')) { return true }
  if ui.is_pressed(:char('n')) or ui.is_pressed(:escape) { false } else { none }
}

// It's never cut short, since it may end with the name of a copy.
fn notice(app: App) { ui.text(app.notice, style: Style { bold: true }) }

// `ui.key_help` has only one row, which is too short for these keys.
fn help(keys: [(Str, Str)]) {
  ui.row(
    () => for at, (key, action) in keys {
      ui.label(if at == 0 { Text(key) } else { "   {key}" })
      ui.label(" {action}", style: faint)
    }
  )
}

// Its height is limited so that a very long line can't push the rest off the screen.
fn paragraph(text: Str, style: Style = Style {}) {
  ui.column(width: :fill, height: :at_most(paragraph_rows), () => ui.text(text, style: style))
}
