// Sequences of commands, each compared with the model in plain_editor.tests.
import system { FakeDisk }
import ../samples { untidy_notes }
import ./driver { taught }
import ./plain_editor { Action, expect_what_the_model_says }

with Fs, Disk, FileInfo, FileControl = FakeDisk.new()

test "the notes for the model have every kind of open line" {
  var editor = taught(untidy_notes)
  expect editor.marks() == "**→!??→~~"
}

test "after any commands, the screen and the file are what a plain model says" (
  steps: List<(u8, Action)>,
) {
  set_time_limit(120s)
  expect_what_the_model_says(steps)
}

test "each command, on each kind of line, is saved and undone as the model says" {
  set_time_limit(120s)
  line = u8(each(1, 2, 3, 4, 7))  // an example, and lines marked →, !, ? and ~
  action: Action = each(
    :retype_tidily,
    :retype_oddly,
    :choose(0),
    :choose(1),
    :accept,
    :accept_all,
    :accept_even_partial,
    :next_marked,
    :keep,
    :keep_layout,
    :reset,
  )
  later: List<Action> = [:save_to_full_disk, :save, :accept_all, :save, :undo, :undo, :save]
  expect_what_the_model_says([(line, action)] + later.map(next => (line, next)))
}

test "each command, after a change of rule, does to the accepted lines what the model says" {
  set_time_limit(120s)
  line = u8(each(2, 7))  // accepted lines that were marked → and ~
  action: Action = each(:retype_oddly, :accept, :accept_even_partial, :keep, :keep_layout, :reset)
  change: List<(u8, Action)> = [(0, :accept_even_partial), (0, :retype_oddly), (1, :retype_oddly)]
  later: List<Action> = [action, :save, :accept_all, :save, :undo, :undo, :save]
  expect_what_the_model_says(change + later.map(next => (line, next)))
}

test "a and A, after a change to a rule that drops remarks, do what the model says" {
  set_time_limit(120s)
  line = u8(each(2, 3, 4, 7))  // accepted lines that would be marked →, !, ? and ~
  keeping: List<(u8, Action)> = [(0, :retype_oddly), (1, :retype_oddly), (0, :accept_even_partial)]
  dropping: List<(u8, Action)> = [(0, :retype_tidily), (1, :retype_tidily)]
  later: List<Action> = [:accept_all, :save, :accept_even_partial, :save, :undo, :undo, :save]
  expect_what_the_model_says(keeping + dropping + later.map(next => (line, next)))
}

test "whatever a change of rule makes of the accepted lines, she can find each one that's to check" {
  set_time_limit(120s)
  start: List<(u8, Action)> = [(0, :retype_oddly), (1, :retype_oddly), (0, :accept_even_partial)]
  change: List<(u8, Action)> = each(
    [],
    [(0, :reset)],                               // One example leaves no marks.
    [(0, :retype_tidily)],                       // They would be marked ! and +.
    [(0, :retype_tidily), (1, :retype_tidily)],  // They would be marked →, !, ? and ~.
  )
  command: Action = each(:accept, :accept_all, :accept_even_partial)
  from_each_line = List.filled_by(untidy_notes.size, at => (u8(at), Action.next_marked))
  expect_what_the_model_says(start + change + [(2, command)] + from_each_line)
}
