// edit-two FILE
//
// Watches you retype two lines of FILE, and offers the same rewrite for the rest.
import cli
import io
import screen_io { ScreenIo }
import terminal
import extra/term_ui as ui
import ./app { App }
import ./text_file { TextFile }
import ./view

// There's no way to change a file but App.save, whose claims say what it writes.
claim never uses files except [files.read, TextFile.save]
claim never uses TextFile.save except [App.save]

// Only the view saves or accepts, and its claims say when.
claim never uses App.save except [view.show]
claim never uses App.accept_selected except [view.show]
claim never uses App.accept_all except [view.show]

// Retype two lines of FILE, and it offers the same rewrite for the rest.
data Options { file: cli.File }

Options is cli.Cli { file as "FILE" }

// How long the program has to finish after a signal such as SIGTERM.
const time_to_stop = 5s

// Takes over the terminal, runs the view until it ends, and then puts the terminal back.
fn run_on_screen(edit app: App, path: Path) -> ui.Ending {
  (ending, received) = terminal.full_screen(time_to_stop, screen => with ScreenIo = screen.io() {
    ui.run(edit app, (edit draft, edit provider) => with ui.View = edit provider {
      view.show(edit draft, path)
    })
  })

  // If a signal stopped the program, it exits by that signal once main has returned.
  if received is some(signal) { Signals.exit_with_signal(signal) }
  ending
}

fn main() -> u8 {
  options = cli.read<Options>("edit-two") catch e { return cli.report(e) }
  path = options.file.path()
  contents = io.read_text(path) catch e { return io.report(1, "edit-two: {e}") }
  var app = App.open(contents) else return io.report(1, "edit-two: {options.file} has no lines")
  ending = run_on_screen(edit app, path) catch e {
    return io.report(1, "edit-two: can't use the terminal: {e}")
  }

  match ending {
    :quit => 0
    :interrupted => 130  // as a shell reports Ctrl-C
  }
}
