// These tests run the real main on a fake terminal. Time is simulated, so waiting takes no time.
import sockets { FakeSignals }
import system { FakeDisk, FakeEnv, FakeLog, FakeStdin, FakeStdout }
import unix { FakeTerminal }

const notes = "oak 1\r\nelm 22\r\nash 3\r\n\r\ngone"

fn disk_with_notes() -> FakeDisk {
  var disk = FakeDisk.new()
  disk.files["notes.txt"] = copy notes.bytes
  disk
}

with Env = FakeEnv { vars: Map(), arguments: ["notes.txt"] },
  Fs, Disk, FileInfo, FileControl = disk_with_notes(),
  Log = FakeLog.new(),
  Signals = FakeSignals.new(),
  Stdin = FakeStdin { input: [], stays_open: true },
  Stdout, Console = FakeStdout.new(),
  Terminal = FakeTerminal.new()

fn has_logged(text: Str) -> Bool { Log.lines.any(line => line.contains(text)) }

test "q quits, and the terminal is put back" {
  // If the q were lost, the program would rightly keep running.
  run_as_written()
  Stdin.after(2s, "q")
  expect main() == 0 and Terminal.mode is :normal
  expect Stdout.out.contains("gone")
}

test "Ctrl-C isn't a success" {
  run_as_written()
  Stdin.after(1s, "\x03")
  expect main() == 130
}

test "the terminal is put back after SIGTERM" {
  run_as_written()  // If the signal were lost, the program would rightly keep running.
  Signals.after(1s, :term)
  _ = main()
  expect Terminal.mode is :normal and Signals.exit_signal == :term
}

test "it says so if there's no terminal" {
  Terminal.attached = false
  expect main() == 1 and has_logged("can't use the terminal")
}

test "it refuses a file that's missing, empty or not UTF-8" {
  io.remove("notes.txt")
  expect main() == 1 and has_logged("no such file")
  io.save("notes.txt", "")
  expect main() == 1 and has_logged("has no lines")
  io.save("notes.txt", [0xe9, '\n'])
  expect main() == 1 and has_logged("UTF-8")
}

test "she retypes two lines, accepts the rest and saves" {
  run_as_written()
  Stdin.after(1s, "\r\x15001 Oak\r\r\x15022 Elm\r")
  Stdin.after(2s, "asq")
  expect main() == 0
  expect io.read_text("notes.txt") == "001 Oak\r\n022 Elm\r\n003 Ash\r\n\r\ngone"
  expect io.read_text("notes.txt.orig") == notes
}

test "quitting after only keeping lines is a success, and writes nothing" {
  run_as_written()
  Stdin.after(1s, "Kq")
  expect main() == 0
  expect io.read_text("notes.txt") == notes and io.list_names(".") == ["notes.txt"]
}

test "with no file or with two, it names FILE and exits with 2" {
  Env.arguments = each([], ["notes.txt", "other.txt"])
  expect main() == 2 and has_logged("FILE") and Stdout.out.is_empty()
}
