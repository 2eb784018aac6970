// Rewrites 900 rows of 1,440 different readings. No step may take as long as 10 seconds.
import io
import ./driver { wait_for }

fn rows(separator: Str) -> List<Text> {
  List.filled_by(
    900,
    row => List.filled_by(1440, at => "{100_000 + row * 1440 + at}").join(separator),
  )
}

fn retyped(line: Str) -> Text { "\r\x15\x1b[200~{line}\x1b[201~\r" }

fn main() {
  io.save("notes.txt", rows(",").join("\n"))
  wanted = rows(";")
  steps: List<(Text, Text)> = [
    (retyped(wanted[0]), "Now retype a second line."),
    (retyped(wanted[1]), "→ 898 predicted"),
    ("a", "Accepted 898 predictions."),
    ("a", "Accepted 0 predictions."),
    ("n", "No line is marked"),
    ("A", "Accepted 0 predictions."),
    ("s", "Saved."),
  ]
  driver.edit_notes((terminal, edit screen) => {
    wait_for(terminal, edit screen, "No examples yet.")
    for (keys, shown) in steps {
      started = Clock.monotonic()
      terminal.add(keys.bytes)
      wait_for(terminal, edit screen, shown)
      Console.print("{shown} ({Clock.monotonic() - started})")
    }

    terminal.add("q".bytes)
  })

  if io.read_text("notes.txt") != wanted.join("\n") { panic("it didn't save the rewritten rows") }
}
