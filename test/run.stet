// Types into the built program, and checks what it draws.
//
// Keep this to starting, a key or two and quitting. Test whole screens with a ui.Session.
import io
import ./driver { wait_for }

fn main() {
  io.save("notes.txt", "oak 1\nelm 22\nash 3\ngone\n")
  driver.edit_notes((terminal, edit screen) => {
    wait_for(terminal, edit screen, "ash 3")
    terminal.add("\r\x15001 Oak\r\r\x15022 Elm\r".bytes)
    wait_for(terminal, edit screen, "003 Ash")
    terminal.add("asq".bytes)
  })

  saved = io.read_text("notes.txt")
  if saved != "001 Oak\n022 Elm\n003 Ash\ngone\n" { panic("it saved {saved}") }
}
