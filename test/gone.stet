// Saves a file that was removed while it was open. Only the built program shows what mode that
// gets.
import file_details
import io
import ./driver { wait_for }

fn main() {
  io.save("notes.txt", "oak 1\n")
  usual = file_details.metadata("notes.txt", follow: false)?.mode
  driver.edit_notes((terminal, edit screen) => {
    wait_for(terminal, edit screen, "oak 1")
    io.remove("notes.txt")
    terminal.add("syq".bytes)
  })

  mode = file_details.metadata("notes.txt", follow: false)?.mode
  if mode != usual {
    panic("the file didn't come back with the usual permissions")
  }
}
