// A copy of what a file held, which is put beside the file before that's replaced.
import io

pub type Backup {
  pub readonly contents: List<u8>,
  number: Int? = none,  // The copy has this number, though it may not be synced yet.
}

pub fn Backup.new(contents: [u8]) -> Backup { Backup { contents } }

fn copy_path(file: Path, number: Int) -> Path {
  if number == 1 { "{file}.orig" } else { "{file}.orig.{number}" }
}

// Makes sure that a whole copy is on the disk, and returns its path. After a failure, or a failed
// save, this can be called again, and makes no second copy while the first is still there.
pub fn Backup.make(edit self, file: Path) -> Path {
  // Its only write is one that never replaces anything, and that nobody else can read.
  claim never uses files except [files.read, io.save_new_private, io.sync, io.sync_parent]
  claim before io.save_new_private(to, bytes, _) {
    bytes == old @contents and copy_path(file, _) returned to
  }

  claim if succeeds {
    io.save_new_private(result, _, _) returned _
      or (is_file_with(result, @contents) returned true
        and io.sync(result) returned _
        and io.sync_parent(result) returned _)
  }

  claim @contents == old @contents

  if @number is some(number) {
    earlier = copy_path(file, number)
    if is_file_with(earlier, @contents) and not io.is_same_file(earlier, file) {
      io.sync(earlier)
      io.sync_parent(earlier)
      return earlier
    }
  }

  var number = 0
  loop {
    number += 1
    path = copy_path(file, number)
    if io.exists(path) { continue }
    io.save_new_private(path, @contents) catch e {
      if e.reason is :exists { continue }

      // It can fail after the copy has got its name.
      may_be_there = io.exists(path) catch _ { true }
      if may_be_there { @number = number }
      fail e
    }

    @number = number
    return path
  }
}

fn is_file_with(path: Path, contents: [u8]) -> Bool {
  claim if succeeds and result {
    any io.read(from, _) returned found { from == path and found == contents }
  }

  io.stat_no_follow(path)?.kind == :file and io.read(path) == contents
}
