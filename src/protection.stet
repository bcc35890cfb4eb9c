// Keeps a save from losing a file of the host's, or a picture that she has made read-only.
import io
import ./svg { signature }

// An ordinary file that isn't one of this program's pictures has a name that the save needs.
pub data NotOurs { path: Text }

NotOurs is Shown {
  fn text(self) -> LogLine {
    "{@path} isn't one of this program's pictures, so move it or choose another --out"
  }
}

pub fn check_not_protected(file: Path, deadline: MonotonicTime) {
  claim if succeeds {
    any io.stat_no_follow(path) returned stat {
      path == file and (stat?.kind != :file or is_our_picture(file, _) returned true)
    }
  }

  if io.stat_no_follow(file)?.kind != :file { return }
  if not is_our_picture(file, deadline) { fail NotOurs { path: file.display() } }

  // A rename would replace even a file that this user may not write.
  _ = io.open_to_write(file, create: false)
}

// The file may be of any size and needn't be text, so its first line is never held whole. If
// that line is still going at `deadline`, the file is taken to be the host's.
fn is_our_picture(path: Path, deadline: MonotonicTime) -> Bool {
  file = io.open(path)
  var at: Size = 0
  loop {
    start = at
    chunk = file.next_at(edit at) else return false
    if chunk.find('\n') is some(end) {
      second_line = file.read_exact(start + end + 1, signature.size)
      return second_line is some(found) and found == signature.bytes
    }

    if Clock.monotonic() > deadline { return false }
  }
}
