// Keeps a save from losing a picture that the host has made read-only.
import io

// A rename would replace even a file that this user may not write.
pub fn check_not_protected(file: Path) {
  if io.stat_no_follow(file)?.kind == :file { _ = io.open_to_write(file, create: false) }
}
