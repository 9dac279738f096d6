// Reads a file that another program may be overwriting.

import file_details
import io

// Returns all of a file's bytes, or all that comes through a pipe. Fails with `changed` if they
// could be from two versions of the file. `io.read` won't do, since it takes a file that grew to
// have been appended to. Nor would reading it again, since the writer may be only partway through.
pub fn read(path: Path) -> List<u8> {
  claim if succeeds {
    any io.File.read_all(file, _) returned all { file.name == path.display() and all == result }
  }

  file = io.open(path)
  before = file_details.metadata_of(file)
  if before.kind is not :file { return file.read_all() }

  bytes = file.fail_if_changed(() => file.read_all())

  // That went by the size and the modification time, and `cp -p` may leave both as they were. No
  // copy can keep the status-change time. But `mv` and `chmod` move that too, and do no harm.
  if file_details.metadata_of(file).changed != before.changed { fail_unless_holds(file, bytes) }

  bytes
}

// Compares a piece at a time, so that an image is never in memory twice.
fn fail_unless_holds(file: io.File, bytes: [u8]) {
  var at = 0
  file.read_with(piece => {
    if bytes.slice(at, at + piece.size) != piece { fail file.error(:changed) }
    at += piece.size
  })

  if at != bytes.size { fail file.error(:changed) }
}
