// How far a log file has been read, with enough of its contents to know it again.
import io

const sample_size = 1024
const chunk_size = 1 << 18

pub data Mark {
  inode: Int,
  size: Size = 0,
  tail: List<u8> = [],  // the last bytes that were read
}

// The file no longer has the bytes that were read from it.
pub data Rewritten {}

// Returns the file's next bytes, which are empty at its end.
pub fn Mark.read_on(edit self, file: io.File) -> List<u8> {
  // The tail is read again in the same call, so a file that has been emptied and has then grown
  // past the mark can't pass for the one that it was.
  unread = max(file.size() - @size, 0)
  var buffer = List.filled(@tail.size + min(unread, chunk_size), u8(0))
  buffer.truncate(file.read_at(@size - @tail.size, edit buffer))
  if not buffer.starts_with(@tail) { fail Rewritten {} }

  fresh = copy buffer[@tail.size..]
  @size += fresh.size
  @tail = copy buffer.last_items(sample_size)
  fresh
}
