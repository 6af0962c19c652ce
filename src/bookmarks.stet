// A bookmark says how far a log file has been read, and has enough of its bytes to know it again.
// Its inode isn't enough, since those are reused, and a file can be copied and emptied in place of
// being renamed.
import io

const sample_size = 1024
const chunk_size = 1 << 18

pub data Bookmark {
  number: Size,  // as the output gives it
  inode: Int,
  size: Size = 0,
  head: List<u8> = [],  // the first bytes that were read
  tail: List<u8> = [],  // and the last
}

// The file no longer has the bytes that were read from it.
pub data Rewritten {}

// Returns the file's next bytes, which are empty at its end.
pub fn Bookmark.read_on(edit self, file: io.File) -> List<u8> {
  claim if succeeds { @size == old @size + result.size } else { @size == old @size }

  // The tail is read again in the same call, so a file that has been emptied and has then grown
  // past the bookmark can't pass for the one that it was.
  unread = max(file.size() - @size, 0)
  var buffer = List.filled(@tail.size + min(unread, chunk_size), u8(0))
  buffer.truncate(file.read_at(@size - @tail.size, edit buffer))
  if not buffer.starts_with(@tail) { fail Rewritten {} }

  fresh = copy buffer[@tail.size..]
  if not fresh.is_empty() { make_durable(file) }
  @size += fresh.size
  @head.extend(fresh.first_items(sample_size - @head.size))
  @tail = copy buffer.last_items(sample_size)
  fresh
}

// Writers seldom sync. If a power cut took back bytes that are in the output, its offsets would be
// wrong, and the file would be taken for a new one and read again.
pub fn make_durable(file: io.File) {
  file.sync() catch io.Error { reason: :read_only | :unsupported | :invalid, .. } {}
}

// Says whether the file has all that has been read.
pub fn Bookmark.fits(self, file: io.File) -> Bool {
  file.read_exact(0, @head.size) == @head
    and file.read_exact(@size - @tail.size, @tail.size) == @tail
}

// Says whether the file is a copy that was made before the last of those bytes were written.
pub fn Bookmark.extends(self, file: io.File) -> Bool { file.size() < @size and @begins_like(file) }

// Says whether the file is a copy that has nothing new.
pub fn Bookmark.covers(self, file: io.File) -> Bool {
  @extends(file) or (file.size() == @size and @fits(file))
}

// Says whether the file could be a copy of any length.
pub fn Bookmark.begins_like(self, file: io.File) -> Bool {
  common = @head.first_items(file.size())
  not common.is_empty() and file.read_exact(0, common.size) is some(bytes) and bytes == common
}

// Says whether the file's last bytes are at the same place in the original.
pub fn ends_as_in(file: io.File, original: io.File) -> Bool {
  size = file.size()
  count = min(size, sample_size)
  file.read_exact(size - count, count) is some(bytes)
    and original.read_exact(size - count, count) == bytes
}

// Makes this the bookmark of a file that it fits or extends.
pub fn Bookmark.move_to(edit self, file: io.File) {
  stat = file.stat()
  is_copy = replace(edit @inode, stat.inode) != stat.inode

  // If the file itself is shorter, it has just been emptied, and the next read will find that out.
  if is_copy and stat.size < @size {
    @size = stat.size
    @head.truncate(stat.size)
    @tail.clear()
  }
}
