// Watches the files that the stream has passed, and makes `late` scraps of what turns up in them.
part of follower

// A file that the stream has moved on from. Whatever is added to it now has no place in the stream.
// One that's gone is remembered until the next rotation, since a copy may be put in its place.
pub data Retired { bookmark: Bookmark, late: LineCutter, is_gone: Bool = false }

pub Retired is Bytes { bookmark as "mark" }

// Reads what has been added to the retired files, and notes which are gone. Returns whether there
// was anything to read.
fn Follower.check_retired(edit self, edit unread: List<LogFile>) -> Bool {
  var has_late_bytes = false
  for index in reverse 0..@state.retired.size {
    at = @find_retired(unread, @state.retired[index].bookmark)
    edit retired = @state.retired[index]
    if replace(edit retired.is_gone, at is none) != retired.is_gone { @has_news = true }
    if at is some(found) {
      file = @log.open(unread.remove(found))
      retired.bookmark.move_to(file)
      if retired.read_late(file, edit @batch) { (has_late_bytes, @has_news) = (true, true) }
    } else {
      retired.flush(edit @batch)
    }
  }

  has_late_bytes
}

// Takes in the unknown files from before the current one, such as one that was rotated while it was
// empty. The stream has passed them, so all their bytes are late.
fn Follower.retire_older(edit self, unread: [LogFile]) -> Outcome? {
  place = try @place_in(unread)
  var has_any = false
  for listed in unread[..place] {
    if not listed.has_log_bytes() { continue }
    file = @log.open(listed)
    if unread[place].kind is :live and @may_replace_live(listed, file) { continue }

    bookmark = Bookmark { number: @state.next_number(), inode: listed.inode }
    var retired = Retired { bookmark, late: LineCutter(round_size) }
    if not retired.read_late(file, edit @batch) { continue }

    @batch.add_file(bookmark.number, listed.name, listed.inode)
    @state.last_number = bookmark.number
    @state.retired.push(retired)
    (has_any, @has_news) = (true, true)
  }

  if has_any { :more } else { none }
}

// Returns whether there was anything to read.
fn Retired.read_late(edit self, file: io.File, edit batch: Batch) -> Bool {
  size = @bookmark.size
  chunk = @bookmark.read_on(file)
  for line in late_lines(edit @late, size, chunk) { batch.add_late(@bookmark.number, line) }

  not chunk.is_empty()
}

// Returns the lines that a chunk completes. It was read from offset `size` of its file.
fn late_lines(edit late: LineCutter, size: Size, chunk: [u8]) -> List<Fragment> {
  // Each byte is in one of them or in the unfinished line, at its own offset.
  claim every offset: Size, byte: u8 {
    copies(result, offset, byte)
        + Int(has_byte(size + chunk.size - late.partial.size, late.partial, offset, byte))
      == Int(has_byte(size - old late.partial.size, old late.partial + chunk, offset, byte))
  }

  proof lines.cutting_loses_nothing([], late.limit, late.partial, chunk)
  var start: Size = size - late.partial.size, fragments = List<Fragment>()
  spec first = start
  complete = late.feed([], chunk)
  for index, line in complete {
    spec done = complete[..index].flat_map(each => each)

    invariant start == first + done.size
    invariant every offset: Size, byte: u8 {
      copies(fragments, offset, byte) == Int(has_byte(first, done, offset, byte))
    }

    fragments.push(Fragment { start, bytes: line })
    start += line.size
  }

  fragments
}

fn Retired.flush(edit self, edit batch: Batch) {
  // The unfinished line comes out as the last bytes that were read.
  claim @late.partial.is_empty() and Batch.add_late.calls.size == Int(old @late.partial.size > 0)
  claim before Batch.add_late(_, file, fragment) {
    file == old @bookmark.number
      and fragment.bytes == old @late.partial
      and fragment.start + fragment.bytes.size == old @bookmark.size
  }

  rest = @late.take_partial()
  if rest.is_empty() { return }
  batch.add_late(@bookmark.number, Fragment { start: @bookmark.size - rest.size, bytes: rest })
}
