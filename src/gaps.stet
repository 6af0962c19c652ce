// Notices the files that are missing from the stream, and reports each once.
part of follower

// The file after the current one, as it was first seen. If the follower is behind, it may be
// compressed or removed before its turn.
pub data Upcoming { name: Text, bookmark: Bookmark }

pub Upcoming is Bytes { bookmark as "mark" }

// Returns the files that are missing before the first of the newer ones, and notes since when.
fn Follower.find_missing(edit self, newer: [LogFile], skipped: [LogFile]) -> List<MissingFile> {
  missing = if @file is not none and newer.first() is some(next) {
    skipped.map(file => MissingFile { name: file.name, inode: file.inode })
      + @log.missing_between(@file_name, next.name)
  } else {
    []
  }

  @gap_since = if missing.is_empty() { none } else { @gap_since else Clock.monotonic() }
  missing
}

fn Follower.is_gap_in_grace(self) -> Bool {
  @gap_since is some(since) and Clock.monotonic() - since < @gap_grace
}

// If the current file's name isn't a rotation's, the files that were named after it won't be read.
fn Follower.unread_in_series(self, listed: [LogFile], unread: [LogFile]) -> List<LogFile> {
  name = @other_name else return []

  // One may have been listed only because it has a removed file's inode.
  known = listed.filter(file => file.kind is not :renamed or not unread.has(file))
  @log.later_in_series(name).filter(
    file => not known.any(each => each.inode == file.inode)
      and not @state.skipped.has((file.inode, file.size))
  )
}

fn Follower.note_upcoming(edit self, next: LogFile) {
  if @state.upcoming is not none { return }

  var bookmark = Bookmark { number: 0, inode: next.inode }
  if bookmark.read_on(@log.open(next)).is_empty() { fail Moving {} }
  @state.upcoming = Upcoming { name: next.name, bookmark }
  @has_news = true
}

// Reports the upcoming file if it isn't among the newer ones.
fn Follower.check_upcoming(edit self, newer: [LogFile], listed: [LogFile]) {
  upcoming = @state.upcoming else return
  if @is_upcoming_there(upcoming, newer) { return }

  @log.confirm(listed)
  @report(MissingFile { name: upcoming.name, inode: upcoming.bookmark.inode })
  @state.upcoming = none
}

// Reports that the current file went away before it was known to have ended.
fn Follower.report_current(edit self, listed: [LogFile], current: Bookmark) {
  @log.confirm(listed)
  @note_gap(current.number, current.size)
  @state.current = none
}

fn Follower.report(edit self, missing: MissingFile) {
  number = @state.next_number()
  @batch.add_file(number, missing.name, missing.inode)
  @note_gap(number, 0)
  @state.last_number = number
}

// Bytes may be missing here, so nothing is joined across this place.
fn Follower.note_gap(edit self, number: Size, size: Size) {
  Log.line("untangle: file {number} is gone, so anything after its first {size} bytes is lost")
  @untangle((edit untangler, edit out) => untangler.skip_gap(edit out))
  @batch.add_gap(number, size)
}
