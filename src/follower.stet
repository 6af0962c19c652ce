// Reads a log's files as one stream, from where it last left off, and turns what's new into lines
// of output. `Follower.try_round` has the order in which it does things.
part copies, gaps, retired

import bytes { Bytes }
import io
import ./bookmarks { Bookmark, Rewritten }
import ./ledger { Fragment, copies, has_byte }
import ./lines { LineCutter }
import ./log_files { LogFile, LogFolder, MissingFile, Moving }
import ./output { Batch }
import ./shapes { Shape }
import ./untangler { Record, Untangler }

// A round's input and output together. This bounds its memory, and the time until a signal is
// noticed.
const round_size = 4 << 20

// How long a rotation may take to empty the log, once it has copied it.
const time_to_empty = 10s

// How long it may take to write a copy into the log's place.
const time_to_copy = 10s

// All that has to outlast a restart.
pub data State {
  untangler: Untangler,
  file_starts: List<Size> = [],  // each file's offset in the stream
  current: Bookmark? = none,
  retired: List<Retired> = [],
  last_number: Size = 0,  // of a file that has no place in the stream
  upcoming: Upcoming? = none,
  skipped: Set<(Int, Int)> = Set(),  // the inode and size of each that `unread_in_series` reported
}

fn State.next_number(self) -> Size { max(@file_starts.size, @last_number) + 1 }

fn State.known_inodes(self) -> List<Int> {
  var inodes = @retired.map(each => each.bookmark.inode)
  if @current is some(bookmark) { inodes.push(bookmark.inode) }
  inodes
}

pub type Outcome =
  | more      // there may be more to read at once
  | rotating  // there will be, when a rotation has settled
  | caught_up

pub type Follower {
  pub readonly state: State,
  log: LogFolder,
  grace: Duration,
  gap_grace: Duration,  // how long a gap between files is given to close
  // The current file is kept open, so that it can be read to its end even if it's removed.
  file: io.File? = none,
  // Its latest name that said where it belongs. It may have been compressed since.
  file_name: Text = "",
  // Its latest name that didn't, such as LOG.2026-11.
  other_name: Text? = none,
  // Since when a file has been missing after it.
  gap_since: MonotonicTime? = none,
  // Since when the current file has stood still, while the live one had something in it.
  quiet_since: MonotonicTime? = none,
  // Since when it has been out of its place, and the live one has looked like the start of a copy.
  copying_since: MonotonicTime? = none,
  batch: Batch = Batch {},
  has_news: Bool = true,
}

pub fn Follower.new(
  take state: State,
  take log: LogFolder,
  grace: Duration,
  gap_grace: Duration,
) -> Follower {
  Follower { state, log, grace, gap_grace }
}

pub fn Follower.reconfigure(edit self, shapes: [Shape], window: Size) {
  @untangle((edit untangler, edit out) => untangler.reconfigure(shapes, window, edit out))
}

pub fn Follower.read_round(edit self) -> Outcome {
  @try_round() catch e {
    match e {
      Moving(_) => :rotating
      Rewritten(_) => {
        @file = none
        :more
      }
      io.Error(failure) => fail failure
    }
  }
}

// Gives up on all that's open.
pub fn Follower.finish(edit self) {
  @untangle((edit untangler, edit out) => untangler.finish(edit out))
  for edit each in @state.retired { each.flush(edit @batch) }
}

// Returns the new lines, or none if the state hasn't changed since the last call.
pub fn Follower.take_news(edit self) -> Batch? {
  if replace(edit @has_news, false) { replace(edit @batch, Batch {}) } else { none }
}

// A round reads what's new in the current file, and then takes these steps in order. The first that
// has an outcome ends the round.
//
// 1. Follow a copy of the current file. Until that's settled, any other step could take the copy
//    for an unknown file, and repeat it.
// 2. Finish the known files. Their bytes come before those of any new one.
// 3. Retire the unknown files that are older. After a move, it couldn't be told that they were.
// 4. Move on to the next file, which can't be undone.
fn Follower.try_round(edit self) -> Outcome {
  listed = @log.files(@state.known_inodes())

  // The folder may be the wrong one, or its disk not mounted, so nothing is taken to be gone yet.
  if @file is none and listed.all(file => file.size == 0) { return :caught_up }

  @reopen_current(listed)
  has_more = @file is not none and @read_current()
  var unread = copy listed  // Step 2 takes the retired files and their copies off this list.
  @follow_copy(listed, has_more)
    else @finish_known_files(listed, edit unread, has_more)
    else @retire_older(unread)
    else @move_on(listed, unread)
}

// If the current file isn't in its place, waits for a copy of it or goes on in one. Failing that,
// it's reported unless it's still open.
fn Follower.follow_copy(edit self, listed: [LogFile], has_more: Bool) -> Outcome? {
  if not @is_current_in_place(listed) and @state.current is some(bookmark) {
    if not has_more and @copy_under_way(listed, bookmark) is some(evidence) {
      if evidence is :certain { return :caught_up }
      if time_since(edit @copying_since) < time_to_copy { return :rotating }
    }

    if @find_current_copy(listed, bookmark) is some(at) {
      if not has_more { @open_current(listed[at]) }
      return :more
    }

    if @file is none { @report_current(listed, bookmark) }
  }

  @copying_since = none
  none
}

// Reads the late bytes, and notes the current file's name and which file is next. Those are noted
// even while there's more to read, since the folder may change meanwhile.
fn Follower.finish_known_files(
  edit self,
  listed: [LogFile],
  edit unread: List<LogFile>,
  has_more: Bool,
) -> Outcome? {
  has_late_bytes = @check_retired(edit unread)
  for at in @find_stale_copies(unread, listed) { _ = unread.remove(at) }
  if @place_in(unread) is some(at) {
    name = unread[at].name
    if unread[at].kind is :renamed { @other_name = name } else { @file_name = name }
  }

  if @newer_in(unread).first() is some(next) { @note_upcoming(next) }
  if has_more or has_late_bytes { :more } else { none }
}

// Goes on in the next file, once the current one has fallen quiet and any gap has had time to
// close.
fn Follower.move_on(edit self, listed: [LogFile], unread: [LogFile]) -> Outcome {
  newer = @newer_in(unread)
  skipped = @unread_in_series(listed, unread)
  missing = @find_missing(newer, skipped)
  next = newer.first() else return :caught_up
  if @wait_for_quiet(next) is some(outcome) { return outcome }
  if @is_gap_in_grace() { return :rotating }

  // If the upcoming file is gone too, it's taken to be one of the missing ones.
  if missing.is_empty() { @check_upcoming(newer, listed) }
  @switch_to(next, missing, listed)
  for file in skipped { @state.skipped.add((file.inode, file.size)) }
  :more
}

// Writers go on with the old file until they reopen the log, so it gets some time to fall quiet.
fn Follower.wait_for_quiet(edit self, next: LogFile) -> Outcome? {
  if next.kind is not :live or @file is none { return none }

  quiet_time = time_since(edit @quiet_since)
  if quiet_time < @grace or (quiet_time < time_to_empty and @may_be_emptied_soon(next)) {
    return :rotating
  }

  // If it's a copy, it may have been finished since it was read.
  if @read_current() { :more } else { none }
}

// Returns how long a wait has lasted, and begins it if it hasn't begun.
fn time_since(edit start: MonotonicTime?) -> Duration {
  now = Clock.monotonic()
  since = start else now
  start = since
  now - since
}

// Returns the current file's position, unless it's gone.
fn Follower.place_in(self, files: [LogFile]) -> Size? {
  bookmark = try @state.current
  files.find_where(file => file.inode == bookmark.inode)
}

// Returns the files that have bytes and come after the current one, or all of them if it's gone.
fn Follower.newer_in(self, unread: [LogFile]) -> List<LogFile> {
  unread[@place_in(unread).map(at => at + 1) else 0..].filter(file => file.has_log_bytes())
}

// The current file isn't open at the start of a run, or after it has been rewritten.
fn Follower.reopen_current(edit self, listed: [LogFile]) {
  if @file is none
      and @state.current is some(bookmark)
      and @find_same(listed, bookmark) is some(at) {
    @open_current(listed[at])
  }
}

// Goes on in this file, which has the bytes that were read from the current one.
fn Follower.open_current(edit self, listed: LogFile) {
  file = @log.open(listed)
  edit bookmark = @state.current else panic("there's a current file")
  bookmark.move_to(file)
  (@file, @other_name, @has_news) = (file, none, true)
}

// Returns whether it stopped before the file's end.
fn Follower.read_current(edit self) -> Bool {
  var size = 0
  while size + @batch.messages.size + @batch.scraps.size < round_size {
    edit bookmark = @state.current else return false
    chunk = bookmark.read_on(@file else panic("the current file is open"))
    if chunk.is_empty() { return false }

    @feed(chunk)
    size += chunk.size
  }

  true
}

fn Follower.switch_to(edit self, next: LogFile, missing: [MissingFile], listed: [LogFile]) {
  file = @log.open(next)
  var bookmark = Bookmark { number: 0, inode: next.inode }
  chunk = bookmark.read_on(file)
  if chunk.is_empty() { fail Moving {} }  // With no bytes, the bookmark would fit any file.

  // The inode doesn't show whether the log has been copied and emptied since it was listed.
  @log.confirm(listed)
  bookmarks.make_durable(io.open(@log.folder))  // So that a power cut doesn't undo the rotation.

  // Nothing can fail from here on, so each of these is reported once.
  for each in missing { @report(each) }
  bookmark.number = @state.next_number()
  @batch.add_file(bookmark.number, next.name, next.inode)
  @state.retired.retain(each => not each.is_gone)
  if replace(edit @state.current, bookmark) is some(previous) {
    @state.retired.push(Retired { bookmark: previous, late: LineCutter(round_size) })
  }

  (@file, @file_name, @other_name) = (file, next.name, none)
  (@gap_since, @state.upcoming) = (none, none)
  @state.file_starts.grow_to(bookmark.number, @state.untangler.bytes_read())
  @feed(chunk)
}

fn Follower.feed(edit self, chunk: [u8]) {
  @quiet_since = none
  @untangle((edit untangler, edit out) => untangler.feed(chunk, edit out))
}

fn Follower.untangle(edit self, work: fn(edit Untangler, edit List<Record>)) {
  var records = List<Record>()
  work(edit @state.untangler, edit records)
  for record in records { @batch.add_record(record, @state.file_starts) }
  @has_news = true
}
