// Reads a log's files as one stream, from where it last left off, and turns what's new into lines
// of output.
part copies

import io
import ./ledger { Fragment, copies, has_byte }
import ./lines { LineCutter }
import ./log_files { LogFile, LogFolder, MissingFile, Moving }
import ./marks { Mark, Rewritten }
import ./output { Batch }
import ./shapes { Shape }
import ./untangler { Record, Untangler }

// A round's input and output together. This bounds its memory, and the time until a signal is
// noticed.
const round_size = 4 << 20

// How long a rotation may take to empty the log, once it has copied it.
const time_to_empty = 10s

// How long it may take to write a copy into the log's place.
const time_to_copy = 10s

// All that has to outlast a restart.
pub data State {
  untangler: Untangler,
  file_starts: List<Size> = [],  // each file's offset in the stream
  current: Mark? = none,
  retired: List<Retired> = [],
  last_number: Size = 0,  // of a file that has no place in the stream
  upcoming: Upcoming? = none,
  skipped: Set<(Int, Int)> = Set(),  // the inode and size of each that `unread_in_series` reported
}

fn State.next_number(self) -> Size { max(@file_starts.size, @last_number) + 1 }

// A file that the stream has moved on from. Whatever is added to it now has no place in the stream.
// One that's gone is remembered until the next rotation, since a copy may be put in its place.
pub data Retired { mark: Mark, late: LineCutter, is_gone: Bool = false }

// The file after the current one, as it was first seen. If the follower is behind, it may be
// compressed or removed before its turn.
pub data Upcoming { name: Text, mark: Mark }

pub type Outcome =
  | more      // there may be more to read at once
  | rotating  // there will be, when a rotation has settled
  | caught_up

pub type Follower {
  pub readonly state: State,
  log: LogFolder,
  grace: Duration,
  gap_grace: Duration,  // how long a gap between files is given to close
  // The current file is kept open, so that it can be read to its end even if it's removed.
  file: io.File? = none,
  // Its latest name that said where it belongs. It may have been compressed since.
  file_name: Text = "",
  // Its latest name that didn't, such as LOG.2026-11.
  other_name: Text? = none,
  // Since when a file has been missing after it.
  gap_since: MonotonicTime? = none,
  // Since when the current file has stood still, while the live one had something in it.
  quiet_since: MonotonicTime? = none,
  // Since when it has been out of its place, and the live one has looked like the start of a copy.
  copying_since: MonotonicTime? = none,
  batch: Batch = Batch {},
  has_news: Bool = true,
}

pub fn Follower.new(
  take state: State,
  take log: LogFolder,
  grace: Duration,
  gap_grace: Duration,
) -> Follower {
  Follower { state, log, grace, gap_grace }
}

pub fn Follower.reconfigure(edit self, shapes: [Shape], window: Size) {
  @untangle((edit untangler, edit out) => untangler.reconfigure(shapes, window, edit out))
}

pub fn Follower.read_round(edit self) -> Outcome {
  @try_round() catch e {
    match e {
      Moving(_) => :rotating
      Rewritten(_) => {
        @file = none
        :more
      }
      io.Error(failure) => fail failure
    }
  }
}

// Gives up on all that's open.
pub fn Follower.finish(edit self) {
  @untangle((edit untangler, edit out) => untangler.finish(edit out))
  for edit each in @state.retired { each.flush(edit @batch) }
}

// Returns the new lines, or none if the state hasn't changed since the last call.
pub fn Follower.take_news(edit self) -> Batch? {
  if replace(edit @has_news, false) { replace(edit @batch, Batch {}) } else { none }
}

fn Follower.try_round(edit self) -> Outcome {
  var inodes = @state.retired.map(each => each.mark.inode)
  if @state.current is some(mark) { inodes.push(mark.inode) }

  files = @log.files(inodes)

  // The folder may be the wrong one, or its disk not mounted, so nothing is taken to be gone yet.
  if @file is none and files.all(file => file.size == 0) { return :caught_up }

  if @file is none and @state.current is some(mark) and @find_same(files, mark) is some(at) {
    @open_current(files[at])
  }

  has_more = @file is not none and @read_current()
  if @look_for_copy(files, has_more) is some(outcome) { return outcome }
  @copying_since = none

  // Each file is taken off this list when it's recognized.
  var unread = copy files
  has_late_bytes = @check_retired(edit unread)
  for at in @find_stale_copies(unread, files) { _ = unread.remove(at) }
  place = @place_in(unread)
  if place is some(at) {
    name = unread[at].name
    if unread[at].kind is :renamed { @other_name = name } else { @file_name = name }
  }

  newer = unread[place.map(at => at + 1) else 0..].filter(file => file.has_log_bytes())
  if newer.first() is some(next) { @note_upcoming(next) }
  if has_more or has_late_bytes { return :more }
  if place is some(at) and @retire_older(unread[..at], is_live: unread[at].kind is :live) {
    return :more
  }

  skipped = @unread_in_series(files, unread)
  missing = @find_missing(newer, skipped)
  next = newer.first() else return :caught_up
  if next.kind is :live and @file is not none {
    if not @has_waited(next) { return :rotating }

    // If it's a copy, it may have been finished since it was read.
    if @read_current() { return :more }
  }

  if @gap_since is some(since) and Clock.monotonic() - since < @gap_grace { return :rotating }

  // If the upcoming file is gone too, it's taken to be one of the missing ones.
  if missing.is_empty() { @check_upcoming(newer, files) }
  @switch_to(next, missing, files)
  for file in skipped { @state.skipped.add((file.inode, file.size)) }
  :more
}

// Returns the files that are missing before the first of the newer ones, and notes since when.
fn Follower.find_missing(edit self, newer: [LogFile], skipped: [LogFile]) -> List<MissingFile> {
  missing = if @file is not none and newer.first() is some(next) {
    skipped.map(file => MissingFile { name: file.name, inode: file.inode })
      + @log.missing_between(@file_name, next.name)
  } else {
    []
  }

  @gap_since = if missing.is_empty() { none } else { @gap_since else Clock.monotonic() }
  missing
}

// If the current file's name isn't a rotation's, the files that were named after it won't be read.
fn Follower.unread_in_series(self, listed: [LogFile], unread: [LogFile]) -> List<LogFile> {
  name = @other_name else return []

  // One may have been listed only because it has a removed file's inode.
  known = listed.filter(file => file.kind is not :renamed or not unread.has(file))
  @log.later_in_series(name).filter(
    file => not known.any(each => each.inode == file.inode)
      and not @state.skipped.has((file.inode, file.size))
  )
}

fn Follower.note_upcoming(edit self, next: LogFile) {
  if @state.upcoming is not none { return }

  var mark = Mark { number: 0, inode: next.inode }
  if mark.read_on(@log.open(next)).is_empty() { fail Moving {} }
  @state.upcoming = Upcoming { name: next.name, mark }
  @has_news = true
}

// Reports the upcoming file if it isn't among the newer ones.
fn Follower.check_upcoming(edit self, newer: [LogFile], listed: [LogFile]) {
  upcoming = @state.upcoming else return
  if @is_upcoming_there(upcoming, newer) { return }

  @log.confirm(listed)
  @report(MissingFile { name: upcoming.name, inode: upcoming.mark.inode })
  @state.upcoming = none
}

fn Follower.report(edit self, missing: MissingFile) {
  number = @state.next_number()
  @batch.add_file(number, missing.name, missing.inode)
  @note_gap(number, 0)
  @state.last_number = number
}

// Reads what has been added to the retired files, and notes which are gone. Returns whether there
// was anything to read.
fn Follower.check_retired(edit self, edit unread: List<LogFile>) -> Bool {
  var has_late_bytes = false
  for index in reverse 0..@state.retired.size {
    at = @find_retired(unread, @state.retired[index].mark)
    edit retired = @state.retired[index]
    if replace(edit retired.is_gone, at is none) != retired.is_gone { @has_news = true }
    if at is some(found) {
      file = @log.open(unread.remove(found))
      retired.mark.move_to(file)
      if retired.read_late(file, edit @batch) { (has_late_bytes, @has_news) = (true, true) }
    } else {
      retired.flush(edit @batch)
    }
  }

  has_late_bytes
}

// Goes on in this file, which has the bytes that were read from the current one.
fn Follower.open_current(edit self, listed: LogFile) {
  file = @log.open(listed)
  edit mark = @state.current else panic("there's a current file")
  mark.move_to(file)
  (@file, @other_name, @has_news) = (file, none, true)
}

// If the current file isn't in its place, goes on in a copy of it, or else reports it unless it's
// still open. Returns none if the round can go on.
fn Follower.look_for_copy(edit self, files: [LogFile], has_more: Bool) -> Outcome? {
  mark = copy (try @state.current)
  if @is_current_in_place(files) { return none }
  if not has_more and @copy_under_way(files, mark) is some(evidence) {
    if evidence is :certain { return :caught_up }
    if time_since(edit @copying_since) < time_to_copy { return :rotating }
  }

  if @find_current_copy(files, mark) is some(at) {
    if not has_more { @open_current(files[at]) }
    return :more
  }

  if @file is none {
    @log.confirm(files)
    @note_gap(mark.number, mark.size)
    @state.current = none
  }

  none
}

// Returns how long a wait has lasted, and begins it if it hasn't begun.
fn time_since(edit start: MonotonicTime?) -> Duration {
  now = Clock.monotonic()
  since = start else now
  start = since
  now - since
}

// Returns the current file's position, unless it's gone.
fn Follower.place_in(self, files: [LogFile]) -> Size? {
  mark = try @state.current
  files.find_where(file => file.inode == mark.inode)
}

// Takes in the unknown files from before the current one, such as one that was rotated while it was
// empty. The stream has passed them, so all their bytes are late. Returns whether there were any.
fn Follower.retire_older(edit self, older: [LogFile], is_live: Bool) -> Bool {
  var has_any = false
  for listed in older {
    if not listed.has_log_bytes() { continue }
    file = @log.open(listed)
    if is_live and @may_replace_live(listed, file) { continue }

    mark = Mark { number: @state.next_number(), inode: listed.inode }
    var retired = Retired { mark, late: LineCutter(round_size) }
    if not retired.read_late(file, edit @batch) { continue }

    @batch.add_file(mark.number, listed.name, listed.inode)
    @state.last_number = mark.number
    @state.retired.push(retired)
    (has_any, @has_news) = (true, true)
  }

  has_any
}

// Bytes may be missing here, so nothing is joined across this place.
fn Follower.note_gap(edit self, number: Size, size: Size) {
  Log.line("untangle: file {number} is gone, so anything after its first {size} bytes is lost")
  @untangle((edit untangler, edit out) => untangler.skip_gap(edit out))
  @batch.add_gap(number, size)
}

// Returns whether it stopped before the file's end.
fn Follower.read_current(edit self) -> Bool {
  var size = 0
  while size + @batch.messages.size + @batch.scraps.size < round_size {
    edit mark = @state.current else return false
    chunk = mark.read_on(@file else panic("the current file is open"))
    if chunk.is_empty() { return false }

    @feed(chunk)
    size += chunk.size
  }

  true
}

// Writers go on with the old file until they reopen the log, so it gets some time to fall quiet.
fn Follower.has_waited(edit self, live: LogFile) -> Bool {
  quiet_time = time_since(edit @quiet_since)
  quiet_time >= @grace and (quiet_time >= time_to_empty or not @may_be_emptied_soon(live))
}

fn Follower.switch_to(edit self, next: LogFile, missing: [MissingFile], listed: [LogFile]) {
  file = @log.open(next)
  var mark = Mark { number: 0, inode: next.inode }
  chunk = mark.read_on(file)
  if chunk.is_empty() { fail Moving {} }  // With no bytes, the mark would fit any file.

  // The inode doesn't show whether the log has been copied and emptied since it was listed.
  @log.confirm(listed)
  marks.make_durable(io.open(@log.folder))  // So that a power cut doesn't undo the rotation.

  // Nothing can fail from here on, so each of these is reported once.
  for each in missing { @report(each) }
  mark.number = @state.next_number()
  @batch.add_file(mark.number, next.name, next.inode)
  @state.retired.retain(each => not each.is_gone)
  if replace(edit @state.current, mark) is some(previous) {
    @state.retired.push(Retired { mark: previous, late: LineCutter(round_size) })
  }

  (@file, @file_name, @other_name) = (file, next.name, none)
  (@gap_since, @state.upcoming) = (none, none)
  @state.file_starts.grow_to(mark.number, @state.untangler.bytes_read())
  @feed(chunk)
}

fn Follower.feed(edit self, chunk: [u8]) {
  @quiet_since = none
  @untangle((edit untangler, edit out) => untangler.feed(chunk, edit out))
}

fn Follower.untangle(edit self, work: fn(edit Untangler, edit List<Record>)) {
  var records = List<Record>()
  work(edit @state.untangler, edit records)
  for record in records { @batch.add_record(record, @state.file_starts) }
  @has_news = true
}

// Returns whether there was anything to read.
fn Retired.read_late(edit self, file: io.File, edit batch: Batch) -> Bool {
  size = @mark.size
  chunk = @mark.read_on(file)
  for line in late_lines(edit @late, size, chunk) { batch.add_late(@mark.number, line) }

  not chunk.is_empty()
}

// Returns the lines that a chunk completes. It was read from offset `size` of its file.
fn late_lines(edit late: LineCutter, size: Size, chunk: [u8]) -> List<Fragment> {
  // Each byte is in one of them or in the unfinished line, at its own offset.
  claim every offset: Size, byte: u8 {
    copies(result, offset, byte)
        + Int(has_byte(size + chunk.size - late.partial.size, late.partial, offset, byte))
      == Int(has_byte(size - old late.partial.size, old late.partial + chunk, offset, byte))
  }

  proof lines.cutting_loses_nothing([], late.limit, late.partial, chunk)
  var start: Size = size - late.partial.size, fragments = List<Fragment>()
  spec first = start
  complete = late.feed([], chunk)
  for index, line in complete {
    spec done = complete[..index].flat_map(each => each)

    invariant start == first + done.size
    invariant every offset: Size, byte: u8 {
      copies(fragments, offset, byte) == Int(has_byte(first, done, offset, byte))
    }

    fragments.push(Fragment { start, bytes: line })
    start += line.size
  }

  fragments
}

fn Retired.flush(edit self, edit batch: Batch) {
  // The unfinished line comes out as the last bytes that were read.
  claim @late.partial.is_empty() and Batch.add_late.calls.size == Int(old @late.partial.size > 0)
  claim before Batch.add_late(_, file, fragment) {
    file == old @mark.number
      and fragment.bytes == old @late.partial
      and fragment.start + fragment.bytes.size == old @mark.size
  }

  rest = @late.take_partial()
  if rest.is_empty() { return }
  batch.add_late(@mark.number, Fragment { start: @mark.size - rest.size, bytes: rest })
}
