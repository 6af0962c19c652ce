// Decides which of the folder's files are ones that have been read, or copies of those. Nothing
// here changes the follower.
//
// The rule is that a file is a bookmarked one if it has all the bytes that were read from that,
// whatever its inode. The follower then goes on in it, under the same number. A file that only has
// the start of those bytes may be a copy that's still being made, so it isn't read as a new file
// yet.
//
// What that comes to depends on which file it may be a copy of:
//
//   The original   The file                                   See                   The follower
//   any            has its inode and all its bytes            find_same             goes on in it
//   current        is live, and has no new bytes              copy_under_way        waits
//   current        has all its bytes                          find_current_copy     goes on in it
//   current, live  is rotated, and has no new bytes           may_replace_live      leaves it
//   current        is live, and begins with all of it         may_be_emptied_soon   waits
//   retired        is older than the current one, has it all  find_retired          goes on in it
//   retired        has no new bytes, and wasn't chosen        find_stale_copies     leaves it
//   upcoming       begins as it did                           is_upcoming_there     reports no gap
//
// A copy of the current file is only looked for once that has left its place.
part of follower

// How well it's known that a file is the start of a copy.
type Evidence =
  | certain   // Its bytes could be compared with the original's.
  | possible  // It's empty, or longer than the bookmark's sample, and the original can't be read.

// Returns the position of the file that the bookmark was made in, if it still has those bytes.
fn Follower.find_same(self, files: [LogFile], bookmark: Bookmark) -> Size? {
  files.find_where(
    file => file.inode == bookmark.inode
      and file.size >= bookmark.size
      and @log.fits(file, bookmark)
  )
}

// A name such as LOG.bak is no place for it, since that's how a copy makes room for itself.
fn Follower.is_current_in_place(self, files: [LogFile]) -> Bool {
  @file is not none and @place_in(files) is some(at) and not @log.may_be_backup(files[at])
}

// Says whether the only unknown file is a live one that has no new bytes. It may be a copy that's
// still being written, and the writers may not have left the file that it replaced.
fn Follower.copy_under_way(self, files: [LogFile], current: Bookmark) -> Evidence? {
  live = try files.last()
  if live.kind is not :live or live.size > current.size { return none }
  if files.any(each => each.kind is :rotated and each.size > 0 and not @is_retired(each)) {
    return none
  }

  file = @log.open(live)
  if @file is some(replaced) {
    is_start = current.begins_like(file) and bookmarks.ends_as_in(file, replaced)
    return if is_start { :certain } else { none }
  }

  is_emptied = live.size == 0 and live.inode == current.inode
  if not (is_emptied or current.extends(file)) { return none }
  if 0 < live.size <= current.head.size { :certain } else { :possible }
}

// Says whether the file is a retired one, or a copy of just what was read from one.
fn Follower.is_retired(self, listed: LogFile) -> Bool {
  @state.retired.any(
    each => (each.bookmark.inode == listed.inode or each.bookmark.size == listed.size)
      and @log.fits(listed, each.bookmark)
  )
}

// Returns the position of a copy of the current file, as after a restore from a backup. After a
// rotation that copies the log and empties it, the copy may be shorter. A file that fits a retired
// one as well is left to that.
fn Follower.find_current_copy(self, files: [LogFile], current: Bookmark) -> Size? {
  was_emptied = files.any(file => file.kind is :live and file.inode == current.inode)
  files.find_where(listed => {
    match listed.kind {
      _ if listed.size == 0 => false
      :renamed => false
      :rotated => (@log.fits(listed, current)
          or (was_emptied and current.extends(@log.open(listed))))
        and not @state.retired.any(
          other => other.bookmark.size >= min(current.size, listed.size)
            and @log.fits(listed, other.bookmark)
        )
      :live => @log.fits(listed, current)
    }
  })
}

// Says whether an older file is a copy of the live one, which may be about to be emptied.
fn Follower.may_replace_live(self, listed: LogFile, file: io.File) -> Bool {
  @state.current is some(current) and listed.size <= current.size and current.begins_like(file)
}

// Says whether the current file may be a copy of the live one, whose bytes mustn't be read again.
fn Follower.may_be_emptied_soon(self, live: LogFile) -> Bool {
  @state.current is some(current) and current.fits(@log.open(live))
}

// Returns the position of a retired file, or else of its newest copy.
fn Follower.find_retired(self, unread: [LogFile], retired: Bookmark) -> Size? {
  same = @find_same(unread, retired)
  place = @place_in(unread) else {
    return same else if @file is none { @find_newest_copy(unread, retired) } else { none }
  }

  // If every file begins with a banner, any of them fits a bookmark that has no more than that. A
  // newer file may even have been given the bookmarked one's inode.
  is_banner = @state.current?.head.starts_with(retired.head) == true
  newer_from = if unread[place].kind is :renamed {
    unread.count(file => file.kind is not :live)
  } else {
    place
  }

  if same is some(at) and at != place and not (is_banner and at >= newer_from) { return at }

  @find_newest_copy(unread[..place], retired)
}

fn Follower.find_newest_copy(self, files: [LogFile], retired: Bookmark) -> Size? {
  files.find_last_where(
    listed => listed.kind is :rotated and listed.size > 0 and @log.fits(listed, retired)
  )
}

// Returns the positions, last first, of the files that are all or the start of a copy of a retired
// one that has left its place. Those after the current file are never such copies.
fn Follower.find_stale_copies(self, unread: [LogFile], listed: [LogFile]) -> List<Size> {
  if @file is none { return [] }
  displaced = @state.retired.filter(
    each => each.is_gone
      or listed.any(file => file.inode == each.bookmark.inode and @log.may_be_backup(file))
  )

  place = @place_in(unread)
  end = if place is some(at) and unread[at].kind is not :renamed { at } else { unread.size }
  var stale = List<Size>()
  for at in reverse 0..end {
    if unread[at].kind is :rotated
        and displaced.any(each => each.bookmark.covers(@log.open(unread[at]))) {
      stale.push(at)
    }
  }

  stale
}

// It may be one of the newer files, or have been the log that the current file is a copy of.
fn Follower.is_upcoming_there(self, upcoming: Upcoming, newer: [LogFile]) -> Bool {
  newer.any(file => upcoming.bookmark.begins_like(@log.open(file)))
    or (@file is some(current) and upcoming.bookmark.begins_like(current))
}
