// Finds a log's files: the live one, and those that rotation has made of it.
import io
import time
import ./bookmarks { Bookmark }

// What may come between the numbers of a date, and between those of a time after it.
const date_separators = ascii_set(".-_")
const time_separators = ascii_set(".-_ :+TZ")

// What the names of compressed files end with.
const compressions: List<Text> = [
  "gz", "bz2", "xz", "zst", "zstd", "lz4", "lz", "lzma", "lzo", "br", "Z", "zip", "7z", "tgz",
]

const live_age = (2, "")  // later than any that `age_key` returns

pub data LogFolder { folder: Path, name: Text }

// A file that's `renamed` was once the log, but its name no longer says so.
pub type Kind = renamed | rotated | live

pub data LogFile { name: Text, kind: Kind, inode: Int, size: Int }

pub fn LogFile.has_log_bytes(self) -> Bool { @kind is not :renamed and @size > 0 }

// A file of the log that can't be read. Its inode is 0 if there's only a skipped number to show it.
pub data MissingFile { name: Text, inode: Int }

// A rotation is going on, so what was seen of the folder can't be relied on.
pub data Moving {}

// Lists the log's files, oldest first, along with any others that have one of `known_inodes`.
pub fn LogFolder.files(self, known_inodes: [Int]) -> List<LogFile> {
  // A listing isn't atomic, and can miss a file that's being renamed.
  first = @list(known_inodes)
  second = @list(known_inodes)
  if outline(first) != outline(second) { fail Moving {} }
  second
}

// Fails if a file has come, gone or been renamed, or has had its first bytes or lost them all.
pub fn LogFolder.confirm(self, listed: [LogFile]) {
  if outline(@list(listed.map(file => file.inode))) != outline(listed) { fail Moving {} }
}

fn outline(files: [LogFile]) -> List<LogFile> {
  files.map(file => LogFile { ..file, size: min(file.size, 1) })
}

// Returns the files that are missing between the two with these names, oldest first. Numbers that
// are skipped one after another count as one file, since there may be millions.
pub fn LogFolder.missing_between(self, earlier: Str, later: Str) -> List<MissingFile> {
  from = age_key(@name, earlier) else return []
  to = age_key(@name, later) else live_age
  var missing = Map<(Int, Text), MissingFile>(), numbers = List<Int>()
  for entry in io.list(@folder) {
    plain_name = uncompressed_name(entry.name)
    age = age_key(@name, plain_name) else continue
    if not (from < age < to and entry.stat.kind is :file | :link) { continue }

    numbers.push(-age.0)
    if plain_name != entry.name or entry.stat.kind is :link {
      missing[age] = MissingFile { name: entry.name, inode: entry.stat.inode }
    }
  }

  // A file with no number may follow number 1 or 0.
  var last = -from.0
  for number in reverse (numbers + [-to.0]).sorted() {
    if last - max(number, 0) > 1 {
      missing[(1 - last, "")] = MissingFile { name: "{@name}.{last - 1}", inode: 0 }
    }

    last = number
  }

  missing.entry_list().sorted_by(entry => entry.key).map(entry => copy entry.value)
}

// Returns the files that have bytes, and whose names differ from this one only by higher numbers,
// oldest first.
pub fn LogFolder.later_in_series(self, name: Str) -> List<LogFile> {
  from = series_key(@name, name, name) else panic("a name is like itself")
  var later = List<(Text, LogFile)>()
  for entry in io.list(@folder) {
    key = series_key(@name, name, uncompressed_name(entry.name)) else continue
    if key > from and entry.stat.kind is :file and entry.stat.size > 0 {
      (inode, size) = (entry.stat.inode, entry.stat.size)
      later.push((key, LogFile { name: entry.name, kind: :renamed, inode, size }))
    }
  }

  // A file and the compressed one that's being made from it count once.
  later.sort_by(((key, _)) => key[..])
  later.dedup_by(((key, _)) => copy key)
  later.map(((_, file)) => copy file)
}

fn uncompressed_name(name: Str) -> Str {
  (stem, some(extension)) = name.cut_last('.') else return name
  if compressions.any(each => each == extension) { stem.trim_suffix(".tar") } else { name }
}

pub fn LogFolder.exists(self) -> Bool { not @list([]).is_empty() }

pub fn LogFolder.open(self, listed: LogFile) -> io.File {
  file = io.open(@path_of(listed.name)) catch io.Error { reason: :missing, .. } { fail Moving {} }
  if file.stat().inode != listed.inode { fail Moving {} }
  file
}

// Says whether the file has a name such as LOG.bak, with no number to make it one of a series.
pub fn LogFolder.may_be_backup(self, listed: LogFile) -> Bool {
  listed.kind is :renamed and numbers_in(listed.name).size <= numbers_in(@name).size
}

// Says whether the file has all that the bookmark says has been read.
pub fn LogFolder.fits(self, listed: LogFile, bookmark: Bookmark) -> Bool {
  // A removed file's inode may have gone to another program's private file.
  file = @open(listed) catch io.Error(e) {
    if e.reason is :denied and listed.kind is :renamed { return false }
    fail e
  }

  bookmark.fits(file)
}

pub fn LogFolder.path_of(self, name: Str) -> Path { "{@folder}/{name}" }

fn LogFolder.list(self, known_inodes: [Int]) -> List<LogFile> {
  var files = List<LogFile>()
  for entry in io.list(@folder) {
    if entry.name == @name or entry.stat.kind is not :file { continue }
    kind: Kind = if age_key(@name, entry.name) is none { :renamed } else { :rotated }
    if kind is :rotated or known_inodes.has(entry.stat.inode) {
      files.push(LogFile { name: entry.name, kind, inode: entry.stat.inode, size: entry.stat.size })
    }
  }

  files.sort_by(file => age_key(@name, file.name) else (Int.min_value(), ""))
  if io.stat(@path_of(@name)) is some(stat) {
    if stat.kind is not :file { fail io.error(@path_of(@name), :not_file) }
    files.push(LogFile { name: @name, kind: :live, inode: stat.inode, size: stat.size })
  }

  // A file that has several names counts once, under its newest.
  var distinct = List<LogFile>()
  for index, file in files {
    if not files[index + 1..].any(later => later.inode == file.inode) { distinct.push(file) }
  }

  distinct
}

// For a name such as LOG.2 or LOG-20270108, returns a key that sorts older files first.
fn age_key(log_name: Str, name: Str) -> (Int, Text)? {
  suffix = try name.strip_prefix(log_name)
  if not (suffix.starts_with(".") or suffix.starts_with("-")) { return none }
  if uncompressed_name(name) != name { return none }
  if date_key(suffix[1..]) is some(key) { return (1, key) }

  number = try (try suffix.strip_prefix(".")).parse_digits(10)
  (-number, "")
}

// Returns a key that's the same for 2027-01-08T10:00 and 20270108T1000.
fn date_key(written: Str) -> Text? {
  // A time that says its zone is compared in UTC, since the clocks may have gone back.
  text = time.parse(written).map(time.format) else copy written
  size =
    text.bytes.find_where(byte => not (byte.is_digit() or date_separators.has(byte))) else text.size
  (date, clock) = (text[..size], text[size..])
  if date.bytes.count(byte => byte.is_digit()) < 8 { return none }
  if not clock.bytes.all(byte => byte.is_digit() or time_separators.has(byte)) { return none }

  padded(numbers_in(date, [4, 2, 2]) + numbers_in(clock, [2, 2]))
}

// Returns the runs of digits. The first is cut up if it's long enough to be several numbers that
// have these widths.
fn numbers_in(text: Str, widths: [Size] = []) -> List<Text> {
  var numbers = runs_in(text).filter(run => run[0].is_digit())
  if numbers.is_empty() or numbers[0].size < widths.sum() { return numbers }

  for at, width in widths {
    run = numbers[at]
    if run.size > width {
      numbers[at] = run[..width]
      numbers.insert(at + 1, run[width..])
    }
  }

  numbers
}

// Cuts the text wherever a number begins or ends.
fn runs_in(text: Str) -> List<Text> {
  text.bytes.chunks_by(byte => byte.is_digit()).map(run => run.utf8_lossy())
}

fn padded(numbers: [Text]) -> Text { numbers.map(digits => digits.pad_start(20, '0')).join("") }

// Returns a key that sorts by the name's numbers, if those are all that it differs from the model
// by. Any that the model has from the log's own name, as in gw1.log, have to be the same.
fn series_key(log_name: Str, model: Str, name: Str) -> Text? {
  (own, expected, runs) = (runs_in(log_name), runs_in(model), runs_in(name))
  if runs.size != expected.size { return none }
  for at, run in runs {
    may_differ =
      run[0].is_digit() and expected[at][0].is_digit() and not own.starts_with(expected[..at + 1])
    if not may_differ and run != expected[at] { return none }
  }

  padded(numbers_in(name))
}

test "rotated files are known by their names, and ordered by them" {
  names: [Str] = ["a.10", "a.9", "a.0", "a-2027-01-08", "a-2027-01-09"]
  expect names.filter_map(name => age_key("a", name)).size == 5
  expect names.filter_map(name => age_key("a", name)).is_sorted()
  for name in [
    "a", "a.", "a1", "a-2", "a.1.gz", "a.old", "b.1", "a.2027-01T10", "a.20270108T10.Z",
  ] {
    expect age_key("a", name) is none
  }
}

test "a day's tenth file comes after its second" {
  expect ["a.2027-01-08.2", "a.2027-01-08.10"].filter_map(name => age_key("a", name)).is_sorted()
}

test "dated files are ordered by their dates, and then by their counts" (
  one: (u8, u16),
  other: (u8, u16),
) {
  separator = each(".", "-", "_")
  keys = [one, other].filter_map(
    ((day, count)) => age_key("a", "a-2027{day.zero_pad(4)}{separator}{count}")
  )
  expect (keys[0] < keys[1]) == (one < other)
}

test "another log's files aren't in this one's series" {
  expect series_key("gw1.log", "gw1.log.2026-11", "gw1.log.2026-12") is not none
  expect series_key("gw1.log", "gw1.log.2026-11", "gw2.log.2026-12") is none
  expect series_key("gw1.log", "gw1-2026-11.log", "gw2-2026-12.log") is none
  expect series_key("gw1.log", "gw1.log.2026-11", "gw1.log.2026_12") is none
}
