// Runs an untangler as the follower would, and collects what comes out.
import bytes
import random
import ./shapes
import ./untangler { Record, Untangler }

pub type Run { untangler: Untangler, pub out: List<Record> = [] }

// `source` is the text of a shapes file.
pub fn Run.new(source: Str, window: Size = 1 << 20) -> Run {
  Run { untangler: Untangler(shapes.parse(source), window) }
}

pub fn Run.bytes_read(self) -> Size { @untangler.bytes_read() }

pub fn Run.feed(edit self, chunk: [u8]) { @untangler.feed(chunk, edit @out) }

// Feeds it up to `size` more bytes of the log that it has been reading.
pub fn Run.read_on(edit self, log: [u8], size: Size) {
  @feed(log[@bytes_read()..].first_items(size))
}

pub fn Run.finish(edit self) { @untangler.finish(edit @out) }

pub fn Run.skip_gap(edit self) { @untangler.skip_gap(edit @out) }

pub fn Run.reconfigure(edit self, source: Str, window: Size) {
  @untangler.reconfigure(shapes.parse(source), window, edit @out)
}

// Saves the state, and loads it again.
pub fn Run.restart(edit self) {
  saved = bytes.encode(@untangler)
  @untangler = bytes.try_decode<Untangler>(saved) else panic("it can't be loaded")
}

// Returns the records of a log that's read in one go, and then finished.
pub fn records_of(log: [u8], source: Str, window: Size = 1 << 20) -> List<Record> {
  var run = Run(source, window)
  run.feed(log)
  run.finish()
  take run.out
}

// Returns the records of a log whose follower is restarted after each short read. Now and then a
// run finishes, or the next has one more shape or another of the windows.
pub fn records_with_restarts(
  log: [u8],
  source: Str,
  windows: [Size],
  edit rng: random.Rng,
) -> List<Record> {
  sources: [Str] = [source, "ping PING\n{source}"]
  var run = Run(source, windows[rng.below(windows.size)])
  while run.bytes_read() < log.size {
    run.read_on(log, rng.below(200))
    run.restart()
    match rng.below(6) {
      0 => run.finish()
      1 => run.reconfigure(sources[rng.below(2)], windows[rng.below(windows.size)])
      else => {}
    }
  }

  run.finish()
  take run.out
}

pub fn messages_of(records: [Record]) -> List<Record> {
  records.filter(record => record.verdict is :message(_))
}

pub fn texts_of(records: [Record]) -> List<Text> {
  records.map(record => record.bytes().utf8_lossy())
}

// Returns the texts of the messages that come out of a log.
pub fn messages_in(log: [u8], source: Str, window: Size = 1 << 20) -> List<Text> {
  texts_of(messages_of(records_of(log, source, window)))
}
