// Writes records as JSON lines, with their offsets turned into places in the log's files.
import codec
import json
import ./findings { Reason }
import ./ledger { Span }
import ./untangler { Record }

// Lines that are ready to be added to the output files.
pub data Batch { messages: Text = "", scraps: Text = "", files: Text = "" }

// Returns each output file's name, and the lines for it.
pub fn Batch.by_file(self) -> List<(Str, Str)> {
  [("messages.jsonl", @messages), ("scraps.jsonl", @scraps), ("files.jsonl", @files)]
}

// Some bytes of one log file. Files are numbered from 1, in the order that they were read.
pub data Source { file: Size, offset: Size, length: Size }

// `file_starts` has the offset at which each log file begins.
pub fn Batch.add_record(edit self, record: Record, file_starts: [Size]) {
  var sources = List<Source>()
  for fragment in record.fragments {
    span = Span { start: fragment.start, end: fragment.start + fragment.bytes.size }
    add_sources(edit sources, span, file_starts)
  }

  match record.verdict {
    :message(shape) => add_line(edit @messages, "shape", shape, record.bytes(), sources)
    :scrap(reason) => add_line(edit @scraps, "reason", reason.name, record.bytes(), sources)
  }
}

pub fn Batch.add_late(edit self, bytes: [u8], source: Source) {
  add_line(edit @scraps, "reason", Reason.late.name, bytes, [source])
}

// Says what a file's number stands for. The name is the one that it had when it was first read.
pub fn Batch.add_file(edit self, number: Size, name: Str, inode: Int) {
  @files.add("\{\"file\":{number},\"name\":{json.quote(name)},\"inode\":{inode}}\n")
}

// Says that a file went away before it was known to have ended.
pub fn Batch.add_gap(edit self, number: Size, size: Size) {
  @files.add("\{\"file\":{number},\"gone_after\":{size}}\n")
}

// A span has a source in each file that it reaches into.
fn add_sources(edit sources: List<Source>, span: Span, file_starts: [Size]) {
  var at = span.start
  while at < span.end {
    file = file_starts.partition_point(start => start <= at)
    end = min(span.end, file_starts.get(file) else span.end)
    sources.push(Source { file, offset: at - file_starts[file - 1], length: end - at })
    at = end
  }
}

fn add_line(edit out: Text, key: Str, label: Str, bytes: [u8], sources: [Source]) {
  out.add("\{\"{key}\":")
  json.quote_into(edit out, label)
  if bytes.utf8() is some(text) {
    out.add(`,"text":`)
    json.quote_into(edit out, text)
  } else {
    out.add(",\"base64\":\"{codec.base64(bytes)}\"")
  }

  out.add(`,"sources":[`)
  for index, source in sources {
    if index > 0 { out.push(',') }
    out.add("\{\"file\":{source.file},\"offset\":{source.offset},\"length\":{source.length}}")
  }

  out.add("]}\n")
}

test "a span is split at each rotation, and an empty file has no part in it" {
  var sources = List<Source>()
  add_sources(edit sources, Span { start: 8, end: 15 }, [0, 10, 10, 12])
  expect sources.map(source => (source.file, source.offset, source.length))
    == [(1, 8, 2), (3, 0, 2), (4, 0, 3)]
}
