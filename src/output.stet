// Writes records as JSON lines, with their offsets turned into places in the log's files.
import codec
import json
import ./findings { Reason }
import ./ledger { Fragment, Span }
import ./untangler { Record, text_of }

// Lines that are ready to be added to the output files.
pub data Batch { messages: Text = "", scraps: Text = "", files: Text = "" }

// Returns each output file's name, and the lines for it.
pub fn Batch.by_file(self) -> List<(Str, Str)> {
  [("messages.jsonl", @messages), ("scraps.jsonl", @scraps), ("files.jsonl", @files)]
}

// files.jsonl has to stay, since the records of every other file use its numbers.
pub fn may_be_archived(name: Str) -> Bool { name is "messages.jsonl" | "scraps.jsonl" }

// Some bytes of one log file. Files are numbered from 1, in the order that they were read.
pub data Source { file: Size, offset: Size, length: Size }

// Says whether the source has some bytes, and stops before the next file begins.
pub spec fn Source.is_in_its_file(self, file_starts: [Size]) -> Bool {
  1 <= @file <= file_starts.size
    and @length > 0
    and (@file == file_starts.size
      or file_starts[@file - 1] + @offset + @length <= file_starts[@file])
}

// The offsets of the sources' bytes in the whole log, in order.
pub spec fn offsets_of(sources: [Source], file_starts: [Size]) -> [Int] {
  sources.flat_map(source => {
    start = (file_starts.get(source.file - 1) else 0) + source.offset
    range_list(start, start + source.length)
  })
}

// Says whether the sources lead to just the fragments' bytes, in their order.
pub spec fn lead_to(sources: [Source], fragments: [Fragment], file_starts: [Size]) -> Bool {
  (every source in sources { source.is_in_its_file(file_starts) })
    and offsets_of(sources, file_starts)
      == fragments.flat_map(each => range_list(each.start, each.start + each.bytes.size))
}

// `file_starts` has the offset at which each log file begins.
pub fn Batch.add_record(edit self, record: Record, file_starts: [Size]) {
  // It writes one line, with the record's bytes and the places that they came from.
  claim add_line.calls.size == 1
  claim before add_line(_, _, _, bytes, places) {
    bytes == text_of(record.fragments) and lead_to(places, record.fragments, file_starts)
  }

  sources = sources_of(record.fragments, file_starts)
  match record.verdict {
    :message(shape) => add_line(edit @messages, "shape", shape, record.bytes(), sources)
    :scrap(reason) => add_line(edit @scraps, "reason", reason.name, record.bytes(), sources)
  }
}

// The fragment's offset is from the start of its own file.
pub fn Batch.add_late(edit self, file: Size, fragment: Fragment) {
  source = Source { file, offset: fragment.start, length: fragment.bytes.size }
  add_line(edit @scraps, "reason", Reason.late.name, fragment.bytes, [source])
}

// Says what a file's number stands for. The name is the one that it had when it was first read.
pub fn Batch.add_file(edit self, number: Size, name: Str, inode: Int) {
  @files.add("\{\"file\":{number},\"name\":{json.quote(name)},\"inode\":{inode}}\n")
}

// Says that a file went away before it was known to have ended.
pub fn Batch.add_gap(edit self, number: Size, size: Size) {
  @files.add("\{\"file\":{number},\"gone_after\":{size}}\n")
}

fn sources_of(fragments: [Fragment], file_starts: [Size]) -> List<Source> {
  claim lead_to(result, fragments, file_starts)

  var sources = List<Source>()
  for fragment in fragments {
    span = Span { start: fragment.start, end: fragment.start + fragment.bytes.size }
    add_sources(edit sources, span, file_starts)
  }

  sources
}

// A span has a source in each file that it reaches into.
fn add_sources(edit sources: List<Source>, span: Span, file_starts: [Size]) {
  claim every source in sources {
    (old sources).has(source) or source.is_in_its_file(file_starts)
  }

  claim offsets_of(sources, file_starts)
    == offsets_of(old sources, file_starts) + range_list(span.start, span.end)

  var at = span.start
  while at < span.end {
    invariant span.start <= at <= max(span.start, span.end)

    invariant offsets_of(sources, file_starts)
      == offsets_of(old sources, file_starts) + range_list(span.start, at)

    file = file_starts.partition_point(start => start <= at)
    end = min(span.end, file_starts.get(file) else span.end)
    sources.push(Source { file, offset: at - file_starts[file - 1], length: end - at })
    at = end
  }
}

fn add_line(edit out: Text, key: Str, label: Str, bytes: [u8], sources: [Source]) {
  out.add("\{\"{key}\":")
  json.quote_into(edit out, label)
  if bytes.utf8() is some(text) {
    out.add(`,"text":`)
    json.quote_into(edit out, text)
  } else {
    out.add(",\"base64\":\"{codec.base64(bytes)}\"")
  }

  out.add(`,"sources":[`)
  for index, source in sources {
    if index > 0 { out.push(',') }
    out.add("\{\"file\":{source.file},\"offset\":{source.offset},\"length\":{source.length}}")
  }

  out.add("]}\n")
}

test "a span is split at each rotation, and an empty file has no part in it" {
  var sources = List<Source>()
  add_sources(edit sources, Span { start: 8, end: 15 }, [0, 10, 10, 12])
  expect sources.map(source => (source.file, source.offset, source.length))
    == [(1, 8, 2), (3, 0, 2), (4, 0, 3)]
}
