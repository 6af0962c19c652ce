// Keeps the output files and the follower's state in step, whatever stops the program.
//
// A checkpoint has the state and the lines that are about to be added. It's saved before they are,
// so the next run can finish adding them, and a line that a reader has seen never changes.
//
// An output file may be taken away to an archive at any time. So while it's being added to, it has
// a second name here, a hard link, by which the next run can see how much of the addition it got.
import bytes { Bytes }
import crc
import error
import file_details
import io
import json
import ./bookmarks { make_durable }
import ./follower { State }
import ./output { Batch, may_be_archived }

const checkpoint_name = "checkpoint"

// Has the size up to which each output file has been synced. It shows that an addition was made,
// even if the file has been taken away since.
const receipt_name = "checkpoint.done"

// A checkpoint begins with this and a checksum, unless it's from a release that had none.
const checksum_label = "untangle crc32\n"

// Text that belongs at a known place in an output file.
data Addition { name: Text, at: Size, text: Text }

data Checkpoint { state: State, additions: List<Addition> }

Checkpoint is Bytes { is_saved = true }

// It holds bytes of the log that haven't come out, so damage that went unnoticed could alter them.
fn Checkpoint.encode(self) -> List<u8> {
  contents = bytes.encode(self)
  concat([checksum_label, crc.crc32(0, contents).be_bytes(), contents])
}

fn Checkpoint.decode(saved: [u8]) -> Checkpoint? {
  checked = saved.strip_prefix(checksum_label) else {
    unchecked = try bytes.try_decode<Checkpoint>(saved)
    return if unchecked.state.untangler.is_consistent() { unchecked } else { none }
  }

  checksum = try checked.be32(0)
  if checksum != crc.crc32(0, checked[4..]) { return none }
  bytes.try_decode<Checkpoint>(checked[4..])
}

// The state reads back as it was saved. The checksum around it is only tested.
pub proof fn state_reads_back(checkpoint: Checkpoint) {
  claim bytes.try_decode<Checkpoint>(bytes.encode(checkpoint)) == checkpoint
}

pub type Journal {
  folder: io.Folder,
  _lock: io.Lock,
  sizes: Map<Text, Size> = Map(),
  receipt: List<Int> = [],  // as it is on the disk
}

pub fn is_output_name(name: Str) -> Bool {
  name == checkpoint_name
    or name == receipt_name
    or Batch {}.by_file().any(((own, _)) => own == name or link_name(own) == name)
}

fn link_name(name: Str) -> Text { ".{name}.writing" }

// Takes over a folder. The system releases its lock however this process ends.
pub fn Journal.open(path: Path) -> Journal {
  // It will have a copy of the log, which may not be for everyone.
  if not io.exists(path) { io.make_private_folders(path) }

  // This also syncs the folder's name, which the run that made it may have failed to do.
  folder = io.Folder.open_or_create(path)
  lock = folder.lock(wait: 0s) catch io.Error { reason: :busy, .. } {
    fail error.other("another follower is writing to {folder.name}")
  }

  Journal { folder, _lock: lock }
}

// Finishes what the last run was writing, and returns its state.
pub fn Journal.recover(edit self) -> State? {
  saved = @folder.read(checkpoint_name) catch io.Error { reason: :missing, .. } {
    @check_unused()
    @folder.remove(receipt_name)
    for (name, _) in Batch {}.by_file() { @folder.remove(link_name(name)) }
    return none
  }

  var checkpoint =
    Checkpoint.decode(saved) else fail error.other("{@folder.name_of(checkpoint_name)} is damaged")

  // The last run may have been killed before the checkpoint's name was on the disk.
  @folder.sync()
  receipt = @folder.read(receipt_name) catch io.Error { reason: :missing, .. } { [] }

  // An earlier release didn't sync it, so a power cut may have spoiled it.
  @receipt = json.decode<List<Int>>(receipt) catch _ { [] }
  for index, edit addition in checkpoint.additions {
    if @receipt.get(index) == addition.end() { addition.settle() }
  }

  @apply_all(edit checkpoint)
  take checkpoint.state
}

pub fn Journal.commit(edit self, state: State, batch: Batch) {
  // No line is added until the checkpoint that has it is safe.
  claim before io.Appender.add(_, _) { io.Folder.save(_, checkpoint_name, _, _, true) returned _ }

  additions =
    batch.by_file().map(((name, text)) => { Addition { name, at: @sizes.get(name) else 0, text } })

  var checkpoint = Checkpoint { state, additions }
  @folder.save(checkpoint_name, checkpoint.encode())
  @apply_all(edit checkpoint)
}

// Without a checkpoint the log is read from its start, which would repeat what's already there.
fn Journal.check_unused(self) {
  for (name, _) in Batch {}.by_file() {
    if @folder.stat(name) is some(stat) and stat.size > 0 {
      fail error.other("{@folder.name_of(name)} has lines in it, but there's no checkpoint")
    }
  }
}

// files.jsonl comes first, so that no new file is begun if it was taken along with the others.
fn Journal.apply_all(edit self, edit checkpoint: Checkpoint) {
  for index in reverse 0..checkpoint.additions.size {
    addition = checkpoint.additions[index]
    if addition.text.is_empty() and @sizes.has(addition.name) { continue }
    @apply(edit checkpoint, index)
  }
}

// Gets one addition into its file, or into a new one each time that the file is taken.
fn Journal.apply(edit self, edit checkpoint: Checkpoint, index: Size) {
  name = copy checkpoint.additions[index].name
  var known_delivered: Size? = none  // by this run's latest interrupted write
  loop {
    var file = @folder.open_appender(name)
    if may_be_archived(name) and checkpoint.additions[index].finds_emptied(file) {
      delivered = known_delivered else @delivered_earlier(checkpoint.additions[index])
      if checkpoint.additions[index].at + delivered > 0 {
        // If it was emptied in place, a power cut could bring its lines back.
        make_durable(file.file)
        @begin_anew(edit checkpoint, index, delivered)
      }
    }

    edit addition = checkpoint.additions[index]
    if @write(addition, edit file) is :interrupted(delivered) {
      if delivered == 0 { @unlink(name) }
      known_delivered = delivered
      continue
    }

    addition.settle()
    @sizes[name] = addition.at
    @save_receipt(checkpoint.additions)
    @unlink(name)
    return
  }
}

// If the file was emptied just before the write, the text has landed at its start.
fn Addition.finds_emptied(self, file: io.Appender) -> Bool {
  file.size == 0 or (@at > 0 and file.size == @text.size and file.file.read_all() == @text.bytes)
}

// A write is interrupted if the file is taken or changed meanwhile.
type Write = synced | interrupted(delivered: Size)

// Whatever an earlier run wrote of this addition is written again, even if it looks right: after a
// failed sync, bytes read back that aren't on the disk.
fn Journal.write(self, addition: Addition, edit file: io.Appender) -> Write {
  if not @is_own(addition, file) {
    fail error.other("something else has changed {file.file.name}")
  }

  // One that an earlier run left is only needed if that run wrote something here.
  if file.size == addition.at { @unlink(addition.name) }
  var is_added = false
  {
    if not addition.text.is_empty() { @link(addition.name, file.file) }
    file.cut_to(addition.at)
    file.add(addition.text)
    is_added = true
    file.sync()
  } catch io.Error { reason: :changed, .. } {
    if is_added {
      make_durable(file.file)
      return :interrupted(addition.text.size)
    }

    // If it was copied and then removed, the text may have come too late for the copy.
    is_removed = file_details.metadata_of(file.file).links
      == Int(@is_name_of(link_name(addition.name), file.file))
    return :interrupted(if is_removed { 0 } else { addition.delivered_to(file.file) })
  }

  :synced
}

// Says whether the file has all that came before the addition, and then at most an attempt at it.
fn Journal.is_own(self, addition: Addition, file: io.Appender) -> Bool {
  if not (addition.at <= file.size <= addition.end()) { return false }

  // After a power cut, a write that had begun may have left any bytes.
  if file.size == addition.at or @folder.exists(link_name(addition.name)) { return true }

  // An earlier release made no link, and a power cut most often leaves zeros.
  for at, byte in addition.found_in(file.file) {
    if byte != addition.text[at] and byte != 0 { return false }
  }

  true
}

// On a disk that has no hard links, an empty file shows at least that the write has begun.
fn Journal.link(self, name: Str, file: io.File) {
  file_details.make_hard_link_in(@folder, name, link_name(name)) catch e {
    match e.reason {
      :exists | :missing => {}
      :unsupported | :denied => @folder.save(link_name(name), "")
      else => fail e
    }
  }

  @folder.sync()
  if not @is_name_of(name, file) { fail file.error(:changed) }
}

fn Journal.is_name_of(self, name: Str, file: io.File) -> Bool {
  @folder.stat(name) is some(stat) and stat.is_same_file(file.stat())
}

fn Journal.unlink(self, name: Str) { @folder.remove(link_name(name), durable: false) }

// Returns how much of an addition an earlier run got into a file that has been taken since.
fn Journal.delivered_earlier(self, addition: Addition) -> Size {
  if addition.text.is_empty() { return 0 }
  taken = @folder.open(link_name(addition.name)) catch io.Error { reason: :missing, .. } {
    return 0
  }

  if taken.size() < addition.at {
    path = @folder.name_of(addition.name)
    fail error.other(
      "can't tell what {path} had of the last batch. Put it back, or remove {taken.name} to have that batch written again"
    )
  }

  addition.delivered_to(taken)
}

// Returns the size of its whole records in the file, once they're safe there.
fn Addition.delivered_to(self, file: io.File) -> Size {
  make_durable(file)
  whole_lines_in_common(@text, @found_in(file))
}

// Returns what the file has where the text belongs.
fn Addition.found_in(self, file: io.File) -> List<u8> {
  var found = List<u8>()
  file.read_with(at: @at, max_bytes: @text.size, piece => found.extend(piece))
  found
}

// Returns the size of the lines that both begin with.
fn whole_lines_in_common(text: [u8], found: [u8]) -> Size {
  // What's left begins with a whole line.
  claim result <= text.size and (result == 0 or text[result - 1] == '\n')

  // No line is left out unless it was found, and the next one wasn't.
  claim result <= found.size and found[..result] == text[..result]
  claim every end in result + 1..=min(text.size, found.size) {
    text[end - 1] != '\n' or found[..end] != text[..end]
  }

  var size = 0
  for at in 0..min(text.size, found.size) {
    if text[at] != found[at] { break }
    if text[at] == '\n' { size = at + 1 }
  }

  size
}

// Moves what's left of an addition to the start of a new file.
fn Journal.begin_anew(edit self, edit checkpoint: Checkpoint, index: Size, delivered: Size) {
  edit addition = checkpoint.additions[index]
  (addition.at, addition.text) = (0, copy addition.text[delivered..])

  // The old file's size could be where the addition now ends, and so pass for its receipt.
  if not addition.text.is_empty() { @save_receipt(checkpoint.additions) }
  @folder.save(checkpoint_name, checkpoint.encode())
  Log.line("untangle: began a new {checkpoint.additions[index].name}")
}

fn Journal.save_receipt(edit self, additions: [Addition]) {
  receipt: List<Int> = additions.map(addition => Int(addition.at))
  if receipt == @receipt { return }
  @folder.save(receipt_name, "{receipt}\n")
  @receipt = receipt
}

fn Addition.end(self) -> Size { @at + @text.size }

// Its text is in the file, so there's nothing left to add.
fn Addition.settle(edit self) { (@at, @text) = (@end(), "") }
