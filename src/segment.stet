// Segments are the files that hold rows. Each is a run of histories in key order, and never changes
// once it's written. A commit's segment has an entry for each row that it wrote or deleted.
import bytes
import crc
import io
import ./history { Commit, History, Version }
import ./schema { Key, key_precedes }

pub const default_block_size = 64 << 10

// The file that lists a folder's segments.
pub const manifest_name = "manifest"

// A segment's index is kept in the manifest, so its file has nothing in it but histories.
pub data Segment { number: Size, commit: Commit, blocks: List<Block> }

// The unit that's read and checked.
pub data Block { offset: Size, size: Size, crc: u32, last_key: Key }

pub data Damaged { file_name: Text }

pub Damaged is Shown {
  fn text(self) -> Text { "the store's file {@file_name} is damaged" }
}

pub fn Segment.file_name(self) -> Text { file_name_of(@number) }

fn file_name_of(number: Size) -> Text { "{number.zero_pad(6)}.segment" }

// Returns none if no segment's file could have that name.
pub fn number_of(file_name: Str) -> Size? {
  digits = try file_name.strip_suffix(".segment")
  number = try Size.of(try digits.to_int())
  if file_name_of(number) == file_name { number } else { none }
}

pub fn Segment.size(self) -> Size {
  if @blocks.last() is some(last) { last.offset + last.size } else { 0 }
}

pub fn stored_size(history: History) -> Size { bytes.encode(history).size }

// Saves the histories that `fill` passes on, which have to be in key order. The file and its name
// are durable when this returns. It gets the manifest's permissions, so a private store stays so.
pub fn write<E>(
  folder: Path,
  number: Size,
  commit: Commit,
  block_size: Size,
  fill: fn(fn(History) fails io.Error) fails E | io.Error,
) -> Segment {
  var segment = Segment { number, commit, blocks: [] }
  path: Path = "{folder}/{segment.file_name()}"
  file = io.create_new(path, replacing: "{folder}/{manifest_name}")
  var block = List<u8>(), last_key = List<Text>()
  {
    fill(history => {
      if block.size >= block_size { segment.add_block(file, edit block, last_key) }
      bytes.encode_to(history, edit block)
      last_key = history.key
    })

    if not block.is_empty() { segment.add_block(file, edit block, last_key) }
    file.sync()
  } catch failure {
    // This gives a full disk its space back. If it fails too, the next change removes the file.
    io.remove(path) catch _ {}
    fail failure
  }

  io.sync(folder)
  segment
}

fn Segment.add_block(edit self, file: io.File, edit block: List<u8>, last_key: Key) {
  file.add(block)
  @blocks.push(Block { offset: @size(), size: block.size, crc: crc.crc32c(0, block), last_key })
  block.clear()
}

// Opens the file for each block, so that a scan can have more segments than a process has handles.
fn Segment.read_block(self, folder: Path, block: Block) -> List<History> {
  damaged = Damaged { file_name: @file_name() }
  file = io.open("{folder}/{@file_name()}")
  contents = file.read_exact(block.offset, block.size) else fail damaged
  if crc.crc32c(0, contents) != block.crc { fail damaged }

  var histories = List<History>(), at = 0
  while at < contents.size {
    histories.push(bytes.try_decode_at<History>(contents, edit at) else fail damaged)
  }

  histories
}

// A scan's place in a segment. `unread` is the rest of a block, last first.
type Cursor { next_block: Size = 0, unread: List<History> = [] }

fn Cursor.next(edit self, folder: Path, segment: Segment) -> History? {
  if @unread.is_empty() {
    @unread = segment.read_block(folder, try segment.blocks.get(@next_block))
    @unread.reverse()
    @next_block += 1
  }

  @unread.pop()
}

// What the segment at the index `source` has of one row.
type Entry { history: History, source: Size }

fn entry_precedes(a: Entry, b: Entry) -> Bool {
  if a.history.key == b.history.key { return a.source < b.source }
  key_precedes(a.history.key, b.history.key)
}

// Visits each row's whole history, in key order, with one block of each segment in memory. The
// segments are listed oldest first.
pub fn scan<E>(folder: Path, segments: [Segment], visit: fn(History) fails E) {
  var cursors = List.filled(segments.size, Cursor {}), entries = Heap<Entry>()
  for source, segment in segments {
    history = cursors[source].next(folder, segment) else continue
    entries.push(Entry { history, source }, entry_precedes)
  }

  var row: History? = none
  while take entries.pop(entry_precedes) is some(entry) {
    Entry { history, source } = take entry
    if take cursors[source].next(folder, segments[source]) is some(next) {
      entries.push(Entry { history: next, source }, entry_precedes)
    }

    if edit row is some(older) and older.key == history.key {
      older.supersede(segments[source].commit, history.versions)
    } else if replace(edit row, history) is some(finished) {
      visit(finished)
    }
  }

  if row is some(finished) { visit(finished) }
}

// Returns the current version for each of `keys`, which have to be in order. It reads only the
// blocks that could have one of them.
pub fn look_up(folder: Path, segments: [Segment], keys: [Key]) -> List<Version?> {
  var found = List<Version?>.filled(keys.size, none)
  for segment in segments {
    var start = 0
    for block in segment.blocks {
      end = keys.partition_point(key => not key_precedes(block.last_key, key))
      if end == start { continue }
      for history in segment.read_block(folder, block) {
        at = start + keys[start..end].partition_point(key => key_precedes(key, history.key))
        if at < end and keys[at] == history.key { found[at] = history.current() }
      }

      start = end
    }
  }

  found
}
