import system { FakeDisk }

with Fs, Disk, FileInfo, FileControl = FakeDisk.new()

type Row = Int where 0 <= it < 12
type BlockSize = Int where 1 <= it <= 100

fn key_of(row: Int) -> Key { ["P{row}"] }

// Writes a commit that sets each row to its score, or deletes it if that's none.
fn write_commit(commit: Commit, scores: Map<Row, u8?>, block_size: Size) -> Segment {
  io.make_folders("store")
  write(
    "store",
    commit,
    commit,
    block_size,
    add => for row in scores.keys().sorted() {
      var versions = List<Version>()
      if scores[row] is some(score) {
        versions.push(Version { since: commit, until: none, fields: ["{score}"] })
      }

      add(History { key: key_of(row), versions })
    },
  )
}

test "scans and lookups agree with a table of each commit" (
  commits: List<Map<Row, u8?>>,
  block_size: BlockSize,
  wanted: Set<Row>,
) {
  var segments = List<Segment>(), tables = [List<Text?>.filled(12, none)].list()
  for at, scores in commits {
    segments.push(write_commit(at + 1, scores, block_size))
    var next = tables[at]
    for row, score in scores { next[row] = score.map(each => "{each}") }
    tables.push(next)
  }

  var histories = List<History>()
  scan("store", segments, history => histories.push(history))
  for commit, cells in tables {
    var seen = List<(Key, Text?)>(), expected = List<(Key, Text?)>()
    for history in histories {
      for version in history.versions {
        if version.is_alive_at(commit) { seen.push((history.key, version.fields[0])) }
      }
    }

    for row, cell in cells {
      if cell is not none { expected.push((key_of(row), cell)) }
    }

    expect seen == expected
  }

  rows = wanted.keys().sorted()
  for at, version in look_up("store", segments, rows.map(row => key_of(row))) {
    expect (if version is some(found) { found.fields[0] } else { none })
      == tables[commits.size][rows[at]]
  }
}

test "any changed or missing byte is reported" (position: u8, is_cut: Bool) {
  segment = write_commit(1, Map.of_pairs([(1, 10), (2, 20), (3, none)]), 30)
  path = "store/000001.segment"
  at = Int(position) % segment.size()
  if is_cut { Fs.files[path].truncate(at) } else { Fs.files[path][at] ^= 1 }
  expect scan("store", [segment], _ => {}) fails Damaged { .. }
}

test "a write that fills the disk leaves no file" {
  Fs.free_bytes = 40
  expect write_commit(1, Map.of_pairs([(1, 10), (2, 20), (3, 30)]), 1) fails io.Error {
    reason: :full,
    ..,
  }

  expect io.list_names("store").is_empty()
}
