// What the stored bytes are kept for. Each figure comes from running the merge's own rule and
// measuring what it would write, so it's exact.
import ./history { History, Query }
import ./retention
import ./segment
import ./store { Store }

// All are in bytes, as they'd be after a merge.
pub data Usage {
  today: Int,        // with no citations
  merged: Int,       // with all of them
  alone: List<Int>,  // for each citation, how much less than `merged` it would be without that one
}

pub fn measure(store: Store) -> Usage {
  pins = store.manifest.cited_queries()
  var usage = Usage { today: 0, merged: 0, alone: List.filled(pins.size, 0) }
  store.scan(history => {
    merged = size_after_merge(history, pins)
    usage.merged += merged
    usage.today += size_after_merge(history, [])
    for at in sole_holders(history, pins) {
      usage.alone[at] += merged - size_after_merge(history, pins[..at] + pins[at + 1..])
    }
  })

  usage
}

fn size_after_merge(history: History, pins: [Query]) -> Size {
  kept = retention.compact(history, pins)
  if kept.versions.is_empty() { 0 } else { segment.stored_size(kept) }
}

// Returns the positions of the pins that are alone in needing an old version, or a field of one.
// Leaving out any other frees nothing, and trying them all would take quadratic time.
fn sole_holders(history: History, pins: [Query]) -> List<Size> {
  var holders = List<Size>()
  for version in history.versions {
    if version.until is none { continue }
    var viewers = List<Size>()
    for at, pin in pins {
      if pin.sees(history.key, version) { viewers.push(at) }
    }

    if viewers is [only] { holders.push_unique(only) }
    for field in 0..version.fields.size {
      readers = viewers.filter(at => retention.reads_field(pins[at], field))
      if readers is [only] { holders.push_unique(only) }
    }
  }

  holders
}
