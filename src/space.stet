// What the stored bytes are kept for. Each figure comes from running the merge's own rule and
// measuring what it would write, so it's exact.
import ./history { History, Query, Version }
import ./retention { names_field, reads_alone, sees_alone, uses_alone }
import ./segment
import ./store { Store }

// All are in bytes, as they'd be after a merge.
pub data Usage {
  today: Int,        // with no citations
  merged: Int,       // with all of them
  alone: List<Int>,  // for each citation, how much less than `merged` it would be without that one
}

pub fn measure(store: Store) -> Usage {
  pins = store.manifest.cited_queries()
  dropped = store.manifest.schema.dropped_fields(store.manifest.head)
  var usage = Usage { today: 0, merged: 0, alone: List.filled(pins.size, 0) }
  store.scan(history => usage.add(history, pins, dropped))
  usage
}

fn Usage.add(edit self, history: History, pins: [Query], dropped: [Size]) {
  require @alone.size == pins.size
  claim @today == old @today + size_after_merge(history, [], dropped)
  claim @merged == old @merged + size_after_merge(history, pins, dropped)

  // Each citation is charged just what a merge would free of this row, if it were given up.
  claim @alone.size == pins.size and every at in 0..pins.size {
    freed = size_after_merge(history, pins, dropped)
      - size_after_merge(history, pins.without(at), dropped)
    @alone[at] == (old @alone)[at] + freed
  }

  merged = size_after_merge(history, pins, dropped)
  @merged += merged
  @today += size_after_merge(history, [], dropped)
  holders = sole_holders(history, pins, dropped)
  for done, at in holders {
    // Each holder so far has been charged once, and nobody else has.
    invariant every each in 0..pins.size {
      if holders[..done].has(each) {
        @alone[each]
          == (old @alone)[each] + merged - size_after_merge(history, pins.without(each), dropped)
      } else {
        @alone[each] == (old @alone)[each]
      }
    }

    @alone[at] += merged - size_after_merge(history, pins[..at] + pins[at + 1..], dropped)
  }
}

fn size_after_merge(history: History, pins: [Query], dropped: [Size]) -> Size {
  kept = retention.compact(history, pins, dropped)
  if kept.versions.is_empty() { 0 } else { segment.stored_size(kept) }
}

// Returns the positions of the pins that are alone in needing a version that a merge may trim, or a
// field of one. Leaving out any other frees nothing, and trying them all would take quadratic time.
fn sole_holders(history: History, pins: [Query], dropped: [Size]) -> List<Size> {
  // Giving up a citation that's left out changes nothing in what a merge keeps.
  claim every at in 0..pins.size {
    if not result.has(at) {
      retention.compact(history, pins.without(at), dropped)
        == retention.compact(history, pins, dropped)
    }
  } by {
    retention.frees_nothing(history, pins, dropped, at)
  }

  // None is counted twice.
  claim every at in result { result.count_of(at) == 1 }

  var holders = List<Size>()
  for version in history.versions {
    if version.until is none and dropped.is_empty() { continue }
    add_holders(edit holders, history.key, version, pins)
  }

  holders
}

fn add_holders(edit holders: List<Size>, key: [Text], version: Version, pins: [Query]) {
  proved require every at in holders { holders.count_of(at) == 1 }
  claim every at in holders { holders.count_of(at) == 1 }
  claim every at in 0..pins.size {
    if (old holders).has(at) or uses_alone(key, version, pins, at) { holders.has(at) }
  }

  viewers = viewers_of(key, version, pins)
  prove every at in 0..pins.size {
    if sees_alone(key, version, pins, at) { viewers.size == 1 and viewers[0] == at }
  }

  if viewers is [only] { holders.push_unique(only) }

  var reads = List.filled(pins.size, List<Bool>())
  for done, at in viewers {
    // Each viewer so far has its marks, at its pin's position.
    invariant reads.size == pins.size
    invariant every each in viewers[..done] {
      reads[each] == fields_read(pins[each], version.fields.size)
    }

    reads[at] = fields_read(pins[at], version.fields.size)
  }

  for field in 0..version.fields.size {
    readers = viewers.filter(at => reads[at][field])
    prove every at in 0..pins.size {
      if reads_alone(key, version, field, pins, at) { readers.size == 1 and readers[0] == at }
    } by {
      is_only_item(readers, at)
    }

    if readers is [only] { holders.push_unique(only) }
  }
}

fn fields_read(pin: Query, field_count: Size) -> List<Bool> {
  claim result.size == field_count and every at, mark in result { mark == names_field(pin, at) }

  var marks = List.filled(field_count, false)
  retention.mark_fields_read(edit marks, pin)
  marks
}

fn viewers_of(key: [Text], version: Version, pins: [Query]) -> List<Size> {
  claim every at in result { at < pins.size and result.count_of(at) == 1 }
  claim every at, pin in pins { result.has(at) == pin.sees(key, version) }

  var viewers = List<Size>()
  for at, pin in pins {
    invariant every each in viewers { each < at and viewers.count_of(each) == 1 }

    if pin.sees(key, version) { viewers.push(at) }
  }

  viewers
}

proof fn is_only_item(items: [Size], item: Size) {
  require items.count_of(item) == 1, every each in items { each == item }
  claim items == [item]
}
