// Decides what a merge keeps of a row. A pin is the query of a citation, and `dropped` has the
// positions of the fields that today's table no longer has.
import ./history { History, Query, Version }
import ./schema { Column }

part retention_proof

// Keeps what's in today's table, and of everything else only what the pins can see.
pub fn compact(history: History, pins: [Query], dropped: [Size]) -> History {
  claim result.key == history.key

  // Each citation gets the same row with the same fields, or still gets none.
  claim every pin in pins { result.row(pin) == history.row(pin) }

  // So does any query of today's data.
  claim every query: Query {
    if is_up_to_date(query, history, dropped) { result.row(query) == history.row(query) }
  }

  // Nothing slips in: no query, cited or not, gains a row that it didn't have.
  claim every query: Query {
    if history.row(query) is none { result.row(query) is none }
  }

  // No old version or field, and no dropped cell, is kept that no citation needs.
  claim every version in result.versions { is_all_needed(history.key, version, pins, dropped) }

  // This says exactly what's kept, so that the space figures can compare two merges.
  claim result.versions
    == history.versions.filter_map(each => needed_part(history.key, each, pins, dropped))

  var versions = List<Version>()
  for at, version in history.versions {
    // The queries that matter can't tell what's been kept so far from what's been read.
    invariant every query: Query {
      if pins.has(query) or is_up_to_date(query, history, dropped) {
        agree(query, history.key, versions, history.versions[..at])
      }
    }

    if trim(history.key, version, pins, dropped) is some(kept) { versions.push(kept) }
  }

  compacted = History { key: history.key, versions }
  prove every query: Query {
    if pins.has(query) or is_up_to_date(query, history, dropped) {
      compacted.row(query) == history.row(query)
    }
  } by {
    same_row(query, compacted, history)
  }

  compacted
}

spec fn is_up_to_date(query: Query, history: History, dropped: [Size]) -> Bool {
  avoids(query, dropped) and every version in history.versions {
    if version.until is some(end) { end <= query.commit }
  }
}

pub spec fn avoids(query: Query, dropped: [Size]) -> Bool {
  every at in dropped { not names_field(query, at) }
}

spec fn is_in_table(version: Version, field: Int, dropped: [Size]) -> Bool {
  version.until is none and not any at in dropped { at == field }
}

spec fn is_all_needed(key: [Text], version: Version, pins: [Query], dropped: [Size]) -> Bool {
  (version.until is none or any pin in pins { pin.sees(key, version) })
    and every at in 0..version.fields.size {
      version.fields[at] is none
        or is_in_table(version, at, dropped)
        or any pin in pins { pin.sees(key, version) and names_field(pin, at) }
    }
}

// What has to be kept of a version, which is none if it can go.
spec fn needed_part(key: [Text], version: Version, pins: [Query], dropped: [Size]) -> Version? {
  if version.until is none and dropped.size == 0 { return version }
  if version.until is not none and not is_seen(key, version, pins) { return none }
  fields = range_list(0, version.fields.size).map(at => {
    is_needed = is_in_table(version, at, dropped) or is_read(key, version, at, pins)
    if is_needed { version.fields[at] } else { none }
  })

  Version { ..version, fields }
}

spec fn is_seen(key: [Text], version: Version, pins: [Query]) -> Bool {
  any pin in pins { pin.sees(key, version) }
}

spec fn is_read(key: [Text], version: Version, field: Int, pins: [Query]) -> Bool {
  any pin in pins { pin.sees(key, version) and names_field(pin, field) }
}

pub spec fn names_field(query: Query, at: Int) -> Bool {
  (any column in query.columns { is_field(column, at) })
    or any condition in query.conditions { is_field(condition.column, at) }
}

spec fn is_field(column: Column, at: Int) -> Bool {
  column is :field(field) | :added(field, _) and field == at
}

fn trim(key: [Text], version: Version, pins: [Query], dropped: [Size]) -> Version? {
  claim result == needed_part(key, version, pins, dropped)
  claim every query: Query {
    if version.until is none and avoids(query, dropped) { stands_in(query, key, result, version) }
  }

  claim every query: Query {
    if result is some(kept) and query.sees(key, kept) { query.sees(key, version) }
  }

  claim every pin in pins { stands_in(pin, key, result, version) }
  claim if result is some(kept) { is_all_needed(key, kept, pins, dropped) }

  is_current = version.until is none
  if is_current and dropped.is_empty() { return version }
  if not is_current and not pins.any(pin => pin.sees(key, version)) { return none }

  var is_needed = List.filled(version.fields.size, is_current)
  for at in dropped {
    if at < is_needed.size { is_needed[at] = false }
  }

  for done, pin in pins {
    // The marks are on just the fields that are in today's table, or that the pins so far read.
    invariant is_needed.size == version.fields.size
    invariant every at, mark in is_needed {
      mark == (is_in_table(version, at, dropped) or is_read(key, version, at, pins[..done]))
    }

    if pin.sees(key, version) { mark_fields_read(edit is_needed, pin) }
  }

  fields = List<Text?>.filled_by(version.fields.size, at => {
    if is_needed[at] { version.fields[at] } else { none }
  })

  Version { since: version.since, until: version.until, fields }
}

// A rerun applies the filter again, so it needs the filter's fields as well as the chosen ones.
// They're marked in one pass, since a search for each would be slow in a table with many columns.
pub fn mark_fields_read(edit marks: List<Bool>, query: Query) {
  claim marks.size == old marks.size
    and every at in 0..marks.size { marks[at] == ((old marks)[at] or names_field(query, at)) }

  for column in query.columns { mark_field(edit marks, column) }
  for condition in query.conditions { mark_field(edit marks, condition.column) }
}

// A version that's older than a field has nothing of it to keep.
fn mark_field(edit marks: List<Bool>, column: Column) {
  if column.field_position() is some(at) and at < marks.size { marks[at] = true }
}

// A merge may trim this version, and the pin at `at` is the only one to use some part of it.
pub spec fn holds_alone(
  key: [Text],
  version: Version,
  pins: [Query],
  dropped: [Size],
  at: Int,
) -> Bool {
  (version.until is not none or dropped.size > 0) and uses_alone(key, version, pins, at)
}

// The pin at `at` is the only one that sees this version, or that reads one of its fields.
pub spec fn uses_alone(key: [Text], version: Version, pins: [Query], at: Int) -> Bool {
  sees_alone(key, version, pins, at)
    or any field in 0..version.fields.size { reads_alone(key, version, field, pins, at) }
}

pub spec fn sees_alone(key: [Text], version: Version, pins: [Query], at: Int) -> Bool {
  every each, pin in pins { pin.sees(key, version) == (each == at) }
}

pub spec fn reads_alone(key: [Text], version: Version, field: Int, pins: [Query], at: Int) -> Bool {
  every each, pin in pins {
    (pin.sees(key, version) and names_field(pin, field)) == (each == at)
  }
}
