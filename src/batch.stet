// Turns a CSV file of new, corrected or deleted rows into one commit.
import csv
import unicode
import ./history { Commit, History, Version }
import ./schema { Column, Key, Schema, is_padded, key_precedes }
import ./segment
import ./store { Refused, Store }

// The rows are in key order, and each has a cell for each of the columns.
type Batch { columns: List<Column>, rows: List<Row> }
type Row { key: Key, cells: List<Text>, line: Size }

// `commit` is none if there was nothing to change.
pub data Outcome { commit: Commit?, added: Size, corrected: Size, deleted: Size }

fn Row.refusal(self, reason: Str) -> Refused { Refused { reason: "line {@line}: {reason}" } }

fn Batch.parse(text: Str, schema: Schema, head: Commit) -> Batch {
  var reader = csv.named_reader(text, ',')
  columns = schema.columns_named(reader.names, head)
  key_positions = schema.key_columns().map(column => {
    name = schema.name_of(column, head)
    columns.find(column)
      else fail Refused { reason: "the header lacks the key's column \"{name}\"" }
  })

  var rows = List<Row>()
  while reader.next() {
    row = Row { key: key_positions.map(at => reader.row[at]), cells: reader.row, line: reader.line }

    // With a stray space, a participant's rows would be missed when they withdraw.
    if row.key.any(cell => cell.is_empty() or cell != unicode.trim(cell)) {
      fail row.refusal("a key's cell is empty, or has a space at one end")
    }

    rows.push(row)
  }

  rows.sort_with((a, b) => key_precedes(a.key, b.key))
  Batch { columns, rows }
}

fn Batch.refuse_repeated_key(self) {
  for at in 1..@rows.size {
    if @rows[at].key == @rows[at - 1].key {
      fail @rows[at].refusal("line {@rows[at - 1].line} has the same key")
    }
  }
}

// An old store may have a header as a row already, and that can still be corrected.
fn Batch.refuse_repeated_header(self, store: Store) {
  name = store.manifest.schema.name_of(:key(0), store.manifest.head)
  var suspects = Batch { columns: @columns, rows: @rows.filter(row => row.key[0] == name) }
  suspects.rows.dedup_by(row => row.key)
  if suspects.current_versions(store).find(none) is some(at) {
    reason = "this looks like a repeated header, since its participant is \"{name}\""
    fail suspects.rows[at].refusal(reason)
  }
}

fn Batch.current_versions(self, store: Store) -> List<Version?> {
  segment.look_up(store.folder, store.manifest.segments, @rows.map(row => row.key))
}

// Adds the rows that are new, and corrects the others. A correction may leave out columns.
pub fn commit_rows(edit store: Store, text: Str) -> Outcome {
  batch = Batch.parse(text, store.manifest.schema, store.manifest.head)
  batch.refuse_repeated_header(store)  // This comes first, since joined files may repeat keys too.
  batch.refuse_repeated_key()

  commit = store.manifest.head + 1
  schema = store.manifest.schema
  field_count = schema.field_columns(commit).size
  var written = List<History>(), added = 0
  for at, current in batch.current_versions(store) {
    row = batch.rows[at]
    if store.manifest.withdrawn.has(row.key[0]) {
      fail row.refusal("\"{row.key[0]}\" has withdrawn")
    }

    // An old store may have such rows already, and they can still be corrected or deleted.
    if current is none and is_padded(row.key[0]) {
      fail row.refusal("the participant's id has an invisible character at one end")
    }

    var fields = starting_fields(schema, commit, row.key, current)
    var is_changed = current is none
    for position, column in batch.columns {
      field = column.field_position() else continue
      if fields[field] == row.cells[position] { continue }
      fields[field] = row.cells[position]
      is_changed = true
    }

    if fields.count(cell => cell is not none) < field_count {
      fail row.refusal("the row is new, so it needs every column")
    }

    if not is_changed { continue }
    if current is none { added += 1 }
    version = Version { since: commit, until: none, fields }
    written.push(History { key: row.key, versions: [version] })
  }

  Outcome {
    commit: append(edit store, written),
    added,
    corrected: written.size - added,
    deleted: 0,
  }
}

// What a row gets in the fields that a file leaves out. That's none if the field has been dropped,
// or if the row is new and the field has no default.
fn starting_fields(schema: Schema, commit: Commit, key: Key, current: Version?) -> List<Text?> {
  List<Text?>.filled_by(schema.fields.size, at => {
    field = schema.fields[at]
    if not field.exists_at(commit) { return none }
    version = current else return field.default
    Text(try version.cell(key, field.column(at)))
  })
}

// Only the key's columns matter, so a query's output can be passed straight in.
pub fn delete_rows(edit store: Store, text: Str) -> Outcome {
  batch = Batch.parse(text, store.manifest.schema, store.manifest.head)
  batch.refuse_repeated_key()
  if batch.current_versions(store).find(none) is some(at) {
    fail batch.rows[at].refusal("there's no such row")
  }

  written = batch.rows.map(row => History { key: row.key, versions: [] })
  Outcome { commit: append(edit store, written), added: 0, corrected: 0, deleted: written.size }
}

fn append(edit store: Store, written: [History]) -> Commit? {
  if written.is_empty() { none } else { store.commit(written) }
}
