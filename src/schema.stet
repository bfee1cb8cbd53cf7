// The table's columns at each commit, and the keys that identify its rows.
import bytes { Bytes }
import unicode
import ./history { Commit }

// The first cell of a key is the participant, so a row can't move from one to another.
pub type Key = List<Text> where it.size > 0

// Such an id looks like another one, and withdrawing either would miss the other's rows.
pub fn is_padded(participant: Str) -> Bool {
  participant != unicode.trim_where(participant, c => {
    c.is_space() or c.is_unsafe_to_print() or unicode.is_default_ignorable(c)
  })
}

expect not is_padded(each("P1", "Pé", "P 1", "علی\u{200c}رضا"))

// Where a row keeps a column: in its key, which never changes, or in each of its versions. This
// identifies the column, whatever it's called. Adding a field writes no rows, so the versions that
// were there already end before its position, and have its `filler`.
pub type Column = key(Size) | field(Size) | added(Size, filler: Text)

// Returns the column's position in a version's fields, or none if it's in the key.
pub fn Column.field_position(self) -> Size? {
  match self {
    :key(_) => none
    :field(at) | :added(at, _) => at
  }
}

// What a column was called at first, and since, with the oldest renaming first.
pub data Name { first: Text, renamings: List<Renaming> = [] }
pub data Renaming { since: Commit, name: Text }

pub fn Name.at(self, commit: Commit) -> Str {
  if @renamings.last_where(each => each.since <= commit) is some(last) { last.name } else { @first }
}

pub type KeyNames = List<Name> where it.size > 0

// A field is in the table from the commit `since` up to, but not including, `until`. It keeps its
// position once it's dropped, so that no later field can be given its cells. A new row may leave it
// out if it has a default.
pub data Field { name: Name, since: Commit = 0, until: Commit? = none, default: Text? = none }

pub fn Field.exists_at(self, commit: Commit) -> Bool {
  claim result == (@since <= commit and not (@until is some(end) and end <= commit))

  @since <= commit and (if @until is some(end) { commit < end } else { true })
}

pub fn Field.column(self, at: Size) -> Column {
  if @since == 0 { :field(at) } else { :added(at, @default else "") }
}

pub data Schema { key: KeyNames, fields: List<Field> }

pub Schema is Bytes {
  version = 2

  fn upgrade(take old: SchemaV1) -> Schema { Schema.of_names(old.key, old.fields) }
}

// What was saved when the columns couldn't change.
data SchemaV1 { key: Key, fields: List<Text> }

pub SchemaV1 is Bytes

// A change of columns, as the user asks for it.
pub type Alteration =
  | add(name: Text, default: Text?)
  | rename(from: Text, to: Text)
  | drop(name: Text)

pub type ColumnError =
  | invalid_name(Text)
  | repeated(Text)
  | unknown(Text)
  | taken(Text)
  | in_key(Text)
  | only_field(Text)

pub ColumnError is Shown {
  fn text(self) -> Text {
    match self {
      :invalid_name(name) =>
        "\"{name}\" can't name a column: it's empty, has a space at one end, or has one of ,=!<>"
      :repeated(name) => "the column \"{name}\" is named twice"
      :unknown(name) => "there's no column \"{name}\""
      :taken(name) => "there's already a column \"{name}\""
      :in_key(name) => "the column \"{name}\" is in the key, so it can't be dropped"
      :only_field(name) => "the column \"{name}\" is the only field, so it can't be dropped"
    }
  }
}

// A name can't have these, since filters use them.
pub const operator_characters = ascii_set("=!<>")

fn check_spelling(name: Str) {
  has_punctuation = name.has(',') or name.find_in(operator_characters) is not none
  if name.is_empty() or name != name.trim() or has_punctuation {
    fail ColumnError.invalid_name(name)
  }
}

pub fn Schema.new(key: Key, fields: [Text]) -> Schema {
  names = key + fields
  for name in names { check_spelling(name) }

  schema = Schema.of_names(key, fields)
  _ = schema.columns_named(names, 0)
  schema
}

fn Schema.of_names(key: Key, fields: [Text]) -> Schema {
  Schema {
    key: key.map(first => Name { first }),
    fields: fields.map(first => Field { name: Name { first } }),
  }
}

pub fn Schema.has(self, column: Column, commit: Commit) -> Bool {
  match column {
    :key(at) => at < @key.size
    :field(at) | :added(at, _) =>
      at < @fields.size and @fields[at].exists_at(commit) and column == @fields[at].column(at)
  }
}

pub fn Schema.name_of(self, column: Column, commit: Commit) -> Str {
  match column {
    :key(at) => @key[at].at(commit)
    :field(at) | :added(at, _) => @fields[at].name.at(commit)
  }
}

pub fn Schema.names_of(self, columns: [Column], commit: Commit) -> List<Text> {
  columns.map(column => Text(@name_of(column, commit)))
}

pub fn Schema.key_columns(self) -> List<Column> { List.filled_by(@key.size, at => Column.key(at)) }

pub fn Schema.field_columns(self, commit: Commit) -> List<Column> {
  var columns = List<Column>()
  for at, field in @fields {
    if field.exists_at(commit) { columns.push(field.column(at)) }
  }

  columns
}

pub fn Schema.columns(self, commit: Commit) -> List<Column> {
  @key_columns() + @field_columns(commit)
}

// Returns the positions of the fields that the table has lost by `head`, its latest commit.
pub fn Schema.dropped_fields(self, head: Commit) -> List<Size> {
  claim every at, field in @fields { result.has(at) == not field.exists_at(head) }

  // So a merge is never told to discard a column of today's table.
  claim every column: Column {
    if @has(column, head) and column is :field(at) | :added(at, _) { not result.has(at) }
  }

  var dropped = List<Size>()
  for at, field in @fields {
    if not field.exists_at(head) { dropped.push(at) }
  }

  dropped
}

fn Schema.find(self, name: Str, commit: Commit) -> Column? {
  if @key.find_where(each => each.at(commit) == name) is some(at) { return :key(at) }
  at = try @fields.find_where(each => each.exists_at(commit) and each.name.at(commit) == name)
  @fields[at].column(at)
}

pub fn Schema.column_named(self, name: Str, commit: Commit) -> Column {
  claim succeeds
    == (@key.any(each => each.at(commit) == name)
      or @fields.any(each => each.exists_at(commit) and each.name.at(commit) == name))
  claim if succeeds { @has(result, commit) and @name_of(result, commit) == name }

  @find(name, commit) else fail ColumnError.unknown(name)
}

pub fn Schema.columns_named(self, names: [Text], commit: Commit) -> List<Column> {
  var columns = List<Column>(), seen = Set<Text>()
  for name in names {
    if seen.has(name) { fail ColumnError.repeated(name) }
    seen.add(name)
    columns.push(@column_named(name, commit))
  }

  columns
}

// Each commit up to `head` has the columns that it had, with the same names and fillers, and a
// field that had been dropped by then is in no later commit.
pub spec fn Schema.keeps_past(self, was: Schema, head: Int) -> Bool {
  keeps_columns = every commit: Commit {
    every column: Column {
      if commit <= head {
        @has(column, commit) == was.has(column, commit)
          and (not was.has(column, commit)
            or @name_of(column, commit) == was.name_of(column, commit))
      }
    }
  }

  keeps_columns and @fields.size >= was.fields.size and every at, field in was.fields {
    if field.until is some(end) and end <= head { @fields[at].until == end }
  }
}

// Changes the columns as of `commit`, which has to be later than any that changed them before.
pub fn Schema.alter(edit self, alteration: Alteration, commit: Commit) {
  require commit > 0
  claim @keeps_past(old self, commit - 1)

  // An added column comes after every position that's been used, so it has none of the old cells.
  claim if succeeds and alteration is :add(name, default) {
    added = Column.added((old @fields).size, default else "")
    @has(added, commit) and @name_of(added, commit) == name
  }

  match alteration {
    :add(name, default) => {
      @check_new_name(name, commit)
      @fields.push(Field { name: Name { first: name }, since: commit, default })
    }
    :rename(from, to) => {
      column = @column_named(from, commit)
      @check_new_name(to, commit)
      renaming = Renaming { since: commit, name: to }
      match column {
        :key(at) => @key[at].renamings.push(renaming)
        :field(at) | :added(at, _) => @fields[at].name.renamings.push(renaming)
      }
    }
    :drop(name) => {
      at = @column_named(name, commit).field_position() else fail ColumnError.in_key(name)
      if @field_columns(commit).size == 1 { fail ColumnError.only_field(name) }
      @fields[at].until = commit
    }
  }
}

fn Schema.check_new_name(self, name: Str, commit: Commit) {
  check_spelling(name)
  if @find(name, commit) is not none { fail ColumnError.taken(name) }
}

// Shorter cells come first, which puts trial 2 before trial 10. Files and checksums depend on this
// order, so it can never change.
pub fn key_precedes(a: [Text], b: [Text]) -> Bool {
  require a.size == b.size

  // The first cell that differs decides, by its size in bytes and then by the bytes themselves.
  claim result == any at in 0..a.size {
    (every earlier in 0..at { a[earlier] == b[earlier] })
      and (a[at].size < b[at].size or (a[at].size == b[at].size and a[at] < b[at]))
  }

  for at, cell in a {
    if cell.size != b[at].size { return cell.size < b[at].size }
    if cell != b[at] { return cell < b[at] }
  }

  false
}

expect key_precedes(["P2", "9"], ["P10", "1"])
expect key_precedes(["P2", "9"], ["P2", "10"])
expect key_precedes(["P10"], ["Pé"])
expect not key_precedes(["P2", "9"], ["P2", "9"])

test "of two different keys, exactly one comes first" (a: (Text, Text), b: (Text, Text)) {
  forward = key_precedes([a.0, a.1], [b.0, b.1])
  expect (forward != key_precedes([b.0, b.1], [a.0, a.1])) == (a != b)
}

test "columns are found by name" {
  schema = Schema.new(["who", "trial"], ["rt"])
  expect schema.columns_named(["rt", "trial"], 0) == [:field(0), :key(1)]
  expect schema.columns_named(["age"], 0) fails ColumnError.unknown("age")
  expect schema.columns(0).map(column => schema.name_of(column, 0)) == ["who", "trial", "rt"]
}

test "a name that a filter couldn't spell is refused" {
  expect Schema.new(["who"], [each("", " rt", "a<b", "a,b")]) fails ColumnError.invalid_name(_)
  expect Schema.new(["who"], ["who"]) fails ColumnError.repeated("who")
}
