// The table's columns, and the keys that identify its rows.
import unicode

// The first cell of a key is the participant, so a row can't move from one to another.
pub type Key = List<Text> where it.size > 0

// Such an id looks like another one, and withdrawing either would miss the other's rows.
pub fn is_padded(participant: Str) -> Bool {
  participant != unicode.trim_where(participant, c => {
    c.is_space() or c.is_unsafe_to_print() or unicode.is_default_ignorable(c)
  })
}

expect not is_padded(each("P1", "Pé", "P 1", "علی\u{200c}رضا"))

// Where a row keeps a column: in its key, which never changes, or in each of its versions.
pub type Column = key(Size) | field(Size)

pub data Schema { key: Key, fields: List<Text> }

pub type ColumnError = invalid_name(Text) | repeated(Text) | unknown(Text)

pub ColumnError is Shown {
  fn text(self) -> Text {
    match self {
      :invalid_name(name) =>
        "\"{name}\" can't name a column: it's empty, has a space at one end, or has one of ,=!<>"
      :repeated(name) => "the column \"{name}\" is named twice"
      :unknown(name) => "there's no column \"{name}\""
    }
  }
}

// A name can't have these, since filters use them.
pub const operator_characters = ascii_set("=!<>")

pub fn Schema.new(key: Key, fields: [Text]) -> Schema {
  schema = Schema { key, fields }
  names = schema.names()
  for name in names {
    has_punctuation = name.has(',') or name.find_in(operator_characters) is not none
    if name.is_empty() or name != name.trim() or has_punctuation {
      fail ColumnError.invalid_name(name)
    }
  }

  _ = schema.columns_named(names)
  schema
}

pub fn Schema.names(self) -> List<Text> { @key + @fields }

pub fn Schema.has(self, column: Column) -> Bool {
  match column {
    :key(at) => at < @key.size
    :field(at) => at < @fields.size
  }
}

pub fn Schema.name_of(self, column: Column) -> Text {
  match column {
    :key(at) => @key[at]
    :field(at) => @fields[at]
  }
}

pub fn Schema.key_columns(self) -> List<Column> { List.filled_by(@key.size, at => Column.key(at)) }

pub fn Schema.columns(self) -> List<Column> {
  @key_columns() + List.filled_by(@fields.size, at => Column.field(at))
}

pub fn Schema.column_named(self, name: Str) -> Column {
  claim succeeds == (@key.any(each => each == name) or @fields.any(each => each == name))
  claim if succeeds { @has(result) and @name_of(result) == name }

  if @key.find_where(each => each == name) is some(at) { return :key(at) }
  :field(@fields.find_where(each => each == name) else fail ColumnError.unknown(name))
}

pub fn Schema.columns_named(self, names: [Text]) -> List<Column> {
  var columns = List<Column>()
  for name in names {
    column = @column_named(name)
    if columns.has(column) { fail ColumnError.repeated(name) }
    columns.push(column)
  }

  columns
}

// Shorter cells come first, which puts trial 2 before trial 10. Files and checksums depend on this
// order, so it can never change.
pub fn key_precedes(a: [Text], b: [Text]) -> Bool {
  require a.size == b.size

  // The first cell that differs decides, by its size in bytes and then by the bytes themselves.
  claim result == any at in 0..a.size {
    (every earlier in 0..at { a[earlier] == b[earlier] })
      and (a[at].size < b[at].size or (a[at].size == b[at].size and a[at] < b[at]))
  }

  for at, cell in a {
    if cell.size != b[at].size { return cell.size < b[at].size }
    if cell != b[at] { return cell < b[at] }
  }

  false
}

expect key_precedes(["P2", "9"], ["P10", "1"])
expect key_precedes(["P2", "9"], ["P2", "10"])
expect key_precedes(["P10"], ["Pé"])
expect not key_precedes(["P2", "9"], ["P2", "9"])

test "of two different keys, exactly one comes first" (a: (Text, Text), b: (Text, Text)) {
  forward = key_precedes([a.0, a.1], [b.0, b.1])
  expect (forward != key_precedes([b.0, b.1], [a.0, a.1])) == (a != b)
}

test "columns are found by name" {
  schema = Schema.new(["who", "trial"], ["rt"])
  expect schema.columns_named(["rt", "trial"]) == [:field(0), :key(1)]
  expect schema.columns_named(["age"]) fails ColumnError.unknown("age")
  expect schema.columns().map(column => schema.name_of(column)) == schema.names()
}

test "a name that a filter couldn't spell is refused" {
  expect Schema.new(["who"], [each("", " rt", "a<b", "a,b")]) fails ColumnError.invalid_name(_)
  expect Schema.new(["who"], ["who"]) fails ColumnError.repeated("who")
}
