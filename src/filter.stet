// The conditions that choose an extract's rows, such as `rt_ms < 500` or `arm = low | high`.
import bytes { Bytes }
import decimal { Unbounded }
import ./history { Commit }
import ./schema { Column, Schema, operator_characters }
import ./values { Values }

part filter_proof

pub table Operator | symbol: Str {
  equal            | "="
  unequal          | "!="
  below            | "<"
  at_most          | "<="
  above            | ">"
  at_least         | ">="
}

pub data Condition { column: Column, operator: Operator, values: Values }
  where values.listed.size == 1 or (values.listed.size > 1 and operator is :equal | :unequal)

pub Condition is Bytes {
  version = 2

  fn upgrade(take old: ConditionV1) -> Condition {
    Condition { column: old.column, operator: old.operator, values: Values([old.value]) }
  }
}

// What was saved before there were lists, so any bar is part of its one value.
data ConditionV1 { column: Column, operator: Operator, value: Text }

pub ConditionV1 is Bytes

pub type FilterError = malformed(Text) | not_a_number(Text)

pub FilterError is Shown {
  fn text(self) -> Text {
    match self {
      :malformed(text) => "\"{text}\" isn't a column, one of = != < <= > >=, and a value"
      :not_a_number(text) => "\"{text}\" has to compare with a number"
    }
  }
}

pub fn Condition.parse(text: Str, schema: Schema, commit: Commit) -> Condition {
  start = text.find_in(operator_characters) else fail FilterError.malformed(text)
  end = text.skip(start, operator_characters)
  operator = Operator.all.first_where(each => each.symbol == text[start..end])
    else fail FilterError.malformed(text)

  listed = parse_values(text[end..])
  if operator is not :equal | :unequal and (listed.size > 1 or Unbounded.read(listed[0]) is none) {
    fail FilterError.not_a_number(text)
  }

  column = schema.column_named(text[..start].trim(), commit)
  Condition { column, operator, values: Values(listed) }
}

// A bar ends a value, unless it comes straight after a backslash.
fn parse_values(text: Str) -> List<Text> {
  claim bytes_of(result) == values_after([], text.bytes)
  claim result.size > 0 and every value in result { value == value.trim() }

  var listed = List<Text>(), start = "", rest = text
  while rest.find('|') is some(bar) {
    invariant bytes_of(listed) + values_after(start.bytes, rest.bytes)
      == values_after([], text.bytes)

    if bar > 0 and rest[bar - 1] == '\\' {
      start += rest[..bar - 1] + "|"
    } else {
      value = start + rest[..bar]
      listed.push(value.trim())
      start = ""
    }

    rest = rest[bar + 1..]
  }

  last = start + rest
  listed.push(last.trim())
  listed
}

// The spaces keep a backslash at the end of a value from escaping the next bar.
fn describe_values(listed: [Text]) -> Text {
  claim result.bytes == bytes_of(listed).map(value => escaped(value)).join(" | ".bytes)

  listed.map(value => value.replace("|", `\|`)).join(" | ")
}

// Spaces set the values apart, since they may begin with one of an operator's characters.
pub fn Condition.describe(self, schema: Schema, commit: Commit) -> Text {
  "{schema.name_of(@column, commit)} {@operator.symbol} {describe_values(@values.listed)}"
}

// `=` and `!=` compare text. The others compare exact numbers, and accept no other cell. Saved
// citations depend on these answers, so they can never change.
pub fn Condition.accepts(self, cell: Str) -> Bool {
  claim result == is_true_of(self, cell)

  match @operator {
    :equal => @values.has(cell)
    :unequal => not @values.has(cell)
    :below => compare_numbers(cell, @values.listed[0]) is some(-1)
    :at_most => compare_numbers(cell, @values.listed[0]) is some(-1 | 0)
    :above => compare_numbers(cell, @values.listed[0]) is some(1)
    :at_least => compare_numbers(cell, @values.listed[0]) is some(0 | 1)
  }
}

fn compare_numbers(a: Str, b: Str) -> Int? {
  (try Unbounded.read(a)).compare(try Unbounded.read(b))
}

// What a condition means. The cell is taken exactly as it's stored, so " 412" isn't a number.
pub spec fn is_true_of(condition: Condition, cell: Str) -> Bool {
  match (condition.operator, Unbounded.read(cell), Unbounded.read(condition.values.listed[0])) {
    (:equal, _, _) => any value in condition.values.listed { cell == value }
    (:unequal, _, _) => every value in condition.values.listed { cell != value }
    (_, none, _) | (_, _, none) => false
    (:below, some(number), some(limit)) => number.compare(limit) < 0
    (:at_most, some(number), some(limit)) => number.compare(limit) <= 0
    (:above, some(number), some(limit)) => number.compare(limit) > 0
    (:at_least, some(number), some(limit)) => number.compare(limit) >= 0
  }
}

// A paper that splits its sample at a limit counts each number once, and any other cell not at all.
pub proof fn opposites_split_the_numbers(low: Condition, high: Condition, cell: Str) {
  require (low.operator, high.operator) is (:below, :at_least) | (:at_most, :above)
  require low.values.listed == high.values.listed, Unbounded.read(low.values.listed[0]) is not none

  claim not (low.accepts(cell) and high.accepts(cell))
  claim (low.accepts(cell) or high.accepts(cell)) == (Unbounded.read(cell) is not none)
}

// A paper that splits its sample by some values counts every row once.
pub proof fn opposites_split_the_cells(inside: Condition, outside: Condition, cell: Str) {
  require inside.operator is :equal, outside.operator is :unequal
  require every value: Text {
    inside.values.listed.has(value) == outside.values.listed.has(value)
  }

  claim inside.accepts(cell) != outside.accepts(cell)
}
