import ./schema { ColumnError }

type Shift = Int where 0 <= it <= 3

fn trials() -> Schema { Schema.new(["who"], ["rt"]) }

fn accepts(condition: Str, cell: Str) -> Bool {
  Condition.parse(condition, trials(), 0).accepts(cell)
}

test "whole numbers compare as integers do" (cell: i8, limit: i8) {
  expect accepts("rt<{limit}", "{cell}") == (cell < limit)
  expect accepts("rt<={limit}", "{cell}") == (cell <= limit)
  expect accepts("rt>{limit}", "{cell}") == (cell > limit)
  expect accepts("rt>={limit}", "{cell}") == (cell >= limit)
  expect accepts("rt={limit}", "{cell}") == (cell == limit)
  expect accepts("rt!={limit}", "{cell}") == (cell != limit)
}

test "numbers compare exactly, however they're written" {
  expect accepts("rt <= 0.5", each("0.50", ".5", "5e-1", "1e-04", "-3"))
  expect accepts("rt > 9007199254740992", "9007199254740993")
  expect not accepts("rt = 0.5", "0.50")
}

test "a cell that isn't a number is neither above nor below one" {
  expect not accepts("rt {each("<", "<=", ">", ">=")} 5", each("", "NA", "NaN", "Inf", "4 ms"))
}

test "a space makes a cell another text, and no number" {
  expect not accepts("rt {each("=", "<=", ">=")} 412", each(" 412", "412 "))
}

test "decimals compare by value, whatever their exponents" (cell: i8, limit: i8, shift: Shift) {
  expect accepts("rt < {limit}e-3", "{cell}e-{shift}") == (cell * 10.pow(3 - shift) < limit)
  expect accepts("rt > {limit}e-3", "{cell}.0e-{shift}") == (cell * 10.pow(3 - shift) > limit)
}

test "a value may be empty, or look like an operator" {
  expect accepts("rt=", "")
  expect accepts("rt = <5", "<5")
}

test "a mistyped condition is refused" {
  expect accepts(each("rt", "rt==5", "rt=>5", "rt!5"), "") fails FilterError.malformed(_)
  expect accepts("rt<fast", "") fails FilterError.not_a_number(_)
  expect accepts("age<5", "") fails ColumnError.unknown("age")
}

fn values_in(list: Str) -> List<Text> {
  Condition.parse("rt={list}", trials(), 0).values.listed.value
}

test "bars separate values, which lose the spaces at their ends" {
  expect values_in(" b |a|  c d\t| b") == ["b", "a", "c d", "b"]
  expect values_in("NA|") == ["NA", ""]
  expect values_in("| |") == ["", "", ""]
  expect values_in("é|<5") == ["é", "<5"]
}

test "a backslash escapes a bar, and nothing else" {
  expect values_in(`f\|j|k|\`) == ["f|j", "k", `\`]
  expect values_in(`\||\|\|`) == ["|", "||"]
  expect values_in(`a \| b`) == ["a | b"]
  expect values_in(`a\\|b`) == [`a\|b`]
  expect values_in(`a\ |\\ |\n`) == [`a\`, `\\`, `\n`]
}

test "only = and != take a list" {
  list = each("5|6", "5|5", "5|", "|5", "|", `5\|6`)
  expect accepts("rt{each("<", "<=", ">", ">=")}{list}", "5") fails FilterError.not_a_number(_)
}

fn expect_to_read_back(condition: Condition) {
  expect Condition.parse(condition.describe(trials(), 0), trials(), 0) == condition
}

test "a printed condition reads back, whatever its values" (first: Text, others: List<Text>) {
  values = Values(([first] + others).map(value => Text(value.trim())))
  expect_to_read_back(Condition { column: :field(0), operator: each(:equal, :unequal), values })
}

// Returns every text of up to `size` characters, from a letter and those that mean something.
fn awkward_texts(size: Int) -> List<Text> {
  if size == 0 { return [""] }
  [""]
    + awkward_texts(size - 1).flat_map(start => ["|", `\`, " ", "=", "é"].map(end => start + end))
}

test "every short list reads back, and so does the same text as an old citation's one value" {
  for text in awkward_texts(6) {
    expect_to_read_back(Condition.parse("rt = {text}", trials(), 0))
    expect_to_read_back(Condition {
      column: :key(0),
      operator: :unequal,
      values: Values([text.trim()]),
    })
  }
}
