// Runs generated studies through the real main, beside a model that copies the whole table at each
// commit and the whole result at each citation. The model calls none of the engine's code.
import random
import server/scenarios { count_files_containing, run_command }
import ./main
import ./segment

type Small = Int where 0 <= it <= 2

// These are in key order, so the model can sort by position. "Pé" has three bytes.
const ids: [Str] = ["7", "AB", "Ab", "P1", "P2", "ab", "P10", "Pé", "A100"]

// The only ones that differ just in case.
const lookalikes: [Str] = ["AB", "Ab", "ab"]

type Person = Int where 0 <= it < 9

// A participant's trials count from here, so that they soon have numbers of two lengths.
const first_trial = 9

type Scores = List<Small> where 1 <= it.size <= 3

// From one row in a block to a dozen.
type BlockSize = Int where 1 <= it <= 500

// Each note is written only once, so searching the disk for it tells whether that cell was kept.
type Kind = who | trial | score | note

// No two columns ever have the same `id`.
data Column { id: Int, kind: Kind, name: Text, default: Text? = none }

// `cells` has the fields, by their ids.
data Row { who: Int, trial: Int, cells: Map<Int, Text> }

data Table { columns: List<Column>, rows: List<Row> }

fn Row.cell(self, column: Column) -> Text {
  match column.kind {
    :who => ids[@who]
    :trial => "{@trial}"
    :score | :note => @cells[column.id]
  }
}

fn Row.line(self, columns: [Column]) -> Text {
  cells = columns.map(column => @cell(column))
  if cells == [""] { "\"\"\n" } else { cells.join(",") + "\n" }
}

fn names_of(columns: [Column]) -> Text { columns.map(column => column.name).join(",") }

fn csv_of(columns: [Column], rows: [Row]) -> Text {
  "{names_of(columns)}\n" + rows.map(row => row.line(columns)).join("")
}

fn Table.key(self) -> List<Column> { @columns[..2] }

fn Table.has(self, column: Column) -> Bool { @columns.any(each => each.id == column.id) }

fn Table.has_name(self, name: Str) -> Bool { @columns.any(each => each.name == name) }

// Returns the last column of each kind that the table has.
fn Table.pick(self, kinds: [Kind]) -> List<Column> {
  kinds.filter_map(kind => @columns.last_where(column => column.kind == kind))
}

table Test  | kind: Kind | text: Str {
  below_1   | :score     | "<1"
  not_0     | :score     | "!=0"
  at_most_1 | :score     | "<=1"
  not_p1    | :who       | "!=P1"
  not_empty | :note      | "!="
  scored    | :score     | "=2|1|2"
  not_blank | :score     | "!=0|"
  named     | :who       | "= Pé | ab|P1|7|P3"
}

fn Test.accepts(self, cell: Str) -> Bool {
  match self {
    :below_1 => cell == "0"
    :not_0 => cell != "0"
    :at_most_1 => cell == "0" or cell == "1"
    :not_p1 => cell != "P1"
    :not_empty => cell != ""
    :scored => cell == "1" or cell == "2"
    :not_blank => cell != "0" and cell != ""
    :named => cell == "7" or cell == "P1" or cell == "ab" or cell == "Pé"
  }
}

type Filter = open | low | not_low | narrow | noted | listed | both_listed

fn Filter.conditions(self, source: Table) -> List<(Column, Test)> {
  tests: List<Test> = match self {
    :open => []
    :low => [:below_1]
    :not_low => [:not_0]
    :narrow => [:at_most_1, :not_p1]
    :noted => [:not_empty]
    :listed => [:scored]
    :both_listed => [:named, :not_blank]
  }

  tests.flat_map(each => source.pick([each.kind]).map(column => (column, each)))
}

type Choice = everything | people | scores | notes

fn Choice.columns(self, source: Table) -> List<Column> {
  picked = match self {
    :everything => source.columns
    :people => source.pick([:who])
    :scores => source.pick([:score])
    :notes => source.pick([:note, :trial])
  }

  if picked.is_empty() { source.key() } else { picked }
}

// The columns have the names that they had at the paper's commit.
data Paper {
  name: Text,
  key: List<Column>,
  conditions: List<(Column, Test)>,
  columns: List<Column>,
  rows: List<Row> = [],
  published: Int = 0,
}

fn Paper.accepts(self, row: Row) -> Bool {
  @conditions.all(((column, each)) => each.accepts(row.cell(column)))
}

fn Paper.removed(self) -> Int { @published - @rows.size }

fn Paper.notice(self) -> Text {
  rows = @published.with_noun("row")
  if @removed() == 0 { return "{@name}: {rows}, exactly as published\n" }
  "{@name}: {@removed()} of {rows} removed by withdrawal, the rest as published\n"
}

// One row, or rows from all over the table.
type Pick = one(u8) | every_third(from: Small)

fn Pick.of(self, rows: [Row]) -> List<Row> {
  match self {
    :one(at) => if rows.is_empty() { [] } else { [rows[Int(at) % rows.size]] }
    :every_third(from) => rows.chunks(3).filter_map(three => three.get(from))
  }
}

// There are few names, so that they clash, and are used again.
type Name = who | trial | score | note | extra | flag | site

table Default | value: Str? {
  absent      | none
  empty       | ""
  zero        | "0"
}

type Step =
  | write(who: Person, Scores)
  | write_everyone(Scores)
  | rescore(Pick, score: Small)
  | delete(Pick)
  | cite(Filter, Choice, commits_back: Small)
  | merge
  | withdraw(who: Person)
  | retract(paper: u8)
  | add_column(Name, holds_notes: Bool, Default)
  | rename_column(column: u8, Name)
  | drop_column(column: u8)

// Every paper and note is checked after every step, so the cost grows as the square of this.
type Steps = List<Step> where it.size <= 30

type Study {
  tables: List<Table>,  // one for each commit since the last merge
  head: Int = 0,
  papers: List<Paper> = [],
  withdrawn: Set<Int> = Set(),
  notes: List<Text> = [],  // all that were ever written
}

fn output_of(arguments: Str, input: Str = "") -> Text {
  ran = run_command("lab {arguments}", input: input)
  expect (ran.exit_code, arguments) == (0, arguments)
  ran.stdout
}

fn Study.today(self) -> Table { @tables[@tables.size - 1] }

fn Study.commit(edit self, rows: [Row]) {
  sorted = rows.sorted_by(row => (row.who, row.trial))
  if sorted == @today().rows { return }
  @tables.push(Table { ..@today(), rows: sorted })
  @head += 1
}

// The file has the rows last first, so it's the program that has to sort them. One with a single
// score leaves out the columns that have a default.
fn Study.write(edit self, people: [Int], scores: [Small], label: Str) {
  today = @today()
  given = today.columns.filter(column => scores.size > 1 or column.default is none)
  var written = List<Row>()
  for who in people {
    for at, score in scores {
      var row = Row { who, trial: first_trial + at, cells: Map() }
      for column in today.columns {
        if column.default is some(value) { row.cells[column.id] = value }
      }

      if today.rows.first_where(each => each.key() == row.key()) is some(stored) { row = stored }
      for column in given[2..] {
        note = "<{who}.{at}.{column.id} of {label}>"
        row.cells[column.id] = if column.kind is :note { note } else { "{score}" }
        if column.kind is :note { @notes.push(note) }
      }

      written.push(row)
    }
  }

  is_refused = people.any(who => @withdrawn.has(who))
  ran = run_command("lab commit -", input: csv_of(given, written.reversed()))
  expect ran.exit_code == Int(is_refused)
  if not is_refused { @commit(other_rows(today.rows, written) + written) }
}

fn Row.key(self) -> Text { "{ids[@who]},{@trial}" }

fn other_rows(rows: [Row], picked: [Row]) -> List<Row> {
  rows.filter(row => not picked.any(each => (each.who, each.trial) == (row.who, row.trial)))
}

fn Study.take_step(edit self, step: Step, number: Int) {
  today = @today()
  rows = today.rows
  match step {
    :write(who, scores) => @write([who], scores, "step {number}")
    :write_everyone(scores) => {
      people = List.filled_by(ids.size, who => Int(who)).filter(who => not @withdrawn.has(who))
      @write(people, scores, "step {number}")
    }
    :rescore(pick, score) => {
      [column] = today.pick([:score]) else return
      var picked = pick.of(rows)
      for edit row in picked { row.cells[column.id] = "{score}" }
      _ = output_of("commit -", csv_of(today.key() + [column], picked))
      @commit(other_rows(rows, picked) + picked)
    }
    :delete(pick) => {
      picked = pick.of(rows)
      _ = output_of("delete -", csv_of(today.key(), picked))
      @commit(other_rows(rows, picked))
    }
    :cite(filter, choice, commits_back) =>
      @cite("paper{number}", filter, choice, min(commits_back, @tables.size - 1))
    :merge => @merge()
    :withdraw(who) => @withdraw(who)
    :retract(pick) => if not @papers.is_empty() { @retract(Int(pick) % @papers.size) }
    :add_column(name, holds_notes, default) => @add_column(Column {
      id: Kind.all.size + number,
      kind: if holds_notes { :note } else { :score },
      name: name.name,
      default: default.value,
    })
    :rename_column(pick, name) => @rename_column(Int(pick) % today.columns.size, name.name)
    :drop_column(pick) => @drop_column(Int(pick) % today.columns.size)
  }
}

fn expect_refusal(arguments: Str, column_name: Str) {
  ran = run_command("lab {arguments}")
  expect (ran.exit_code, ran.stdout) == (1, "")
  expect ran.stderr.contains("\"{column_name}\"")
}

fn Study.alter(edit self, arguments: Str, outcome: Str, altered: Table) {
  @tables.push(altered)
  @head += 1
  expect output_of(arguments) == "commit {@head}: {outcome}\n"
}

fn Study.add_column(edit self, column: Column) {
  option = if column.default is some(value) { "--default '{value}'" } else { "" }
  arguments = "add-column {column.name} {option}"
  var altered = @today()
  if altered.has_name(column.name) { return expect_refusal(arguments, column.name) }

  altered.columns.push(column)
  for edit row in altered.rows { row.cells[column.id] = column.default else "" }
  space = output_of("space")
  @alter(arguments, "added the column {column.name}", altered)
  expect output_of("space") == space
}

fn Study.rename_column(edit self, at: Int, name: Str) {
  var altered = @today()
  old_name = replace(edit altered.columns[at].name, name)
  arguments = "rename-column {old_name} {name}"
  if @today().has_name(name) { return expect_refusal(arguments, name) }

  space = output_of("space")
  @alter(arguments, "renamed the column {old_name} to {name}", altered)
  expect output_of("space") == space
}

fn Study.drop_column(edit self, at: Int) {
  var altered = @today()
  column = altered.columns.remove(at)
  arguments = "drop-column {column.name}"
  if at < 2 or altered.columns.size == 2 { return expect_refusal(arguments, column.name) }

  for edit row in altered.rows { _ = row.cells.swap_remove(column.id) }
  @alter(arguments, "dropped the column {column.name}", altered)
}

fn Study.cite(edit self, name: Str, filter: Filter, choice: Choice, commits_back: Int) {
  source = @tables[@tables.size - 1 - commits_back]
  conditions = filter.conditions(source)
  var paper = Paper { name, key: source.key(), conditions, columns: choice.columns(source) }
  paper.rows = source.rows.filter(row => paper.accepts(row))
  paper.published = paper.rows.size

  options = conditions.map(((column, each)) => "--where '{column.name}{each.text}'").join(" ")
  at = @head - commits_back
  _ = output_of("cite {name} {options} --columns {names_of(paper.columns)} --at {at}")
  @papers.push(paper)
}

fn Study.withdraw(edit self, who: Int) {
  outcome = if @withdrawn.has(who) {
    "{ids[who]} has already withdrawn\n"
  } else {
    "{ids[who]} has withdrawn: {@stored_rows(who).with_noun("row")} erased\n"
  }

  @withdrawn.add(who)
  for edit earlier in @tables { earlier.rows.retain(row => row.who != who) }

  var losses = ""
  for edit paper in @papers {
    removed = paper.rows.count(row => row.who == who)
    paper.rows.retain(row => row.who != who)
    if removed > 0 {
      losses.add("{paper.name}: {removed.with_noun("row")} removed, {paper.rows.size} left\n")
    }
  }

  var warnings = ""
  for other, id in ids {
    rows = @stored_rows(other)
    if other != who and lookalikes.has(ids[who]) and lookalikes.has(id) and rows > 0 {
      warnings.add("{id} differs only in case, and still has {rows.with_noun("row")}\n")
    }
  }

  expect output_of("withdraw {ids[who]} --even-if-absent") == outcome + losses + warnings
  @check_counts()
}

// A row is stored for as long as a readable commit or a paper has it.
fn Study.stored_rows(self, who: Int) -> Int {
  rows = @tables.flat_map(each => each.rows) + @papers.flat_map(paper => paper.rows)
  Set.of(rows.filter(row => row.who == who).map(row => row.trial)).size
}

// Every command that speaks of a citation says how many rows it has lost so far.
fn Study.check_counts(self) {
  expect output_of("verify") == @papers.map(paper => paper.notice()).join("")

  listing = output_of("citations")
  space = output_of("space")
  for at, paper in @papers {
    record = listing.split_text("\n\n").get(at) else panic("{paper.name} isn't listed")
    expect record.contains("removed by withdrawal: {paper.removed()}\n") == (paper.removed() > 0)
    expect space.lines()[at + 1].words().get(3) == "{paper.removed()}"
  }
}

fn Study.merge(edit self) {
  predicted = figure("bytes in segments") - figure("a merge would free")
  _ = output_of("merge")
  @tables = [@today()]
  expect figure("bytes in segments") == predicted
}

// Giving a paper up has to free just what it was said to hold alone.
fn Study.retract(edit self, at: Int) {
  name = @papers.remove(at).name
  predicted = figure("bytes in segments") - figure("a merge would free") - figure("{name} ")
  _ = output_of("retract {name}")
  @merge()
  expect figure("bytes in segments") == predicted
  if @papers.is_empty() { expect figure("today's data") == predicted }
}

// Returns the last number on a line of the space report.
fn figure(label: Str) -> Int {
  report = output_of("space")
  lines = report.lines()
  line = lines.first_where(each => each.starts_with(label)) else panic("there's no {label}")
  line.words().last()?.replace(",", "").to_int() else panic("there's no number in {line}")
}

fn Study.check_table(self, at: Int) {
  commit = @head - (@tables.size - 1 - at)
  expect output_of("query --at {commit}") == csv_of(@tables[at].columns, @tables[at].rows)
}

fn Study.check(self) {
  @check_table(0)
  @check_table(@tables.size - 1)
  for paper in @papers {
    ran = run_command("lab rerun {paper.name}")
    expect (ran.exit_code, ran.stdout) == (0, csv_of(paper.columns, paper.rows))
    expect ran.stderr == paper.notice()
  }

  needed = @needed_cells()
  for note in @notes {
    expect (note, count_files_containing(note) > 0) == (note, needed.has(note))
  }
}

fn Study.needed_cells(self) -> Set<Text> {
  var cells = Set<Text>()
  for readable in @tables {
    for row in readable.rows {
      cells.extend(readable.columns.map(column => row.cell(column)))
    }
  }

  for paper in @papers {
    columns = paper.columns + paper.conditions.map(((column, _)) => column)
    for row in paper.rows { cells.extend(columns.map(column => row.cell(column))) }
  }

  cells
}

// Returns the label and the row for each line of a comparison, and for each unchanged row.
fn Paper.changes(self, today: [Row], compared: [Column]) -> List<(Text, Row)> {
  var changes = List<(Text, Row)>()
  for was in @rows {
    match today.first_where(row => row.key() == was.key()) {
      none => changes.push(("deleted", was))
      some(now) if not @accepts(now) => changes.push(("excluded", was))
      some(now) if now.line(compared) != was.line(compared) => {
        changes.push(("was", was))
        changes.push(("now", now))
      }
      some(_) => changes.push(("unchanged", was))
    }
  }

  for now in other_rows(today, @rows) {
    if @accepts(now) { changes.push(("added", now)) }
  }

  changes.sorted_by(((_, row)) => (row.who, row.trial))
}

fn Study.check_comparisons(self) {
  today = @today()
  for paper in @papers {
    if paper.conditions.first_where(((column, _)) => not today.has(column)) is some((lost, _)) {
      expect_refusal("compare {paper.name}", lost.name)
      continue
    }

    dropped = paper.columns.filter(column => not today.has(column))
    notices = dropped.map(column => "{column.name} has been dropped, and isn't compared\n").join("")
    shown =
      paper.key + paper.columns.filter(each => each.kind is :score | :note and today.has(each))
    var counts = Map<Text, Int>(), lines = "change,{names_of(shown)}\n"
    for (label, row) in paper.changes(today.rows, shown) {
      counts.increment(if label == "was" { "corrected" } else { label })
      if label != "unchanged" { lines.add("{label},{row.line(shown)}") }
    }

    kinds = ["unchanged", "corrected", "added", "excluded", "deleted"]
    summary = kinds.map(kind => "{counts.get(kind) else 0} {kind}").join(", ")
    ran = run_command("lab compare {paper.name}")
    expect ran.stdout == lines
    expect ran.stderr.starts_with(paper.notice()) and ran.stderr.ends_with(": {summary}\n{notices}")
  }
}

fn Study.new() -> Study {
  _ = output_of("init --key who,trial --fields score,note")
  columns = Kind.all.map(kind => Column { id: Int(kind), kind, name: kind.name })
  Study { tables: [Table { columns, rows: [] }] }
}

fn Study.run(edit self, steps: [Step]) {
  for number, step in steps {
    @take_step(step, number)
    @check()
  }

  for at in 0..@tables.size { @check_table(at) }
  @check_counts()
  @check_comparisons()
}

fn run_study(steps: [Step], block_size: Size) {
  scenarios.run(() => main.run_command_line(block_size), autostart: false, () => {
    var study = Study.new()
    study.run(steps)
  })
}

test "any study agrees with the model" (steps: Steps, block_size: BlockSize?) with scenarios {
  set_time_limit(120s)
  run_study(steps, block_size else segment.default_block_size)
}

// Generated steps withdraw everyone early, so these mostly write, cite and merge.
fn long_study(seed: Int, alters_columns: Bool, filters: [Filter]) -> List<Step> {
  var rng = random.new(u64(seed))
  List.filled_by(50, _ => {
    scores = List<Small>.filled_by(1 + rng.below(3), _ => rng.below(3))
    pick = if rng.below(2) == 0 {
      Pick.one(u8(rng.below(3 * ids.size)))
    } else {
      Pick.every_third(rng.below(3))
    }

    match rng.below(if alters_columns { 35 } else { 25 }) {
      0..=2 => Step.write(rng.below(ids.size), scores)
      3..=4 => Step.write_everyone(scores)
      5..=10 => Step.rescore(pick, rng.below(3))
      11..=12 => Step.delete(pick)
      13..=18 => Step.cite(filters[rng.below(filters.size)], Choice.all[rng.below(4)], rng.below(3))
      19..=21 => Step.merge
      22..=23 => Step.retract(u8(rng.below(8)))
      24 => Step.withdraw(rng.below(ids.size))
      25..=28 =>
        Step.add_column(Name.all[rng.below(7)], rng.below(2) == 0, Default.all[rng.below(3)])
      29..=30 => Step.rename_column(u8(rng.below(60)), Name.all[rng.below(7)])
      else => Step.drop_column(u8(rng.below(60)))
    }
  })
}

const block_sizes: [Size] = [1, 80, 200, segment.default_block_size]
const without_lists: [Filter] = [:open, :low, :not_low, :narrow, :noted]
const with_lists: [Filter] = [:listed, :both_listed]

test "a long study agrees with the model" with scenarios {
  set_time_limit(120s)
  seed = each(0..12)
  run_study(long_study(seed, alters_columns: false, filters: without_lists), block_sizes[seed % 4])
}

test "a long study whose columns change agrees with the model" with scenarios {
  set_time_limit(120s)
  seed = each(0..24)
  run_study(long_study(seed, alters_columns: true, filters: without_lists), block_sizes[seed % 4])
}

test "a long study that cites lists agrees with the model" with scenarios {
  set_time_limit(120s)
  seed = each(0..12)
  run_study(long_study(seed, alters_columns: seed >= 4, filters: with_lists), block_sizes[seed % 4])
}

test "a study that fills blocks of the real size agrees with the model" with scenarios {
  set_time_limit(120s)
  scenarios.run(main.main, autostart: false, () => {
    var study = Study.new()
    study.write([0, 1, 2, 3, 4, 5, 6, 7, 8], [0, 1, 2], "x".repeat(segment.default_block_size / 12))
    study.run([
      :cite(:low, :everything, 0),
      :rescore(:every_third(0), 1),
      :cite(:not_low, :scores, 0),
      :delete(:every_third(1)),
      :withdraw(3),
      :merge,
      :retract(0),
    ])
  })
}
