// Runs generated studies through the real main, beside a model that copies the whole table at each
// commit and the whole result at each citation. The model calls none of the engine's code.
import random
import server/scenarios { count_files_containing, run_command }
import ./main
import ./segment

type Small = Int where 0 <= it <= 2

// These are in key order, so the model can sort by position. "Pé" has three bytes.
const ids: [Str] = ["7", "AB", "Ab", "P1", "P2", "ab", "P10", "Pé", "A100"]

// The only ones that differ just in case.
const lookalikes: [Str] = ["AB", "Ab", "ab"]

type Person = Int where 0 <= it < 9

// A participant's trials count from here, so that they soon have numbers of two lengths.
const first_trial = 9

type Scores = List<Small> where 1 <= it.size <= 3

// From one row in a block to a dozen.
type BlockSize = Int where 1 <= it <= 500

// Each note is written only once, so searching the disk for it tells whether that field was kept.
data Row { who: Int, trial: Int, score: Int, note: Text }

table Filter | options: Str {
  open       | ""
  low        | "--where 'score<1'"
  not_low    | "--where score!=0"
  narrow     | "--where 'score<=1' --where who!=P1"
  noted      | "--where note!="
}

fn Filter.accepts(self, row: Row) -> Bool {
  match self {
    :open | :noted => true
    :low => row.score < 1
    :not_low => row.score != 0
    :narrow => row.score <= 1 and ids[row.who] != "P1"
  }
}

table Choice | names: Str {
  everything | "who,trial,score,note"
  people     | "who"
  scores     | "score"
  notes      | "note,trial"
}

fn Choice.line(self, row: Row) -> Text {
  match self {
    :everything => "{ids[row.who]},{row.trial},{row.score},{row.note}\n"
    :people => "{ids[row.who]}\n"
    :scores => "{row.score}\n"
    :notes => "{row.note},{row.trial}\n"
  }
}

// A comparison shows the whole key, and then the chosen fields.
fn Choice.keyed_line(self, row: Row) -> Text {
  match self {
    :everything => @line(row)
    :people => "{row.key()}\n"
    :scores => "{row.key()},{row.score}\n"
    :notes => "{row.key()},{row.note}\n"
  }
}

fn Choice.csv(self, rows: [Row]) -> Text { "{@names}\n" + rows.map(row => @line(row)).join("") }

data Paper { name: Text, filter: Filter, choice: Choice, rows: List<Row>, published: Int }

fn Paper.removed(self) -> Int { @published - @rows.size }

fn Paper.notice(self) -> Text {
  rows = @published.with_noun("row")
  if @removed() == 0 { return "{@name}: {rows}, exactly as published\n" }
  "{@name}: {@removed()} of {rows} removed by withdrawal, the rest as published\n"
}

// One row, or rows from all over the table.
type Pick = one(u8) | every_third(from: Small)

fn Pick.of(self, rows: [Row]) -> List<Row> {
  match self {
    :one(at) => if rows.is_empty() { [] } else { [rows[Int(at) % rows.size]] }
    :every_third(from) => rows.chunks(3).filter_map(three => three.get(from))
  }
}

type Step =
  | write(who: Person, Scores)
  | write_everyone(Scores)
  | rescore(Pick, score: Small)
  | delete(Pick)
  | cite(Filter, Choice, commits_back: Small)
  | merge
  | withdraw(who: Person)
  | retract(paper: u8)

// Every paper and note is checked after every step, so the cost grows as the square of this.
type Steps = List<Step> where it.size <= 30

type Study {
  tables: List<List<Row>> = [[]],  // one for each commit since the last merge
  head: Int = 0,
  papers: List<Paper> = [],
  withdrawn: Set<Int> = Set(),
  notes: List<Text> = [],  // all that were ever written
}

fn output_of(arguments: Str, input: Str = "") -> Text {
  ran = run_command("lab {arguments}", input: input)
  expect (ran.exit_code, arguments) == (0, arguments)
  ran.stdout
}

fn Study.today(self) -> List<Row> { @tables[@tables.size - 1] }

fn Study.commit(edit self, rows: [Row]) {
  if rows == @today() { return }
  @tables.push(rows.sorted_by(row => (row.who, row.trial)))
  @head += 1
}

// The file has the rows last first, so it's the program that has to sort them.
fn Study.write(edit self, people: [Int], scores: [Small], label: Str) {
  written = people.flat_map(who => List.filled_by(scores.size, at => {
    Row { who, trial: first_trial + at, score: scores[at], note: "<{who}.{at} of {label}>" }
  }))

  is_refused = people.any(who => @withdrawn.has(who))
  ran = run_command("lab commit -", input: Choice.everything.csv(written.reversed()))
  expect ran.exit_code == Int(is_refused)
  @notes.extend(written.map(row => row.note))
  if not is_refused { @commit(other_rows(@today(), written) + written) }
}

fn Row.key(self) -> Text { "{ids[@who]},{@trial}" }

fn other_rows(rows: [Row], picked: [Row]) -> List<Row> {
  rows.filter(row => not picked.any(each => (each.who, each.trial) == (row.who, row.trial)))
}

fn Study.take_step(edit self, step: Step, number: Int) {
  rows = @today()
  match step {
    :write(who, scores) => @write([who], scores, "step {number}")
    :write_everyone(scores) => {
      people = List.filled_by(ids.size, who => Int(who)).filter(who => not @withdrawn.has(who))
      @write(people, scores, "step {number}")
    }
    :rescore(pick, score) => {
      picked = pick.of(rows)
      lines = picked.map(row => "{row.key()},{score}\n")
      _ = output_of("commit -", "who,trial,score\n" + lines.join(""))
      @commit(rows.map(row => if picked.has(row) { Row { ..row, score } } else { row }))
    }
    :delete(pick) => {
      picked = pick.of(rows)
      _ = output_of("delete -", "who,trial\n" + picked.map(row => "{row.key()}\n").join(""))
      @commit(other_rows(rows, picked))
    }
    :cite(filter, choice, commits_back) => {
      back = min(commits_back, @tables.size - 1)
      name = "paper{number}"
      _ = output_of("cite {name} {filter.options} --columns {choice.names} --at {@head - back}")
      cited = @tables[@tables.size - 1 - back].filter(row => filter.accepts(row))
      @papers.push(Paper { name, filter, choice, rows: cited, published: cited.size })
    }
    :merge => @merge()
    :withdraw(who) => @withdraw(who)
    :retract(pick) => if not @papers.is_empty() { @retract(Int(pick) % @papers.size) }
  }
}

fn Study.withdraw(edit self, who: Int) {
  outcome = if @withdrawn.has(who) {
    "{ids[who]} has already withdrawn\n"
  } else {
    "{ids[who]} has withdrawn: {@stored_rows(who).with_noun("row")} erased\n"
  }

  @withdrawn.add(who)
  for edit earlier in @tables { earlier.retain(row => row.who != who) }

  var losses = ""
  for edit paper in @papers {
    removed = paper.rows.count(row => row.who == who)
    paper.rows.retain(row => row.who != who)
    if removed > 0 {
      losses.add("{paper.name}: {removed.with_noun("row")} removed, {paper.rows.size} left\n")
    }
  }

  var warnings = ""
  for other, id in ids {
    rows = @stored_rows(other)
    if other != who and lookalikes.has(ids[who]) and lookalikes.has(id) and rows > 0 {
      warnings.add("{id} differs only in case, and still has {rows.with_noun("row")}\n")
    }
  }

  expect output_of("withdraw {ids[who]} --even-if-absent") == outcome + losses + warnings
  @check_counts()
}

// A row is stored for as long as a readable commit or a paper has it.
fn Study.stored_rows(self, who: Int) -> Int {
  rows = @tables.flat_map(each => each) + @papers.flat_map(paper => paper.rows)
  Set.of(rows.filter(row => row.who == who).map(row => row.trial)).size
}

// Every command that speaks of a citation says how many rows it has lost so far.
fn Study.check_counts(self) {
  expect output_of("verify") == @papers.map(paper => paper.notice()).join("")

  listing = output_of("citations")
  space = output_of("space")
  for at, paper in @papers {
    record = listing.split_text("\n\n").get(at) else panic("{paper.name} isn't listed")
    expect record.contains("removed by withdrawal: {paper.removed()}\n") == (paper.removed() > 0)
    expect space.lines()[at + 1].words().get(3) == "{paper.removed()}"
  }
}

fn Study.merge(edit self) {
  predicted = figure("bytes in segments") - figure("a merge would free")
  _ = output_of("merge")
  @tables = [@today()]
  expect figure("bytes in segments") == predicted
}

// Giving a paper up has to free just what it was said to hold alone.
fn Study.retract(edit self, at: Int) {
  name = @papers.remove(at).name
  predicted = figure("bytes in segments") - figure("a merge would free") - figure("{name} ")
  _ = output_of("retract {name}")
  @merge()
  expect figure("bytes in segments") == predicted
  if @papers.is_empty() { expect figure("today's data") == predicted }
}

// Returns the last number on a line of the space report.
fn figure(label: Str) -> Int {
  report = output_of("space")
  lines = report.lines()
  line = lines.first_where(each => each.starts_with(label)) else panic("there's no {label}")
  line.words().last()?.replace(",", "").to_int() else panic("there's no number in {line}")
}

fn Study.check(self) {
  for at, rows in @tables {
    commit = @head - (@tables.size - 1 - at)
    if at == 0 or commit == @head {
      expect output_of("query --at {commit}") == Choice.everything.csv(rows)
    }
  }

  for paper in @papers {
    ran = run_command("lab rerun {paper.name}")
    expect (ran.exit_code, ran.stdout) == (0, paper.choice.csv(paper.rows))
    expect ran.stderr == paper.notice()
  }

  for note in @notes {
    expect (note, count_files_containing(note) > 0) == (note, @needs(note))
  }
}

fn Study.needs(self, note: Str) -> Bool {
  @tables.any(rows => rows.any(row => row.note == note)) or @papers.any(paper => {
    reads_notes = paper.filter is :noted or paper.choice is :everything | :notes
    reads_notes and paper.rows.any(row => row.note == note)
  })
}

// Returns the label and the row for each line of a comparison, and for each unchanged row.
fn Paper.changes(self, today: [Row]) -> List<(Text, Row)> {
  var changes = List<(Text, Row)>()
  for was in @rows {
    match today.first_where(row => row.key() == was.key()) {
      none => changes.push(("deleted", was))
      some(now) if not @filter.accepts(now) => changes.push(("excluded", was))
      some(now) if @choice.line(now) != @choice.line(was) => {
        changes.push(("was", was))
        changes.push(("now", now))
      }
      some(_) => changes.push(("unchanged", was))
    }
  }

  for now in other_rows(today, @rows) {
    if @filter.accepts(now) { changes.push(("added", now)) }
  }

  changes.sorted_by(((_, row)) => (row.who, row.trial))
}

fn Study.check_comparisons(self) {
  for paper in @papers {
    var counts = Map<Text, Int>(), lines = ""
    for (label, row) in paper.changes(@today()) {
      counts.increment(if label == "was" { "corrected" } else { label })
      if label != "unchanged" { lines.add("{label},{paper.choice.keyed_line(row)}") }
    }

    kinds = ["unchanged", "corrected", "added", "excluded", "deleted"]
    summary = kinds.map(kind => "{counts.get(kind) else 0} {kind}").join(", ")
    ran = run_command("lab compare {paper.name}")
    expect ran.stdout.cut('\n').1 == lines
    expect ran.stderr.starts_with(paper.notice()) and ran.stderr.ends_with(": {summary}\n")
  }
}

fn Study.new() -> Study {
  _ = output_of("init --key who,trial --fields score,note")
  Study {}
}

fn Study.run(edit self, steps: [Step]) {
  for number, step in steps {
    @take_step(step, number)
    @check()
  }

  @check_counts()
  @check_comparisons()
}

fn run_study(steps: [Step], block_size: Size) {
  scenarios.run(() => main.run_command_line(block_size), autostart: false, () => {
    var study = Study.new()
    study.run(steps)
  })
}

test "any study agrees with the model" (steps: Steps, block_size: BlockSize?) with scenarios {
  set_time_limit(120s)
  run_study(steps, block_size else segment.default_block_size)
}

// Generated steps withdraw everyone early, so these studies mostly write, cite and merge.
test "a long study agrees with the model" with scenarios {
  set_time_limit(120s)
  seed = each(0..12)
  var rng = random.new(u64(seed))
  steps = List.filled_by(50, _ => {
    scores = List<Small>.filled_by(1 + rng.below(3), _ => rng.below(3))
    pick = if rng.below(2) == 0 {
      Pick.one(u8(rng.below(3 * ids.size)))
    } else {
      Pick.every_third(rng.below(3))
    }

    match rng.below(25) {
      0..=2 => Step.write(rng.below(ids.size), scores)
      3..=4 => Step.write_everyone(scores)
      5..=10 => Step.rescore(pick, rng.below(3))
      11..=12 => Step.delete(pick)
      13..=18 => Step.cite(Filter.all[rng.below(5)], Choice.all[rng.below(4)], rng.below(3))
      19..=21 => Step.merge
      22..=23 => Step.retract(u8(rng.below(8)))
      else => Step.withdraw(rng.below(ids.size))
    }
  })

  run_study(steps, [1, 80, 200, segment.default_block_size][seed % 4])
}

test "a study that fills blocks of the real size agrees with the model" with scenarios {
  set_time_limit(120s)
  scenarios.run(main.main, autostart: false, () => {
    var study = Study.new()
    study.write([0, 1, 2, 3, 4, 5, 6, 7, 8], [0, 1, 2], "x".repeat(segment.default_block_size / 12))
    study.run([
      :cite(:low, :everything, 0),
      :rescore(:every_third(0), 1),
      :cite(:not_low, :scores, 0),
      :delete(:every_third(1)),
      :withdraw(3),
      :merge,
      :retract(0),
    ])
  })
}
