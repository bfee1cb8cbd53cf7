// Runs generated studies through the real main, beside a model that copies the whole table at each
// commit and the whole result at each citation. The model calls none of the engine's code.
import random
import server/scenarios { count_files_containing, run_command }
import ./main

type Small = Int where 0 <= it <= 2

// Each note is written only once, so searching the disk for it tells whether that field was kept.
data Row { who: Int, trial: Int, score: Int, note: Text }

table Filter | options: Str {
  open       | ""
  low        | "--where 'score<1'"
  not_low    | "--where score!=0"
  narrow     | "--where 'score<=1' --where who!=P0"
  noted      | "--where note!="
}

fn Filter.accepts(self, row: Row) -> Bool {
  match self {
    :open | :noted => true
    :low => row.score < 1
    :not_low => row.score != 0
    :narrow => row.score <= 1 and row.who != 0
  }
}

table Choice | names: Str {
  everything | "who,trial,score,note"
  people     | "who"
  scores     | "score"
  notes      | "note,trial"
}

fn Choice.line(self, row: Row) -> Text {
  match self {
    :everything => "P{row.who},{row.trial},{row.score},{row.note}\n"
    :people => "P{row.who}\n"
    :scores => "{row.score}\n"
    :notes => "{row.note},{row.trial}\n"
  }
}

fn Choice.csv(self, rows: [Row]) -> Text { "{@names}\n" + rows.map(row => @line(row)).join("") }

data Paper { name: Text, filter: Filter, choice: Choice, rows: List<Row>, published: Int }

type Step =
  | write(who: Small, scores: (Small, Small))
  | rescore(row: u8, score: Small)
  | delete(row: u8)
  | cite(Filter, Choice, commits_back: Small)
  | merge
  | withdraw(who: Small)
  | retract(paper: u8)

// Every paper and note is checked after every step, so the cost grows as the square of this.
type Steps = List<Step> where it.size <= 30

type Study {
  tables: List<List<Row>> = [[]],  // one for each commit since the last merge
  head: Int = 0,
  papers: List<Paper> = [],
  withdrawn: Set<Int> = Set(),
  notes: List<Text> = [],  // all that were ever written
}

fn output_of(arguments: Str, input: Str = "") -> Text {
  ran = run_command("lab {arguments}", input: input)
  expect (ran.exit_code, arguments) == (0, arguments)
  ran.stdout
}

fn Study.today(self) -> List<Row> { @tables[@tables.size - 1] }

fn Study.commit(edit self, rows: [Row]) {
  if rows == @today() { return }
  @tables.push(rows.sorted_by(row => (row.who, row.trial)))
  @head += 1
}

fn Study.take_step(edit self, step: Step, number: Int) {
  var rows = @today()
  match step {
    :write(who, scores) => {
      written: List<Row> = [
        Row { who, trial: 1, score: scores.0, note: "<first of step {number}>" },
        Row { who, trial: 2, score: scores.1, note: "<second of step {number}>" },
      ]

      ran = run_command("lab commit -", input: Choice.everything.csv(written))
      expect ran.exit_code == Int(@withdrawn.has(who))
      @notes.extend(written.map(row => row.note))
      if not @withdrawn.has(who) { @commit(rows.filter(row => row.who != who) + written) }
    }
    :rescore(pick, score) => if not rows.is_empty() {
      at = Int(pick) % rows.size
      _ = output_of("commit -", "who,trial,score\nP{rows[at].who},{rows[at].trial},{score}\n")
      rows[at].score = score
      @commit(rows)
    }
    :delete(pick) => if not rows.is_empty() {
      row = rows.remove(Int(pick) % rows.size)
      _ = output_of("delete -", "who,trial\nP{row.who},{row.trial}\n")
      @commit(rows)
    }
    :cite(filter, choice, commits_back) => {
      back = min(commits_back, @tables.size - 1)
      name = "paper{number}"
      _ = output_of("cite {name} {filter.options} --columns {choice.names} --at {@head - back}")
      cited = @tables[@tables.size - 1 - back].filter(row => filter.accepts(row))
      @papers.push(Paper { name, filter, choice, rows: cited, published: cited.size })
    }
    :merge => @merge()
    :withdraw(who) => {
      _ = output_of("withdraw P{who} --even-if-absent")
      @withdrawn.add(who)
      for edit earlier in @tables { earlier.retain(row => row.who != who) }
      for edit paper in @papers { paper.rows.retain(row => row.who != who) }
    }
    :retract(pick) => if not @papers.is_empty() { @retract(Int(pick) % @papers.size) }
  }
}

fn Study.merge(edit self) {
  predicted = figure("bytes in segments") - figure("a merge would free")
  _ = output_of("merge")
  @tables = [@today()]
  expect figure("bytes in segments") == predicted
}

// Giving a paper up has to free just what it was said to hold alone.
fn Study.retract(edit self, at: Int) {
  name = @papers.remove(at).name
  predicted = figure("bytes in segments") - figure("a merge would free") - figure("{name} ")
  _ = output_of("retract {name}")
  @merge()
  expect figure("bytes in segments") == predicted
  if @papers.is_empty() { expect figure("today's data") == predicted }
}

// Returns the last number on a line of the space report.
fn figure(label: Str) -> Int {
  report = output_of("space")
  lines = report.lines()
  line = lines.first_where(each => each.starts_with(label)) else panic("there's no {label}")
  line.words().last()?.replace(",", "").to_int() else panic("there's no number in {line}")
}

fn Study.check(self) {
  for at, rows in @tables {
    commit = @head - (@tables.size - 1 - at)
    if at == 0 or commit == @head {
      expect output_of("query --at {commit}") == Choice.everything.csv(rows)
    }
  }

  for paper in @papers {
    ran = run_command("lab rerun {paper.name}")
    expect (ran.exit_code, ran.stdout) == (0, paper.choice.csv(paper.rows))
    removed = paper.published - paper.rows.size
    notice = if removed == 0 {
      "exactly as published"
    } else {
      ": {removed} of {paper.published} row"
    }

    expect ran.stderr.contains(notice)
  }

  for note in @notes {
    expect (note, count_files_containing(note) > 0) == (note, @needs(note))
  }
}

fn Study.needs(self, note: Str) -> Bool {
  @tables.any(rows => rows.any(row => row.note == note)) or @papers.any(paper => {
    reads_notes = paper.filter is :noted or paper.choice is :everything | :notes
    reads_notes and paper.rows.any(row => row.note == note)
  })
}

fn Study.check_comparisons(self) {
  for paper in @papers {
    var counts = Map<Text, Int>()
    for was in paper.rows {
      change = match @today().first_where(row => (row.who, row.trial) == (was.who, was.trial)) {
        none => "deleted"
        some(now) if not paper.filter.accepts(now) => "excluded"
        some(now) if paper.choice.line(now) != paper.choice.line(was) => "corrected"
        some(_) => "unchanged"
      }

      counts.increment(change)
    }

    counts["added"] = @today().count(now => {
      paper.filter.accepts(now)
        and paper.rows.all(was => (was.who, was.trial) != (now.who, now.trial))
    })

    kinds = ["unchanged", "corrected", "added", "excluded", "deleted"]
    summary = kinds.map(kind => "{counts.get(kind) else 0} {kind}").join(", ")
    expect run_command("lab compare {paper.name}").stderr.ends_with(": {summary}\n")
  }
}

fn run_study(steps: [Step]) {
  scenarios.run(main.main, autostart: false, () => {
    _ = output_of("init --key who,trial --fields score,note")
    var study = Study {}
    for number, step in steps {
      study.take_step(step, number)
      study.check()
    }

    study.check_comparisons()
  })
}

test "any study agrees with the model" (steps: Steps) with scenarios { run_study(steps) }

// Generated steps withdraw everyone early, so these studies mostly write, cite and merge.
test "a long study agrees with the model" with scenarios {
  var rng = random.new(u64(each(0..12)))
  run_study(List.filled_by(50, _ => {
    match rng.below(25) {
      0..=4 => Step.write(rng.below(3), (rng.below(3), rng.below(3)))
      5..=10 => Step.rescore(u8(rng.below(6)), rng.below(3))
      11..=12 => Step.delete(u8(rng.below(6)))
      13..=18 => Step.cite(Filter.all[rng.below(5)], Choice.all[rng.below(4)], rng.below(3))
      19..=21 => Step.merge
      22..=23 => Step.retract(u8(rng.below(8)))
      else => Step.withdraw(rng.below(3))
    }
  }))
}
