// Reruns the citations in stores that the versions of January 2027 wrote. If one of these fails,
// the change would break papers that are already published, so mend the code and not the fixture.
import server/scenarios { CommandResult, read_file_bytes, run_command, write_file }
import ./main

const store_files = embed "../fixtures/2027-01/"
const altered_store_files = embed "../fixtures/2027-01-altered/"
const bars_store_files = embed "../fixtures/2027-01-bars/"
const lists_store_files = embed "../fixtures/2027-01-lists/"
const listing: Str = embed "../fixtures/2027-01-citations.txt"

// These rows were worked out by hand, from fixtures/write_store.sh.
const papers: [(Str, Str)] = [
  (
    "fast",
    "who,trial,rt\nP1,1,412\nP1,4,+412\nP1,5,0412\nP1,6,412.\nP1,7,.5\nP1,8,4E+2\nP1,9,-0\nP1,10,499.99999999999999999999\n",
  ),
  (
    "notes",
    "note\ncalm\n\"late, sorry\"\n\"said \"\"stop\"\"\"\n\"two\nlines\"\n=1+1\n\"\\.\"\n padded \ncafé\n\"\"\nlast\n",
  ),
  ("people", "who\nP1\nP2\nQ1\np1\n007\nP10\nPé\n"),
  ("borderline", "rt,trial\n500,1\n500.0,2\n5e2,3\n"),
  ("slow", "rt\n900\n500.00000000000000000001\n1e400\n"),
  ("spelled", "who,trial,arm,rt,note\nP2,1,Drug,500,\n"),
  ("untreated", "trial,arm\n1,Drug\n2,drug \n11,\n"),
  ("nobody", "who,trial,arm,rt,note\n"),
  ("before_latecomers", "who\nP1\nP2\n"),
]

fn with_old_store(scene: fn()) {
  scenarios.run(main.main, autostart: false, () => {
    for (name, contents) in store_files { write_file("lab/{name}", contents) }
    scene()
  })
}

fn output_of(arguments: Str, input: Str = "") -> Text {
  ran = run_command("lab {arguments}", input: input)
  expect ran is CommandResult { exit_code: 0, .. }
  ran.stdout
}

fn expect_papers_as_published() {
  for (name, rows) in papers { expect output_of("rerun {name}") == rows }
  expect output_of("citations") == listing
}

test "an old store's citations return what was published" with scenarios {
  with_old_store(() => expect_papers_as_published())
}

test "an old store's citations outlast this version's corrections and merges" with scenarios {
  with_old_store(() => {
    expect output_of("commit -", "who,trial,rt\nP1,4,999\nP2,11,1\nPé,1,1\nP10,1,1\n")
      == "commit 11: 0 added, 4 corrected, 0 deleted\n"
    today = output_of("query")
    _ = output_of("merge")
    expect output_of("query") == today
    expect_papers_as_published()
  })
}

test "an old store remembers its merge, its retraction and its withdrawal" with scenarios {
  with_old_store(() => {
    expect run_command("lab query --at 2").stderr
      == "extracts: before commit 3, only citations have been kept\n"
    expect run_command("lab cite mistake").stderr
      == "extracts: the name \"mistake\" has been used\n"
    expect output_of("withdraw P3") == "P3 has already withdrawn\n"

    _ = output_of("withdraw P1")
    expect run_command("lab rerun fast").stderr
      == "fast: 9 of 9 rows removed by withdrawal, the rest as published\n"
  })
}

test "an old store's manifest doesn't get this version's commit removed" with scenarios {
  with_old_store(() => {
    backup = read_file_bytes("lab/manifest") else panic("the fixture has a manifest")
    _ = output_of("commit -", "who,trial,rt\nP1,4,999\n")
    newest = read_file_bytes("lab/manifest") else panic("the fixture has a manifest")
    write_file("lab/manifest", backup)
    expect run_command("lab merge").exit_code == 3
    write_file("lab/manifest", newest)
    expect output_of("query --where rt=999 --columns who,trial") == "who,trial\nP1,4\n"
  })
}

test "an old store's interrupted change needs no repair" with scenarios {
  with_old_store(() => {
    write_file("lab/000013.segment", "unfinished")
    expect_papers_as_published()
    expect output_of("commit -", "who,trial,rt\nP1,4,999\n")
      == "commit 11: 0 added, 1 corrected, 0 deleted\n"
  })
}

test "an old store's citations outlast changes of its columns" with scenarios {
  with_old_store(() => {
    earlier = output_of("query --at 10")
    expect output_of("add-column excluded --default no") == "commit 11: added the column excluded\n"
    for command in ["rename-column who id", "drop-column rt", "drop-column note", "add-column rt"] {
      _ = output_of(command)
      expect_papers_as_published()
    }

    expect output_of("query --at 10") == earlier
    _ = output_of("merge")
    expect_papers_as_published()
    expect output_of("query --where id=P10") == "id,trial,arm,excluded,rt\nP10,1,late,no,\n"
  })
}

// These rows were worked out by hand, from fixtures/write_altered_store.sh.
test "an old store whose columns have changed gives the same answers" with scenarios {
  scenarios.run(main.main, autostart: false, () => {
    for (name, contents) in altered_store_files { write_file("lab/{name}", contents) }
    expect output_of("query --at 5 --where trial=2") == "who,trial,latency,excluded\nP1,2,655,yes\n"

    _ = output_of("commit -", "id,trial,note\nP4,1,\n")
    _ = output_of(each("status", "merge"))
    expect output_of("rerun original") == "who,trial,rt,note\nP1,1,412,calm\nP2,1,480,late\n"
    expect output_of("rerun included") == "latency,excluded\n412,no\n480,no\n"
    expect output_of("rerun reused")
      == "id,trial,latency,excluded,note\nP1,1,412,no,\nP1,2,655,yes,\nP2,1,480,no,\n"
    expect output_of("query")
      == "id,trial,excluded,note\nP1,1,no,\nP1,2,yes,\nP2,1,no,\nP3,1,no,new\nP4,1,no,\n"
  })
}

fn printed_conditions() -> List<Text> {
  records = output_of("citations")
  records.lines().filter_map(line => Text(try line.strip_prefix("  where: ")))
}

// These rows were worked out by hand, from fixtures/write_bars_store.sh.
test "a bar in an old citation's value is still part of that value" with scenarios {
  scenarios.run(main.main, autostart: false, () => {
    for (name, contents) in bars_store_files { write_file("lab/{name}", contents) }

    _ = output_of(each("status", "merge", "withdraw P9 --even-if-absent"))
    expect output_of("rerun chord") == "who,keys\nP3,f|j\n"
    expect output_of("rerun others") == "who,keys\nP1,f\nP2,j\nP4,f\\|j\nP5,f | j\n"
    expect output_of("rerun slashed") == "who,keys\nP4,f\\|j\n"
    expect output_of("rerun spaced") == "who,keys\nP5,f | j\n"
    expect output_of("compare chord") == "change,who,keys\nadded,P1,f|j\nexcluded,P3,f|j\n"
    expect printed_conditions() == [`keys = f\|j`, `keys != f\|j`, `keys = f\\|j`, `keys = f \| j`]
  })
}

// These rows were worked out by hand, from fixtures/write_lists_store.sh.
test "an old citation's lists keep their values" with scenarios {
  scenarios.run(main.main, autostart: false, () => {
    for (name, contents) in lists_store_files { write_file("lab/{name}", contents) }

    _ = output_of(each("status", "merge"))
    expect output_of("rerun some") == "who,keys\nP2,j\nP3,f|j\n"
    expect output_of("rerun rest") == "who,keys\nP1,f\n"
    expect printed_conditions() == [`keys = j | f\|j | j`, "keys != j | ", "who != P3"]
  })
}
