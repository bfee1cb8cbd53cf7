// Adds, renames and drops columns, by running the real main on a simulated machine.
import csv
import system
import server/scenarios { CommandResult, count_files_containing, run_command }
import ./main

const header = "who,trial,rt,note\n"
const first_rows = "P1,1,400,calm\nP1,2,650,sneezed\nP2,1,480,late\n"

fn lab(arguments: Str, input: Str = "") -> CommandResult {
  run_command("lab {arguments}", input: input)
}

// Runs a command that has to succeed.
fn output_of(arguments: Str, input: Str = "") -> Text {
  ran = lab(arguments, input)
  expect ran is CommandResult { exit_code: 0, .. }
  ran.stdout
}

fn with_store(scene: fn()) {
  scenarios.run(main.main, autostart: false, () => {
    _ = output_of("init --key who,trial --fields rt,note")
    scene()
  })
}

// The same, after commit 1 has added the first rows.
fn with_trials(scene: fn()) {
  with_store(() => {
    _ = output_of("commit -", header + first_rows)
    scene()
  })
}

fn all_files() -> Map<Text, List<u8>> { scenarios.main_host().edit_disk(disk => disk.files) }

fn expect_refusal(arguments: Str, message: Str, input: Str = "") {
  stored = all_files()
  expect lab(arguments, input) == CommandResult { exit_code: 1, stderr: "extracts: {message}\n" }
  expect all_files() == stored
}

test "a renamed column keeps its place and its cells" with scenarios {
  with_trials(() => {
    expect output_of("rename-column rt latency") == "commit 2: renamed the column rt to latency\n"
    expect output_of("rename-column who id") == "commit 3: renamed the column who to id\n"
    expect output_of("query") == "id,trial,latency,note\n" + first_rows
    expect output_of("query --where 'latency>450' --columns id") == "id\nP1\nP2\n"
    expect output_of("status")
      .starts_with("key: id,trial\nfields: latency,note\nlatest commit: 3\n")
  })
}

test "a query or a citation goes by the names of its own commit" with scenarios {
  with_trials(() => {
    record = output_of("cite early --where 'rt<450'")
    for names in ["rt spare", "note rt", "spare note"] { _ = output_of("rename-column {names}") }
    expect output_of("query --where rt=calm") == "who,trial,note,rt\nP1,1,400,calm\n"
    expect output_of("query --at 1") == header + first_rows
    expect output_of("query --at 2 --where spare=400 --columns note") == "note\ncalm\n"
    expect_refusal(
      "query --at 1 {each("--columns spare", "--where spare=1")}",
      `there's no column "spare"`,
    )

    late_record = output_of("cite tardy --where 'rt<450' --at 1")
    expect late_record == record.replace("early", "tardy")
    _ = output_of("merge")
    expect output_of("citations") == "{record}\n{late_record}"
    expect output_of("rerun early") == header + "P1,1,400,calm\n"
  })
}

test "commit, delete and the check for a repeated header go by today's names" with scenarios {
  with_trials(() => {
    _ = output_of("rename-column who id")
    expect_refusal(each("commit -", "delete -"), `there's no column "who"`, "who,trial\nP1,1\n")
    expect_refusal("delete -", `the header lacks the key's column "id"`, "trial\n1\n")
    expect_refusal(
      "commit -",
      `line 2: this looks like a repeated header, since its participant is "id"`,
      "id,trial,rt,note\nid,trial,rt,note\n",
    )

    _ = output_of("commit -", "id,trial,rt,note\nwho,1,300,\n")
    _ = output_of("delete -", "id,trial\nP1,1\nP1,2\n")
    expect output_of("query --columns id") == "id\nP2\nwho\n"
  })
}

test "a comparison follows a column through its renamings" with scenarios {
  with_trials(() => {
    _ = output_of("cite fast --where 'rt<500' --columns rt")
    for names in ["rt latency", "note rt", "who id"] { _ = output_of("rename-column {names}") }
    _ = output_of("commit -", "id,trial,latency\nP2,1,481\n")
    expect lab("compare fast") == CommandResult {
      stdout: "change,who,trial,rt\nwas,P2,1,480\nnow,P2,1,481\n",
      stderr: "fast: 2 rows, exactly as published\n"
        + "From commit 1 to 5: 1 unchanged, 1 corrected, 0 added, 0 excluded, 0 deleted\n",
    }
  })
}

test "a new name has to be free, and one that init would take" with scenarios {
  command = each("add-column", "rename-column rt")
  with_trials(() => {
    for name in ["who", "rt", "note"] {
      expect_refusal("{command} {name}", "there's already a column \"{name}\"")
    }

    for name in ["", " a", "a ", "a,b", "a=b", "a!", "<a", "a>"] {
      expect_refusal(
        "{command} '{name}'",
        "\"{name}\" can't name a column: it's empty, has a space at one end, or has one of ,=!<>",
      )
    }
  })
}

test "a column that today's table lacks can't be changed" with scenarios {
  with_trials(() => {
    _ = output_of("rename-column rt latency")
    _ = output_of("drop-column note")
    name = each("rt", "note", "age")
    expect_refusal("rename-column {name} other", "there's no column \"{name}\"")
    expect_refusal("drop-column {name}", "there's no column \"{name}\"")
  })
}

test "an added column goes last, and today's rows get its default" with scenarios {
  with_trials(() => {
    expect output_of("add-column excluded --default no") == "commit 2: added the column excluded\n"
    expect output_of("add-column site") == "commit 3: added the column site\n"
    _ = output_of(each("status", "merge"))
    expect output_of("query --where excluded=no --where site= --where trial=1")
      == "who,trial,rt,note,excluded,site\nP1,1,400,calm,no,\nP2,1,480,late,no,\n"
  })
}

test "a commit from before a column was added doesn't have it" with scenarios {
  with_trials(() => {
    _ = output_of("add-column excluded --default no")
    _ = output_of("commit -", "who,trial,excluded\nP1,2,yes\n")
    expect output_of("query --at 1") == header + first_rows
    expect output_of("query --at 2 --columns excluded") == "excluded\nno\nno\nno\n"
    expect_refusal(
      "{each("query", "cite paper")} --at 1 {each("--columns excluded", "--where excluded=no")}",
      `there's no column "excluded"`,
    )
  })
}

test "a default is kept exactly as it's given" with scenarios {
  value = each(" padded ", "a,b", `say "no"`, "two\nlines", "-Inf", "--default", "é")
  with_trials(() => {
    _ = output_of("add-column extra --default '{value}'")
    _ = output_of("commit -", header + "P3,1,300,\n")
    expect csv.rows(output_of("query --where 'rt<450' --columns extra"), ',')
      == [["extra"], [value], [value]]
  })
}

test "a default that isn't UTF-8 is refused, and not altered to fit" with scenarios {
  value = system.decode_file_name(concat(["Troms", [0xf8]]))
  with_trials(() => expect_refusal("add-column site --default {value}", "the default isn't UTF-8"))
}

test "a new row may leave out just the columns that have a default" with scenarios {
  with_store(() => {
    for arguments in ["flag --default no", "blank --default ''", "site"] {
      _ = output_of("add-column {arguments}")
    }

    _ = output_of("rename-column flag excluded")
    expect_refusal(
      "commit -",
      "line 2: the row is new, so it needs every column",
      header + first_rows,
    )
    expect output_of("commit -", "who,trial,rt,note,site\nP1,1,400,,Oslo\n")
      == "commit 5: 1 added, 0 corrected, 0 deleted\n"
    _ = output_of("commit -", "who,trial,rt,note,site,excluded\nP2,1,480,,Rome,\n")
    expect output_of("query --columns excluded,blank,site")
      == "excluded,blank,site\nno,,Oslo\n,,Rome\n"
  })
}

test "a correction that leaves out an added column keeps the row's cell" with scenarios {
  with_trials(() => {
    _ = output_of("add-column excluded --default no")
    _ = output_of("add-column site")
    expect output_of("commit -", "who,trial,excluded,site\nP1,1,no,\n") == "nothing to change\n"
    _ = output_of("commit -", "who,trial,excluded\nP1,2,yes\n")
    _ = output_of("commit -", "who,trial,rt\nP1,1,401\nP1,2,651\n")
    expect output_of("query --columns rt,excluded,site")
      == "rt,excluded,site\n401,no,\n651,yes,\n480,no,\n"
  })
}

test "an added column can be cited, kept and compared like any other" with scenarios {
  with_trials(() => {
    _ = output_of("cite before")
    _ = output_of("add-column excluded --default no")
    _ = output_of("commit -", "who,trial,excluded\nP1,2,yes\n")
    _ = output_of("cite after --columns excluded")
    _ = output_of("commit -", "who,trial,excluded\nP1,1,yes\nP1,2,no\n")
    _ = output_of("merge")
    expect output_of("rerun after") == "excluded\nno\nyes\nno\n"
    expect output_of("compare before") == "change," + header
    expect output_of("compare after")
      == "change,who,trial,excluded\nwas,P1,1,no\nnow,P1,1,yes\nwas,P1,2,yes\nnow,P1,2,no\n"
  })
}

test "adding or renaming a column takes no space, for today or for a citation" with scenarios {
  with_trials(() => {
    _ = output_of("cite all")
    report = output_of("space")
    _ = output_of(each("add-column excluded --default no", "rename-column rt latency"))
    expect output_of("space") == report
    _ = output_of("merge")
    expect output_of("space") == report
  })
}

test "a dropped field leaves today's data at once, and stays in earlier commits" with scenarios {
  with_trials(() => {
    expect output_of("drop-column rt") == "commit 2: dropped the column rt\n"
    expect output_of("status").starts_with("key: who,trial\nfields: note\nlatest commit: 2\n")
    expect_refusal(
      each("query --columns rt", "cite paper --where rt=400", "commit -", "delete -"),
      `there's no column "rt"`,
      header + first_rows,
    )

    expect output_of("commit -", "who,trial,note\nP1,1,calm\nP2,1,early\nP3,1,\n")
      == "commit 3: 1 added, 1 corrected, 0 deleted\n"
    expect output_of("query") == "who,trial,note\nP1,1,calm\nP1,2,sneezed\nP2,1,early\nP3,1,\n"
    expect output_of("query --at 1") == header + first_rows
  })
}

test "the key's columns and the only field can't be dropped" with scenarios {
  with_store(() => {
    for name in ["who", "trial"] {
      expect_refusal(
        "drop-column {name}",
        "the column \"{name}\" is in the key, so it can't be dropped",
      )
    }

    _ = output_of("drop-column rt")
    expect_refusal(
      "drop-column note",
      `the column "note" is the only field, so it can't be dropped`,
    )
    _ = output_of("add-column site")
    expect output_of("drop-column note") == "commit 3: dropped the column note\n"
    expect output_of("query") == "who,trial,site\n"
  })
}

test "a name that's used again has none of the old cells, nor the old default" with scenarios {
  with_trials(() => {
    _ = output_of("cite all")
    _ = output_of("add-column site --default Oslo")
    for name in ["note", "site"] {
      _ = output_of("drop-column {name}")
      _ = output_of(each("status", "merge"))
      _ = output_of("add-column {name}")
    }

    expect output_of("query") == "who,trial,rt,note,site\nP1,1,400,,\nP1,2,650,,\nP2,1,480,,\n"
    expect lab("commit -", header + "P3,1,300,\n").exit_code == 1
    expect output_of("rerun all") == header + first_rows
  })
}

test "a comparison leaves out the dropped columns, and names them" with scenarios {
  with_trials(() => {
    _ = output_of("add-column site --default Oslo")
    _ = output_of("cite paper --columns site,rt,note")
    _ = output_of("commit -", "who,trial,rt,note\nP1,1,400,redone\nP2,1,481,late\n")
    for command in ["rename-column note remark", "drop-column remark", "drop-column site"] {
      _ = output_of(command)
    }

    _ = output_of("add-column note")
    _ = output_of(each("status", "merge"))
    expect lab("compare paper") == CommandResult {
      stdout: "change,who,trial,rt\nwas,P2,1,480\nnow,P2,1,481\n",
      stderr: "paper: 3 rows, exactly as published\n"
        + "From commit 2 to 7: 2 unchanged, 1 corrected, 0 added, 0 excluded, 0 deleted\n"
        + "site has been dropped, and isn't compared\nnote has been dropped, and isn't compared\n",
    }
  })
}

test "a citation whose filter uses a dropped column is rerun, but not compared" with scenarios {
  with_trials(() => {
    _ = output_of("cite paper --where 'rt<500' --where note!=late --columns rt")
    for command in ["rename-column note remark", "drop-column remark", "add-column note"] {
      _ = output_of(command)
    }

    _ = output_of(each("status", "merge"))
    expect_refusal("compare paper", `the citation's filter uses "note", which has been dropped`)
    expect output_of("rerun paper") == "rt\n400\n"
    expect output_of("verify") == "paper: 1 row, exactly as published\n"
  })
}

fn stored_notes() -> List<Str> {
  ["calm", "sneezed", "late"].filter(note => count_files_containing(note) > 0)
}

test "a merge discards the dropped cells, except those that a citation sees" with scenarios {
  with_trials(() => {
    _ = output_of("cite times --columns rt")
    _ = output_of("drop-column note")
    _ = output_of("cite fast --where 'rt<500' --at 1")
    _ = output_of("merge")
    expect stored_notes() == ["calm", "late"]

    _ = output_of("commit -", "who,trial,rt\nP1,1,401\n")
    _ = output_of("merge")
    expect output_of("rerun fast") == header + "P1,1,400,calm\nP2,1,480,late\n"
    _ = output_of("withdraw P2")
    expect stored_notes() == ["calm"]

    _ = output_of("retract fast")
    _ = output_of("merge")
    expect stored_notes().is_empty()
    expect output_of("query") == "who,trial,rt\nP1,1,401\nP1,2,650\n"
  })
}

test "dropped cells count as kept for citations, and never as today's data" with scenarios {
  with_trials(() => {
    _ = output_of("cite first --where trial=1 --columns note")
    _ = output_of("cite second --where who=P2")
    _ = output_of("drop-column note")

    // Both citations see "late", only the first sees "calm", and neither sees "sneezed".
    expect output_of("space") == """
      citation  commit  rows  withdrawn  bytes held alone
      first          1     2          0                 4
      second         1     1          0                 0

      today's data        81
      kept for citations   8
      a merge would free   7
      bytes in segments   96

      """
  })
}

test "a study goes on after a renaming, a drop and an addition" with scenarios {
  scenarios.run(main.main, autostart: false, () => {
    expect output_of("init --key participant,trial --fields rt_ms,note")
      == "created an empty store\n"
    rows = "participant,trial,rt_ms,note\nP1,1,412,sneezed\nP1,2,655,\nP2,1,480,arrived late\n"
    expect output_of("commit -", rows) == "commit 1: 3 added, 0 corrected, 0 deleted\n"
    expect output_of("cite s --where 'rt_ms<500'")
      == "s\n  commit: 1\n  where: rt_ms < 500\n  columns: participant,trial,rt_ms,note\n  rows: 2\n"
        + "  sha256: cc8fdf01a2bc3fd5756cb6f295a3c7e3bfd2cd0d117494b894f33b7a9d7c6d51\n"

    expect output_of("rename-column rt_ms latency")
      == "commit 2: renamed the column rt_ms to latency\n"
    expect output_of("drop-column note") == "commit 3: dropped the column note\n"
    expect output_of("add-column note --default none") == "commit 4: added the column note\n"
    expect output_of("query --where 'latency>450'")
      == "participant,trial,latency,note\nP1,2,655,none\nP2,1,480,none\n"
    expect lab("rerun s") == CommandResult {
      stdout: "participant,trial,rt_ms,note\nP1,1,412,sneezed\nP2,1,480,arrived late\n",
      stderr: "s: 2 rows, exactly as published\n",
    }
  })
}
