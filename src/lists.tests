// Gives conditions several values, by running the real main on a simulated machine.
import shlex
import server/scenarios { CommandResult, count_files_containing, run_command }
import ./main

fn lab(arguments: Str, input: Str = "") -> CommandResult {
  run_command("lab {arguments}", input: input)
}

// Runs a command that has to succeed.
fn output_of(arguments: Str, input: Str = "") -> Text {
  ran = lab(arguments, input)
  expect ran is CommandResult { exit_code: 0, .. }
  ran.stdout
}

fn with_trials(scene: fn()) {
  scenarios.run(main.main, autostart: false, () => {
    expect output_of("init --key participant,trial --fields arm,rt_ms,keys")
      == "created an empty store\n"
    rows = "participant,trial,arm,rt_ms,keys\nP1,1,low,412,f\nP1,2,low,NA,f|j\nP2,1,placebo,480,j\n"
      + "P3,1,high,,k\nP3,2,high,530,f\nP10,1,Low,655,\\\n"
    expect output_of("commit -", rows) == "commit 1: 6 added, 0 corrected, 0 deleted\n"
    scene()
  })
}

test "a row that meets every list comes once, in key order" with scenarios {
  with_trials(() => {
    filter = "--where 'participant = P10 | P3|P1|P3' --where 'rt_ms!=NA|'"
    expect output_of("query {filter} --columns participant,trial,rt_ms")
      == "participant,trial,rt_ms\nP1,1,412\nP3,2,530\nP10,1,655\n"
  })
}

test "a list finds cells that have a bar or a backslash" with scenarios {
  with_trials(() => {
    expect output_of(`query --where 'keys=f\|j|k|\' --columns participant,trial,keys`)
      == "participant,trial,keys\nP1,2,f|j\nP3,1,k\nP10,1,\\\n"
  })
}

test "a comparison with several numbers is refused, and cites nothing" with scenarios {
  with_trials(() => {
    expect lab("cite s --where 'rt_ms<500|600'") == CommandResult {
      exit_code: 1,
      stderr: "extracts: \"rt_ms<500|600\" has to compare with a number\n",
    }

    expect output_of("citations") == ""
  })
}

test "a row that moves from one listed value to another isn't excluded" with scenarios {
  with_trials(() => {
    expect output_of("cite s --where 'arm=high|low' --columns participant,trial,arm")
      == "s\n  commit: 1\n  where: arm = high | low\n  columns: participant,trial,arm\n  rows: 4\n"
        + "  sha256: 87f827ee0dd6e0ce89101d0396bccf1d8aa15ad5aee93ccc64fbbb29e8f95980\n"
    _ = output_of("cite times --where 'arm=high|low' --columns rt_ms")
    expect output_of("commit -", "participant,trial,arm\nP1,1,high\nP3,2,placebo\nP10,1,low\n")
      == "commit 2: 0 added, 3 corrected, 0 deleted\n"

    _ = output_of(each("status", "merge"))
    expect lab("compare s") == CommandResult {
      stdout: "change,participant,trial,arm\nwas,P1,1,low\nnow,P1,1,high\nexcluded,P3,2,high\n"
        + "added,P10,1,low\n",
      stderr: "s: 4 rows, exactly as published\n"
        + "From commit 1 to 2: 2 unchanged, 1 corrected, 1 added, 1 excluded, 0 deleted\n",
    }

    expect output_of("compare times")
      == "change,participant,trial,rt_ms\nexcluded,P3,2,530\nadded,P10,1,655\n"
  })
}

test "a list is printed in the order given, with its repeats and empty values" with scenarios {
  with_trials(() => {
    record = output_of(`cite s --where 'keys!=k|f\|j||\ |k|'`)
    expect record.lines()[2] == `  where: keys != k | f\|j |  | \ | k | `
    expect output_of("citations") == record
  })
}

test "a list on an added column outlasts its drop, a merge and a withdrawal" with scenarios {
  with_trials(() => {
    _ = output_of("add-column site --default north")
    _ = output_of("commit -", "participant,trial,site\nP1,1,east\nP1,2,south\nP3,1,east\n")
    _ = output_of("cite s --where 'site=south|north' --columns participant,trial")
    for command in ["drop-column site", "merge"] { _ = output_of(command) }
    expect count_files_containing("east") == 0
    expect output_of("withdraw P3") == "P3 has withdrawn: 2 rows erased\ns: 1 row removed, 3 left\n"
    expect output_of("rerun s") == "participant,trial\nP1,2\nP2,1\nP10,1\n"
  })
}

test "a printed condition picks the same rows at its commit" with scenarios {
  condition = each(
    "arm=high|low",
    "rt_ms!=NA|",
    "rt_ms=|412",
    "rt_ms>=480",
    `keys=\ |f\|j`,
    `left|right=f\|j|k`,
    "-x=1|2",
    "keys=f|two\nlines",
  )

  with_trials(() => {
    _ = output_of("add-column 'left|right' --default 'f|j'")
    _ = output_of("add-column --default 1 -- -x")
    _ = output_of("commit -", "participant,trial,keys\nP2,1,\"two\nlines\"\n")
    _ = output_of(shlex.join(["cite", "s", "--where={condition}"]))
    _ = output_of("rename-column keys pressed")

    record = output_of("citations")
    (_, some(rest)) = record.cut_text("  where: ") else panic("the citation has a condition")
    (printed, _) = rest.cut_text("\n  columns: ")
    rows = output_of(shlex.join(["query", "--at=4", "--where={printed}"]))
    expect rows == output_of("rerun s") and rows.lines().size > 1
  })
}
