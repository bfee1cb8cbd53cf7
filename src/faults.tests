// Kills the real main, cuts its power, fails its disk and runs it beside itself.
import server/scenarios {
  check_all_or_nothing, check_concurrent, count_files_containing, power_loss, read_file_bytes,
  remove_file, run_command, write_file,
}
import ./main

const files: [(Str, [u8])] = [
  ("first.csv", "who,trial,rt,note\nP1,1,400,private\nP2,1,650,late\nP3,1,300,\n"),
  ("second.csv", "who,trial,rt\nP1,1,900\nP2,1,450\n"),
  ("third.csv", "who,trial,rt\nP1,1,410\n"),
]

// A store with two segments, a citation that holds an old version, and one that nothing holds.
fn with_study(scene: fn()) {
  scenarios.run(main.main, autostart: false, files: files, () => {
    for command in [
      "init --key who,trial --fields rt,note",
      "commit first.csv",
      "cite fast --where 'rt<500'",
      "commit second.csv",
    ] {
      expect run_command("lab {command}").exit_code == 0
    }

    scene()
  })
}

const reads: List<Text> = ["lab status", "lab query", "lab citations", "lab verify"]

table Command   | arguments: Str {
  commit        | "lab commit third.csv"
  delete        | "lab delete third.csv"
  cite          | "lab cite all"
  merge         | "lab merge"
  withdraw      | "lab withdraw P1"
  retract       | "lab retract fast"
  add_column    | "lab add-column site --default Oslo"
  rename_column | "lab rename-column rt latency"
  drop_column   | "lab drop-column note"
  rerun         | "lab rerun fast"
}

test "whatever fails, a command happens completely or not at all" with scenarios {
  set_time_limit(120s)
  command = each(Command.all.filter(each => each is not :rerun))
  with_study(() => check_all_or_nothing(command.arguments, reads: reads))
}

test "whatever fails, a store is created completely or not at all" with scenarios {
  scenarios.run(main.main, autostart: false, () => {
    check_all_or_nothing("lab init --key who --fields rt", reads: ["lab status"])
  })
}

test "two commands at once act as if one ran after the other" (first: Command, second: Command)
    with scenarios {
  set_time_limit(120s)
  with_study(() => check_concurrent(first.arguments, second.arguments, reads: reads))
}

test "once a withdrawal succeeds, no failed command has left a copy of the rows" with scenarios {
  command = each(Command.merge, Command.withdraw)
  with_study(() => {
    remove_file("first.csv")  // The lab's own copy isn't the store's to erase.
    simulate(() => { _ = run_command(command.arguments) })
    expect run_command("lab withdraw P1").exit_code == 0
    expect count_files_containing("private") == 0
    expect run_command("lab rerun fast").stdout == "who,trial,rt,note\nP3,1,300,\n"
  })
}

test "whatever fails, a manifest from before a reported change is refused" with scenarios {
  set_time_limit(120s)
  command = each(Command.all.filter(each => each is not :cite | :retract | :rerun))
  with_study(() => {
    backup = read_file_bytes("lab/manifest") else panic("the test made a store")
    var exit_code = 0
    simulate(() => { exit_code = run_command(command.arguments).exit_code })

    // A second try may find that the first took effect. Then a deletion is refused, and so is a
    // change of columns.
    if exit_code != 0 {
      has_taken_effect = read_file_bytes("lab/manifest") != backup
      expect run_command(command.arguments).exit_code == Int(
        command is :delete | :add_column | :rename_column | :drop_column and has_taken_effect
      )
    }

    power_loss()
    answers = reads.map(each => run_command(each))
    newest = read_file_bytes("lab/manifest") else panic("the test made a store")
    write_file("lab/manifest", backup)
    expect run_command("lab retract nosuch").exit_code == 3
    write_file("lab/manifest", newest)
    expect reads.map(each => run_command(each)) == answers
  })
}
