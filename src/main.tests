// These tests run the real main on a simulated machine.
import server/scenarios { CommandResult, read_file, read_file_bytes, run_command, write_file }

const init = "init --key who,trial --fields arm,rt,note"

// Runs a scene on a machine that has an empty store in the folder lab.
fn with_store(scene: fn()) {
  scenarios.run(main, autostart: false, () => {
    _ = output_of(init)
    scene()
  })
}

fn lab(arguments: Str, input: Str = "") -> CommandResult {
  run_command("lab {arguments}", input: input)
}

// Runs a command that has to succeed.
fn output_of(arguments: Str, input: Str = "") -> Text {
  ran = lab(arguments, input)
  expect ran is CommandResult { exit_code: 0, .. }
  ran.stdout
}

fn refusal(message: Str) -> CommandResult {
  CommandResult { exit_code: 1, stderr: "extracts: {message}\n" }
}

fn damage_report(file_name: Str) -> CommandResult {
  CommandResult { exit_code: 3, stderr: "extracts: the store's file {file_name} is damaged\n" }
}

fn flip_bit(path: Str, position: Int) {
  var contents = read_file_bytes(path) else panic("the test made that file")
  at = position % contents.size
  contents[at] ^= 1
  write_file(path, contents)
}

test "a new store has its columns and no commits" with scenarios {
  with_store(() => {
    expect output_of("status")
      == "key: who,trial\nfields: arm,rt,note\nlatest commit: 0\nsegments: 0, with 0 bytes\n"
  })
}

test "a store is never made over other files" with scenarios {
  with_store(() => {
    expect lab(init) == refusal("the folder isn't empty")
    write_file("papers/draft", "mine")
    expect run_command("papers {init}") == refusal("the folder isn't empty")
    expect run_command("papers status") == refusal("there's no store in that folder")
    expect read_file("papers/draft") == "mine"
  })
}

test "a damaged manifest is reported" (position: u16) with scenarios {
  with_store(() => {
    flip_bit("lab/manifest", position)
    expect lab("status") == damage_report("manifest")
  })
}
