// These tests run the real main on a simulated machine.
import codec
import crc
import csv
import sha256
import server/scenarios {
  CommandResult, count_files_containing, read_file, read_file_bytes, run_command, write_file,
}
import ./extract

const init = "init --key who,trial --fields arm,rt,note"

// Runs a scene on a machine that has an empty store in the folder lab.
fn with_store(scene: fn()) {
  scenarios.run(main, autostart: false, () => {
    _ = output_of(init)
    scene()
  })
}

const header = "who,trial,arm,rt,note\n"
const first_rows = "P1,1,drug,400,calm\nP1,2,drug,650,sneezed\nP2,1,placebo,480,late\n"

// The same, after commit 1 has added the first rows.
fn with_trials(scene: fn()) {
  with_store(() => {
    _ = output_of("commit -", header + first_rows)
    scene()
  })
}

fn lab(arguments: Str, input: Str = "") -> CommandResult {
  run_command("lab {arguments}", input: input)
}

// Runs a command that has to succeed.
fn output_of(arguments: Str, input: Str = "") -> Text {
  ran = lab(arguments, input)
  expect ran is CommandResult { exit_code: 0, .. }
  ran.stdout
}

fn refusal(message: Str) -> CommandResult {
  CommandResult { exit_code: 1, stderr: "extracts: {message}\n" }
}

fn damage_report(file_name: Str) -> CommandResult {
  CommandResult { exit_code: 3, stderr: "extracts: the store's file {file_name} is damaged\n" }
}

fn all_files() -> Map<Text, List<u8>> { scenarios.main_host().edit_disk(disk => disk.files) }

fn flip_bit(path: Str, position: Int) {
  var contents = read_file_bytes(path) else panic("the test made that file")
  at = position % contents.size
  contents[at] ^= 1
  write_file(path, contents)
}

test "a new store has its columns and no commits" with scenarios {
  with_store(() => {
    expect output_of("status")
      == "key: who,trial\nfields: arm,rt,note\nlatest commit: 0\nearliest readable commit: 0\n"
        + "citations: 0\nwithdrawn participants: 0\nsegments: 0, with 0 bytes\n"
  })
}

test "a store is never made over other files" with scenarios {
  with_store(() => {
    expect lab(init) == refusal("the folder isn't empty")
    write_file("papers/draft", "mine")
    expect run_command("papers {init}") == refusal("the folder isn't empty")
    expect run_command("papers status") == refusal("there's no store in that folder")
    expect read_file("papers/draft") == "mine"
  })
}

test "an option that's given twice is named, and nothing is made or changed" with scenarios {
  (command, option) = each(
    ("new init --key who --key trial --fields rt", "--key"),
    ("new init --fields arm --key who --fields=rt", "--fields"),
    ("lab cite s --columns who --columns rt", "--columns"),
    ("lab query --columns who --columns who", "--columns"),
    ("lab cite s --at 1 --at 1", "--at"),
    ("lab query --at=0 --at 1", "--at"),
    ("lab add-column age --default 1 --default 1", "--default"),
    ("lab add-column age --default '' --default=", "--default"),
  )

  with_trials(() => {
    stored = all_files()
    ran = run_command(command)
    expect (ran.exit_code, ran.stdout) == (2, "")
    expect ran.stderr.contains("{option} was given twice")
    expect all_files() == stored
  })
}

test "a flag may be given twice, since that drops nothing" with scenarios {
  with_store(() => {
    expect output_of("withdraw P1 --even-if-absent --even-if-absent")
      == "P1 has withdrawn: 0 rows erased\n"
  })
}

test "cleaning up leaves alone any file that isn't the store's" with scenarios {
  with_trials(() => {
    name = each("notes.txt", "000001.segment.bak", "old.segment", "2027.segment", "manifest.bak")
    path = "lab/{name}{each("", ".done")}"
    write_file(path, "mine")
    _ = output_of("merge")
    expect read_file(path) == "mine"
  })
}

test "a damaged manifest is reported" (position: u16) with scenarios {
  with_store(() => {
    flip_bit("lab/manifest", position)
    expect lab("status") == damage_report("manifest")
  })
}

test "a store that has lost its manifest is damaged, and isn't a mistyped folder" with scenarios {
  with_trials(() => {
    scenarios.remove_file("lab/manifest")
    expect lab(each("verify", "query", "merge", "withdraw P1")) == damage_report("manifest")
    expect count_files_containing("sneezed") == 1
    for path in ["nowhere", "lab/000001.segment"] {
      expect run_command("{path} verify") == refusal("there's no store in that folder")
    }
  })
}

test "verify names any file that's lost, cut short or added to" (size: u8?) with scenarios {
  with_trials(() => {
    _ = output_of("delete -", "who,trial\nP1,2\n")
    name = each("manifest", "000001.segment", "000002.segment")
    sound = read_file_bytes("lab/{name}") else panic("the test made that file")
    match size {
      none => scenarios.remove_file("lab/{name}")
      some(kept) => write_file("lab/{name}", concat([sound, " ".repeat(kept)])[..kept])
    }

    is_sound = read_file_bytes("lab/{name}") == sound
    expect lab("verify") == if is_sound { CommandResult {} } else { damage_report(name) }
  })
}

test "rows are added, corrected and deleted, and earlier commits stay readable" with scenarios {
  with_trials(() => {
    expect output_of("commit -", "rt,trial,who\n410,1,P1\n650,2,P1\n")
      == "commit 2: 0 added, 1 corrected, 0 deleted\n"
    expect output_of("delete -", "who,trial\nP1,2\n")
      == "commit 3: 0 added, 0 corrected, 1 deleted\n"
    expect output_of("commit -", header + "P10,1,drug,NA,\nP2,10,placebo,300,\n")
      == "commit 4: 2 added, 0 corrected, 0 deleted\n"

    expect output_of("query")
      == header + "P1,1,drug,410,calm\nP2,1,placebo,480,late\nP2,10,placebo,300,\nP10,1,drug,NA,\n"
    expect output_of("query --where 'rt<500' --where arm=drug --columns rt,who")
      == "rt,who\n410,P1\n"
    expect output_of("query --at 1") == header + first_rows
    expect output_of("query --at 0") == header
    expect lab("query --at 5") == refusal("the latest commit is 4")
  })
}

test "a file that changes nothing makes no commit" with scenarios {
  with_trials(() => {
    expect output_of("commit -", header + each("", first_rows)) == "nothing to change\n"
  })
}

test "any text comes back as it went in" (note: Text) with scenarios {
  with_store(() => {
    row = extract.line_of(["P1", "1", "drug", "400", note])
    _ = output_of("commit -", header + row)
    expect csv.rows(output_of("query --columns note"), ',') == [["note"], [note]]
  })
}

test "one bad line refuses the whole file" with scenarios {
  with_trials(() => {
    good = "who,trial,rt\nP1,1,999\n"
    for command in ["commit -", "delete -"] {
      expect lab(command, good + "P1,1,5\n") == refusal("line 3: line 2 has the same key")
    }

    expect lab("commit -", good + "P3,1,5\n")
      == refusal("line 3: the row is new, so it needs every column")
    for who in ["", "P2 ", "\u{a0}P2"] {
      expect lab("commit -", good + "{who},1,5\n")
        == refusal("line 3: a key's cell is empty, or has a space at one end")
    }

    expect lab("commit -", good + "P2,1\n").exit_code == 1
    expect lab("commit -", "").exit_code == 1
    expect lab("commit -", "who,rt\n") == refusal(`the header lacks the key's column "trial"`)
    expect lab("commit -", "who,trial,age\n") == refusal(`there's no column "age"`)
    expect lab("commit nowhere") == refusal(`"nowhere": no such file or folder`)
    expect lab("delete -", good + "P3,1,5\n") == refusal("line 3: there's no such row")
    expect output_of("query") == header + first_rows
  })
}

fn header_refusal(line: Int) -> CommandResult {
  refusal("line {line}: this looks like a repeated header, since its participant is \"who\"")
}

test "a header in the middle of a file doesn't become a participant" with scenarios {
  with_store(() => {
    expect lab("commit -", "{header}P1,1,drug,412,\n{header}P2,1,placebo,480,\n")
      == header_refusal(3)
    expect output_of("commit -", "{header}P1,trial,arm,rt,note\nWho,who,who,who,who\n")
      == "commit 1: 2 added, 0 corrected, 0 deleted\n"
  })
}

// Each file has some of P1's trials, which may be new or stored, and may be in another file too.
type Trial = Int where 1 <= it <= 4
type SeveralFiles = List<List<Trial>> where 2 <= it.size <= 4

test "files that are joined are refused at the second header" (files: SeveralFiles) with scenarios {
  columns = each(header, "note,rt,arm,trial,who\r\n", "who,trial,rt\n")
  texts = files.map(trials => {
    columns + trials.map(trial => columns.replace("who", "P1").replace("trial", "{trial}")).join("")
  })

  with_trials(() => {
    stored = all_files()
    expect lab("commit -", texts.join("")) == header_refusal(files[0].size + 2)
    expect all_files() == stored
  })
}

test "a damaged segment is reported, and nothing is printed" (position: u16) with scenarios {
  with_trials(() => {
    flip_bit("lab/000001.segment", position)
    expect lab("query") == damage_report("000001.segment")
  })
}

const cite_fast = "cite fast --where 'rt<500' --columns who,arm"
const fast_rows = "who,arm\nP1,drug\nP2,placebo\n"

fn sha256_of(text: Str) -> Text { codec.hex(sha256.sha256(text)) }

test "damage late in a segment stops each command that reads it, and loses nothing" with scenarios {
  with_store(() => {
    long_note = "x".repeat(segment.default_block_size)
    _ = output_of("commit -", header + "P1,1,drug,400,{long_note}\nP2,1,placebo,480,late\n")
    _ = output_of(cite_fast)
    _ = output_of("commit -", "who,trial,rt\nP2,1,481\n")
    path = "lab/000001.segment"
    sound = read_file_bytes(path) else panic("the test made that file")
    write_file(path, sound.replace("late", "lame"))
    manifest = read_file_bytes("lab/manifest")

    reads = ["query", "rerun fast", "verify", "compare fast", "space"]
    changes = ["commit -", "delete -", "cite more", "merge", "withdraw P1"]
    for command in reads[..] + changes {
      expect lab(command, "who,trial,rt\nP2,1,1\n") == damage_report("000001.segment")
    }

    expect read_file_bytes("lab/manifest") == manifest
    write_file(path, sound)
    expect output_of("rerun fast") == fast_rows
  })
}

test "a file that isn't UTF-8 is refused, and not altered to fit" with scenarios {
  with_store(() => {
    expect run_command("lab commit -", input: concat([header, "P", [0xe9], ",1,drug,1,\n"]))
      == refusal("the file isn't UTF-8")
  })
}

test "a citation records its filter, columns, commit and checksum" with scenarios {
  with_trials(() => {
    record = "fast\n  commit: 1\n  where: rt < 500\n  columns: who,arm\n  rows: 2\n"
      + "  sha256: {sha256_of(fast_rows)}\n"
    expect output_of(cite_fast) == record
    expect output_of("citations") == record
    expect lab("cite fast") == refusal(`the name "fast" has been used`)
    expect lab("cite 'my paper'") == refusal("a citation's name has to be one word")
    expect lab("rerun slow") == refusal(`there's no citation "slow"`)
  })
}

test "a citation outlasts corrections" with scenarios {
  with_trials(() => {
    _ = output_of(cite_fast)
    _ = output_of("commit -", "who,trial,rt\nP1,1,900\nP1,2,100\n")
    _ = output_of("delete -", "who,trial\nP2,1\n")
    checked = "fast: 2 rows, exactly as published\n"
    expect lab("rerun fast") == CommandResult { stdout: fast_rows, stderr: checked }
    expect output_of("verify") == checked
  })
}

// Rewrites the manifest with a sound CRC, but with another checksum for its first citation.
fn falsify_checksum() {
  saved = read_file_bytes("lab/manifest") else panic("the test made a store")
  digest = sha256_of(fast_rows)
  body = saved[4..].replace(digest, sha256_of("other rows"))
  write_file("lab/manifest", concat([crc.crc32c(0, body).le_bytes(), body]))
}

test "rows that don't match a citation's checksum aren't printed" with scenarios {
  with_trials(() => {
    _ = output_of(cite_fast)
    falsify_checksum()
    message = "fast: the stored rows don't match the citation's checksum\n"
    expect lab("rerun fast") == CommandResult { exit_code: 3, stderr: "extracts: {message}" }
    expect lab("verify") == CommandResult { exit_code: 3, stdout: message }
  })
}

test "a merge keeps what's cited, and the rest leaves the disk" with scenarios {
  with_trials(() => {
    _ = output_of(cite_fast)
    _ = output_of("commit -", header + "P1,1,drug,900,redone\nP1,2,drug,100,redone\n")
    _ = output_of("delete -", "who,trial\nP2,1\n")
    today = output_of("query")
    for _ in 0..2 {
      _ = output_of("merge")
      expect output_of("rerun fast") == fast_rows
      expect output_of("query") == today
    }

    for gone in ["calm", "sneezed", "late"] { expect count_files_containing(gone) == 0 }
    expect count_files_containing("placebo") == 1
  })
}

test "an older version doesn't slip into a later citation" (is_deleted: Bool) with scenarios {
  with_trials(() => {
    _ = output_of(cite_fast)
    _ = output_of(if is_deleted { "delete -" } else { "commit -" }, "who,trial,rt\nP1,1,900\n")
    _ = output_of("cite later --where 'rt<500' --columns who,arm")
    _ = output_of("commit -", header + "P1,1,drug,950,\n")
    _ = output_of("merge")
    expect output_of("rerun fast") == fast_rows
    expect output_of("rerun later") == "who,arm\nP2,placebo\n"
  })
}

test "a commit that's been merged away can't be read or cited" with scenarios {
  with_trials(() => {
    _ = output_of("commit -", "who,trial,rt\nP1,1,900\n")
    _ = output_of("cite in_time --at 1")
    _ = output_of("merge")
    _ = output_of("cite spare")
    _ = output_of(each("status", "retract spare", "withdraw P9 --even-if-absent"))
    expect output_of("rerun in_time") == header + first_rows
    expect lab("{each("query", "cite too_late")} --at 1")
      == refusal("before commit 2, only citations have been kept")
  })
}

test "a merge that can't reproduce a citation discards nothing" with scenarios {
  with_trials(() => {
    _ = output_of(cite_fast)
    _ = output_of("delete -", header + first_rows)
    falsify_checksum()
    expect lab("merge").exit_code == 3
    expect output_of("query --at 1") == header + first_rows
  })
}

test "a manifest that's restored by itself doesn't get the rows removed" with scenarios {
  with_trials(() => {
    backup = read_file_bytes("lab/manifest") else panic("the test made a store")
    _ = output_of("merge")
    write_file("lab/manifest", backup)
    expect lab("merge") == damage_report("000001.segment")
    expect count_files_containing("sneezed") == 1
  })
}

test "a manifest that's older than some commits doesn't get them removed" with scenarios {
  with_trials(() => {
    backup = read_file_bytes("lab/manifest") else panic("the test made a store")
    _ = output_of("commit -", header + "P3,1,drug,1,yawned\n")
    _ = output_of("commit -", header + "P4,1,drug,1,yawned\n")
    write_file("lab/manifest", backup)
    _ = lab("retract mistyped")
    expect count_files_containing("yawned") == 2
  })
}

test "a manifest that's one commit behind stops every command, and loses nothing" with scenarios {
  with_trials(() => {
    _ = output_of(cite_fast)
    backup = read_file_bytes("lab/manifest") else panic("the test made a store")
    change = each("commit -", "delete -", "add-column age", "rename-column rt ms", "drop-column rt")
    _ = output_of(change, "who,trial,rt\nP1,1,410\n")
    today = output_of("query")
    newest = read_file_bytes("lab/manifest") else panic("the test made a store")

    write_file("lab/manifest", backup)
    reads = ["query", "status", "citations", "rerun fast", "verify", "compare fast", "space"]
    changes = ["retract nosuch", "commit -", "delete -", "cite more", "merge", "withdraw P1"]
    alterations = ["add-column site", "rename-column note remark", "drop-column note"]
    for command in reads[..] + changes + alterations {
      expect lab(command, "who,trial,rt\nP2,1,1\n") == CommandResult {
        exit_code: 3,
        stderr: "extracts: the store's file 000002.segment is newer than its manifest. "
          + "Put back the latest manifest, or restore a whole backup into an empty folder\n",
      }
    }

    write_file("lab/manifest", newest)
    expect output_of("query") == today
  })
}

// Each of these writes a segment.
type Change = commit | merge | withdraw | add_column
type Changes = List<Change> where it.size <= 4
type SomeChanges = List<Change> where 1 <= it.size <= 4

fn Change.run(self, newcomer: Str) -> CommandResult {
  match self {
    :commit => lab("commit -", header + "{newcomer},1,drug,1,\n")
    :merge => lab("merge")
    :withdraw => lab("withdraw {newcomer} --even-if-absent")
    :add_column => lab("add-column {newcomer} --default 0")
  }
}

test "putting back an old manifest can be undone, whatever was run on it" (
  earlier: Changes,
  later: SomeChanges,
  unaware: Change,
  copies_whole_backup: Bool,
) with scenarios {
  with_store(() => {
    for at, change in earlier { expect change.run("A{at}").exit_code == 0 }
    backup = all_files()
    for at, change in later { expect change.run("B{at}").exit_code == 0 }
    _ = output_of("cite all")
    published = output_of("rerun all")
    newest = read_file_bytes("lab/manifest") else panic("the test made a store")

    for path, contents in backup {
      if copies_whole_backup or path == "lab/manifest" { write_file(path, contents) }
    }

    files = all_files()
    exit_codes = [lab("query").exit_code, lab("verify").exit_code, unaware.run("C").exit_code]
    expect all_files() == files
    write_file("lab/manifest", newest)
    expect output_of("rerun all") == published
    expect exit_codes == [3, 3, 3]
  })
}

test "each affected citation says how many rows were withdrawn" (merges: Bool) with scenarios {
  with_trials(() => {
    for cite in [cite_fast, "cite all", "cite placebo --where arm=placebo"] { _ = output_of(cite) }
    _ = output_of("delete -", "who,trial\nP1,2\n")
    if merges { _ = output_of("merge") }

    expect output_of("withdraw P1")
      == "P1 has withdrawn: 2 rows erased\nfast: 1 row removed, 1 left\nall: 2 rows removed, 1 left\n"
    for gone in ["drug", "calm", "sneezed"] { expect count_files_containing(gone) == 0 }

    rest = "who,arm\nP2,placebo\n"
    notice = "fast: 1 of 2 rows removed by withdrawal, the rest as published\n"
    expect lab("rerun fast") == CommandResult { stdout: rest, stderr: notice }
    expect output_of("verify")
      == notice
        + "all: 2 of 3 rows removed by withdrawal, the rest as published\n"
        + "placebo: 1 row, exactly as published\n"
    expect output_of("citations").contains(
      "  sha256: {sha256_of(fast_rows)}\n  rows removed by withdrawal: 1\n"
        + "  sha256 of the rest: {sha256_of(rest)}\n"
    )
  })
}

test "a second withdrawal adds to the count, and a similar id is spared" with scenarios {
  with_trials(() => {
    _ = output_of("commit -", header + "P10,1,drug,1,\np1,1,drug,1,\nP3,P1,drug,1,P1\n")
    _ = output_of("cite people --columns who")
    expect output_of("withdraw P1")
      == "P1 has withdrawn: 2 rows erased\npeople: 2 rows removed, 4 left\n"
        + "p1 differs only in case, and still has 1 row\n"
    expect output_of("withdraw P2")
      == "P2 has withdrawn: 1 row erased\npeople: 1 row removed, 3 left\n"
    expect lab("rerun people") == CommandResult {
      stdout: "who\nP3\np1\nP10\n",
      stderr: "people: 3 of 6 rows removed by withdrawal, the rest as published\n",
    }
  })
}

test "a withdrawal names an id that differs only in case, and leaves it be" with scenarios {
  with_trials(() => {
    _ = output_of("commit -", header + "p2,2,placebo,481,\np2,3,placebo,502,\n")
    _ = output_of("cite s --columns who,rt")
    warning = "p2 differs only in case, and still has 2 rows\n"
    expect output_of("withdraw P2")
      == "P2 has withdrawn: 1 row erased\ns: 1 row removed, 4 left\n{warning}"
    expect output_of("withdraw P2") == "P2 has already withdrawn\n{warning}"

    _ = output_of("commit -", header + "p2,4,placebo,490,\n")
    expect output_of("withdraw p2")
      == "p2 has withdrawn: 3 rows erased\ns: 2 rows removed, 2 left\n"
    expect output_of("withdraw P2") == "P2 has already withdrawn\n"
  })
}

test "only the case of A to Z makes a lookalike, and its deleted rows count" with scenarios {
  with_store(() => {
    many = List.filled_by(1200, trial => "Abé[,{trial},drug,1,\n")
    single = ["abé[", "ABé[", "aBÉ[", "aBé\{", "aBé[1"].map(who => "{who},1,drug,1,\n")
    _ = output_of("commit -", header + single.join("") + many.join(""))
    _ = output_of("commit -", "who,trial,rt\nABé[,1,2\n")
    _ = output_of("delete -", "who,trial\nabé[,1\n")
    expect output_of("withdraw 'aBé[' --even-if-absent") == """
      aBé[ has withdrawn: 0 rows erased
      ABé[ differs only in case, and still has 1 row
      Abé[ differs only in case, and still has 1,200 rows
      abé[ differs only in case, and still has 1 row

      """
  })
}

test "a withdrawn participant's rows can't come back" with scenarios {
  with_trials(() => {
    _ = output_of("withdraw P2")
    expect output_of("withdraw P2") == "P2 has already withdrawn\n"
    expect lab("commit -", header + first_rows) == refusal(`line 4: "P2" has withdrawn`)
  })
}

test "a mistyped participant isn't taken for withdrawn" with scenarios {
  with_trials(() => {
    expect lab("withdraw p1")
      == refusal(`no rows of "p1" are stored. If that id is right, add --even-if-absent`)
    expect output_of("withdraw P3 --even-if-absent") == "P3 has withdrawn: 0 rows erased\n"
    expect lab("commit -", header + "P3,1,drug,1,\n") == refusal(`line 2: "P3" has withdrawn`)
  })
}

test "an id with a stray space is never said to have withdrawn" with scenarios {
  with_trials(() => {
    expect lab("withdraw 'P1 ' {each("--even-if-absent", "")}")
      == refusal("the id is empty, or has a space or an invisible character at one end")
  })
}

test "a byte-order mark can't hide a row from its participant's withdrawal" with scenarios {
  with_trials(() => {
    expect lab("commit -", header + "\u{feff}P1,3,drug,1,\n")
      == refusal("line 2: the participant's id has an invisible character at one end")
  })
}

// What a paste or an export can leave beside an id, unseen.
table Stray       | text: Str {
  space           | " "
  no_break_space  | "\u{a0}"
  tab             | "\t"
  carriage_return | "\r"
  end_of_file     | "\u{1a}"
  byte_order_mark | "\u{feff}"
  zero_width      | "\u{200b}"
  left_to_right   | "\u{200e}"
  soft_hyphen     | "\u{ad}"
}

data Padding { leading: Stray?, trailing: Stray? }

fn Padding.around(self, id: Str) -> Text { "{@leading?.text else ""}{id}{@trailing?.text else ""}" }

test "once a withdrawal succeeds, no row is left that looks like the participant's" (
  in_file: Padding,
  in_request: Padding?,
) with scenarios {
  with_trials(() => {
    stored = in_file.around("P1")
    requested = in_request?.around("P1") else "P1"
    committed = lab("commit -", header + extract.line_of([stored, "3", "drug", "1", ""]))
    withdrawn = lab("withdraw '{requested}' --even-if-absent")
    if withdrawn.exit_code == 0 { expect output_of("query --columns who") == "who\nP2\n" }
    expect committed.exit_code == Int(stored != "P1")
    expect withdrawn.exit_code == Int(requested != "P1")
  })
}

test "a withdrawal doesn't give wrong rows a new checksum" with scenarios {
  with_trials(() => {
    _ = output_of(cite_fast)
    falsify_checksum()
    expect lab("withdraw P1").exit_code == 3
    expect lab("verify").exit_code == 3
  })
}

test "one citation that fails its checksum is noticed among sound ones" with scenarios {
  var cites: List<Text> = ["cite all", "cite people --columns who"]
  var verdicts: List<Text> = [
    "all: 3 rows, exactly as published\n",
    "people: 3 rows, exactly as published\n",
  ]

  position = each(0..=2)
  message = "fast: the stored rows don't match the citation's checksum\n"
  cites.insert(position, cite_fast)
  verdicts.insert(position, message)
  with_trials(() => {
    for cite in cites { _ = output_of(cite) }
    _ = output_of("delete -", header + first_rows)
    falsify_checksum()
    manifest = read_file_bytes("lab/manifest")

    expect lab(each("merge", "withdraw P1", "withdraw P9 --even-if-absent", "compare fast"))
      == CommandResult { exit_code: 3, stderr: "extracts: {message}" }
    expect read_file_bytes("lab/manifest") == manifest
    expect lab("verify") == CommandResult { exit_code: 3, stdout: verdicts.join("") }

    for command in ["retract fast", "merge", "withdraw P1", "verify"] { _ = output_of(command) }
  })
}

test "a comparison shows each kind of change" (merges: Bool) with scenarios {
  with_trials(() => {
    _ = output_of("commit -", header + "P3,1,drug,100,\nP4,1,drug,200,\nP5,1,drug,300,\n")
    _ = output_of(cite_fast)
    expect output_of("compare fast") == "change,who,trial,arm\n"

    _ = output_of("commit -", "who,trial,arm,rt\nP1,1,placebo,400\nP1,2,drug,1\nP2,1,placebo,999\n")
    _ = output_of("commit -", "who,trial,rt,note\nP4,1,201,not cited\n")
    _ = output_of("delete -", "who,trial\nP3,1\n")
    _ = output_of("withdraw P5")
    if merges { _ = output_of("merge") }

    expect lab("compare fast") == CommandResult {
      stdout: "change,who,trial,arm\nwas,P1,1,drug\nnow,P1,1,placebo\nadded,P1,2,drug\n"
        + "excluded,P2,1,placebo\ndeleted,P3,1,drug\n",
      stderr: "fast: 1 of 5 rows removed by withdrawal, the rest as published\n"
        + "From commit 2 to 5: 1 unchanged, 1 corrected, 1 added, 1 excluded, 1 deleted\n",
    }
  })
}

test "what two citations share, neither holds alone" with scenarios {
  with_trials(() => {
    _ = output_of("cite arms --where who=P1 --columns arm")
    _ = output_of("cite notes --where who=P1 --columns arm,note")
    _ = output_of("commit -", "who,trial,rt\nP1,1,1\nP1,2,2\nP2,1,3\n")

    // Only "calm" and "sneezed" are needed by one citation and not the other.
    expect output_of("space") == """
      citation  commit  rows  withdrawn  bytes held alone
      arms           1     2          0                 0
      notes          1     2          0                11

      today's data        108
      kept for citations   31
      a merge would free   83
      bytes in segments   222

      """
  })
}

test "a retracted name never means anything again" with scenarios {
  with_trials(() => {
    _ = output_of(cite_fast)
    _ = output_of("retract fast")
    _ = output_of(each("status", "merge", "withdraw P1"))
    expect output_of("citations") == ""
    expect lab(each("rerun fast", "retract fast")) == refusal(`"fast" has been retracted`)
    expect lab(cite_fast) == refusal(`the name "fast" has been used`)
  })
}

test "a study goes on after each slip is refused" with scenarios {
  scenarios.run(main, autostart: false, () => {
    expect lab("init --key participant --key trial --fields condition,rt_ms").exit_code == 2
    expect output_of("init --key participant,trial --fields condition,rt_ms")
      == "created an empty store\n"

    columns = "participant,trial,condition,rt_ms\n"
    expect lab("commit -", "{columns}P1,1,drug,412\n{columns}P2,1,placebo,480\n") == refusal(
      `line 3: this looks like a repeated header, since its participant is "participant"`
    )
    rows = "P1,1,condition,412\nP2,1,placebo,480\np2,2,placebo,481\np2,3,placebo,502\n"
    expect output_of("commit -", columns + rows) == "commit 1: 4 added, 0 corrected, 0 deleted\n"

    expect lab("cite s --columns participant --columns rt_ms").exit_code == 2
    expect output_of("cite s --columns participant,rt_ms")
      == "s\n  commit: 1\n  columns: participant,rt_ms\n  rows: 4\n"
        + "  sha256: a672fbc0781748c13ed40939870e4c5eeb68a5a5826b3260cd1518d860c90d65\n"

    warning = "p2 differs only in case, and still has 2 rows\n"
    expect output_of("withdraw P2")
      == "P2 has withdrawn: 1 row erased\ns: 1 row removed, 3 left\n{warning}"
    expect output_of("withdraw P2") == "P2 has already withdrawn\n{warning}"
  })
}
