import file_details
import system { FakeDisk }
import ./batch
import ./history { Version }
import ./commands

with Fs, Disk, FileInfo, FileControl = FakeDisk.new()

test "a manifest that cites a column that isn't there is damaged, whatever its CRC" {
  nothing = Fingerprint { rows: 0, sha256: "" }
  query = Query { conditions: [], columns: [each(:key(1), :field(1), :added(0, ""))], commit: 0 }
  cited = Citation { name: "paper", query, published: nothing, remaining: nothing }
  io.make_folders("lab")
  save_manifest("lab", Manifest { schema: Schema.new(["who"], ["rt"]), citations: [cited] })
  expect open_to_read("lab") fails Damaged { file_name: "manifest" }
}

test "a rewrite that spoils just one citation is never published" {
  create("lab", Schema.new(["who"], ["a", "b", "c"]))
  var opened = open_to_change("lab")
  _ = batch.commit_rows(edit opened, "who,a,b,c\nP1,1,2,3\n")
  var manifest = opened.manifest
  for field in 0..3 {
    query = Query { conditions: [], columns: [:field(field)], commit: 1 }
    published = opened.fingerprints([query])[0]
    manifest.citations.push(Citation {
      name: "paper{field}",
      query,
      published,
      remaining: published,
    })
  }

  opened.publish(manifest)
  field = each(0..3)
  expect opened.rewrite(manifest, history => spoil(history, field)) fails citation.Mismatch { .. }
  expect decode_manifest(io.read("lab/manifest")) == manifest
}

fn spoil(take history: History, field: Int) -> History {
  history.versions[0].fields[field] = "wrong"
  history
}

test "an old store's padded id or header can still be corrected, deleted and withdrawn" {
  id = each("\u{feff}P1", "who")
  schema = Schema.new(["who"], ["rt"])
  row = History { key: [id], versions: [Version { since: 1, until: none, fields: ["400"] }] }
  create("lab", schema)
  segments = [segment.write("lab", 1, 1, 100, add => add(row))]
  save_manifest("lab", Manifest { schema, head: 1, segments, next_segment: 2 })

  _ = commands.commit("lab", "who,rt\n{id},410\n", 100)
  _ = commands.delete("lab", "who\n{id}\n", 100)
  expect commands.commit("lab", "who,rt\n{id},410\n", 100) fails Refused { .. }
  expect commands.withdraw("lab", id, false, 100).output == "{id} has withdrawn: 1 row erased\n"
}

test "a change keeps the permissions that the store's files were given" {
  create("lab", Schema.new(["who"], ["rt"]))
  _ = commands.commit("lab", "who,rt\nP1,400\nP2,480\n", 100)
  mode = each(0o600, 0o660)
  for name in io.list_names("lab") { file_details.chmod("lab/{name}", mode) }

  _ = match each("commit", "delete", "withdraw", "merge") {
    "commit" => commands.commit("lab", "who,rt\nP1,410\n", 100)
    "delete" => commands.delete("lab", "who\nP1\n", 100)
    "withdraw" => commands.withdraw("lab", "P1", false, 100)
    else => commands.merge("lab", 100)
  }

  for name in io.list_names("lab") {
    expect (name, file_details.metadata("lab/{name}", follow: false)?.mode) == (name, mode)
  }
}

// Later versions have to know a receipt by this name.
test "only the newest segment keeps a receipt" {
  create("lab", Schema.new(["who"], ["rt"]))
  for rt in [400, 410] { _ = commands.commit("lab", "who,rt\nP1,{rt}\n", 100) }
  expect io.list_names("lab")
    == ["000001.segment", "000002.segment", "000002.segment.done", "manifest"]
}
