import system { FakeDisk }

with Fs, Disk, FileInfo, FileControl = FakeDisk.new()

test "a manifest that cites a column that isn't there is damaged, whatever its CRC" {
  nothing = Fingerprint { rows: 0, sha256: "" }
  query = Query { conditions: [], columns: [each(:key(1), :field(1))], commit: 0 }
  cited = Citation { name: "paper", query, published: nothing, remaining: nothing }
  io.make_folders("lab")
  save_manifest("lab", Manifest { schema: Schema.new(["who"], ["rt"]), citations: [cited] })
  expect open_to_read("lab") fails Damaged { file_name: "manifest" }
}
