// What each command does, and how its answer is worded.
import ./batch { Outcome }
import ./extract
import ./filter { Condition }
import ./history { Commit, Query }
import ./schema { Key, Schema }
import ./store { Manifest, Refused }

// A command's answer. It's printed after the store is unlocked, so a slow reader holds nobody up.
pub data Report { output: Text, remark: Text? = none }

// A query as the user wrote it. By default it has every column, at the latest commit.
pub data Selection { conditions: List<Text>, columns: Text?, commit: Commit? }

fn Selection.resolve(self, manifest: Manifest) -> Query {
  commit = @commit else manifest.head
  if commit > manifest.head {
    fail Refused { reason: "the latest commit is {manifest.head}" }
  }

  schema = manifest.schema
  columns = if @columns is some(names) {
    schema.columns_named(split_names(names))
  } else {
    schema.columns()
  }

  Query { conditions: @conditions.map(text => Condition.parse(text, schema)), columns, commit }
}

pub fn init(folder: Path, key: Str, fields: Str) -> Report {
  key_names = Key.of(split_names(key)) else panic("a split has at least one part")
  store.create(folder, Schema.new(key_names, split_names(fields)))
  Report { output: "created an empty store\n" }
}

fn split_names(names: Str) -> List<Text> { names.split(',').map(name => Text(name.trim())) }

pub fn status(folder: Path) -> Report {
  opened = store.open_to_read(folder)
  manifest = opened.manifest
  size = manifest.segments.sum(segment => segment.size())
  lines = [
    "key: {manifest.schema.key.join(",")}",
    "fields: {manifest.schema.fields.join(",")}",
    "latest commit: {manifest.head}",
    "segments: {manifest.segments.size}, with {size.with_noun("byte", "bytes")}",
  ]

  Report { output: lines.join("\n") + "\n" }
}

pub fn commit(folder: Path, rows: Str) -> Report {
  var opened = store.open_to_change(folder)
  describe_commit(batch.commit_rows(edit opened, rows))
}

pub fn delete(folder: Path, rows: Str) -> Report {
  var opened = store.open_to_change(folder)
  describe_commit(batch.delete_rows(edit opened, rows))
}

fn describe_commit(outcome: Outcome) -> Report {
  number = outcome.commit else return Report { output: "nothing to change\n" }
  counts = "{outcome.added} added, {outcome.corrected} corrected, {outcome.deleted} deleted"
  Report { output: "commit {number}: {counts}\n" }
}

pub fn query(folder: Path, selection: Selection) -> Report {
  opened = store.open_to_read(folder)
  wanted = selection.resolve(opened.manifest)
  var output = extract.header_line(opened.manifest.schema, wanted)
  opened.scan(history => if history.row(wanted) is some(cells) {
    output.add(extract.row_line(cells))
  })

  Report { output }
}
