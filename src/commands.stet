// What each command does, and how its answer is worded.
import ./schema { Key, Schema }
import ./store

// A command's answer. It's printed after the store is unlocked, so a slow reader holds nobody up.
pub data Report { output: Text, remark: Text? = none }

pub fn init(folder: Path, key: Str, fields: Str) -> Report {
  key_names = Key.of(split_names(key)) else panic("a split has at least one part")
  store.create(folder, Schema.new(key_names, split_names(fields)))
  Report { output: "created an empty store\n" }
}

fn split_names(names: Str) -> List<Text> { names.split(',').map(name => Text(name.trim())) }

pub fn status(folder: Path) -> Report {
  opened = store.open_to_read(folder)
  manifest = opened.manifest
  size = manifest.segments.sum(segment => segment.size())
  lines = [
    "key: {manifest.schema.key.join(",")}",
    "fields: {manifest.schema.fields.join(",")}",
    "latest commit: {manifest.head}",
    "segments: {manifest.segments.size}, with {size.with_noun("byte", "bytes")}",
  ]

  Report { output: lines.join("\n") + "\n" }
}
