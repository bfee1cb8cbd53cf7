// What each command does, and how its answer is worded.
import unicode
import ./batch { Outcome }
import ./citation { Citation }
import ./comparison { Change }
import ./extract { Fingerprint, Tally }
import ./filter { Condition }
import ./history { Commit, Query }
import ./retention
import ./schema { Alteration, Key, Schema }
import ./space
import ./store { Manifest, Refused, Store }
import ./withdrawal { Lookalikes }

// A command's answer. It's printed after the store is unlocked, so a slow reader holds nobody up.
pub data Report { output: Text, remark: Text? = none, found_damage: Bool = false }

// A query as the user wrote it. By default it has every column, at the latest commit.
pub data Selection { conditions: List<Text>, columns: Text?, commit: Commit? }

fn Selection.resolve(self, manifest: Manifest) -> Query {
  commit = @commit else manifest.head
  if commit > manifest.head {
    fail Refused { reason: "the latest commit is {manifest.head}" }
  }

  if commit < manifest.horizon {
    fail Refused { reason: "before commit {manifest.horizon}, only citations have been kept" }
  }

  schema = manifest.schema
  columns = if @columns is some(names) {
    schema.columns_named(split_names(names), commit)
  } else {
    schema.columns(commit)
  }

  conditions = @conditions.map(text => Condition.parse(text, schema, commit))
  Query { conditions, columns, commit }
}

pub fn init(folder: Path, key: Str, fields: Str) -> Report {
  key_names = Key.of(split_names(key)) else panic("a split has at least one part")
  store.create(folder, Schema.new(key_names, split_names(fields)))
  Report { output: "created an empty store\n" }
}

fn split_names(names: Str) -> List<Text> { names.split(',').map(name => Text(name.trim())) }

pub fn status(folder: Path) -> Report {
  opened = store.open_to_read(folder)
  manifest = opened.manifest
  schema = manifest.schema
  lines = [
    "key: {schema.names_of(schema.key_columns(), manifest.head).join(",")}",
    "fields: {schema.names_of(schema.field_columns(manifest.head), manifest.head).join(",")}",
    "latest commit: {manifest.head}",
    "earliest readable commit: {manifest.horizon}",
    "citations: {manifest.citations.size}",
    "withdrawn participants: {manifest.withdrawn.size}",
    "segments: {manifest.segments.size}, with {describe_size(manifest.stored_bytes())}",
  ]

  Report { output: lines.join("\n") + "\n" }
}

fn describe_rows(count: Int) -> Text { count.with_noun("row", "rows") }

fn describe_size(size: Int) -> Text { size.with_noun("byte", "bytes") }

pub fn commit(folder: Path, rows: Str, block_size: Size) -> Report {
  var opened = store.open_to_change(folder, block_size)
  describe_commit(batch.commit_rows(edit opened, rows))
}

pub fn delete(folder: Path, rows: Str, block_size: Size) -> Report {
  var opened = store.open_to_change(folder, block_size)
  describe_commit(batch.delete_rows(edit opened, rows))
}

fn describe_commit(outcome: Outcome) -> Report {
  number = outcome.commit else return Report { output: "nothing to change\n" }
  counts = "{outcome.added} added, {outcome.corrected} corrected, {outcome.deleted} deleted"
  Report { output: "commit {number}: {counts}\n" }
}

pub fn alter(folder: Path, alteration: Alteration) -> Report {
  var opened = store.open_to_change(folder)
  number = opened.commit([], alteration)
  outcome = match alteration {
    :add(name, _) => "added the column {name}"
    :rename(from, to) => "renamed the column {from} to {to}"
    :drop(name) => "dropped the column {name}"
  }

  Report { output: "commit {number}: {outcome}\n" }
}

pub fn query(folder: Path, selection: Selection) -> Report {
  opened = store.open_to_read(folder)
  (output, _) = run_query(opened, selection.resolve(opened.manifest))
  Report { output }
}

fn run_query(opened: Store, wanted: Query) -> (Text, Fingerprint) {
  var output = extract.header_line(opened.manifest.schema, wanted)
  var tally = Tally.new(opened.manifest.schema, wanted)
  opened.scan(history => if tally.add(history) is some(line) { output.add(line) })
  (output, tally.fingerprint())
}

pub fn cite(folder: Path, name: Str, selection: Selection) -> Report {
  if not citation.is_valid_name(name) {
    fail Refused { reason: "a citation's name has to be one word" }
  }

  var opened = store.open_to_change(folder)
  var manifest = opened.manifest
  if manifest.retracted.has(name) or manifest.citations.any(each => each.name == name) {
    fail Refused { reason: "the name \"{name}\" has been used" }
  }

  wanted = selection.resolve(manifest)
  published = opened.fingerprints([wanted])[0]
  cited = Citation { name, query: wanted, published, remaining: published }
  manifest.citations.push(cited)
  opened.publish(manifest)
  Report { output: describe_citation(cited, opened.manifest.schema) }
}

pub fn citations(folder: Path) -> Report {
  opened = store.open_to_read(folder)
  records = opened.manifest.citations.map(cited => describe_citation(cited, opened.manifest.schema))
  Report { output: records.join("\n") }
}

fn describe_citation(cited: Citation, schema: Schema) -> Text {
  commit = cited.query.commit
  var text = "{cited.name}\n  commit: {commit}\n"
  for condition in cited.query.conditions {
    text.add("  where: {condition.describe(schema, commit)}\n")
  }

  text.add("  columns: {schema.names_of(cited.query.columns, commit).join(",")}\n")
  text.add("  rows: {cited.published.rows}\n  sha256: {cited.published.sha256}\n")
  if cited.removed_rows() > 0 {
    text.add("  rows removed by withdrawal: {cited.removed_rows()}\n")
    text.add("  sha256 of the rest: {cited.remaining.sha256}\n")
  }

  text
}

pub fn rerun(folder: Path, name: Str) -> Report {
  // The rows that are printed come from the named citation's own query, have matched its checksum,
  // and come with its notice.
  claim if succeeds {
    any Citation.check(cited, found) returned _ {
      cited.name == name
        and result.remark == describe_check(cited)
        and run_query(_, cited.query) returned (result.output, found)
    }
  }

  opened = store.open_to_read(folder)
  cited = opened.manifest.citation_named(name)
  (output, found) = run_query(opened, cited.query)
  cited.check(found)
  Report { output, remark: describe_check(cited) }
}

pub fn verify(folder: Path) -> Report {
  opened = store.open_to_read(folder)
  var report = Report { output: "" }
  for at, found in opened.fingerprints(opened.manifest.cited_queries()) {
    cited = opened.manifest.citations[at]
    cited.check(found) catch mismatch {
      report.output.add("{mismatch}\n")
      report.found_damage = true
      continue
    }

    report.output.add("{describe_check(cited)}\n")
  }

  report
}

fn describe_check(cited: Citation) -> Text {
  // A citation that has lost rows says how many, and why.
  claim if cited.removed_rows() == 0 {
    result.ends_with(", exactly as published")
  } else {
    "{cited.name}: {cited.removed_rows().with_commas()} of ".bytes.is_prefix_of(result.bytes)
      and result.ends_with(" removed by withdrawal, the rest as published")
  }

  rows = describe_rows(cited.published.rows)
  if cited.removed_rows() == 0 { return "{cited.name}: {rows}, exactly as published" }
  removed = cited.removed_rows().with_commas()
  "{cited.name}: {removed} of {rows} removed by withdrawal, the rest as published"
}

pub fn compare(folder: Path, name: Str) -> Report {
  opened = store.open_to_read(folder)
  cited = opened.manifest.citation_named(name)
  found = comparison.compare(opened, cited)
  counts = Change.all.map(change => "{found.counts[Int(change)].with_commas()} {change.name}")
  span = "From commit {cited.query.commit} to {opened.manifest.head}"
  notices = found.dropped.map(column => "\n{column} has been dropped, and isn't compared")
  Report {
    output: found.differences,
    remark: "{describe_check(cited)}\n{span}: {counts.join(", ")}{notices.join("")}",
  }
}

pub fn show_space(folder: Path) -> Report {
  opened = store.open_to_read(folder)
  usage = space.measure(opened)
  var holders: List<List<Text>> = [["citation", "commit", "rows", "withdrawn", "bytes held alone"]]
  for at, cited in opened.manifest.citations {
    figures = [cited.query.commit, cited.remaining.rows, cited.removed_rows(), usage.alone[at]]
    holders.push([cited.name] + figures.map(figure => figure.with_commas()))
  }

  stored = opened.manifest.stored_bytes()
  totals: List<List<Text>> = [
    ["today's data", usage.today.with_commas()],
    ["kept for citations", (usage.merged - usage.today).with_commas()],
    ["a merge would free", (stored - usage.merged).with_commas()],
    ["bytes in segments", stored.with_commas()],
  ]

  holder_table = unicode.format_table(holders, [:left, :right, :right, :right, :right])
  Report { output: "{holder_table}\n{unicode.format_table(totals, [:left, :right])}" }
}

pub fn retract(folder: Path, name: Str) -> Report {
  var opened = store.open_to_change(folder)
  var manifest = opened.manifest
  _ = manifest.citation_named(name)
  manifest.citations.retain(each => each.name != name)
  manifest.retracted.add(name)
  opened.publish(manifest)
  Report { output: "{name} is retracted, and the next merge discards what it alone held\n" }
}

pub fn merge(folder: Path, block_size: Size) -> Report {
  var opened = store.open_to_change(folder, block_size)
  size_before = opened.manifest.stored_bytes()
  pins = opened.manifest.cited_queries()
  dropped = opened.manifest.schema.dropped_fields(opened.manifest.head)
  planned = Manifest { ..opened.manifest, horizon: opened.manifest.head }
  opened.rewrite(planned, history => retention.compact(history, pins, dropped))

  size = opened.manifest.stored_bytes()
  Report { output: "merged {describe_size(size_before)} into {describe_size(size)}\n" }
}

pub fn withdraw(folder: Path, participant: Str, even_if_absent: Bool, block_size: Size) -> Report {
  // If an earlier try was interrupted, opening the store removes the files that it left.
  var opened = store.open_to_change(folder, block_size)
  if opened.manifest.withdrawn.has(participant) {
    warnings = describe_lookalikes(withdrawal.find_lookalikes(opened, participant))
    return Report { output: "{participant} has already withdrawn\n{warnings}" }
  }

  erased = withdrawal.withdraw(edit opened, participant, even_if_absent)
  outcome = "{participant} has withdrawn: {describe_rows(erased.rows)} erased\n"
  losses = describe_losses(opened.manifest.citations, erased.removed)
  Report { output: outcome + losses.join("") + describe_lookalikes(erased.lookalikes) }
}

fn describe_lookalikes(lookalikes: Lookalikes) -> Text {
  var text = ""
  for id, rows in lookalikes {
    text.add("{id} differs only in case, and still has {describe_rows(rows)}\n")
  }

  text
}

fn describe_losses(citations: [Citation], removed: [Size]) -> List<Text> {
  require citations.size == removed.size

  // There's a line for each affected citation, which starts with its name and its count.
  claim result.size == removed.count(count => count > 0)
  claim every at, count in removed {
    count == 0 or any line in result {
      "{citations[at].name}: {count.with_commas()} row".bytes.is_prefix_of(line.bytes)
    }
  }

  var lines = List<Text>()
  for at, count in removed {
    if count == 0 { continue }
    left = citations[at].remaining.rows.with_commas()
    lines.push("{citations[at].name}: {describe_rows(count)} removed, {left} left\n")
  }

  lines
}
