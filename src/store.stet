// A store is a folder with some segments, and a manifest that lists them. A change writes any new
// segment first, and takes effect at the moment when the manifest is replaced. It then leaves a
// receipt, an empty file that's named after that segment, so that even with an older manifest the
// segment can't be taken for one that an interrupted change left behind.
import bytes { Bytes }
import crc
import file_trees
import io
import ./citation { Citation }
import ./extract { Fingerprint, Tally }
import ./history { Commit, History, Query }
import ./schema { Alteration, Schema }
import ./segment { Damaged, Segment, manifest_name }

const receipt_suffix = ".done"

pub data Manifest {
  schema: Schema,
  head: Commit = 0,              // the latest commit
  horizon: Commit = 0,           // the earliest that no merge has taken anything from
  segments: List<Segment> = [],  // oldest first
  next_segment: Size = 1,
  citations: List<Citation> = [],
  retracted: Set<Text> = Set(),  // names that may never mean anything else
  withdrawn: Set<Text> = Set(),  // participants whose rows may never come back
}

Manifest is Bytes { is_saved = true }

pub fn Manifest.citation_named(self, name: Str) -> Citation {
  if @retracted.has(name) { fail Refused { reason: "\"{name}\" has been retracted" } }
  @citations.first_where(each => each.name == name)
    else fail Refused { reason: "there's no citation \"{name}\"" }
}

pub fn Manifest.stored_bytes(self) -> Size { @segments.sum(each => each.size()) }

pub fn Manifest.cited_queries(self) -> List<Query> { @citations.map(each => each.query) }

// A request that can't be granted. The store is as it was.
pub data Refused { reason: Text }

pub Refused is Shown {
  fn text(self) -> Text { @reason }
}

// The folder has a segment that was written after this manifest had been replaced.
pub data Outdated { file_name: Text }

pub Outdated is Shown {
  fn text(self) -> Text {
    "the store's file {@file_name} is newer than its manifest. Put back the latest manifest, "
      + "or restore a whole backup into an empty folder"
  }
}

// Holds the store's lock until it's dropped.
pub type Store {
  pub readonly folder: Path,
  pub readonly manifest: Manifest,
  pub readonly block_size: Size,
  lock: io.Lock,
}

// The folder has to be empty, so that all that's ever in it is the store's own.
pub fn create(folder: Path, schema: Schema) {
  io.make_folders(folder)
  _lock = io.lock("{folder}/")
  if not io.list_names(folder).all(name => file_trees.is_unfinished(name)) {
    fail Refused { reason: "the folder isn't empty" }
  }

  save_manifest(folder, Manifest { schema })
}

pub fn open_to_read(folder: Path) -> Store {
  open(folder, segment.default_block_size, shared: true)
}

// Also finishes off any run that was interrupted, since a second try may report success without
// publishing anything.
pub fn open_to_change(folder: Path, block_size: Size = segment.default_block_size) -> Store {
  store = open(folder, block_size, shared: false)
  store.finish_change()
  store
}

fn open(folder: Path, block_size: Size, shared: Bool) -> Store {
  if not io.exists("{folder}/{manifest_name}") {
    if has_segments(folder) { fail Damaged { file_name: manifest_name } }
    fail Refused { reason: "there's no store in that folder" }
  }

  lock = io.lock("{folder}/", shared: shared)
  manifest = decode_manifest(io.read("{folder}/{manifest_name}"))
    else fail Damaged { file_name: manifest_name }

  check_files(folder, manifest)
  Store { folder, manifest, block_size, lock }
}

fn has_segments(folder: Path) -> Bool {
  io.stat(folder)?.kind == :folder
    and io.list_names(folder).any(name => segment.number_of(name) is not none)
}

// A manifest that was restored by itself would make the only copy of the rows look like litter.
fn check_files(folder: Path, manifest: Manifest) {
  for listed in manifest.segments {
    if io.stat("{folder}/{listed.file_name()}")?.size != listed.size() {
      fail Damaged { file_name: listed.file_name() }
    }
  }

  // An interrupted change can leave the next segment behind, but never its receipt or a later one.
  for file_name in io.list_names(folder) {
    if segment.number_of(file_name) is some(number) and number > manifest.next_segment {
      fail Outdated { file_name }
    }

    if receipt_number(file_name) is some(number) and number >= manifest.next_segment {
      fail Outdated { file_name: file_name.trim_suffix(receipt_suffix) }
    }
  }
}

// Returns the number of the receipt's segment, or none if no receipt could have that name.
fn receipt_number(file_name: Str) -> Size? {
  segment.number_of(try file_name.strip_suffix(receipt_suffix))
}

pub fn Store.scan<E>(self, visit: fn(History) fails E) {
  segment.scan(@folder, @manifest.segments, visit)
}

pub fn Store.fingerprints(self, queries: [Query]) -> List<Fingerprint> {
  fingerprints_in(@folder, @manifest, queries)
}

// Runs all the queries in one scan.
fn fingerprints_in(folder: Path, manifest: Manifest, queries: [Query]) -> List<Fingerprint> {
  claim if succeeds { result.size == queries.size }

  var tallies = queries.map(query => Tally.new(manifest.schema, query))
  segment.scan(folder, manifest.segments, history => extract.add_to_each(edit tallies, history))
  tallies.map(tally => tally.fingerprint())
}

// Makes the next commit, and returns its number. The histories have to be in key order. A commit
// that only alters the columns has an empty segment, so that it leaves a receipt like any other.
pub fn Store.commit(edit self, written: [History], alteration: Alteration? = none) -> Commit {
  var manifest = @manifest
  manifest.head += 1
  if alteration is some(wanted) { manifest.schema.alter(wanted, manifest.head) }

  added = segment.write(@folder, manifest.next_segment, manifest.head, @block_size, add => {
    for history in written { add(history) }
  })

  manifest.segments.push(added)
  manifest.next_segment += 1
  @publish(manifest)
  @manifest.head
}

// Replaces all the segments with one, which has what `keep` leaves of each history. `planned` is
// the manifest to go with it.
pub fn Store.rewrite(edit self, take planned: Manifest, keep: fn(History) -> History) {
  proved require keeps_promises(@manifest, planned)

  // The old files go only after every citation has been rerun from the new one.
  claim before Store.publish(_, manifest) { check_citations(_, manifest) returned _ }
  claim if succeeds {
    @manifest.citations == (old planned).citations
      and identical(@manifest.withdrawn, (old planned).withdrawn)
  }

  planned.segments = [
    segment.write(
      @folder,
      planned.next_segment,
      planned.head,
      @block_size,
      add => @scan(history => {
        kept = keep(history)
        if not kept.versions.is_empty() { add(kept) }
      }),
    ),
  ]

  planned.next_segment += 1
  check_citations(@folder, planned)
  @publish(planned)
}

fn check_citations(folder: Path, manifest: Manifest) {
  // Every citation's query is run on that manifest's files, and gives the recorded checksum.
  claim if succeeds {
    any fingerprints_in(_, read, queries) returned found {
      identical(read, manifest)
        and queries == manifest.citations.map(cited => cited.query)
        and found == manifest.citations.map(cited => cited.remaining)
    }
  }

  for at, found in fingerprints_in(folder, manifest, manifest.cited_queries()) {
    manifest.citations[at].check(found)
  }
}

// Every change goes through here. The segments that it lists have to be durable already.
pub fn Store.publish(edit self, take manifest: Manifest) {
  proved require keeps_promises(@manifest, manifest)

  save_manifest(@folder, manifest)
  @manifest = manifest
  @finish_change()
}

// What every change has to leave standing. A citation goes only by being retracted, and what it
// returns changes only when somebody withdraws. No retraction or withdrawal is forgotten, and a
// commit that a merge has thinned out never becomes readable again. The columns change only by a
// new commit.
spec fn keeps_promises(was: Manifest, now: Manifest) -> Bool {
  is_withdrawal = now.withdrawn.size > was.withdrawn.size
  keeps_citations = every cited in was.citations {
    now.retracted.has(cited.name) or any kept in now.citations {
      kept == cited or (is_withdrawal and kept == Citation { ..cited, remaining: kept.remaining })
    }
  }

  keeps_citations
    and now.schema.keeps_past(was.schema, was.head)
    and (now.schema == was.schema or now.head > was.head)
    and now.head >= was.head
    and now.horizon >= min(was.horizon, was.head)
    and (every name in was.retracted { now.retracted.has(name) })
    and every participant in was.withdrawn { now.withdrawn.has(participant) }
}

fn Store.finish_change(self) {
  // A run that was killed may have replaced the manifest without syncing. If the power then failed,
  // the old one would come back. It would need its segments, and a newer receipt would lock it out.
  claim before io.remove(_, _) { io.sync returned _ }
  claim before io.create_new(_, _) { io.sync returned _ }

  io.sync(@folder)
  @remove_unlisted_files()  // This comes first, since they may have filled the disk.
  @renew_receipt()
}

fn Store.remove_unlisted_files(self) {
  listed = Set.of(@manifest.segments.map(each => each.file_name()))
  for name in io.list_names(@folder) {
    is_segment = segment.number_of(name) is not none
    if file_trees.is_unfinished(name) or (is_segment and not listed.has(name)) {
      io.remove("{@folder}/{name}")
    }
  }
}

// Only the newest segment needs a receipt. Its number is in the name, and not in the contents, so
// that a backup that's copied over the folder can't overwrite it.
fn Store.renew_receipt(self) {
  newest = @manifest.segments.last() else return
  receipt = newest.file_name() + receipt_suffix
  if not io.exists("{@folder}/{receipt}") {
    _ = io.create_new("{@folder}/{receipt}", replacing: "{@folder}/{manifest_name}")
    io.sync(@folder)
  }

  for name in io.list_names(@folder) {
    if receipt_number(name) is some(number) and number < newest.number {
      io.remove("{@folder}/{name}", durable: false)
    }
  }
}

// The file is a CRC-32C, and then the bytes that it covers.
fn save_manifest(folder: Path, manifest: Manifest) {
  body = bytes.encode(manifest)
  io.save("{folder}/{manifest_name}", concat([crc.crc32c(0, body).le_bytes(), body]))
}

fn decode_manifest(contents: [u8]) -> Manifest? {
  if (try contents.le32(0)) != crc.crc32c(0, contents[4..]) { return none }
  manifest = try bytes.try_decode<Manifest>(contents[4..])
  if manifest.fits_schema() { manifest } else { none }
}

// A sound CRC only shows that these are the bytes that somebody wrote.
fn Manifest.fits_schema(self) -> Bool {
  has_known_columns = @citations.all(cited => {
    query = cited.query
    query.columns.all(column => @schema.has(column, query.commit))
      and query.conditions.all(condition => @schema.has(condition.column, query.commit))
  })

  has_known_columns
    and @segments.all(each => each.blocks.all(block => block.last_key.size == @schema.key.size))
}
