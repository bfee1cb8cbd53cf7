// A row's versions, and what a query sees of them.
import bytes { Bytes }
import ./filter { Condition, is_true_of }
import ./schema { Column, Key }

// Commits count from 1, and 0 is the empty store.
pub type Commit = Int where it >= 0

// The rows that met every condition at a commit, cut down to some columns.
pub data Query { conditions: List<Condition>, columns: List<Column>, commit: Commit }

// What a row held from the commit `since` up to, but not including, `until`. A version records its
// own end, and doesn't just last until the next one, so dropping the next can't make it last
// longer. A field is none once a merge has discarded it. Those that were added later aren't there.
pub data Version { since: Commit, until: Commit?, fields: List<Text?> }

// Some versions of one row, oldest first.
pub data History { key: Key, versions: List<Version> }

pub History is Bytes { is_saved = true }

pub fn Version.is_alive_at(self, commit: Commit) -> Bool {
  claim result == (@since <= commit and not (@until is some(end) and end <= commit))

  @since <= commit and (if @until is some(end) { commit < end } else { true })
}

pub fn Version.cell(self, key: [Text], column: Column) -> Str? {
  claim match column {
    :key(at) => if at < key.size { result == key[at] } else { result is none }
    :field(at) => if at < @fields.size { result == @fields[at] } else { result is none }
    :added(at, filler) => if at < @fields.size { result == @fields[at] } else { result == filler }
  }

  match column {
    :key(at) => try key.get(at)
    :field(at) => try (try @fields.get(at))
    :added(at, filler) => if at < @fields.size { try @fields[at] } else { filler }
  }
}

// A discarded field meets no condition, not even `!=`, so discarding one never adds a row.
fn Version.meets(self, key: [Text], condition: Condition) -> Bool {
  @cell(key, condition.column) is some(cell) and condition.accepts(cell)
}

pub fn Query.sees(self, key: [Text], version: Version) -> Bool {
  // A query picks just the versions that were current at its commit, and meet all its conditions.
  claim result
    == (version.is_alive_at(@commit) and every condition in @conditions {
      version.cell(key, condition.column) is some(cell) and is_true_of(condition, cell)
    })

  version.is_alive_at(@commit) and @conditions.all(condition => version.meets(key, condition))
}

pub spec fn History.is_in(self, query: Query) -> Bool {
  any version in @versions { query.sees(@key, version) }
}

// Returns the cells that this row adds to the query's result, or none if it isn't in the result.
pub fn History.row(self, query: Query) -> List<Str?>? {
  claim (result is not none) == @is_in(query)

  // The cells are those of the chosen columns, in order, and all from one version that's picked.
  claim if result is some(cells) {
    cells.size == query.columns.size and any version in @versions {
      query.sees(@key, version)
        and every at, column in query.columns { cells[at] == version.cell(@key, column) }
    }
  }

  version = try @versions.first_where(each => query.sees(@key, each))
  query.columns.map(column => version.cell(@key, column))
}

// Nothing has happened to the row after `head`, and only its newest version can still be current.
pub spec fn History.is_sound_at(self, head: Commit) -> Bool {
  every at, version in @versions {
    version.since <= head
      and (if version.until is some(end) { end <= head } else { at == @versions.size - 1 })
  }
}

// Returns none if the row has been deleted.
pub fn History.current(self) -> read Version? { @versions.last_where(each => each.until is none) }

// Ends the current version at `commit`, and adds what that commit wrote, which is nothing if it
// deleted the row.
pub fn History.supersede(edit self, commit: Commit, take written: List<Version>) {
  // A commit changes no result from before it.
  claim every query: Query {
    if query.commit < commit and (old written).all(version => version.since >= commit) {
      @row(query) == (old self).row(query)
    }
  }

  // From then on, a query sees what that commit wrote, and nothing older.
  claim every query: Query {
    if query.commit >= commit and (old self).is_sound_at(commit) {
      @row(query) == History { key: @key, versions: old written }.row(query)
    }
  }

  if edit @versions.last() is some(newest) and newest.until is none { newest.until = commit }
  @versions.append(written)
}
