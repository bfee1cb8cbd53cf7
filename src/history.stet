// A row's versions, and what a query sees of them.
import bytes { Bytes }
import ./filter { Condition }
import ./schema { Column, Key }

// Commits count from 1, and 0 is the empty store.
pub type Commit = Int where it >= 0

// The rows that met every condition at a commit, cut down to some columns.
pub data Query { conditions: List<Condition>, columns: List<Column>, commit: Commit }

// What a row held from the commit `since` up to, but not including, `until`. A version records its
// own end, and doesn't just last until the next one, so dropping the next can't make it last
// longer. A field is none once a merge has discarded it.
pub data Version { since: Commit, until: Commit?, fields: List<Text?> }

// Some versions of one row, oldest first.
pub data History { key: Key, versions: List<Version> }

pub History is Bytes { is_saved = true }

pub fn Version.is_alive_at(self, commit: Commit) -> Bool {
  claim result == (@since <= commit and not (@until is some(end) and end <= commit))

  @since <= commit and (if @until is some(end) { commit < end } else { true })
}

pub fn Version.cell(self, key: [Text], column: Column) -> Str? {
  match column {
    :key(at) => try key.get(at)
    :field(at) => try (try @fields.get(at))
  }
}

// A discarded field meets no condition, not even `!=`, so discarding one never adds a row.
fn Version.meets(self, key: [Text], condition: Condition) -> Bool {
  @cell(key, condition.column) is some(cell) and condition.accepts(cell)
}

pub fn Query.sees(self, key: [Text], version: Version) -> Bool {
  version.is_alive_at(@commit) and @conditions.all(condition => version.meets(key, condition))
}

// Returns the cells that this row adds to the query's result, or none if it isn't in the result.
pub fn History.row(self, query: Query) -> List<Str?>? {
  version = try @versions.first_where(each => query.sees(@key, each))
  query.columns.map(column => version.cell(@key, column))
}

// Returns none if the row has been deleted.
pub fn History.current(self) -> read Version? { @versions.last_where(each => each.until is none) }

// Ends the current version at `commit`, and adds what that commit wrote, which is nothing if it
// deleted the row.
pub fn History.supersede(edit self, commit: Commit, take written: List<Version>) {
  // A commit changes no result from before it.
  claim every query: Query {
    if query.commit < commit and (old written).all(version => version.since >= commit) {
      @row(query) == (old self).row(query)
    }
  }

  if edit @versions.last() is some(newest) and newest.until is none { newest.until = commit }
  @versions.append(written)
}
