// A query's result, as the CSV that's printed, and its checksum.
import codec
import csv
import sha256 { Sha256 }
import ./history { History, Query }
import ./schema { Schema }

// `sha256` is in hex, and covers the whole CSV, so a reader can check it with sha256sum.
pub data Fingerprint { rows: Size, sha256: Text }

// Works out a query's fingerprint from each history in turn, without keeping the rows.
pub type Tally { pub readonly query: Query, pub readonly rows: Size, hash: Sha256 }

pub fn Tally.new(schema: Schema, query: Query) -> Tally {
  var hash = Sha256.new()
  hash.add(header_line(schema, query))
  Tally { query, rows: 0, hash }
}

// Returns the history's line, if it's in the result.
pub fn Tally.add(edit self, history: History) -> ignorable Text? {
  claim @query == old @query and @rows == old @rows + Int(history.is_in(@query))

  line = row_line(try history.row(@query))
  @hash.add(line)
  @rows += 1
  line
}

pub fn add_to_each(edit tallies: List<Tally>, history: History) {
  claim tallies.size == old tallies.size and every at, was in old tallies {
    tallies[at].query == was.query and tallies[at].rows == was.rows + Int(history.is_in(was.query))
  }

  for edit tally in tallies { tally.add(history) }
}

pub fn Tally.fingerprint(self) -> Fingerprint {
  Fingerprint { rows: @rows, sha256: codec.hex(@hash.digest()) }
}

// The columns are called what they were at the query's own commit.
pub fn header_line(schema: Schema, query: Query) -> Text {
  line_of(schema.names_of(query.columns, query.commit))
}

pub fn row_line(cells: [Str?]) -> Text { line_of(cell_texts(cells)) }

pub fn cell_texts(cells: [Str?]) -> List<Text> {
  cells.map(cell => Text(cell else panic("a merge keeps each field that can still be asked for")))
}

pub fn line_of(cells: [Text]) -> Text {
  var line = ""
  csv.add_exact_row(edit line, cells, ',', :lf)
  line
}
