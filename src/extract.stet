// A query's result, as the CSV that's printed.
import csv
import ./history { Query }
import ./schema { Schema }

pub fn header_line(schema: Schema, query: Query) -> Text {
  line_of(query.columns.map(column => schema.name_of(column)))
}

pub fn row_line(cells: [Str?]) -> Text { line_of(cell_texts(cells)) }

pub fn cell_texts(cells: [Str?]) -> List<Text> {
  cells.map(cell => Text(cell else panic("a merge keeps each field that can still be asked for")))
}

pub fn line_of(cells: [Text]) -> Text {
  var line = ""
  csv.add_exact_row(edit line, cells, ',', :lf)
  line
}
