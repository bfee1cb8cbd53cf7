// How a citation differs from the same query of today's data.
import ./citation { Citation }
import ./extract { Tally }
import ./history { Commit, History, Query }
import ./schema { Column, Schema }
import ./store { Refused, Store }

// `excluded` rows still exist but no longer meet the filter. `added` ones are new or meet it now.
pub type Change = unchanged | corrected | added | excluded | deleted

// `differences` is CSV. `counts` has the number of rows for each kind of change, in their order.
// `dropped` has the citation's names for the columns that couldn't be compared.
pub data Comparison { differences: Text, counts: List<Size>, dropped: List<Text> }

fn change_in(history: History, cited: Query, head: Commit) -> Change? {
  // A row is called unchanged exactly when the citation has it, and today's answer is the same.
  claim (result == :unchanged)
    == (history.row(cited) is not none
      and history.row(cited) == history.row(Query { ..cited, commit: head }))

  // No row of either result is left out.
  claim (result is none)
    == (history.row(cited) is none and history.row(Query { ..cited, commit: head }) is none)

  // A corrected row is in both results, with other cells, and an added one is only in today's.
  spec was_in = history.is_in(cited)
  spec is_in = history.is_in(Query { ..cited, commit: head })
  claim (result == :corrected)
    == (was_in and is_in and history.row(cited) != history.row(Query { ..cited, commit: head }))
  claim (result == :added) == (is_in and not was_in)

  // One that's only in the citation is excluded if today's table still has it, and else deleted.
  spec exists = any version in history.versions { version.is_alive_at(head) }
  claim if history.is_sound_at(head) {
    (result == :excluded) == (was_in and not is_in and exists)
      and (result == :deleted) == (was_in and not exists)
  }

  match (history.row(cited), history.row(Query { ..cited, commit: head })) {
    (none, none) => none
    (none, some(_)) => :added
    (some(_), none) => if history.current() is none { :deleted } else { :excluded }
    (some(was), some(now)) => if was == now { :unchanged } else { :corrected }
  }
}

pub fn compare(store: Store, cited: Citation) -> Comparison {
  claim if succeeds { Citation.check returned _ }

  schema = store.manifest.schema
  head = store.manifest.head
  compared = comparable_part(cited, schema, head)

  // Each line starts with the whole key, even if the citation left it out, to say which row it is.
  columns = schema.key_columns() + compared.columns.filter(column => column is not :key(_))
  then = Query { ..compared, columns }
  today = Query { ..then, commit: head }

  var differences = "change,{extract.header_line(schema, then)}"
  var counts = List<Size>.filled(Change.all.size, 0)
  var tally = Tally.new(schema, cited.query)
  store.scan(history => {
    tally.add(history)
    change = change_in(history, compared, head) else return
    counts[Int(change)] += 1
    match change {
      :unchanged => {}
      :corrected => {
        differences.add(labeled_line("was", history, then))
        differences.add(labeled_line("now", history, today))
      }
      :added => differences.add(labeled_line(change.name, history, today))
      :excluded | :deleted => differences.add(labeled_line(change.name, history, then))
    }
  })

  cited.check(tally.fingerprint())
  dropped = cited.query.columns.filter(column => not schema.has(column, head))
  Comparison { differences, counts, dropped: schema.names_of(dropped, cited.query.commit) }
}

// Returns the citation's query without the columns that have been dropped.
fn comparable_part(cited: Citation, schema: Schema, head: Commit) -> Query {
  // Only a dropped column in the filter stops a comparison, and only dropped ones are left out.
  claim succeeds == every condition in cited.query.conditions { schema.has(condition.column, head) }
  claim if succeeds {
    result == Query { ..cited.query, columns: result.columns } and every column: Column {
      result.columns.has(column) == (cited.query.columns.has(column) and schema.has(column, head))
    }
  }

  for condition in cited.query.conditions {
    if schema.has(condition.column, head) { continue }
    name = schema.name_of(condition.column, cited.query.commit)
    fail Refused { reason: "the citation's filter uses \"{name}\", which has been dropped" }
  }

  Query { ..cited.query, columns: cited.query.columns.filter(column => schema.has(column, head)) }
}

fn labeled_line(label: Str, history: History, query: Query) -> Text {
  cells = history.row(query) else panic("the choice of columns doesn't affect which rows are seen")
  "{label},{extract.row_line(cells)}"
}
