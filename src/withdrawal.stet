// Erases a participant from every commit and every citation. All other history is kept.
import ./citation { Citation }
import ./extract { Tally }
import ./history { History, Query }
import ./store { Refused, Store }

// `removed` has the number of rows that each citation lost, in the manifest's order.
pub data Erased { rows: Size, removed: List<Size> }

pub fn withdraw(edit store: Store, participant: Str, even_if_absent: Bool) -> Erased {
  // No citation gets a new checksum until every one has matched its old one.
  claim before Store.rewrite(_, _, _) {
    every cited in (old store).manifest.citations { Citation.check(cited) returned _ }
  }

  var planned = store.manifest
  var whole = planned.cited_queries().map(query => Tally.new(planned.schema, query))
  var rest = copy whole
  var rows = 0
  store.scan(history => {
    for edit tally in whole { tally.add(history) }
    if history.key[0] == participant {
      rows += 1
    } else {
      for edit tally in rest { tally.add(history) }
    }
  })

  // If a mistyped id succeeded, the lab would believe that the real participant's rows were gone.
  if rows == 0 and not even_if_absent {
    fail Refused {
      reason: "no rows of \"{participant}\" are stored. If that id is right, add --even-if-absent",
    }
  }

  var removed = List<Size>()
  for at, edit cited in planned.citations {
    // Without this, the new checksum could vouch for rows that were already wrong.
    cited.check(whole[at].fingerprint())
    remaining = rest[at].fingerprint()
    removed.push(cited.remaining.rows - remaining.rows)
    cited.remaining = remaining
  }

  planned.withdrawn.add(participant)
  store.rewrite(planned, history => erase(history, participant))
  Erased { rows, removed }
}

fn erase(history: History, participant: Str) -> History {
  // No query finds a row of theirs, and everyone else's are as they were.
  claim every query: Query {
    if history.key[0] == participant {
      result.row(query) is none
    } else {
      result.row(query) == history.row(query)
    }
  }

  if history.key[0] == participant { History { key: history.key, versions: [] } } else { history }
}
