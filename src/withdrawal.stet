// Erases a participant from every commit and every citation. All other history is kept.
import ./citation { Citation }
import ./extract { Tally, add_to_each }
import ./history { History, Query }
import ./schema { is_padded }
import ./store { Refused, Store }

// The number of stored rows of each id that differs from a participant's only in the case of A to
// Z. The ids are in key order.
pub type Lookalikes = Map<Text, Int>

// `removed` has the number of rows that each citation lost, in the manifest's order. `scanned` has
// the histories that were read from the store, before any was erased.
pub data Erased {
  rows: Size,
  removed: List<Size>,
  lookalikes: Lookalikes,
  scanned: ProofOnly<List<History>>,
}

// How many rows of the query's result are the participant's.
spec fn rows_of(participant: Str, query: Query, histories: [History]) -> Int {
  histories.count(history => history.key[0] == participant and history.is_in(query))
}

// Every lookalike that has rows is there, with as many as withdrawing it would erase, and no other
// id.
spec fn are_lookalikes(found: Lookalikes, participant: Str, histories: [History]) -> Bool {
  every id: Text {
    rows = histories.count(history => history.key[0] == id)
    if id != participant and id.equals_no_case_ascii(participant) and rows > 0 {
      found.get(id) == rows
    } else {
      not found.has(id)
    }
  }
}

// Each citation's result with the participant's rows, and without them.
type Recount {
  participant: Text,
  whole: List<Tally>,
  rest: List<Tally>,
  rows: Size = 0,
  lookalikes: Lookalikes = Map(),
  scanned: ProofOnly<List<History>> = proof_only([]),
}
  claim @rows == @scanned.count(history => history.key[0] == @participant)
  claim are_lookalikes(@lookalikes, @participant, @scanned)
  claim @rest.size == @whole.size and every at, tally in @whole {
    @rest[at].query == tally.query
      and tally.rows == @scanned.count(history => history.is_in(tally.query))
      and @rest[at].rows == tally.rows - rows_of(@participant, tally.query, @scanned)
  }

fn Recount.add(edit self, history: History) {
  claim @participant == old @participant and @scanned == old @scanned + [history]
  claim identical(@whole.map(tally => tally.query), (old @whole).map(tally => tally.query))

  add_to_each(edit @whole, history)
  id = history.key[0]
  if id == @participant {
    @rows += 1
  } else {
    add_to_each(edit @rest, history)
    if id.equals_no_case_ascii(@participant) { @lookalikes.get_or_insert(id, 0) += 1 }
  }

  @scanned = proof_only(@scanned + [history])
}

fn recount(store: Store, participant: Str, queries: [Query]) -> Recount {
  claim if succeeds {
    result.participant == participant and identical(result.whole.map(tally => tally.query), queries)
  }

  tallies = queries.map(query => Tally.new(store.manifest.schema, query))
  var counted = Recount { participant, whole: tallies, rest: tallies }
  store.scan(history => counted.add(history))
  counted
}

pub fn find_lookalikes(store: Store, participant: Str) -> Lookalikes {
  recount(store, participant, queries: []).lookalikes
}

pub fn withdraw(edit store: Store, participant: Str, even_if_absent: Bool) -> Erased {
  proved require not store.manifest.withdrawn.has(participant)

  // No citation gets a new checksum until every one has matched its old one.
  claim before Store.rewrite(_, _, _) {
    every cited in (old store).manifest.citations { Citation.check(cited) returned _ }
  }

  // The scan found as many rows as each citation had. Those that were the participant's are
  // reported as removed, and are added to the count that the citation keeps.
  claim if succeeds {
    citations = (old store).manifest.citations
    result.removed.size == citations.size
      and store.manifest.citations.size == citations.size
      and every at, cited in citations {
        cited.remaining.rows == result.scanned.count(history => history.is_in(cited.query))
          and result.removed[at] == rows_of(participant, cited.query, result.scanned)
          and store.manifest.citations[at].removed_rows()
            == cited.removed_rows() + result.removed[at]
      }
  }

  claim if succeeds {
    result.rows == result.scanned.count(each => each.key[0] == participant)
  }

  claim if succeeds {
    are_lookalikes(result.lookalikes, participant, result.scanned)
  }

  claim if succeeds { store.manifest.withdrawn.has(participant) }

  counted = recount(store, participant, store.manifest.cited_queries())
  if counted.rows == 0 { check_absent_id(participant, even_if_absent) }

  var planned = store.manifest
  var removed = List<Size>()
  for at, edit cited in planned.citations {
    // Without this, the new checksum could vouch for rows that were already wrong.
    cited.check(counted.whole[at].fingerprint())
    remaining = counted.rest[at].fingerprint()
    removed.push(cited.remaining.rows - remaining.rows)
    cited.remaining = remaining
  }

  prove every at, cited in store.manifest.citations {
    planned.citations[at] == Citation { ..cited, remaining: planned.citations[at].remaining }
  }

  planned.withdrawn.add(participant)
  store.rewrite(planned, history => erase(history, participant))
  Erased { rows: counted.rows, removed, lookalikes: counted.lookalikes, scanned: counted.scanned }
}

// If a mistyped id succeeded, the lab would believe that the real participant's rows were gone.
fn check_absent_id(participant: Str, even_if_absent: Bool) {
  if participant.is_empty() or is_padded(participant) {
    fail Refused { reason: "the id is empty, or has a space or an invisible character at one end" }
  }

  if not even_if_absent {
    fail Refused {
      reason: "no rows of \"{participant}\" are stored. If that id is right, add --even-if-absent",
    }
  }
}

fn erase(history: History, participant: Str) -> History {
  // No query finds a row of theirs, and everyone else's are as they were.
  claim every query: Query {
    if history.key[0] == participant {
      result.row(query) is none
    } else {
      result.row(query) == history.row(query)
    }
  }

  if history.key[0] == participant { History { key: history.key, versions: [] } } else { history }
}
