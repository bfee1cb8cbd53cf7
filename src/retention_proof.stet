// The lemmas behind `compact`'s claims.
part of retention

spec fn same_cells(query: Query, key: [Text], a: Version, b: Version) -> Bool {
  every column in query.columns { a.cell(key, column) == b.cell(key, column) }
}

// The query can't tell what was kept of a version from the version itself.
spec fn stands_in(query: Query, key: [Text], kept: Version?, version: Version) -> Bool {
  trimmed = kept else return not query.sees(key, version)
  if not query.sees(key, version) { return not query.sees(key, trimmed) }
  query.sees(key, trimmed) and same_cells(query, key, trimmed, version)
}

// The query finds the same cells in both lists, or nothing in either.
spec fn agree(query: Query, key: [Text], a: [Version], b: [Version]) -> Bool {
  in_b = b.find_where(each => query.sees(key, each))
  at = a.find_where(each => query.sees(key, each)) else return in_b is none
  in_b is some(other) and same_cells(query, key, a[at], b[other])
}

proof fn same_row(query: Query, a: History, b: History) {
  require a.key == b.key, agree(query, a.key, a.versions, b.versions)
  claim a.row(query) == b.row(query)
}

// A merge keeps the same without a pin that holds nothing alone.
pub proof fn frees_nothing(history: History, pins: [Query], dropped: [Size], at: Int) {
  require 0 <= at < pins.size
  require every version in history.versions {
    not holds_alone(history.key, version, pins, dropped, at)
  }

  claim compact(history, pins.without(at), dropped) == compact(history, pins, dropped)

  prove every version in history.versions {
    needed_part(history.key, version, pins.without(at), dropped)
      == needed_part(history.key, version, pins, dropped)
  }
}
