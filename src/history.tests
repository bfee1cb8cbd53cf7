import ./values { Values }

fn written(commit: Commit, score: Str) -> List<Version> {
  [Version { since: commit, until: none, fields: [score] }]
}

fn scores_at(commit: Commit, conditions: List<Condition> = []) -> Query {
  Query { conditions, columns: [:key(0), :field(0)], commit }
}

test "each commit sees the version that was current then" {
  var history = History { key: ["P1"], versions: written(1, "a") }
  history.supersede(3, written(3, "b"))
  history.supersede(4, [])
  history.supersede(6, written(6, "c"))

  expect history.row(scores_at(each(0, 4, 5))) is none
  expect history.row(scores_at(each(1, 2))) == ["P1", "a"]
  expect history.row(scores_at(3)) == ["P1", "b"]
  expect history.row(scores_at(6)) == ["P1", "c"]
}

test "a filter doesn't fall back on an older version that meets it" {
  var history = History { key: ["P1"], versions: written(1, "a") }
  history.supersede(2, written(2, "b"))
  is_a = Condition { column: :field(0), operator: :equal, values: Values(["a"]) }
  expect history.row(scores_at(1, [is_a])) == ["P1", "a"]
  expect history.row(scores_at(2, [is_a])) is none
}
