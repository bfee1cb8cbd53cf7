import ./filter { Condition }
import ./values { Values }
import ./history { Commit }

fn version(since: Commit, until: Commit?, fields: List<Text?>) -> Version {
  Version { since, until, fields }
}

// The fields are an arm, a score and a note. The row left the drug arm at commit 2.
fn corrected_row() -> History {
  History {
    key: ["P1"],
    versions: [
      version(1, 2, ["drug", "10", "first"]),
      version(2, 3, ["placebo", "20", "second"]),
      version(3, none, ["placebo", "30", "third"]),
    ],
  }
}

fn drug_scores_at(commit: Commit) -> Query {
  in_drug_arm = Condition { column: :field(0), operator: :equal, values: Values(["drug"]) }
  Query { conditions: [in_drug_arm], columns: [:field(1)], commit }
}

test "with no citations, only the current version is kept" {
  expect compact(corrected_row(), [], []).versions == [version(3, none, ["placebo", "30", "third"])]
}

test "dropping a newer version doesn't let an older one into a citation" {
  kept = compact(corrected_row(), [drug_scores_at(1), drug_scores_at(2)], [])
  expect kept.versions
    == [version(1, 2, ["drug", "10", none]), version(3, none, ["placebo", "30", "third"])]
  expect kept.row(drug_scores_at(1)) == ["10"]
  expect kept.row(drug_scores_at(2)) is none
}

test "a citation holds no field of a version that its filter rejects" {
  notes = Query { conditions: [], columns: [:field(2)], commit: 2 }
  kept = compact(corrected_row(), [drug_scores_at(2), notes], [])
  expect kept.versions[0] == version(2, 3, [none, none, "second"])
}

test "the current version keeps a dropped field only for a citation that sees it there" {
  scores = Query { conditions: [], columns: [:field(1)], commit: 3 }
  expect compact(corrected_row(), [drug_scores_at(3)], dropped: [0, 1]).versions
    == [version(3, none, [none, none, "third"])]
  expect compact(corrected_row(), [scores], dropped: [0, 1]).versions
    == [version(3, none, [none, "30", "third"])]
}
