// A condition's values. They may be thousands of ids, and every row's cell is looked for in them.

// The fields are frozen, since `space` copies the citations' queries for each row.
pub type Values { pub readonly listed: Frozen<List<Text>>, index: Frozen<Set<Text>> }
  claim every value: Text { @index.has(value) == @listed.has(value) }

pub fn Values.new(take listed: List<Text>) -> Values {
  claim result.listed.value == old listed

  Values { index: Frozen.of(Set.of(listed)), listed: Frozen.of(listed) }
}

pub fn Values.has(self, cell: Str) -> Bool {
  claim result == any value in @listed { cell == value }

  // One comparison is quicker than a hash.
  if @listed is [only] { cell == only } else { @index.has(cell) }
}

// Only the list is saved.
pub Values is StandIn {
  fn stand_in(self) -> List<Text> { @listed.value }
  fn from_stand_in(take listed: List<Text>) -> Values? { Values(listed) }
}
