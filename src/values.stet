// A condition's values. They may be thousands of ids, and every row's cell is looked for in them.

// What can be large is frozen, since `space` copies the citations' queries for each row.
pub type Values { pub readonly listed: Frozen<List<Text>>, index: Index }
  claim match @index {
    :one(only) => @listed.value == [only]
    :several(set) => every value: Text { set.has(value) == @listed.has(value) }
  }

// One comparison is quicker than a hash.
type Index = one(Text) | several(Frozen<Set<Text>>)

pub fn Values.new(take listed: List<Text>) -> Values {
  claim result.listed.value == old listed

  index: Index = if listed is [only] { :one(only) } else { :several(Frozen.of(Set.of(listed))) }
  Values { listed: Frozen.of(listed), index }
}

pub fn Values.has(self, cell: Str) -> Bool {
  claim result == any value in @listed { cell == value }

  match @index {
    :one(only) => cell == only
    :several(set) => set.has(cell)
  }
}

// Only the list is saved.
pub Values is StandIn {
  fn stand_in(self) -> List<Text> { @listed.value }
  fn from_stand_in(take listed: List<Text>) -> Values? { Values(listed) }
}
