test "a roster behaves as a set of boards" (left: List<BoardId>, right: List<BoardId>) {
  a = Roster.of(left)
  b = Roster.of(right)
  expect a.size() == Set.of(left).size
  for id in BoardId.all {
    expect a.has(id) == left.has(id)
    expect a.union(b).has(id) == (left.has(id) or right.has(id))
    expect a.intersection(b).has(id) == (left.has(id) and right.has(id))
    expect a.difference(b).has(id) == (left.has(id) and not right.has(id))
    expect a.minus(id) == Roster.of(left.filter(other => other != id))
  }
}

test "the slots between two boards wrap around the round" {
  expect Roster.between(:boiler, :pump) == nobody
  expect Roster.between(:boiler, :panel).ids() == [:pump, :grinder]
  expect Roster.between(:grinder, :pump).ids() == [:boiler, :panel]
  expect Roster.between(:pump, :pump) == everyone.minus(:pump)
}

expect everyone.letters() == "BPGN"
expect Roster.only(:grinder).letters() == "--G-"
