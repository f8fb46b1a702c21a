fn edition_with(version: Int, bit: Size) -> Edition {
  Edition { version, hints: Frozen.of(Hints { one_hop: BitSet.of([bit]) }) }
}

fn two_neighbors() -> Neighbors {
  var both = Neighbors()
  both.add("Brill")
  both.add("Cray")
  both
}

test "a neighbor's hints go to the others, and not back to it" {
  var both = two_neighbors()
  expect both.hear("Brill", edition_with(1, 7))
  both.revise(BitSet.of([2]))
  expect both.leads([7]) == [Lead { neighbor: "Brill", hops: 1 }]
  expect both.by_name["Cray"].told.hints.nearest([7]) == 2
  expect both.by_name["Brill"].told.hints.nearest([7]) is none
  expect both.by_name["Brill"].told.hints.nearest([2]) == 1
}

test "a late or repeated edition doesn't replace a newer one" {
  var both = two_neighbors()
  expect both.hear("Brill", edition_with(2, 7))
  expect not both.hear("Brill", edition_with(each(1, 2), 8))
  expect both.leads([8]).is_empty() and both.leads([7]).size == 1
}

test "a neighbor is owed an edition until it acknowledges the latest" {
  var both = two_neighbors()
  both.revise(BitSet.of([1]))
  both.revise(BitSet.of([2]))
  both.acknowledge("Brill", 1)
  expect not both.by_name["Brill"].is_up_to_date()

  both.acknowledge("Brill", 2)
  both.acknowledge("Brill", 1)
  both.revise(BitSet.of([2]))
  expect both.by_name["Brill"].is_up_to_date() and not both.by_name["Cray"].is_up_to_date()
}
