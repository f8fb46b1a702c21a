fn edition_with(version: Int, bit: Size) -> Edition {
  Edition { version, filter: Frozen.of(BitSet.of([bit])) }
}

fn two_neighbors() -> Neighbors {
  var both = Neighbors()
  both.add("Brill")
  both.add("Cray")
  both
}

// Revises every layer, and returns the bits in each for one neighbor.
fn Neighbors.bits_for(edit self, name: Str, catalog_filter: BitSet) -> List<List<Size>> {
  for hops in 1..=max_hops { @revise(hops, catalog_filter) }
  @by_name[name].layers.map(layer => layer.told.filter.list())
}

test "a neighbor's hints go to the others, and not back to it" {
  var both = two_neighbors()
  expect both.hear("Brill", 1, edition_with(1, 7))
  expect both.leads([7]) == [Lead { neighbor: "Brill", hops: 1 }]
  expect both.bits_for("Cray", BitSet.of([2])) == [[2], [7], []]
  expect both.bits_for("Brill", BitSet.of([2])) == [[2], [], []]
}

test "a hint gets one hop further each time it's passed on, and ends at three" {
  for hops in 1..=max_hops {
    var both = two_neighbors()
    expect both.hear("Brill", hops, Edition { version: 1, filter: Frozen.of(BitSet.of([4, 70])) })
    expect both.leads([4, 70]) == [Lead { neighbor: "Brill", hops }]
    expect both.leads([4, 5]).is_empty()
    for index, bits in both.bits_for("Cray", BitSet.new()) {
      expect if index == hops { bits == [4, 70] } else { bits.is_empty() }
    }
  }
}

test "a late or repeated edition doesn't replace a newer one" {
  var both = two_neighbors()
  expect both.hear("Brill", 1, edition_with(2, 7))
  expect not both.hear("Brill", 1, edition_with(each(1, 2), 8))
  expect both.leads([8]).is_empty() and both.leads([7]).size == 1
}

test "a neighbor is owed an edition until it acknowledges the latest" {
  var both = two_neighbors()
  both.revise(1, BitSet.of([1]))
  both.revise(1, BitSet.of([2]))
  both.acknowledge("Brill", 1, 1)
  both.acknowledge("Brill", 2, 2)
  expect not both.by_name["Brill"].layer(1).is_acknowledged()

  both.acknowledge("Brill", 1, 2)
  both.acknowledge("Brill", 1, 1)
  both.revise(1, BitSet.of([2]))
  expect both.by_name["Brill"].layer(1).is_acknowledged()
  expect not both.by_name["Cray"].layer(1).is_acknowledged()
}
