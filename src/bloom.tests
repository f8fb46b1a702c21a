test "a pattern has one bit for each hash, all inside the filter" (shape: Shape, typed: Text) {
  pattern = shape.pattern(Title(typed))
  expect pattern.size == shape.hashes
  expect pattern.all(bit => bit < shape.bits)
}

test "false matches are about as rare as theory says" {
  shape = Shape { bits: 1024, hashes: 3 }
  var filter = BitSet.new()
  for number in 0..100 {
    filter.add_all(BitSet.of(shape.pattern(Title("held {number}"))))
  }

  var false_matches = 0
  for number in 0..10_000 {
    is_match = matches(filter, shape.pattern(Title("absent {number}")))
    if is_match { false_matches += 1 }
  }

  // (1 - e^(-3 * 100 / 1024))^3 is 1.6%.
  expect 110 <= false_matches <= 220
}
