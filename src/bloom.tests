test "case, spaces at its ends and how an accent was typed don't change a title" {
  expect Title(" Les Misérables ") == Title("LES MISE\u{301}RABLES")
  expect Title("Emma") != Title("Emma 2")
}

test "case doesn't count in other alphabets either, apart from Turkish's two kinds of i" {
  expect Title("Straße") == Title("STRASSE") and Title("Οδυσσέας") == Title("ΟΔΥΣΣΈΑΣ")
  expect Title("Işık") != Title("IŞIK")
}

test "the spaces inside a title count" {
  expect Title("War and Peace") != Title(each("War  and Peace", "War\u{a0}and Peace"))
}

test "an accent counts in a title, and so does its last letter, however long it is" {
  expect Title("Résumé") != Title("Resume")
  start = "The Life and Strange Surprizing Adventures, ".repeat(100)
  expect Title("{start}volume 1") != Title("{start}volume 2")
}

test "a pattern has one bit for each hash, all inside the filter" (shape: Shape, typed: Text) {
  pattern = shape.pattern(Title(typed))
  expect pattern.size == shape.hashes
  expect pattern.all(bit => bit < shape.bits)
}

test "false matches are about as rare as theory says" {
  shape = Shape { bits: 1024, hashes: 3 }
  var filter = BitSet.new()
  for number in 0..100 {
    filter.add_all(BitSet.of(shape.pattern(Title("held {number}"))))
  }

  var false_matches = 0
  for number in 0..10_000 {
    is_match = matches(filter, shape.pattern(Title("absent {number}")))
    if is_match { false_matches += 1 }
  }

  // (1 - e^(-3 * 100 / 1024))^3 is 1.6%.
  expect 110 <= false_matches <= 220
}
