test "case, spaces at its ends and how an accent was typed don't change a title" {
  expect Title(" Les Misérables ") == Title("LES MISE\u{301}RABLES")
  expect Title("Emma") != Title("Emma 2")
}

test "case doesn't count in other alphabets either, apart from Turkish's two kinds of i" {
  expect Title("Straße") == Title("STRASSE") and Title("Οδυσσέας") == Title("ΟΔΥΣΣΈΑΣ")
  expect Title("Maße") == Title("Masse") and Title("Işık") != Title("IŞIK")
}

test "any run of white space in a title is one space, which counts" {
  space = each("  ", "\t", "\u{a0}", "\u{85}", "\u{202f}\u{2028}", " \u{200b} ")
  expect Title("War and Peace") == Title("{space}War{space}and Peace{space}")
  expect Title("Warand Peace") != Title("War{space}and Peace")
}

test "a zero-width space is dropped before anything else is compared" {
  expect Title("Mise\u{200b}\u{301}rables") == Title("Misérables")
  expect Title("War\u{200b}and Peace") != Title("War and Peace")
}

test "other marks count in a title, however alike they look" {
  expect Title("Howard's End")
    != Title(each("Howards End", "Howard\"s End", "Howard`s End", "Howardʼs End", "Howard‛s End"))
  expect Title("Emma") != Title(each("Emma # new", "Em\u{200c}ma", "Em\u{feff}ma", "Em\u{ad}ma"))
}

test "a title that's already plain is left as it is, so it keeps its hints" (typed: Text) {
  plain = unicode
    .split_where(typed, char => char.is_space() or char is '\u{200b}' | '‘'..='”')
    .filter(word => not word.is_empty())
    .join(" ")
  expect Title(plain).key == unicode.name_key(plain)
}

test "an accent counts in a title, and so does its last letter, however long it is" {
  expect Title("Résumé") != Title("Resume")
  start = "The Life and Strange Surprizing Adventures, ".repeat(100)
  expect Title("{start}volume 1") != Title("{start}volume 2")
}
