import ./testing/helpers { FewBits }

// With so few titles, changes often meet.
type Book = Int where 0 <= it <= 5
type Change = add(Book) | set_copies(Book, Copies) | remove(Book)

fn title_of(book: Int) -> Title { Title("book {book}") }

test "the filter always has just the bits of the titles that are held" (
  bits: FewBits,
  changes: List<Change>,
) {
  shape = Shape { bits, hashes: 3 }
  var catalog = Catalog("Brill", shape), held = Map<Int, Int>()
  for change in changes {
    match change {
      :add(book) => {
        catalog.add(title_of(book))
        if not held.has(book) { held[book] = 1 }
      }
      :set_copies(book, copies) => {
        catalog.set_copies(title_of(book), copies)
        held[book] = copies
      }
      :remove(book) =>
        expect (catalog.remove(title_of(book)) is :not_held) == (held.swap_remove(book) is none)
    }

    needed = held.keys().flat_map(book => shape.pattern(title_of(book)))
    expect catalog.filter.bits.list() == Set.of(needed).keys().sorted()
    for book in 0..=5 {
      expect (catalog.confirm(title_of(book)) is not none) == held.has(book)
      expect catalog.copies(title_of(book)) == (held.get(book) else 0)
    }
  }
}

test "a bit that a thousand titles share lasts until the last is removed" {
  var catalog = Catalog("Brill", Shape { bits: 1, hashes: 4 })
  for book in 0..1000 { catalog.add(title_of(book)) }
  for book in 0..1000 {
    expect catalog.filter.bits.has(0)
    expect catalog.remove(title_of(book)) == :removed(has_filter_changed: book == 999)
  }

  expect catalog.filter.bits.is_empty()
}

test "a title that only matches the filter isn't confirmed" {
  var catalog = Catalog("Brill", Shape { bits: 1, hashes: 1 })
  catalog.add(Title("Emma"))
  expect bloom.matches(catalog.filter.bits, catalog.shape.pattern(Title("Ulysses")))
  expect catalog.confirm(Title("Ulysses")) is none
}
