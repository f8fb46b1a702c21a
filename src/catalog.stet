// The titles that one library really holds and its copies of each, with a Bloom filter of them.
import ./bloom { CountingFilter, Shape }
import ./names { Name }
import ./titles { Title }

pub type Copies = Int where 1 <= it <= 1_000_000

pub type Catalog {
  pub readonly owner: Name,
  pub readonly shape: Shape,
  pub readonly titles: Map<Title, Copies> = Map(),
  pub readonly filter: CountingFilter = CountingFilter(),
}
  claim every bit: Int { @filter.uses(bit) == times_used(bit, @titles.keys(), @shape) }

spec fn times_used(bit: Int, titles: [Title], shape: Shape) -> Int {
  titles.sum(title => shape.pattern(title).count(each => each == bit))
}

pub fn Catalog.new(owner: Name, shape: Shape) -> Catalog { Catalog { owner, shape } }

// How many copies the library owns, whether or not they're on loan.
pub fn Catalog.copies(self, title: Title) -> Size { @titles.get(title) else 0 }

// Gives a new title one copy. Does nothing if the catalog already has the title. Returns true if
// the filter's bits have changed.
pub fn Catalog.add(edit self, title: Title) -> ignorable Bool {
  claim result or @filter.has_same_bits(old @filter)
  claim every other: Title {
    @titles.has(other) == (other == title or (old @titles).has(other))
  }

  claim every other: Title {
    @copies(other) == max((old self).copies(other), if other == title { 1 } else { 0 })
  }

  not @titles.has(title) and @set_copies(title, 1)
}

// Adds the title if it's new. Returns true if the filter's bits have changed.
pub fn Catalog.set_copies(edit self, title: Title, copies: Copies) -> ignorable Bool {
  claim result or @filter.has_same_bits(old @filter)
  claim every other: Title {
    @copies(other) == if other == title { copies } else { (old self).copies(other) }
  }

  @titles.put(title, copies) is none and @filter.add(@shape.pattern(title))
}

pub type Removal = removed(has_filter_changed: Bool) | not_held

pub fn Catalog.remove(edit self, title: Title) -> Removal {
  claim (result is :removed(_)) == (old @titles).has(title)
  claim result == :removed(has_filter_changed: true) or @filter.has_same_bits(old @filter)
  claim every other: Title {
    @titles.has(other) == (other != title and (old @titles).has(other))
  }

  if @titles.swap_remove(title) is none { return :not_held }
  :removed(has_filter_changed: @filter.remove(@shape.pattern(title)))
}

// Whatever was added or removed before, the filter matches every title that's in the catalog.
pub proof fn no_hint_is_erased(catalog: Catalog, title: Title) {
  require catalog.titles.has(title)
  claim bloom.matches(catalog.filter.bits, catalog.shape.pattern(title))
}

// Shows that a title was looked up in its holder's catalog and was there. Only this module can
// create one, so no hint can be passed off as a find.
pub type Confirmation { pub readonly holder: Name, pub readonly title: Title }

pub Confirmation is Equal

pub fn Catalog.confirm(self, title: Title) -> Confirmation? {
  claim (result is not none) == @titles.has(title)
  claim if result is some(confirmation) {
    confirmation.holder == @owner and confirmation.title == title
  }

  if @titles.has(title) { Confirmation { holder: @owner, title } } else { none }
}
