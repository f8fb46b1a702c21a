// The rules by which a library lends and borrows. No question takes a copy, since it may be
// repeated or its answer lost. A reading room sends for one by van, once its search is over.
part of library

pub type Loans {
  // How many copies this library has lent and not had back. They outlast the catalog's entry.
  out: Map<Title, Size> = Map(),
  // The reading rooms that wait for this library's copies, longest wait first.
  pub readonly waiting: Queues = Queues(),
  // The lender of each copy that this reading room has, oldest loan first.
  pub readonly borrowed: Queues = Queues(),
}

pub fn Loans.copies_out(self, title: Title) -> Size { @out.get(title) else 0 }

pub fn Library.has_free_copy(self, title: Title) -> Bool {
  @loans.copies_out(title) < @catalog.copies(title)
}

// Whether the library holds the title, but has no copy of it free.
pub fn Library.has_all_on_loan(self, title: Title) -> Bool {
  @catalog.titles.has(title) and not @has_free_copy(title)
}

// Lends a copy if one of the `owned` is free, and returns whether it did.
fn Loans.lend(edit self, title: Title, owned: Size) -> Bool {
  out = @copies_out(title)
  if out >= owned { return false }
  @out[title] = out + 1
  true
}

// Lends the free copies to the title's list, and returns the reading rooms that get them.
fn Loans.serve_waiting(edit self, title: Title, owned: Size) -> List<Name> {
  var served = List<Name>()
  while @waiting.length(title) > 0 and @lend(title, owned) {
    served.push(@waiting.pop(title) else panic("the list isn't empty"))
  }

  served
}

// Lends `room` a copy, or if none is free, returns its number in line. Another search may have
// taken the copy that this one found, so the shelf is checked again.
pub fn Library.lend_or_queue(edit self, room: Name, title: Title) -> Size? {
  require @catalog.titles.has(title)

  if @loans.lend(title, @catalog.copies(title)) { return none }
  @loans.waiting.push(title, room)
  @loans.waiting.length(title)
}

// Records a copy that this reading room has been lent.
pub fn Library.accept_loan(edit self, lender: Name, title: Title) {
  @loans.borrowed.push(title, lender)
}

// Ends this reading room's oldest loan of the title, and returns its lender.
pub fn Library.end_loan(edit self, title: Title) -> Name? { @loans.borrowed.pop(title) }

// Takes back a copy that this library lent. Returns the waiting rooms that it then lends to.
pub fn Library.take_back(edit self, title: Title) -> List<Name> {
  require @loans.copies_out(title) > 0

  @loans.out[title] -= 1
  @loans.serve_waiting(title, @catalog.copies(title))
}
