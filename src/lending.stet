// The rules by which a library lends and borrows. No question takes a copy, since it may be
// repeated or its answer lost. A reading room sends for one by van, once its search is over.
part of library

pub type Loans {
  // How many copies this library has lent and not had back. They outlast the catalog's entry.
  out: Map<Title, Size> = Map(),
  // The lender of each copy that this reading room has, oldest loan first.
  pub readonly borrowed: Queues = Queues(),
}

pub fn Loans.copies_out(self, title: Title) -> Size { @out.get(title) else 0 }

pub fn Library.has_free_copy(self, title: Title) -> Bool {
  @loans.copies_out(title) < @catalog.copies(title)
}

// Whether the library holds the title, but has no copy of it free.
pub fn Library.has_all_on_loan(self, title: Title) -> Bool {
  @catalog.titles.has(title) and not @has_free_copy(title)
}

pub fn Library.lend(edit self, title: Title) {
  proved require @has_free_copy(title)

  @loans.out[title] = @loans.copies_out(title) + 1
}

// Records a copy that this reading room has been lent.
pub fn Library.accept_loan(edit self, lender: Name, title: Title) {
  @loans.borrowed.push(title, lender)
}

// Ends this reading room's oldest loan of the title, and returns its lender.
pub fn Library.end_loan(edit self, title: Title) -> Name? { @loans.borrowed.pop(title) }

// Takes back a copy that this library lent.
pub fn Library.take_back(edit self, title: Title) {
  require @loans.copies_out(title) > 0

  @loans.out[title] -= 1
}
