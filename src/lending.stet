// The rules by which a library lends and borrows. No question takes a copy, since it may be
// repeated or its answer lost. A reading room sends for one by van, once its search is over.
part of library

pub type Loans {
  // How many copies this library has lent and not had back. They outlast the catalog's entry.
  pub readonly out: Map<Title, Size> = Map(),
  // The reading rooms that wait for this library's copies, longest wait first.
  pub readonly waiting: Queues = Queues(),
  // The lender of each copy that this reading room has, oldest loan first.
  pub readonly borrowed: Queues = Queues(),
}

// Why a copy has to go back to its lender: a reader is waiting for the title there, or the lender
// has more copies out than it owns.
pub type Objection = awaited | withdrawn

pub fn Loans.copies_out(self, title: Title) -> Size { @out.get(title) else 0 }

pub fn Library.has_free_copy(self, title: Title) -> Bool {
  claim result
    == (@catalog.titles.get(title) is some(owned) and owned - @loans.copies_out(title) >= 1)

  @loans.copies_out(title) < @catalog.copies(title)
}

// Whether the library holds the title, but has no copy of it free.
pub fn Library.has_all_on_loan(self, title: Title) -> Bool {
  @catalog.titles.has(title) and not @has_free_copy(title)
}

// Whether every other title has the copies out and the list that it had.
pub spec fn Loans.is_same_except(self, title: Title, was: Loans) -> Bool {
  @waiting.is_same_except(title, was.waiting) and every other: Title {
    other == title or @copies_out(other) == was.copies_out(other)
  }
}

// Whether, once `returned` copies had come back, the front of the title's list was `rooms`, and
// each has left it with a copy that was free.
pub spec fn Library.has_served(
  self,
  rooms: [Name],
  title: Title,
  was: Loans,
  returned: Int,
) -> Bool {
  was.waiting.names(title) == rooms + @loans.waiting.names(title)
    and @loans.copies_out(title) == was.copies_out(title) - returned + rooms.size
    and (rooms.is_empty() or @loans.copies_out(title) <= @catalog.copies(title))
    and @loans.is_same_except(title, was)
}

// Lends a copy if one of the `owned` is free, and returns whether it did.
fn Loans.lend(edit self, title: Title, owned: Size) -> Bool {
  out = @copies_out(title)
  if out >= owned { return false }
  @out[title] = out + 1
  true
}

// Lends the free copies to the title's list, and returns the reading rooms that get them.
fn Loans.serve_waiting(edit self, title: Title, owned: Size) -> List<Name> {
  claim (old @waiting).names(title) == result + @waiting.names(title)
  claim @copies_out(title) == (old self).copies_out(title) + result.size
  claim result.is_empty() or @copies_out(title) <= owned
  claim @waiting.names(title).is_empty() or @copies_out(title) >= owned
  claim @is_same_except(title, old self) and identical(@borrowed, old @borrowed)

  var served = List<Name>()
  while @waiting.length(title) > 0 and @lend(title, owned) {
    served.push(@waiting.pop(title) else panic("the list isn't empty"))
  }

  served
}

// Lends `room` a copy, or if none is free, returns its number on the list. Another search may
// have taken the copy that this one found, so the shelf is checked again.
pub fn Library.lend_or_queue(edit self, room: Name, title: Title) -> Size? {
  require @catalog.titles.has(title)
  claim (result is none) == (old self).has_free_copy(title)
  claim @loans.is_same_except(title, old @loans) and identical(@loans.borrowed, old @loans.borrowed)

  // A newcomer goes to the back, and only gets a copy if nobody is waiting.
  claim if result is some(number) {
    @loans.waiting.names(title) == (old @loans).waiting.names(title) + [room]
      and number == @loans.waiting.names(title).size
      and @loans.copies_out(title) == (old @loans).copies_out(title)
  } else {
    (old @loans).waiting.names(title).is_empty()
      and @loans.waiting.names(title).is_empty()
      and @loans.copies_out(title) == (old @loans).copies_out(title) + 1
  }

  if @loans.lend(title, @catalog.copies(title)) { return none }
  @loans.waiting.push(title, room)
  @loans.waiting.length(title)
}

// Records a copy that this reading room has been lent.
pub fn Library.accept_loan(edit self, lender: Name, title: Title) {
  claim @loans.borrowed.names(title) == (old @loans).borrowed.names(title) + [lender]
  claim @loans.borrowed.is_same_except(title, old @loans.borrowed)

  @loans.borrowed.push(title, lender)
}

// Ends this reading room's oldest loan of the title, and returns its lender.
pub fn Library.end_loan(edit self, title: Title) -> Name? {
  claim result == (old @loans).borrowed.names(title).first()
  claim every lender: Name, book: Title {
    (old @loans).borrowed.names(book).count_of(lender)
        - @loans.borrowed.names(book).count_of(lender)
      == if result == lender and book == title { 1 } else { 0 }
  }

  @loans.borrowed.pop(title)
}

// Returns why a copy that this library has out can't go straight to a new reader, if it can't. That
// would be a new loan, so it needs a copy that's free once the old loan ends, and nobody waiting.
pub fn Library.objection_to_pass(self, title: Title) -> Objection? {
  if @loans.waiting.length(title) > 0 { return :awaited }
  if @loans.copies_out(title) > @catalog.copies(title) { return :withdrawn }
  none
}

// Takes back a copy that this library lent. Returns the waiting rooms that it then lends to.
pub fn Library.take_back(edit self, title: Title) -> List<Name> {
  require @loans.copies_out(title) > 0
  claim @has_served(result, title, old @loans, returned: 1)
  claim identical(@loans.borrowed, old @loans.borrowed)

  @loans.out[title] -= 1
  @loans.serve_waiting(title, @catalog.copies(title))
}
