// Moves books between libraries, for borrows, returns and passes. They go by van, which reaches any
// library, and never loses or repeats a delivery.
part of network

// What a reader gets by asking to borrow: a library's copy, or a place on its list, or neither.
pub type Booking = lent(Name) | waiting(Name, number: Size) | nothing

// What comes of asking to pass a copy on, with the library that lent it.
pub type Handover = passed(lender: Name) | refused(lender: Name, Objection) | no_loan

spec fn copies_out(libraries: Map<Name, Library>, lender: Name, title: Title) -> Int {
  if libraries.get(lender) is some(library) { library.loans.copies_out(title) } else { 0 }
}

spec fn copies_borrowed(libraries: Map<Name, Library>, lender: Name, title: Title) -> Int {
  libraries.values().sum(room => room.loans.borrowed.names(title).count_of(lender))
}

// The reading rooms that wait for a title at a library, longest wait first.
spec fn waiting_list(libraries: Map<Name, Library>, name: Name, title: Title) -> [Name] {
  if libraries.get(name) is some(library) { library.loans.waiting.names(title) } else { [] }
}

// The lenders of a reading room's copies of a title, oldest loan first.
spec fn lenders(libraries: Map<Name, Library>, room: Name, title: Title) -> [Name] {
  if libraries.get(room) is some(library) { library.loans.borrowed.names(title) } else { [] }
}

// Whether nothing has changed but what reading rooms have borrowed. So the libraries have the same
// catalogs, hints, copies out and waiting lists as before.
spec fn keeps_all_but_borrowed(now: Map<Name, Library>, before: Map<Name, Library>) -> Bool {
  every name: Name {
    if before.get(name) is some(was) {
      now.get(name) is some(library)
        and identical(library.catalog, was.catalog)
        and identical(library.neighbors, was.neighbors)
        and library.unrevised == was.unrevised
        and identical(library.loans.out, was.loans.out)
        and identical(library.loans.waiting, was.loans.waiting)
    } else {
      not now.has(name)
    }
  }
}

// Whether the only change to what's borrowed is a copy from `lender` for each of `rooms`.
spec fn has_new_loans(
  now: Map<Name, Library>,
  before: Map<Name, Library>,
  lender: Name,
  title: Title,
  rooms: [Name],
) -> Bool {
  every name: Name, book: Title {
    copies_borrowed(now, name, book)
      == copies_borrowed(before, name, book)
        + if name == lender and book == title { rooms.size } else { 0 }
  }
}

// Whether a reading room's booking is the only change to any library's copies out and lists.
spec fn has_booked(
  now: Map<Name, Library>,
  before: Map<Name, Library>,
  home: Name,
  title: Title,
  booking: Booking,
) -> Bool {
  every name: Name, book: Title {
    if before.has(name) {
      copies_out(now, name, book)
          == copies_out(before, name, book)
            + (if book == title and booking == :lent(name) { 1 } else { 0 })
        and if book == title and booking is :waiting(lender, _) and lender == name {
          waiting_list(now, name, book) == waiting_list(before, name, book) + [home]
        } else {
          waiting_list(now, name, book) == waiting_list(before, name, book)
        }
    }
  }
}

// Makes just the search that `search` would, and then takes the copy that it found or joins a list.
pub fn Network.borrow(edit self, home: Name, title: Title, budget: Size) -> (Search, Booking) {
  // The reader gets just what the search's outcome says.
  claim match result.1 {
    :lent(lender) => result.0.status is :found(route, _) and route.library == lender
    :waiting(lender, number) => result.0.status is not :found(_, _)
      and result.0.first_on_loan == lender
      and number == waiting_list(@libraries, lender, title).size
    :nothing => result.0.status is not :found(_, _) and result.0.first_on_loan is none
  }

  // No other copy is taken and no other list is joined, whichever visits went unanswered.
  claim has_booked(@libraries, old @libraries, home, title, result.1)

  ended = @search(home, title, budget)
  booking = @send_for_copy(ended)
  (ended, booking)
}

fn Network.send_for_copy(edit self, ended: Search) -> Booking {
  claim has_booked(@libraries, old @libraries, ended.home, ended.title, result)

  lender = if ended.status is :found(route, _) {
    route.library
  } else {
    ended.first_on_loan else return :nothing
  }

  if @libraries[lender].lend_or_queue(ended.home, ended.title) is some(number) {
    return :waiting(lender, number)
  }

  deliver_copies(edit @libraries, lender, ended.title, [ended.home])
  :lent(lender)
}

// Takes a reading room's oldest loan of the title back, if it has one. Returns the lender, and the
// waiting rooms that it then lends to.
pub fn Network.return_copy(edit self, home: Name, title: Title) -> (Name, List<Name>)? {
  claim if result is some((owner, rooms)) {
    (old @libraries)[home].loans.borrowed.names(title).first() == owner
      and @libraries[owner].has_served(rooms, title, (old @libraries)[owner].loans, returned: 1)
  } else {
    (old @libraries)[home].loans.borrowed.names(title).is_empty()
  }

  lender = try @libraries[home].end_loan(title)
  prove has_new_loans(old @libraries, @libraries, lender, title, [home])
  served = @libraries[lender].take_back(title)
  prove has_new_loans(old @libraries, @libraries, lender, title, [home])
  deliver_copies(edit @libraries, lender, title, served)
  prove every name: Name, book: Title {
    copies_out(@libraries, name, book) - copies_out(old @libraries, name, book)
      == if name == lender and book == title { served.size - 1 } else { 0 }
  }

  (lender, served)
}

// Whether a library would have a free copy of the title if one came back.
spec fn would_have_free_copy(libraries: Map<Name, Library>, name: Name, title: Title) -> Bool {
  libraries.get(name) is some(library)
    and library.catalog.titles.get(title) is some(owned)
    and owned - (library.loans.copies_out(title) - 1) >= 1
}

// Hands a reading room's oldest loan of the title to another room, unless its lender objects.
pub fn Network.pass_copy(edit self, from: Name, to: Name, title: Title) -> Handover {
  require from != to

  // A pass is refused just when its new loan would go ahead of a waiting reader, or be of a copy
  // that isn't free.
  claim match result {
    :passed(lender) => waiting_list(old @libraries, lender, title).is_empty()
      and would_have_free_copy(old @libraries, lender, title)
    :refused(lender, objection) => lenders(old @libraries, from, title).first() == lender
      and match objection {
        :awaited => not waiting_list(old @libraries, lender, title).is_empty()
        :withdrawn => not would_have_free_copy(old @libraries, lender, title)
      }
    :no_loan => lenders(old @libraries, from, title).is_empty()
  }

  // One room's oldest loan becomes the other's newest, from the same lender, and no other moves.
  claim if result is :passed(lender) {
    lenders(old @libraries, from, title) == [lender] + lenders(@libraries, from, title)
      and lenders(@libraries, to, title) == lenders(old @libraries, to, title) + [lender]
      and every room: Name, book: Title {
        (book == title and (room == from or room == to))
          or lenders(@libraries, room, book) == lenders(old @libraries, room, book)
      }
  } else {
    identical(self, old self)
  }

  // No library gains or loses a copy, and no reader loses a place on a waiting list.
  claim keeps_all_but_borrowed(@libraries, old @libraries)

  lender = @libraries[from].loans.borrowed.first(title) else return :no_loan
  if @libraries[lender].objection_to_pass(title) is some(objection) {
    return :refused(lender, objection)
  }

  _ = @libraries[from].end_loan(title)
  spec in_van = @libraries
  @libraries[to].accept_loan(lender, title)

  // One room has a copy less and the other a copy more. Saying so keeps the proof quick.
  prove every room: Name, book: Title {
    (book == title and room == from)
      or lenders(in_van, room, book) == lenders(old @libraries, room, book)
  }

  prove every room: Name, book: Title {
    (book == title and room == to) or lenders(@libraries, room, book) == lenders(in_van, room, book)
  }

  prove has_new_loans(old @libraries, in_van, lender, title, [from])
    and has_new_loans(@libraries, in_van, lender, title, [to])
  :passed(lender)
}

pub fn Network.open_waits(self) -> Int {
  @libraries.map((_, library) => library.loans.waiting.total_length()).sum()
}

// Takes each of `rooms` the copy that it has been lent.
fn deliver_copies(edit libraries: Map<Name, Library>, lender: Name, title: Title, rooms: [Name]) {
  claim keeps_all_but_borrowed(libraries, old libraries)
  claim has_new_loans(libraries, old libraries, lender, title, rooms)

  for done, room in rooms {
    invariant keeps_all_but_borrowed(libraries, old libraries)
    invariant has_new_loans(libraries, old libraries, lender, title, rooms[..done])

    libraries[room].accept_loan(lender, title)
  }
}
