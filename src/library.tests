fn library_beside(name: Str, neighbor: Str) -> Library {
  var library = Library(name, Shape { bits: 256, hashes: 3 })
  library.add_neighbor(neighbor)
  library
}

fn sent(envelope: Envelope?) -> Envelope { envelope else panic("nothing was sent") }

// Returns Ashford, which has heard that Brill holds Emma, and Brill.
fn two_libraries() -> (Library, Library) {
  var ashford = library_beside("Ashford", "Brill"), brill = library_beside("Brill", "Ashford")
  brill.add_title(Title("Emma"))
  _ = ashford.receive(sent(brill.share_hints("Ashford", 1)))
  (ashford, brill)
}

test "hints are sent until they're acknowledged" {
  var (ashford, brill) = two_libraries()
  acknowledgment = sent(ashford.receive(sent(brill.share_hints("Ashford", 1))))
  expect brill.receive(acknowledgment) is none
  expect brill.share_hints("Ashford", each(1, 2, 3)) is none
}

test "the holder answers from its catalog as it is when the question arrives" {
  var (ashford, brill) = two_libraries()
  (id, question) = ashford.begin_search(Title("Emma"), 5)
  expect ashford.collect(id) is none

  is_removed = each(true, false)
  if is_removed { expect brill.remove_title(Title("Emma")) is some([]) }
  expect ashford.receive(sent(brill.receive(sent(question)))) is none
  expect ashford.collect(id) is some(ended) and (ended.status is :out_of_leads) == is_removed
}

test "a silent library is asked three times, which is one visit" {
  var (ashford, _) = two_libraries()
  (id, _) = ashford.begin_search(Title("Emma"), 5)
  for _ in 0..2 { expect sent(ashford.time_out(id)).recipient() == "Brill" }
  expect ashford.time_out(id) is none
  expect ashford.collect(id) is some(ended) and ended.trail.size == 1
}

test "each visit gets all its tries" {
  var (ashford, _) = two_libraries()
  var cray = library_beside("Cray", "Ashford")
  cray.add_title(Title("Emma"))
  ashford.add_neighbor("Cray")
  _ = ashford.receive(sent(cray.share_hints("Ashford", 1)))

  (id, _) = ashford.begin_search(Title("Emma"), 5)
  for name in ["Brill", "Brill", "Cray", "Cray", "Cray"] {
    expect sent(ashford.time_out(id)).recipient() == name
  }

  expect ashford.time_out(id) is none
}

test "an answer counts only for the search that asked" {
  var (ashford, brill) = two_libraries()
  (first, question) = ashford.begin_search(Title("Emma"), 5)
  answer = sent(brill.receive(sent(question)))
  _ = ashford.receive(answer)
  expect ashford.collect(first) is not none

  (second, _) = ashford.begin_search(Title("Emma"), 5)
  expect ashford.receive(answer) is none
  expect ashford.collect(second) is none
}

test "a library passes on a question that's for another, even if it holds the book" {
  var (_, brill) = two_libraries()
  message: Message = :question(SearchId(0), Title("Emma"))
  passed = sent(brill.receive(Envelope { stops: ["Ashford", "Brill", "Cray"], message }))
  expect passed.sender() == "Brill" and passed.recipient() == "Cray"
  expect passed.message is :question(_, _)
}
