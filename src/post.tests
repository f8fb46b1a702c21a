import ./library { Message }
import ./neighbors { Edition }

test "each hop loses the given percentage of messages" {
  // Of 20,000 messages, these should cross one hop and two. Each may be off by four standard
  // deviations, which is too little to hide one percent more or less.
  (loss, one_hop, two_hops, margin) = each(
    (0, 20_000, 20_000, 0),
    (1, 19_800, 19_602, 80),
    (10, 18_000, 16_200, 220),
    (99, 200, 2, 56),
  )
  var network = network_of("AB BC", loss), crossed_one = 0, crossed_two = 0
  question = Envelope { stops: ["A", "B", "C"], message: :question(SearchId(0), Title("Emma")) }
  for _ in 0..20_000 {
    network.send(question)
    if network.in_flight.is_empty() { continue }
    crossed_one += 1
    network.deliver_one()
    crossed_two += network.in_flight.size
    network.in_flight.clear()
  }

  expect (crossed_one - one_hop).abs() <= margin and (crossed_two - two_hops).abs() <= margin
}

// The tests of exchanges would show little if hints always arrived, and in order.
test "hints and acknowledgments are lost too" {
  var network = network_of("AB", 50)
  message: Message = if each(true, false) { :hints(1, Edition {}) } else { :got_hints(1, 0) }
  for _ in 0..1000 { network.send(Envelope { stops: ["A", "B"], message }) }
  expect 437 <= network.in_flight.size <= 563
}

test "any envelope in flight may be the next to arrive" {
  var network = network_of("AB"), first_to_arrive = Set<Int>()
  for _ in 0..50 {
    for id in 0..3 {
      network.send(Envelope { stops: ["A", "B"], message: :question(SearchId(id), Title("Emma")) })
    }

    network.deliver_one()
    for envelope in replace(edit network.in_flight, []) {
      if envelope.message is :answer(id, _) { first_to_arrive.add(Int(id)) }
    }
  }

  expect first_to_arrive.size == 3
}
