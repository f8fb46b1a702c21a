// Carries envelopes between neighbors in a random order. It loses some, and drops those to or from
// a library that's offline.
part of network

// If every message were lost, an exchange of hints would never end.
pub type LossPercent = Int where 0 <= it <= 99

// Whether hints are an edition that their sender made, or an acknowledgment is of one that it
// heard. That stays true however late they arrive.
spec fn is_genuine(envelope: Envelope, libraries: Map<Name, Library>) -> Bool {
  match envelope.message {
    :hints(hops, edition) => envelope.stops.size == 2
      and side(libraries, envelope.stops[0], envelope.stops[1], hops) is some(giving)
      and edition.is_up_to(giving.told)
    :got_hints(hops, version) => envelope.stops.size == 2
      and side(libraries, envelope.stops[0], envelope.stops[1], hops) is some(hearing)
      and version <= hearing.heard.version
    :question(_, _) | :answer(_, _) => true
  }
}

fn Network.send(edit self, take outgoing: Envelope?) {
  proved require if outgoing is some(envelope) { is_genuine(envelope, @libraries) }
  claim identical(@libraries, old @libraries)
  claim identical(@in_flight, old @in_flight)
    or (old outgoing is some(envelope) and identical(@in_flight, old @in_flight + [envelope]))

  envelope = take outgoing else return
  if not @libraries[envelope.sender()].neighbors.by_name.has(envelope.recipient()) {
    panic("a library only sends to its neighbors")
  }

  draw = match envelope.message {
    :hints(_, _) | :got_hints(_, _) => @rng.below(100)
    :question(_, _) | :answer(_, _) => @search_rng.below(100)
  }

  if draw >= @loss { @in_flight.push(envelope) }
}

fn Network.deliver_all(edit self) {
  claim @shape == old @shape and keeps_books_and_links(@libraries, old @libraries)
  claim @is_faithful_to(old self) and @has_lost_no_ground(old self)

  while not @in_flight.is_empty() { @deliver_one() }
}

fn Network.deliver_one(edit self) {
  claim keeps_books_and_links(@libraries, old @libraries)
  claim @is_faithful_to(old self) and @has_lost_no_ground(old self)

  envelope = @in_flight.swap_remove(@rng.below(@in_flight.size))
  recipient: Name = envelope.recipient()
  if not @is_online(recipient) or not @is_online(envelope.sender()) { return }
  spec arrived = envelope
  spec before = old self
  reply = @libraries[recipient].receive(envelope)
  proof same_copies(@libraries, before.libraries)
  prove every home: Name, id: SearchId, title: Title, budget: Size {
    if is_truthful(arrived, home, id, title, before.libraries)
        and before.has_search(home, id, title, budget)
        and reply is some(next) {
      is_truthful(next, home, id, title, @libraries)
    }
  } by {
    cases arrived.is_at_end()
  }

  prove every home: Name, id: SearchId, title: Title, budget: Size {
    if is_truthful(arrived, home, id, title, before.libraries)
        and before.has_search(home, id, title, budget) {
      @has_search(home, id, title, budget)
    }
  } by {
    cases arrived.is_at_end()
  }

  @send(reply)
}
