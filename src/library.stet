// The rules that each library follows. A library knows only its own catalog and what it has been
// sent, and it acts by returning envelopes for its neighbors.
import ./bloom { Shape, Title }
import ./catalog { Catalog }
import ./neighbors { Edition, Name, Neighbors }
import ./search { Answer, Search }

// How many times a question is sent before the library that it's for counts as silent.
pub const tries_per_visit = 3

// Tells a reading room's own searches apart.
pub type SearchId = distinct Int

pub type Message =
  | hints(Edition)
  | got_hints(version: Int)
  | question(SearchId, Title)
  | answer(SearchId, Answer)

// A message on its way from the first stop to the last. It's about to reach `stops[hop]`.
pub data Envelope { stops: List<Name>, hop: Int = 1, message: Message } where 1 <= hop < stops.size

pub fn Envelope.sender(self) -> Str { @stops[@hop - 1] }

pub fn Envelope.recipient(self) -> Str { @stops[@hop] }

// `tries` counts the questions that were sent for the visit that's under way.
type Errand { search: Search, tries: Int = 0 }

pub type Library {
  pub readonly catalog: Catalog,
  pub readonly neighbors: Neighbors = Neighbors(),
  needs_revision: Bool = false,
  errands: Map<SearchId, Errand> = Map(),
  searches_begun: Int = 0,
}

pub fn Library.new(name: Str, shape: Shape) -> Library { Library { catalog: Catalog(name, shape) } }

pub fn Library.name(self) -> Str { @catalog.owner }

pub fn Library.add_neighbor(edit self, name: Str) {
  @neighbors.add(name)
  @needs_revision = true
}

pub fn Library.add_title(edit self, title: Title) {
  @catalog.add(title)
  @needs_revision = true
}

// Returns false if the library doesn't hold the title.
pub fn Library.remove_title(edit self, title: Title) -> Bool {
  @needs_revision = true
  @catalog.remove(title)
}

// Sends the latest hints to each neighbor that hasn't acknowledged them.
pub fn Library.share_hints(edit self) -> List<Envelope> {
  if @needs_revision {
    @neighbors.revise(@catalog.filter.bits)
    @needs_revision = false
  }

  @neighbors.by_name.filter_map((name, neighbor) => {
    if neighbor.is_up_to_date() { return none }
    Envelope { stops: [@name(), name], message: :hints(neighbor.told) }
  })
}

// Handles an envelope, and returns the one that it leads to, if any.
pub fn Library.receive(edit self, take envelope: Envelope) -> Envelope? {
  claim identical(@catalog, old @catalog)

  Envelope { stops, hop, message } = take envelope
  if hop < stops.size - 1 { return Envelope { stops, hop: hop + 1, message } }

  author = stops[0]
  match message {
    :hints(edition) => {
      if @neighbors.hear(author, edition) { @needs_revision = true }

      // A repeat is acknowledged too, since the first acknowledgment may have been lost.
      Envelope { stops: stops.reversed(), message: :got_hints(edition.version) }
    }
    :got_hints(version) => {
      @neighbors.acknowledge(author, version)
      none
    }
    :question(id, title) => {
      Envelope { stops: stops.reversed(), message: :answer(id, @look_up(title)) }
    }
    :answer(id, answer) => {
      edit errand = @errands.get(id) else return none
      errand.end_visit(id, author, answer)
    }
  }
}

fn Library.look_up(self, title: Title) -> Answer {
  claim (result is :held(_)) == @catalog.titles.has(title)

  if @catalog.confirm(title) is some(confirmation) { return :held(confirmation) }
  :not_here(@neighbors.leads(@catalog.shape.pattern(title)))
}

// Returns the new search's id, and its first question unless it's already over.
pub fn Library.begin_search(edit self, title: Title, budget: Size) -> (SearchId, Envelope?) {
  id = SearchId(@searches_begun)
  @searches_begun += 1

  var errand = Errand { search: Search(@name(), title, budget, @look_up(title)) }
  question = errand.ask(id)
  @errands[id] = errand
  (id, question)
}

// Call this when a search has waited too long. It asks again, or moves on to its next lead.
pub fn Library.time_out(edit self, id: SearchId) -> Envelope? {
  edit errand = @errands.get(id) else return none
  :asking(prospect) = errand.search.status else return none
  if errand.tries < tries_per_visit { return errand.ask(id) }
  errand.end_visit(id, prospect.route.library, none)
}

// Hands over a search if it has ended, and forgets it.
pub fn Library.collect(edit self, id: SearchId) -> Search? {
  claim if result is some(ended) { ended.status is not :asking(_) }

  if (try @errands.get(id)).search.status is :asking(_) { return none }
  @errands.swap_remove(id)?.search
}

fn Errand.ask(edit self, id: SearchId) -> Envelope? {
  :asking(prospect) = @search.status else return none
  @tries += 1
  Envelope { stops: prospect.route.stops(), message: :question(id, @search.title) }
}

fn Errand.end_visit(edit self, id: SearchId, library: Name, answer: Answer?) -> Envelope? {
  if not @search.end_visit(library, answer) { return none }
  @tries = 0
  @ask(id)
}
