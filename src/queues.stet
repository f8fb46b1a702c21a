// A queue of libraries' names for each title.
import ./names { Name }
import ./titles { Title }

pub type Queues { by_title: Map<Title, Deque<Name>> = Map() }

pub fn Queues.new() -> Queues { Queues {} }

// A title's queue, from the front.
pub spec fn Queues.names(self, title: Title) -> [Name] {
  if @by_title.get(title) is some(queue) { queue.items() } else { [] }
}

pub spec fn Queues.is_same_except(self, title: Title, was: Queues) -> Bool {
  every other: Title { other == title or @names(other) == was.names(other) }
}

pub fn Queues.length(self, title: Title) -> Size {
  claim result == @names(title).size

  @by_title.get(title)?.size else 0
}

pub fn Queues.total_length(self) -> Int { @by_title.map((_, queue) => queue.size).sum() }

// The name that has been in the title's queue longest.
pub fn Queues.first(self, title: Title) -> Name? {
  claim result == @names(title).first()

  (try @by_title.get(title)).first()
}

pub fn Queues.push(edit self, title: Title, name: Name) {
  claim @names(title) == (old self).names(title) + [name] and @is_same_except(title, old self)

  @by_title.get_or_insert(title, Deque()).push_back(name)
}

// Removes and returns the name that has been in the title's queue longest.
pub fn Queues.pop(edit self, title: Title) -> Name? {
  claim @is_same_except(title, old self)
  claim if result is some(name) {
    (old self).names(title) == [name] + @names(title)
  } else {
    (old self).names(title).is_empty() and @names(title).is_empty()
  }

  edit queue = @by_title.get(title) else return none
  queue.pop_front()
}

// Empties the title's queue, and returns its names in order.
pub fn Queues.pop_all(edit self, title: Title) -> List<Name> {
  claim result == (old self).names(title) and @names(title).is_empty()
  claim @is_same_except(title, old self)

  queue = @by_title.swap_remove(title) else return []
  queue.into_list()
}
