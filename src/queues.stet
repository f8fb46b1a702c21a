// A queue of libraries' names for each title.
import ./bloom { Title }
import ./neighbors { Name }

pub type Queues { by_title: Map<Title, Deque<Name>> = Map() }

pub fn Queues.new() -> Queues { Queues {} }

pub fn Queues.length(self, title: Title) -> Size { @by_title.get(title)?.size else 0 }

pub fn Queues.total_length(self) -> Int { @by_title.map((_, queue) => queue.size).sum() }

pub fn Queues.push(edit self, title: Title, name: Name) {
  @by_title.get_or_insert(title, Deque()).push_back(name)
}

// Removes and returns the name that has been in the title's queue longest.
pub fn Queues.pop(edit self, title: Title) -> Name? {
  edit queue = @by_title.get(title) else return none
  queue.pop_front()
}

// Empties the title's queue, and returns its names in order.
pub fn Queues.pop_all(edit self, title: Title) -> List<Name> {
  queue = @by_title.swap_remove(title) else return []
  queue.into_list()
}
