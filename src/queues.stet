// A queue of libraries' names for each title.
import ./bloom { Title }
import ./neighbors { Name }

pub type Queues { by_title: Map<Title, Deque<Name>> = Map() }

pub fn Queues.new() -> Queues { Queues {} }

pub fn Queues.push(edit self, title: Title, name: Name) {
  @by_title.get_or_insert(title, Deque()).push_back(name)
}

// Removes and returns the name that has been in the title's queue longest.
pub fn Queues.pop(edit self, title: Title) -> Name? {
  edit queue = @by_title.get(title) else return none
  queue.pop_front()
}
