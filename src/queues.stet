// A queue of libraries' names for each title.
import ./bloom { Title }
import ./neighbors { Name }

pub type Queues { by_title: Map<Title, Deque<Name>> = Map() }

pub fn Queues.new() -> Queues { Queues {} }

pub fn Queues.push(edit self, title: Title, name: Name) {
  @by_title.get_or_insert(title, Deque()).push_back(name)
}
