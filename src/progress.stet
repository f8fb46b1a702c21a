// Keeps track of which libraries have fallen behind with their hints, and by how many layers. The
// top of exchange.stet says what the words here mean.
part of network

// A number of layers, counted from the one for one hop.
type LayerCount = Int where 0 <= it <= max_hops

// How many layers of its hints each library has up to date. One that has all of them has no entry.
type Progress { counts: Map<Name, LayerCount> = Map() }

fn Progress.layers_up_to_date(self, name: Name) -> LayerCount { @counts.get(name) else max_hops }

fn Progress.libraries_behind(self) -> List<Name> { @counts.keys() }

fn Progress.record(edit self, name: Name, layers: LayerCount) {
  if layers == max_hops { _ = @counts.swap_remove(name) } else { @counts[name] = layers }
}

// Makes a change to a library's catalog or links, and leaves its neighbors behind if that gives it
// news for them. If it had news already they're behind already, so a long catalog marks them once.
fn Progress.track_change<R>(
  edit self,
  edit libraries: Map<Name, Library>,
  name: Name,
  change: fn(edit Library) -> R,
) -> R {
  edit library = libraries[name]
  had_news = library.needs_revision(1)
  outcome = change(edit library)
  if library.needs_revision(1) and not had_news { @leave_neighbors_behind(libraries, name, 0) }
  outcome
}

// Whether libraries have only fallen behind, and none is now more than a layer ahead of a neighbor
// that has.
spec fn Progress.has_fallen(self, before: Progress, libraries: Map<Name, Library>) -> Bool {
  (every name: Name { @layers_up_to_date(name) <= before.layers_up_to_date(name) })
    and every giver: Name, hearer: Name {
      if @layers_up_to_date(giver) < before.layers_up_to_date(giver)
          and are_linked(libraries, giver, hearer) {
        @layers_up_to_date(hearer) <= @layers_up_to_date(giver) + 1
      }
    }
}

// Marks a library as up to date in no more than `most` layers. What it passes on is a hop further
// off, so its neighbors keep a layer more.
fn Progress.fall_behind(edit self, libraries: Map<Name, Library>, name: Name, most: LayerCount) {
  claim @layers_up_to_date(name) <= most and @has_fallen(old self, libraries)

  if @layers_up_to_date(name) <= most { return }
  @record(name, most)
  if most + 1 < max_hops { @leave_neighbors_behind(libraries, name, most + 1) }
}

fn Progress.leave_neighbors_behind(
  edit self,
  libraries: Map<Name, Library>,
  name: Name,
  most: LayerCount,
) {
  claim every other: Name {
    if are_linked(libraries, name, other) { @layers_up_to_date(other) <= most }
  }

  claim @has_fallen(old self, libraries)

  for neighbor, _ in libraries[name].neighbors.by_name { @fall_behind(libraries, neighbor, most) }
}

// Whether `hearer` has acknowledged a layer from `giver` that was made from up-to-date hints.
fn Progress.is_settled(
  self,
  libraries: Map<Name, Library>,
  giver: Name,
  hearer: Name,
  hops: Hops,
) -> Bool {
  @layers_up_to_date(giver) >= hops - 1
    and libraries.get(giver) is some(library)
    and not library.needs_revision(hops)
    and library.neighbors.by_name.get(hearer) is some(neighbor)
    and neighbor.layer(hops).acknowledged >= neighbor.layer(hops).told.version
}
