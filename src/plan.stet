// Decides which prefixes get folders. It only proposes routes: any routing is safe to move to, so a
// mistake here could leave a folder crowded, but couldn't lose a file.
import ./name_order { has_in_order }
import ./prefix { Name, Prefix }
import ./routing { Limit, Route, Routing }

// About how many files one step moves.
pub type Batch = Int where it >= 1, "has to be at least 1"

// The top folder is over the limit, and what can't be moved leaves no room for two subfolders.
pub data NoRoom { fixed_entries: Size }

NoRoom is Shown {
  fn text(self) -> LogLine {
    "the limit is too low for the {@fixed_entries} entries that have to stay in the top folder"
  }
}

// Returns the routes to use after one more step, or the same routes if no folder is crowded or
// thin. `names` has every file, sorted, and `fixed` has what else is in the top folder.
pub fn next_routes(current: Routing, names: [Name], fixed: [Name], batch: Batch) -> List<Route> {
  barred = fixed.filter(entry => has_in_order(names, entry))
  top = Parent { folder: "", inherited: 0, room: current.limit - fixed.size, barred }
  if top.room < 2 and entry_count(current.routes, names) > top.room {
    fail NoRoom { fixed_entries: fixed.size }
  }

  var planner = Planner { limit: current.limit, moves_left: batch }
  planner.revise(top, current.routes, names)
}

// Where the steps would end if no file came or went.
pub fn final_routing(current: Routing, names: [Name], fixed: [Name]) -> Routing {
  var routing = current
  loop {
    routes = next_routes(routing, names, fixed, Int.max_value())
    if routes == routing.routes { return routing }

    routing.routes = routes
  }
}

// A folder whose subfolders are being chosen.
type Parent {
  folder: Str,
  inherited: Size,  // how many bytes its names all share
  room: Int,
  barred: List<Name> = [],  // files that can't live here, since a fixed entry has their name
}

fn Parent.needs(self, child: Route) -> Bool { @barred.any(name => child.prefix.covers(name)) }

// Gives a subfolder to each barred name that regrouping has left loose. That adds no entry, since
// the subfolder takes the place of the file.
fn Parent.shelter_barred(self, edit routes: List<Route>) {
  for name in @barred {
    if not routes.any(route => route.prefix.covers(name)) {
      routes = by_prefix(routes + [Route(Prefix.exactly(name), @folder, @inherited)])
    }
  }
}

// A folder is split once it's over the limit, but rejoined only while the result is at most half
// full, so that a few files coming and going don't move the rest back and forth.
fn Parent.half_full(self) -> Int { @room / 2 }

type Planner { limit: Limit, moves_left: Int }

fn Planner.revise(edit self, parent: Parent, children: [Route], names: [Name]) -> List<Route> {
  kept = @rejoin_thin(parent, children, names)
  var routes = if entry_count(kept, names) > parent.room {
    @split(parent, kept, names)
  } else {
    kept
  }

  parent.shelter_barred(edit routes)

  // When subfolders are regrouped, their new homes all have to be ready in this step. Otherwise
  // their files would fall back into the parent, and crowd it.
  if kept.any(route => not routes.any(other => other.prefix == route.prefix)) {
    var unhurried = Planner { limit: @limit, moves_left: Int.max_value() }
    unhurried.develop(edit routes, names)
    @moves_left -= names.size
  } else {
    @develop(edit routes, names)
  }

  for edit route in routes {
    if parent.needs(route) { route.is_live = true }
  }

  routes.retain(route => route.is_live or not route.children.is_empty())
  routes
}

// Makes the deepest routes live first, so each file goes straight to its final folder.
fn Planner.develop(edit self, edit routes: List<Route>, names: [Name]) {
  for edit route in routes {
    if @moves_left <= 0 { return }

    (start, end) = route.prefix.range_in(names)
    parent = Parent { folder: route.folder, inherited: route.prefix.shared().size, room: @limit }
    route.children = @revise(parent, route.children, names[start..end])
    if not route.is_live and @moves_left > 0 {
      route.is_live = true
      @moves_left -= end - start - covered_count(route.children, names)
    }
  }
}

// Returns the children that stay. The thinnest are rejoined first.
fn Planner.rejoin_thin(edit self, parent: Parent, children: [Route], names: [Name]) -> List<Route> {
  var entries = entry_count(children, names), kept = List<Route>()
  for child in children.sorted_by(child => count_in(child.prefix, names)) {
    count = count_in(child.prefix, names)
    is_thin = count <= 1 or entries - 1 + count <= parent.half_full()
    if count == 0 or (is_thin and @moves_left > 0 and not parent.needs(child)) {
      entries += count - 1
      @moves_left -= count
    } else {
      kept.push(child)
    }
  }

  by_prefix(kept)
}

// Returns subfolders that bring a crowded parent within its room, keeping its `children` if it can.
fn Planner.split(self, parent: Parent, children: [Route], names: [Name]) -> List<Route> {
  added = @add_largest_groups(parent, children, names)
  if entry_count(added, names) <= parent.room { return added }

  var regrouped = @add_largest_groups(parent, [], names)
  if entry_count(regrouped, names) > parent.room { regrouped = @pack_into_ranges(parent, names) }
  regrouped.map(route => children.first_where(child => child.prefix == route.prefix) else route)
}

fn Planner.add_largest_groups(
  self,
  parent: Parent,
  children: [Route],
  names: [Name],
) -> List<Route> {
  var routes = copy children, entries = entry_count(children, names)
  for group in loose_groups(children, names).sorted_by(group => -group.names.size) {
    if entries <= parent.half_full() or group.names.size < 2 { break }

    routes.push(Route(@prefix_for(group), parent.folder, parent.inherited))
    entries -= group.names.size - 1
  }

  by_prefix(routes)
}

// For names that branch more ways than the parent has room for. Gives each subfolder a range of
// bytes, with about as many names in each.
fn Planner.pack_into_ranges(self, parent: Parent, names: [Name]) -> List<Route> {
  groups = groups_of(names)
  total = groups.sum(group => group.names.size)
  slots = min(max(2, parent.half_full()), parent.room - (names.size - total))

  // A group goes where its middle falls. That always parts the first group from the last, so each
  // subfolder has fewer names than the parent.
  var packs = Map<Int, List<Group>>(), done = 0
  for group in groups {
    slot = (2 * done + group.names.size) * slots / (2 * total)
    packs.get_or_insert(slot, []).push(group)
    done += group.names.size
  }

  var routes = List<Route>()
  for _, pack in packs {
    first = pack[0]
    prefix = if pack.size > 1 {
      Prefix { ..first.prefix(), high: pack[pack.size - 1].prefix().high }
    } else if first.names.size > 1 {
      @prefix_for(first)
    } else {
      continue
    }

    routes.push(Route(prefix, parent.folder, parent.inherited))
  }

  routes
}

// A short prefix leaves room for future names. But a group that will be split again takes all that
// its names share, which saves a chain of folders with one entry each.
fn Planner.prefix_for(self, group: Group) -> Prefix {
  if group.names.size <= @limit { return group.prefix() }

  Prefix.exactly(group.names[0][..shared_size(group.names)])
}

// Names that are the same up to and including the byte at `depth`.
type Group { names: [Name], depth: Size }

fn Group.prefix(self) -> Prefix { Prefix.exactly(@names[0][..@depth + 1]) }

// Divides names by the first byte at which they differ. One that ends before it is in no group.
fn groups_of(names: [Name]) -> List<Group> {
  depth = shared_size(names)
  var groups = List<Group>(), rest = if names[0].size == depth { names[1..] } else { names }
  while not rest.is_empty() {
    size = rest.partition_point(name => name[depth] == rest[0][depth])
    groups.push(Group { names: rest[..size], depth })
    rest = rest[size..]
  }

  groups
}

// The largest groups that have no name in any of the `children`.
fn loose_groups(children: [Route], names: [Name]) -> List<Group> {
  var loose = List<Group>()
  for group in groups_of(names) {
    covered = covered_count(children, group.names)
    if covered == 0 {
      loose.push(group)
    } else if covered < group.names.size {
      loose.append(loose_groups(children, group.names))
    }
  }

  loose
}

// How many bytes sorted names all begin with.
fn shared_size(names: [Name]) -> Size {
  first = names[0]
  last = names[names.size - 1]
  var size: Size = 0
  while size < first.size and size < last.size and first[size] == last[size] { size += 1 }
  size
}

fn count_in(prefix: Prefix, names: [Name]) -> Int {
  (start, end) = prefix.range_in(names)
  end - start
}

fn covered_count(routes: [Route], names: [Name]) -> Int {
  routes.sum(route => count_in(route.prefix, names))
}

// The entries of a folder that has these names in or below it, and these subfolders.
fn entry_count(children: [Route], names: [Name]) -> Int {
  names.size - covered_count(children, names) + children.size
}

fn by_prefix(take routes: List<Route>) -> List<Route> {
  routes.sort_by(route => route.prefix.first())
  routes
}
