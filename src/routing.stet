// The routing: which folder is a name's home. Folders are paths below the top one, which is "".
part proofs/routing

import system
import ./prefix { Name, Prefix }

// The most entries that a folder may have. With fewer than 3, a folder couldn't hold a file that's
// named like its prefix and still divide the rest in two.
pub type Limit = Int where it >= 3, "has to be at least 3"

// A subfolder. Its children cover parts of its prefix, in order and without overlap. A route that
// isn't live holds only its children so far, and its other names still belong further up.
pub data Route { prefix: Prefix, folder: Text, is_live: Bool, children: List<Route> = [] }

// Routes that a lookup can search. Whatever makes them is checked as it runs.
pub type Routes = List<Route> where are_well_formed(it)

pub fn are_well_formed(routes: [Route]) -> Bool {
  claim if result { are_nested(routes) }

  for at, route in routes {
    if at > 0 and not routes[at - 1].prefix.is_before(route.prefix) { return false }
    if not route.children.all(child => child.prefix.is_part_of(route.prefix)) { return false }
    if not are_well_formed(route.children) { return false }
  }

  true
}

pub spec fn are_nested(routes: [Route]) -> Bool {
  (every at in 1..routes.size { prefix.precedes(routes[at - 1].prefix, routes[at].prefix) })
    and every route in routes {
      are_nested(route.children)
        and every child in route.children { prefix.is_within(child.prefix, route.prefix) }
    }
}

// The generation grows whenever the routes change, so a reader can tell even a split and a rejoin
// that led back to the same routes.
pub data Routing { generation: Size = 0, limit: Limit, routes: Routes = [] }

fn join(folder: Str, name: Str) -> Text {
  if folder == "" { name } else { "{folder}/{name}" }
}

pub fn path_in(folder: Str, name: [u8]) -> Text { join(folder, system.decode_file_name(name)) }

pub fn parent_of(path: Str) -> Str {
  if path.cut_last('/') is (parent, some(_)) { parent } else { "" }
}

// A file whose home changes from one folder to another.
pub data Move { name: [u8], from: Str, to: Str }

pub fn Move.old_path(self) -> Text { path_in(@from, @name) }
pub fn Move.new_path(self) -> Text { path_in(@to, @name) }

// A new route inside `parent`, whose names all share `inherited` bytes.
pub fn Route.new(prefix: Prefix, parent: Str, inherited: Size) -> Route {
  Route { prefix, folder: join(parent, prefix.folder_name(inherited)), is_live: false }
}

// The lookup rule's first step: a name's home is the deepest live route that covers it, or else the
// top.
pub fn Routing.home_of(self, name: [u8]) -> Str {
  // README.md's rule: the folder of the last `route` line that covers the name, or else the top.
  claim result == (last_cover(lines_of(@routes), name) else "")

  deepest_cover(@routes, name) else ""
}

// The routes in the order of the record's lines.
pub spec fn lines_of(routes: [Route]) -> [Route] {
  routes.flat_map(route => [route] + lines_of(route.children))
}

pub spec fn last_cover(lines: [Route], name: [u8]) -> Text? {
  claim if result is some(folder) {
    any line in lines { line.folder == folder }
  }

  line = try lines.last()
  if line.is_live and line.prefix.place_of(name) == :inside { return line.folder }

  last_cover(lines[..lines.size - 1], name)
}

fn deepest_cover(routes: [Route], name: [u8]) -> Str? {
  proved require are_nested(routes)
  claim result == last_cover(lines_of(routes), name)

  at = routes.partition_point(route => route.prefix.position_of(name) == :above)
  proof only_candidate(routes, at, name)
  route = try routes.get(at)
  if not route.prefix.covers(name) { return none }
  if deepest_cover(route.children, name) is some(folder) { return folder }

  if route.is_live { route.folder } else { none }
}

// Every subfolder that the routing needs, each before those inside it.
pub fn Routing.folders(self) -> List<Text> {
  claim every line in lines_of(@routes) { result.has(line.folder) }

  folders_of(@routes)
}

fn folders_of(routes: [Route]) -> List<Text> {
  claim every line in lines_of(routes) { result.has(line.folder) }

  var folders = List<Text>()
  for route in routes {
    folders.push(route.folder)
    folders.append(folders_of(route.children))
  }

  folders
}

// The old and new homes that any name could have. A name has the same homes as the last edge of a
// route before it, so only the edges have to be tried.
pub fn home_pairs(older: Routing, newer: Routing) -> List<(Text, Text)> {
  claim every name: [u8] {
    result.has((older.home_by_rule(name), newer.home_by_rule(name)))
  }

  edges = [Name()] + edges_of(older.routes) + edges_of(newer.routes)
  pairs = edges.map(edge => (Text(older.home_of(edge)), Text(newer.home_of(edge))))
  prove every name: [u8] {
    pairs.has((older.home_by_rule(name), newer.home_by_rule(name)))
  } by {
    // One edge stands for the name under both routings.
    same_cover_as_edge(lines_of(older.routes), edges, name)
    same_cover_as_edge(lines_of(newer.routes), edges, name)
    prove edges.has(edge_before(edges, name))
  }

  pairs
}

// The names at which a route begins, or has just ended.
fn edges_of(routes: [Route]) -> List<Name> {
  claim has_edges(result, lines_of(routes))

  var edges = List<Name>()
  for route in routes {
    edges.push(route.prefix.first())
    if route.prefix.beyond() is some(name) { edges.push(name) }
    edges.append(edges_of(route.children))
  }

  edges
}
