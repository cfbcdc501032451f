// The routing: which folder is a name's home. Folders are paths below the top one, which is "".
import system
import ./prefix { Prefix }

// The most entries that a folder may have. With fewer than 3, a folder couldn't hold a file that's
// named like its prefix and still divide the rest in two.
pub type Limit = Int where it >= 3, "has to be at least 3"

// A subfolder. Its children cover parts of its prefix, in order and without overlap. A route that
// isn't live holds only its children so far, and its other names still belong further up.
pub data Route { prefix: Prefix, folder: Text, is_live: Bool, children: List<Route> = [] }

// The generation grows whenever the routes change, so a reader can tell even a split and a rejoin
// that led back to the same routes.
pub data Routing { generation: Size = 0, limit: Limit, routes: List<Route> = [] }

fn join(folder: Str, name: Str) -> Text {
  if folder == "" { name } else { "{folder}/{name}" }
}

pub fn path_in(folder: Str, name: [u8]) -> Text { join(folder, system.decode_file_name(name)) }

pub fn parent_of(path: Str) -> Str {
  if path.cut_last('/') is (parent, some(_)) { parent } else { "" }
}

// A new route inside `parent`, whose names all share `inherited` bytes.
pub fn Route.new(prefix: Prefix, parent: Str, inherited: Size) -> Route {
  Route { prefix, folder: join(parent, prefix.folder_name(inherited)), is_live: false }
}

// The lookup rule: a name's home is the deepest live route that covers it, or else the top.
pub fn Routing.home_of(self, name: [u8]) -> Str { deepest_cover(@routes, name) else "" }

fn deepest_cover(routes: [Route], name: [u8]) -> Str? {
  at = routes.partition_point(route => route.prefix.position_of(name) == :above)
  route = try routes.get(at)
  if not route.prefix.covers(name) { return none }
  if deepest_cover(route.children, name) is some(folder) { return folder }

  if route.is_live { route.folder } else { none }
}

// Every subfolder that the routing needs, each before those inside it.
pub fn Routing.folders(self) -> List<Text> { folders_of(@routes) }

fn folders_of(routes: [Route]) -> List<Text> {
  var folders = List<Text>()
  for route in routes {
    folders.push(route.folder)
    folders.append(folders_of(route.children))
  }

  folders
}
