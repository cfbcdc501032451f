// Lists the whole tree, and compares it with the routing.
import file_trees
import io
import system
import ./layout
import ./prefix { Name }
import ./routing { Routing, parent_of }

// A file's name in a folder that isn't its home.
pub data Stray { folder: Text, name: Name }

pub data Survey {
  names: List<Name> = [],  // the files that are at home, sorted
  strays: List<Stray> = [],
  entries: Map<Text, Int> = Map(),  // how many each folder has, parents first
  fixed: List<Name> = [],           // the top folder's entries that are never moved
}

// Something in a prefix folder that's neither a result nor another prefix folder.
pub data Foreign { path: Text }

Foreign is Shown {
  fn text(self) -> LogLine {
    "{@path} isn't a regular file. Move it out of the prefix folders"
  }
}

pub fn survey(top: io.Folder, routing: Routing) -> Survey {
  var found = Survey {}
  found.entries[""] = 0
  file_trees.walk_in(top, entry => {
    if entry.event is :failed(reason) { fail file_trees.error_at(entry, reason) }
    :found(kind) = entry.event else return :enter

    path = system.decode_file_name(entry.relative_path)
    folder = parent_of(path)
    found.entries.increment(folder)
    if kind == :folder and prefix.is_folder_name(entry.name) {
      found.entries[path] = 0
      return :enter
    }

    if layout.is_reserved(entry.name) and path != layout.control_folder {
      fail layout.Reserved.name(top.name_of(path))
    }

    if kind != :file {
      if folder != "" { fail Foreign { path: top.name_of(path) } }
      found.fixed.push(copy entry.name)
    } else if routing.home_of(entry.name) == folder {
      found.names.push(copy entry.name)
    } else {
      found.strays.push(Stray { folder, name: copy entry.name })
    }

    :skip
  })

  found.names.sort()
  found
}

pub fn Survey.crowded_count(self, limit: Int) -> Int {
  claim (result == 0) == every _, count in @entries { count <= limit }

  @entries.count((_, count) => count > limit)
}

pub fn Survey.subfolders(self) -> List<Text> { @entries.keys().filter(folder => folder != "") }

// Whether there are names or folders that the routing doesn't lead to.
pub fn Survey.has_clutter(self, routing: Routing) -> Bool {
  not @strays.is_empty() or not Set.of(routing.folders()).has_all(Set.of(@subfolders()))
}
