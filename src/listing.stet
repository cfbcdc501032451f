// Lists the results that match patterns. Like a lookup, it takes no lock and writes nothing.
import file_trees
import io
import ./lookup
import ./pattern { Pattern }
import ./prefix { Name }
import ./routing { Route, Routing }
import ./store

// Returns the names that a lookup would find and that match any pattern, each once and in order.
pub fn list(top: io.Folder, patterns: [Pattern]) -> List<Name> {
  var routing = store.read_routing(top)
  (sure, unsure) = lookup.with_stable_routing(top, edit routing, current => {
    previous = before_unconfirmed_step(top, current)
    var seen = List<Name>(), doubtful = List<Name>()
    for folder in homes_for(current, patterns) {
      for name in matching_files(top, folder, patterns) {
        if current.home_of(name) != folder { continue }

        is_doubtful = previous is some(older) and older.home_of(name) != folder
        if is_doubtful { doubtful.push(name) } else { seen.push(name) }
      }
    }

    (seen, doubtful)
  })

  var names = sure + still_found(top, unsure)
  names.sort()
  names.dedup()
  names
}

// Until a step is confirmed, a file that was deleted as it moved is still at its new home. This has
// to be asked before a folder is read, since confirming may take such a file away just afterward.
fn before_unconfirmed_step(top: io.Folder, routing: Routing) -> Routing? {
  if store.is_unconfirmed(top, routing.generation) { store.read_previous(top) } else { none }
}

fn still_found(top: io.Folder, names: [Name]) -> List<Name> {
  if names.is_empty() { return [] }

  var view = lookup.View(top)
  names.filter(name => lookup.find(top, edit view, name) is not none)
}

// The folders that could hold a match and the homes above them, each before those inside it.
fn homes_for(routing: Routing, patterns: [Pattern]) -> List<Text> {
  [""] + homes_among(routing.routes, patterns)
}

fn homes_among(routes: [Route], patterns: [Pattern]) -> List<Text> {
  var homes = List<Text>()
  for route in routes {
    if route.is_live and patterns.any(pattern => pattern.may_match_under(route.prefix)) {
      homes.push(route.folder)
    }

    homes.append(homes_among(route.children, patterns))
  }

  homes
}

// The regular files that match, whether or not this folder is their home.
fn matching_files(top: io.Folder, folder: Str, patterns: [Pattern]) -> List<Name> {
  if folder == "" { return matching_files_in(top, patterns) }

  // A lookup finds nothing in a home that's gone.
  opened = top.subfolder(folder) catch io.Error { reason: :missing | :not_folder, .. } { return [] }
  matching_files_in(opened, patterns)
}

fn matching_files_in(folder: io.Folder, patterns: [Pattern]) -> List<Name> {
  var names = List<Name>()
  file_trees.walk_in(folder, entry => {
    if entry.event is :failed(reason) and reason != :missing {
      fail file_trees.error_at(entry, reason)
    }

    if entry.event is :found(:file) and patterns.any(pattern => pattern.matches(entry.name)) {
      names.push(copy entry.name)
    }

    :skip
  })

  names
}
