// Lists the results that match patterns. Like a lookup, it takes no lock and writes nothing.
import file_trees
import io
import ./layout
import ./lookup
import ./marker
import ./name_order { has_in_order, in_order }
import ./pattern { Pattern }
import ./prefix { Name, Prefix }
import ./routing { Route, Routing, are_nested, last_cover, lines_of, parent_of }
import ./store
import ./unfinished

// Returns the names that a lookup would find and that match any pattern, each once and in order.
// Starting over whenever the record changed could take until balancing had finished. So what has
// been read is kept, and only the names that haven't been are followed to their new homes.
pub fn list(top: io.Folder, patterns: [Pattern]) -> List<Name> {
  claim if succeeds { all_match(result, patterns) }
  claim if succeeds {
    every at in 1..result.size { result[at - 1] < result[at] }
  }

  // Reading the record may sync its folder, as it does for a lookup.
  claim never uses files except [files.read, io.Folder.sync]
  claim io.File.lock never called

  var routing = store.read_routing(top), previous = before_unconfirmed_step(top, routing)
  var unread = homes_for(routing, patterns), seen = Seen {}

  // The top folder is read first, or a waiting file could leave it for a home that has been read.
  // Otherwise a parent comes after its subfolders, or each rejoin would mean reading it again.
  unread.push(unread.remove(0))
  while unread.pop() is some(Home { folder, prefix }) {
    invariant all_match(seen.sure, patterns) and all_match(seen.doubtful, patterns)

    may_have_links = folder == "" and unfinished.has_any_step(top)
    files = files_in(top, routing, folder, patterns_under(prefix, patterns))
    if files is some(names) and is_current(top, routing) {
      for name in names {
        if routing.home_of(name) == folder {
          seen.add(name, folder, previous)
        } else if folder == "" and not layout.is_reserved(name) {
          if may_have_links { seen.doubtful.push(name) } else { seen.sure.push(name) }
        }
      }

      continue
    }

    // One step doesn't touch the names that stay. But two can take one away and bring it back.
    newer = store.read_routing(top)
    is_read = files is not none and newer.generation == routing.generation + 1
    for name in files else [] {
      invariant all_match(seen.sure, patterns) and all_match(seen.doubtful, patterns)

      if is_read and routing.home_of(name) == folder and newer.home_of(name) == folder {
        seen.add(name, folder, previous)
      } else if folder == "" {
        seen.doubtful.push(name)
      }
    }

    others = Set.of(unread.map(home => home.folder))
    homes = unread_homes(routing, newer, others, folder, is_read)
    unread = homes_for(newer, patterns).filter(home => homes.has(home.folder))
    routing = newer
    previous = before_unconfirmed_step(top, routing)
  }

  // Most of a step's links in the top folder are to files that were seen at home.
  sure = in_order(seen.sure)
  doubtful = in_order(seen.doubtful).filter(name => not has_in_order(sure, name))
  if doubtful.is_empty() { sure } else { in_order(sure + still_found(top, doubtful)) }
}

spec fn all_match(names: [Name], patterns: [Pattern]) -> Bool {
  every name in names { is_wanted(name, patterns) }
}

spec fn is_wanted(name: [u8], patterns: [Pattern]) -> Bool {
  any pattern in patterns { pattern.fits(name) }
}

// The files that were seen at home or in the top folder. A doubtful one takes a lookup too, since
// it may be a step's link to a deleted file.
type Seen { sure: List<Name> = [], doubtful: List<Name> = [] }

fn Seen.add(edit self, name: Name, home: Str, previous: Routing?) {
  has_just_moved = previous is some(older) and older.home_of(name) != home
  if has_just_moved { @doubtful.push(name) } else { @sure.push(name) }
}

fn is_current(top: io.Folder, routing: Routing) -> Bool {
  store.read_generation(top) == routing.generation
}

// Where the names that haven't been read now are, if the record changed as `folder` was being read.
fn unread_homes(
  older: Routing,
  newer: Routing,
  unread: Set<Text>,
  folder: Str,
  is_read: Bool,
) -> Set<Text> {
  var homes = Set<Text>()
  for (from, to) in routing.home_pairs(older, newer) {
    if unread.has(from) or (from == folder and (to != folder or not is_read)) { homes.add(to) }
  }

  homes
}

// Until a step is confirmed, a file that was deleted as it moved is still at its new home. This has
// to be asked before a folder is read, since confirming may take such a file away just afterward.
fn before_unconfirmed_step(top: io.Folder, routing: Routing) -> Routing? {
  if marker.is_unconfirmed(top, routing.generation) { store.read_previous(top) } else { none }
}

fn still_found(top: io.Folder, names: [Name]) -> List<Name> {
  claim if succeeds {
    every name in result { names.has(name) }
  }

  var view = lookup.View(top)
  names.filter(name => lookup.find(top, edit view, name) is not none)
}

// The top folder has no prefix.
data Home { folder: Text, prefix: Prefix? }

// The folders that could hold a match and the homes above them, each before those inside it.
fn homes_for(routing: Routing, patterns: [Pattern]) -> List<Home> {
  // The home of every name that matches is among them.
  claim every name: [u8] {
    if is_wanted(name, patterns) {
      any home in result { home.folder == routing.home_by_rule(name) }
    }
  }

  [Home { folder: "", prefix: none }] + homes_among(routing.routes, patterns)
}

fn homes_among(routes: [Route], patterns: [Pattern]) -> List<Home> {
  proved require are_nested(routes)
  claim every name: [u8] {
    if is_wanted(name, patterns) and last_cover(lines_of(routes), name) is some(folder) {
      any home in result { home.folder == folder }
    }
  }

  var homes = List<Home>()
  for at, route in routes {
    proof routing.one_more_route(routes, at)
    wanted = patterns_under(route.prefix, patterns)
    if wanted.is_empty() { continue }

    if route.is_live {
      homes.push(Home { folder: route.folder, prefix: route.prefix })
    }

    homes.append(homes_among(route.children, wanted))
  }

  homes
}

fn patterns_under(prefix: Prefix?, patterns: [Pattern]) -> List<Pattern> {
  claim every name: [u8] {
    if is_wanted(name, patterns)
        and (prefix is none or (prefix is some(covering) and covering.place_of(name) == :inside)) {
      is_wanted(name, result)
    }
  }

  some(covering) = prefix else return patterns
  patterns.filter(pattern => pattern.may_match_under(covering))
}

// Returns none if the folder couldn't be read, and a step may have removed it. On NFS, the error
// for that isn't :missing.
fn files_in(top: io.Folder, routing: Routing, folder: Str, patterns: [Pattern]) -> List<Name>? {
  matching_files(top, folder, patterns) catch e {
    if folder == "" or is_current(top, routing) { fail e }
    return none
  }
}

// The regular files that match, whether or not this folder is their home.
fn matching_files(top: io.Folder, folder: Str, patterns: [Pattern]) -> List<Name> {
  claim if succeeds { all_match(result, patterns) }

  if folder == "" { return matching_files_in(top, patterns) }

  opened = top.subfolder(folder) catch e {
    // A lookup finds nothing in a home that's gone.
    if e.reason is :missing | :not_folder { return [] }

    // If it's a folder above that can't be read, the error should name that one.
    if e.reason == :denied { _ = matching_files(top, parent_of(folder), []) }
    fail e
  }

  matching_files_in(opened, patterns)
}

fn matching_files_in(folder: io.Folder, patterns: [Pattern]) -> List<Name> {
  claim if succeeds { all_match(result, patterns) }

  var names = List<Name>()
  file_trees.walk_in(folder, entry => {
    if entry.event is :failed(reason) and reason != :missing {
      fail file_trees.error_at(entry, reason)
    }

    if entry.event is :found(:file) and patterns.any(pattern => pattern.matches(entry.name)) {
      names.push(copy entry.name)
    }

    :skip
  })

  names
}
