// Lists the results that match patterns. Like a lookup, it takes no lock and writes nothing.
import file_trees
import io
import ./layout
import ./lookup
import ./marker
import ./name_order { has_in_order, in_order }
import ./pattern { Pattern }
import ./prefix { Name, Prefix }
import ./routing { Route, Routing, are_nested, last_cover, lines_of, parent_of }
import ./store
import ./unfinished

// Returns the names that a lookup would find and that match any pattern, each once and in order.
// Starting over whenever the record changed could take until balancing had finished. So what has
// been read is kept, and only the names that haven't been are followed to their new homes.
pub fn list(top: io.Folder, patterns: [Pattern]) -> List<Name> {
  claim if succeeds { all_match(result, patterns) }
  claim if succeeds {
    every at in 1..result.size { result[at - 1] < result[at] }
  }

  // Reading the record may sync its folder, as it does for a lookup.
  claim never uses files except [files.read, io.Folder.sync]
  claim io.File.lock never called

  var search = Search(top, patterns), seen = Seen {}
  while search.unread.pop() is some(home) {
    invariant all_match(seen.sure, patterns) and all_match(seen.doubtful, patterns)

    reading = read_home(top, search.routing, home, patterns)
    for name in reading.names {
      match search.standing_of(name, reading) {
        :sure => seen.sure.push(name)
        :doubtful => seen.doubtful.push(name)
        :ignored => {}
      }
    }

    if take reading.change is some(change) { search.follow(top, patterns, home.folder, change) }
  }

  results_of(top, seen)
}

spec fn all_match(names: [Name], patterns: [Pattern]) -> Bool {
  every name in names { is_wanted(name, patterns) }
}

spec fn is_wanted(name: [u8], patterns: [Pattern]) -> Bool {
  any pattern in patterns { pattern.fits(name) }
}

// How far a listing has got.
type Search {
  routing: Routing,
  previous: Routing?,  // the routing before it, if its step was unconfirmed
  unread: List<Home>,  // the last is read next
}

fn Search.new(top: io.Folder, patterns: [Pattern]) -> Search {
  routing = store.read_routing(top)
  previous = before_unconfirmed_step(top, routing)

  // The top folder is read first, or a waiting file could leave it for a home that has been read.
  // Otherwise a parent comes after its subfolders, or each rejoin would mean reading it again.
  var unread = homes_for(routing, patterns)
  unread.push(unread.remove(0))
  Search { routing, previous, unread }
}

// Goes on under the newer record, after it changed as `folder` was being read.
fn Search.follow(
  edit self,
  top: io.Folder,
  patterns: [Pattern],
  folder: Str,
  take change: RecordChange,
) {
  others = Set.of(@unread.map(home => home.folder))
  homes = unread_homes(@routing, change.newer, others, folder, change.is_read)
  @unread = homes_for(change.newer, patterns).filter(home => homes.has(home.folder))
  @routing = take change.newer
  @previous = before_unconfirmed_step(top, @routing)
}

// What one read of a folder gave.
type Reading {
  folder: Text,
  names: List<Name>,
  may_have_links: Bool,  // it's the top folder, and a step was unfinished
  change: RecordChange?,
}

// A change of the record as a folder was being read. With `is_read`, the names that have stayed in
// the folder were all seen.
type RecordChange { newer: Routing, is_read: Bool }

fn read_home(top: io.Folder, routing: Routing, home: Home, patterns: [Pattern]) -> Reading {
  claim if succeeds { all_match(result.names, patterns) }

  folder = home.folder
  may_have_links = folder == "" and unfinished.has_any_step(top)
  files = files_in(top, routing, folder, patterns_under(home.prefix, patterns))
  var change: RecordChange? = none
  if files is none or not is_current(top, routing) {
    // One step doesn't touch the names that stay. But two can take one away and bring it back.
    newer = store.read_routing(top)
    is_read = files is not none and newer.generation == routing.generation + 1
    change = RecordChange { newer, is_read }
  }

  Reading { folder, names: files else [], may_have_links, change }
}

// What seeing a file shows. A doubtful one takes a lookup too, since it may be a step's link to a
// deleted file. An ignored one is no result, or will be seen at its home.
type Standing = sure | doubtful | ignored

fn Search.standing_of(self, name: Name, reading: Reading) -> Standing {
  if @stayed_at_home(name, reading) {
    has_just_moved = @previous is some(older) and older.home_of(name) != reading.folder
    return if has_just_moved { :doubtful } else { :sure }
  }

  // Away from its home, only a waiting file counts.
  if reading.folder != "" { return :ignored }
  if reading.change is not none { return :doubtful }
  if layout.is_reserved(name) { return :ignored }

  if reading.may_have_links { :doubtful } else { :sure }
}

// Whether the folder was this name's home for the whole of the reading.
fn Search.stayed_at_home(self, name: Name, reading: Reading) -> Bool {
  if @routing.home_of(name) != reading.folder { return false }

  some(change) = reading.change else return true
  change.is_read and change.newer.home_of(name) == reading.folder
}

// The files that have been seen so far. One that moved may have been seen at both its homes.
type Seen { sure: List<Name> = [], doubtful: List<Name> = [] }

// The sure names, and the doubtful ones that a lookup finds.
fn results_of(top: io.Folder, take seen: Seen) -> List<Name> {
  claim if succeeds {
    every name in result { (old seen).sure.has(name) or (old seen).doubtful.has(name) }
  }

  claim if succeeds {
    every at in 1..result.size { result[at - 1] < result[at] }
  }

  // Most of a step's links in the top folder are to files that were seen at home.
  sure = in_order(seen.sure)
  doubtful = in_order(seen.doubtful).filter(name => not has_in_order(sure, name))
  if doubtful.is_empty() { sure } else { in_order(sure + still_found(top, doubtful)) }
}

fn is_current(top: io.Folder, routing: Routing) -> Bool {
  store.read_generation(top) == routing.generation
}

// Where the names that haven't been read now are, if the record changed as `folder` was being read.
fn unread_homes(
  older: Routing,
  newer: Routing,
  unread: Set<Text>,
  folder: Str,
  is_read: Bool,
) -> Set<Text> {
  var homes = Set<Text>()
  for (from, to) in routing.home_pairs(older, newer) {
    if unread.has(from) or (from == folder and (to != folder or not is_read)) { homes.add(to) }
  }

  homes
}

// Until a step is confirmed, a file that was deleted as it moved is still at its new home. This has
// to be asked before a folder is read, since confirming may take such a file away just afterward.
fn before_unconfirmed_step(top: io.Folder, routing: Routing) -> Routing? {
  if marker.is_unconfirmed(top, routing.generation) { store.read_previous(top) } else { none }
}

fn still_found(top: io.Folder, names: [Name]) -> List<Name> {
  claim if succeeds {
    every name in result { names.has(name) }
  }

  var view = lookup.View(top)
  names.filter(name => lookup.find(top, edit view, name) is not none)
}

// The top folder has no prefix.
data Home { folder: Text, prefix: Prefix? }

// The folders that could hold a match and the homes above them, each before those inside it.
fn homes_for(routing: Routing, patterns: [Pattern]) -> List<Home> {
  // The home of every name that matches is among them.
  claim every name: [u8] {
    if is_wanted(name, patterns) {
      any home in result { home.folder == routing.home_by_rule(name) }
    }
  }

  [Home { folder: "", prefix: none }] + homes_among(routing.routes, patterns)
}

fn homes_among(routes: [Route], patterns: [Pattern]) -> List<Home> {
  proved require are_nested(routes)
  claim every name: [u8] {
    if is_wanted(name, patterns) and last_cover(lines_of(routes), name) is some(folder) {
      any home in result { home.folder == folder }
    }
  }

  var homes = List<Home>()
  for at, route in routes {
    proof routing.one_more_route(routes, at)
    wanted = patterns_under(route.prefix, patterns)
    if wanted.is_empty() { continue }

    if route.is_live {
      homes.push(Home { folder: route.folder, prefix: route.prefix })
    }

    homes.append(homes_among(route.children, wanted))
  }

  homes
}

fn patterns_under(prefix: Prefix?, patterns: [Pattern]) -> List<Pattern> {
  claim every name: [u8] {
    if is_wanted(name, patterns)
        and (prefix is none or (prefix is some(covering) and covering.place_of(name) == :inside)) {
      is_wanted(name, result)
    }
  }

  some(covering) = prefix else return patterns
  patterns.filter(pattern => pattern.may_match_under(covering))
}

// Returns none if the folder couldn't be read, and a step may have removed it. On NFS, the error
// for that isn't :missing.
fn files_in(top: io.Folder, routing: Routing, folder: Str, patterns: [Pattern]) -> List<Name>? {
  matching_files(top, folder, patterns) catch e {
    if folder == "" or is_current(top, routing) { fail e }
    return none
  }
}

// The regular files that match, whether or not this folder is their home.
fn matching_files(top: io.Folder, folder: Str, patterns: [Pattern]) -> List<Name> {
  claim if succeeds { all_match(result, patterns) }

  if folder == "" { return matching_files_in(top, patterns) }

  opened = top.subfolder(folder) catch e {
    // A lookup finds nothing in a home that's gone.
    if e.reason is :missing | :not_folder { return [] }

    // If it's a folder above that can't be read, the error should name that one.
    if e.reason == :denied { _ = matching_files(top, parent_of(folder), []) }
    fail e
  }

  matching_files_in(opened, patterns)
}

fn matching_files_in(folder: io.Folder, patterns: [Pattern]) -> List<Name> {
  claim if succeeds { all_match(result, patterns) }

  var names = List<Name>()
  file_trees.walk_in(folder, entry => {
    if entry.event is :failed(reason) and reason != :missing {
      fail file_trees.error_at(entry, reason)
    }

    if entry.event is :found(:file) and patterns.any(pattern => pattern.matches(entry.name)) {
      names.push(copy entry.name)
    }

    :skip
  })

  names
}
