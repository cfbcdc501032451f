// Finds a result by its name. A lookup takes no lock and writes nothing.
import io
import ./marker
import ./routing { Move, Routing, path_in }
import ./store
import ./unfinished { Step, change_to }
import ./waiting

// Calls `look` with the routing until the record stays the same during a call. Only then does a
// miss mean anything, since a step removes old names right after it changes the record.
pub fn with_stable_routing<T: Owned, E>(
  top: io.Folder,
  edit routing: Routing,
  look: fn(Routing) -> T fails E,
) -> T {
  // The answer is that of a look that was made under this routing.
  claim if succeeds {
    any look_under<T>(used, _) returned seen { used == routing and identical(seen, result) }
  }

  // The record was last read after that look, and it still had the routing's generation.
  claim if succeeds {
    after look_under<T>(_, _) returned _ { store.read_generation returned _ }
  }

  claim if succeeds {
    last store.read_generation returned latest and latest == routing.generation
  }

  loop {
    seen = look_under(routing, look)
    if store.read_generation(top) == routing.generation { return seen }

    routing = store.read_routing(top)
  }
}

// A claim can name the calls of this function, but not those of a closure.
fn look_under<T: Owned, E>(routing: Routing, look: fn(Routing) -> T fails E) -> T { look(routing) }

// What lookups have read so far, since a record is too large to read for each name. It may be out
// of date, and each lookup brings it up to date.
pub type View { routing: Routing, step: Step }

pub fn View.new(top: io.Folder) -> View {
  routing = store.read_routing(top)
  View { step: Step(routing.generation), routing }
}

// Returns the file's path below `top`.
pub fn find(top: io.Folder, edit view: View, name: [u8]) -> Text? {
  // Reading the record may sync its folder.
  claim never uses files except [files.read, io.Folder.sync]
  claim io.File.lock never called

  look_up(top, edit view, name, path => {
    if top.stat(path)?.kind == :file { some(Text(path)) } else { none }
  })
}

// Like `find`, but a later step can't take the answer away.
pub fn open(top: io.Folder, edit view: View, name: [u8]) -> io.File? {
  claim never uses files except [files.read, io.Folder.sync]
  claim io.File.lock never called

  look_up(top, edit view, name, path => open_file(top, path))
}

fn look_up<T: Owned>(
  top: io.Folder,
  edit view: View,
  name: [u8],
  look_at: fn(Str) -> T? fails io.Error,
) -> T? {
  with_stable_routing(top, edit view.routing, current => {
    if view.step.generation != current.generation { view.step = Step(current.generation) }
    look_everywhere(top, current, edit view.step, name, look_at)
  })
}

fn look_everywhere<T: Owned>(
  top: io.Folder,
  routing: Routing,
  edit step: Step,
  name: [u8],
  look_at: fn(Str) -> T? fails io.Error,
) -> T? {
  // If any look at home sees a result, that's the answer.
  claim if succeeds {
    every look_at_home<T>(_, _, _, _, _) returned seen { seen is none or identical(seen, result) }
  }

  // Home is looked at again after the top folder.
  claim if succeeds {
    after look_in_top<T>(_, _, _, _, _) returned _ {
      look_at_home<T>(_, routing, _, name, _) returned _
    }
  }

  // A name that belongs in a subfolder is missing only if the top folder has no waiting file.
  claim if succeeds and result is none and routing.home_of(name) != "" {
    look_in_top<T>(_, routing, _, name, _) returned none
  }

  at_home = look_at_home(top, routing, edit step, name, look_at)
  if at_home is not none or routing.home_of(name) == "" { return at_home }

  in_top = look_in_top(top, routing, edit step, name, look_at)

  // The record doesn't change when a file is taken in, so it may have got home in the meantime.
  look_at_home(top, routing, edit step, name, look_at) else in_top
}

fn look_at_home<T: Owned>(
  top: io.Folder,
  routing: Routing,
  edit step: Step,
  name: [u8],
  look_at: fn(Str) -> T? fails io.Error,
) -> T? {
  // If the file was deleted or replaced as it moved, its home still has the version before that.
  if changed_old_path(top, routing, edit step, name) is some(old_path) {
    seen = look_at(old_path)
    if changed_old_path(top, routing, edit step, name) is not none { return seen }
  }

  look_at(path_in(routing.home_of(name), name))
}

// Returns the old path of a file that was deleted or replaced there, if its step has yet to notice.
fn changed_old_path(top: io.Folder, routing: Routing, edit step: Step, name: [u8]) -> Text? {
  if not marker.is_unconfirmed(top, routing.generation) { return none }

  old_home = try step.old_home_of(top, name)
  move = Move { name, from: old_home, to: routing.home_of(name) }
  if move.from == move.to or change_to(top, edit step, move) == :unchanged { return none }

  move.old_path()
}

fn look_in_top<T: Owned>(
  top: io.Folder,
  routing: Routing,
  edit step: Step,
  name: [u8],
  look_at: fn(Str) -> T? fails io.Error,
) -> T? {
  claim if succeeds and result is not none { waiting.has_file(_, routing, _, name) returned true }

  if waiting.has_file(top, routing, edit step, name) { look_at(path_in("", name)) } else { none }
}

fn open_file(top: io.Folder, path: Str) -> io.File? {
  top.open(path) catch io.Error { reason: :missing | :is_folder | :not_file | :link, .. } {
    return none
  }
}
