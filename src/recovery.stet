// Deals with names that aren't at home: those that an interrupted step left, and files that a job
// wrote straight into the top folder. The records, the links and the step's list tell them apart.
import io
import system
import ./aside
import ./intake { Renames }
import ./layout
import ./locks { Turn }
import ./marker { LinkList }
import ./moves
import ./prefix { Name }
import ./routing { Routing, path_in }
import ./store
import ./survey { Stray, Survey, survey }
import ./tree
import ./waiting

// How a name may have come to be where it is.
type Origin =
  | arrival    // no unfinished step would have left it here, so somebody put it here
  | abandoned  // it's in a folder that a step made, and that no lookup has ever led to
  | unclear    // it may be a deleted file's last name, or a job's new file

// What's at the name's home.
type Home = same_file | other_file | nothing

type Fate = unlink | move_home | set_aside

table fate_of(origin: Origin, home: Home) -> Fate {
  _          | :same_file  => :unlink
  :abandoned | _           => :unlink
  :arrival   | :nothing    => :move_home
  :arrival   | :other_file => :set_aside
  :unclear   | _           => :set_aside
}

// What a step may have left behind never gets a home, so a deleted file can't come back.
claim every origin: Origin, home: Home {
  if origin != :arrival { fate_of(origin, home) != :move_home }
}

// What a person may have put there is never the last name that's removed, and it replaces nothing.
claim every origin: Origin, home: Home {
  if origin != :abandoned and home != :same_file { fate_of(origin, home) != :unlink }
}

claim every origin: Origin, home: Home {
  if home != :nothing { fate_of(origin, home) != :move_home }
}

// A new file with a free name is always taken in.
claim fate_of(:arrival, :nothing) == :move_home

fn origin_of(stray: Stray, turn: Turn, list: LinkList, routed_folders: Set<Text>) -> Origin {
  claim (result == :arrival)
    == (turn.spare_folder_of(stray.name) != stray.folder
      or (stray.folder == ""
        and turn.unfinished is some(:unlinking(_))
        and list.rules_out(stray.name)))

  // Lookups take a file in the top folder for a job's just when recovery does.
  claim if stray.folder == "" {
    (result == :arrival) == not waiting.may_be_link(turn.unfinished, list, stray.name)
  }

  if turn.spare_folder_of(stray.name) != stray.folder { return :arrival }

  has_record_changed = turn.unfinished is some(:unlinking(_))
  if stray.folder == "" and has_record_changed and list.rules_out(stray.name) { return :arrival }

  is_new_folder = stray.folder != "" and not routed_folders.has(stray.folder)
  if not has_record_changed and is_new_folder { :abandoned } else { :unclear }
}

// How many names met each fate.
pub data Tally { unlinked: Size = 0, moved_home: Size = 0, set_aside: Size = 0 }

fn Tally.count(edit self, fate: Fate?) {
  match fate {
    some(:unlink) => @unlinked += 1
    some(:move_home) => @moved_home += 1
    some(:set_aside) => @set_aside += 1
    none => {}
  }
}

pub fn Tally.summary(self) -> Text {
  removed = @unlinked.with_noun("leftover name", "leftover names")
  "removed {removed}, took in {@moved_home.with_noun("file", "files")}, set {@set_aside} aside"
}

// Confirms a step that was interrupted just after it changed the record, so that what's at a name's
// home can be trusted. Returns the names whose homes had only a deleted file's link.
pub fn confirm_interrupted(top: io.Folder, turn: Turn) -> Set<Name> {
  some(:unlinking(previous)) = turn.unfinished else return Set()
  if not marker.is_unconfirmed(top, turn.routing.generation) { return Set() }

  found = durable_survey(top, turn.routing)
  moving = moves.moves_between(previous, turn.routing, found.names)
  kept = moves.confirm(top, turn.routing.generation, moving)
  moves.names_of(moving).difference(moves.names_of(kept))
}

// A step that's killed as it makes a folder leaves it empty, and closed to other users. They can
// remove it, but couldn't list the tree while it's there.
pub fn remove_empty_new_folders(top: io.Folder, turn: Turn) {
  some(:linking(next)) = turn.unfinished else return
  routed_folders = Set.of(turn.routing.folders())
  for folder in next.folders() {
    if routed_folders.has(folder) { continue }

    _ = top.remove_folder_if_empty(folder, durable: false) catch io.Error { reason: :denied, .. } {
      false
    }
  }
}

// A killed run may have linked or renamed files without syncing them.
pub fn durable_survey(top: io.Folder, routing: Routing) -> Survey {
  found = survey(top, routing)
  aside.sync_set_aside(top)
  tree.sync_folders(top, found.subfolders())
  found
}

// Deals with a file that a killed run was taking in. If it isn't at home, nothing says whether it
// never got there or has been deleted since.
pub fn clear_held(top: io.Folder, turn: Turn) -> Tally {
  var tally = Tally {}, renames = Renames()
  for name in intake.held_names(top) {
    stray = Stray { folder: layout.holding_folder, name: system.raw_name_bytes(name) }
    top.sync_all([turn.routing.home_of(stray.name)])
    tally.count(settle(top, turn.routing, edit renames, stray, :unclear))
  }

  tally
}

// Undoes a step that hadn't changed the record, or finishes one that had. Either way that means
// removing the names that the record doesn't lead to. What `found` lists has to be durable.
pub fn tidy(top: io.Folder, turn: Turn, found: Survey, so_far: Tally) -> Tally {
  routed_folders = Set.of(turn.routing.folders())
  list = marker.read_confirmed_list(top, turn.routing.generation)
  var tally = so_far, renames = Renames()
  for stray in found.strays {
    origin = origin_of(stray, turn, list, routed_folders)
    tally.count(settle(top, turn.routing, edit renames, stray, origin))
  }

  tree.remove_unused_folders(top, found.subfolders(), turn.routing)
  tree.sync_folders(top, found.subfolders() + turn.routing.folders())
  store.end_step(top, turn.routing.generation)
  tally
}

// Returns none if the file has gone, as when a job takes back its own temporary one.
fn settle(
  top: io.Folder,
  routing: Routing,
  edit renames: Renames,
  stray: Stray,
  origin: Origin,
) -> Fate? {
  home_folder = routing.home_of(stray.name)
  (path, home_path) = (path_in(stray.folder, stray.name), path_in(home_folder, stray.name))
  home: Home = if tree.are_twins(top, path, home_path) {
    :same_file
  } else if top.exists(home_path) {
    :other_file
  } else {
    :nothing
  }

  fate = fate_of(origin, home)
  match fate {
    :unlink => top.remove(path, durable: false)
    :move_home => {
      tree.make_folder(top, home_folder)
      is_direct = renames.are_exclusive(top)
      {
        if is_direct {
          top.rename_new(path, home_path, durable: false)
        } else {
          intake.move_by_holding(top, stray.name, stray.folder, home_folder, durable: false)
        }
      } catch e {
        if tree.lacked_source(top, e, home_folder) { return none }
        fail e
      }
    }
    :set_aside => {
      reason: LogLine = if home == :nothing {
        "it was deleted or written during an interrupted step"
      } else {
        "another result has its name"
      }

      if not aside.set_aside(top, stray.folder, stray.name, reason) { return none }
    }
  }

  fate
}
