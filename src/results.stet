// Adds and removes results. Both happen between steps, and neither waits for an interrupted step to
// be resumed.
import file_details
import io
import ./aside
import ./intake { Renames }
import ./layout
import ./locks { Turn }
import ./prefix { Name }
import ./recovery
import ./routing { parent_of, path_in }
import ./tree
import ./unfinished { Step }
import ./waiting

// Also returns the names whose homes have just been cleared of a deleted file's link.
pub fn take_turn(top: io.Folder) -> (Turn, Set<Name>) {
  turn = locks.take_turn_between_steps(top)
  cleared = recovery.confirm_interrupted(top, turn)
  _ = recovery.clear_held(top, turn)
  (turn, cleared)
}

pub table Refusal | message: LogLine {
  name_taken      | "that name is taken"
  left_by_step    | "an unfinished step may have left this file. Run `prefold balance` first"
}

// Moves `source` to the home of `name`, durably. It's refused, and left, if another file has the
// name, at home or waiting, or if it may be a deleted file's last link.
pub fn add(
  dir: Path,
  top: io.Folder,
  turn: Turn,
  cleared: Set<Name>,
  edit renames: Renames,
  edit step: Step,
  source: Path,
  name: [u8],
) -> Refusal? {
  home = turn.routing.home_of(name)
  stat = io.stat_no_follow(source) else {
    if cleared.has(name) and is_in_folder(top, home, source) { return :left_by_step }
    fail io.error(source, :missing)
  }

  if stat.kind != :file { fail io.error(source, :not_file) }

  // The owner's subfolder or link would stop the result from ever being rejoined into the top.
  in_top = top.stat(path_in("", name))
  if in_top is some(other) and other.kind != :file { return :name_taken }

  target = layout.path_below(dir, path_in(home, name))
  if top.stat(path_in(home, name)) is some(present) {
    if not present.is_same_file(stat) { return :name_taken }

    // A job wrote it into the top folder, which happens to be its home.
    io.sync(target)
    top.sync(home)
    return none
  }

  var origin = source
  if in_top is some(other) and waiting.has_file(top, turn.routing, edit step, name) {
    if not other.is_same_file(stat) { return :name_taken }

    // If `source` is another link to it, the one in the top folder mustn't outlast the result.
    origin = layout.path_below(dir, path_in("", name))
  } else if turn.spare_folder_of(name) is some(spare)
      and top.stat(path_in(spare, name))?.is_same_file(stat) == true
      and is_in_folder(top, spare, source) {
    return :left_by_step
  }

  tree.make_folder(top, home)
  if folder_in_tree(dir, origin) is some(folder) and not renames.are_exclusive(top) {
    intake.move_by_holding(top, name, folder, home, durable: true)
    return none
  }

  io.rename_new(origin, target) catch io.Error { reason: :cross_device, .. } {
    copy_in(dir, top, origin, stat, target)
  }

  none
}

// Whether a path names an entry of this folder, however it gets there.
fn is_in_folder(top: io.Folder, folder: Str, path: Path) -> Bool {
  parent = file_details.with_parent(path, (opened, _) => opened.stat()) else return false
  top.stat(folder)?.is_same_file(parent) == true
}

// The folder that a file is in, if it's one that balancing takes files in from.
fn folder_in_tree(dir: Path, file: Path) -> Text? {
  (top_path, path) = (io.real_path(dir), io.real_path(file))
  folder = parent_of(try path.strip_prefix("{top_path.trim_suffix("/")}/"))
  if folder == "" or folder.split('/').all(part => prefix.is_folder_name(part)) {
    folder
  } else {
    none
  }
}

// The copy is made among the tool's own files, so a crash can't leave part of one among the
// results. A copy takes a while, so it fails, and leaves `source`, if that's no longer as in
// `stat`.
fn copy_in(dir: Path, top: io.Folder, source: Path, stat: io.Stat, target: Path) {
  staged = layout.path_below(dir, layout.incoming_path)
  io.remove(staged, durable: false)
  file_details.copy_new(source, staged)
  match_permissions(source, top, layout.incoming_path)
  if io.stat_no_follow(source) != stat {
    io.remove(staged, durable: false)
    fail io.error(source, :changed)
  }

  io.rename_new(staged, target)
  if io.stat_no_follow(source) != stat { fail io.error(source, :changed) }

  io.remove(source)
}

// Lets the same people use a copy as its original, as a rename would. If this user or disk can't do
// that, the copy keeps the narrower mode that it was made with.
fn match_permissions(original: Path, top: io.Folder, path: Str) {
  made = file_details.metadata_in(top, path) else fail top.error(path, :missing)

  // It has to be opened to write, even if the original is read-only.
  file_details.set_metadata(top, path, mode: 0o600)
  (from, to) = (io.open(original), top.open_to_write(path, create: false))
  is_matched = file_details.copy_permissions(from, to) catch e {
    if e.reason == :unsupported { false } else { fail e }
  }

  if not is_matched { file_details.set_metadata(to, mode: made.mode) }
}

// Durably deletes the results with these names, and returns the names that had none.
pub fn remove(top: io.Folder, turn: Turn, names: [Name]) -> List<Name> {
  clear_other_names(top, turn, names)

  var folders = Set<Text>(), missing = List<Name>(), step = Step(turn.routing.generation)
  for name in names {
    home = turn.routing.home_of(name)
    folders.add(home)
    if top.stat(path_in(home, name))?.kind == :file {
      top.remove(path_in(home, name), durable: false)
    } else if waiting.has_file(top, turn.routing, edit step, name) {
      folders.add("")
      top.remove(path_in("", name), durable: false)
    } else {
      missing.push(name)
    }
  }

  top.sync_all(folders.keys())
  missing
}

// Durably clears away what could take the place of these results once they're deleted.
fn clear_other_names(top: io.Folder, turn: Turn, names: [Name]) {
  var spare_folders = Set<Text>()
  for name in names {
    home = turn.routing.home_of(name)
    home_path = path_in(home, name)

    // Second links can be recognized only while the result is there. An interrupted step may have
    // left one, and so may an interrupted move from the top folder.
    if turn.spare_folder_of(name) is some(folder) and folder != home {
      spare_folders.add(folder)
      if tree.are_twins(top, path_in(folder, name), home_path) {
        top.remove(path_in(folder, name), durable: false)
      }
    }

    if home != "" { spare_folders.add("") }
    if not waiting.is_misplaced(top, turn.routing, name) { continue }

    if tree.are_twins(top, path_in("", name), home_path) {
      top.remove(path_in("", name), durable: false)
    } else if top.stat(home_path)?.kind == :file {
      _ = aside.set_aside(top, "", name, "another result has its name")
    }
  }

  top.sync_all(spare_folders.keys())
}
