// Adds and removes results. Both happen between steps, and neither waits for an interrupted step to
// be resumed.
import cli
import file_details
import io
import system
import ./aside
import ./intake { Renames }
import ./layout
import ./locks { Turn }
import ./prefix { Name }
import ./recovery
import ./routing { path_in }
import ./tree
import ./unfinished { Step }
import ./waiting

// A turn in which to add or remove results, so that no step runs until it's dropped.
pub type Session {
  dir: Path,
  top: io.Folder,
  turn: Turn,
  step: Step,
  renames: Renames = Renames(),
  cleared: Set<Name>,  // the deleted files whose links were set aside as the session began
}

// Waits for a turn, and clears up enough of a killed run that each name's home can be trusted.
pub fn Session.begin(dir: Path) -> Session {
  top = io.Folder.open_to_edit(dir)
  turn = locks.take_turn_between_steps(top)
  cleared = recovery.confirm_interrupted(top, turn)
  _ = recovery.clear_held(top, turn)
  Session { step: Step(turn.routing.generation), dir, top, turn, cleared }
}

fn Session.home_of(self, name: [u8]) -> Str { @turn.routing.home_of(name) }

fn Session.path_to(self, folder: Str, name: [u8]) -> Path {
  layout.path_below(@dir, path_in(folder, name))
}

fn Session.has_waiting_file(edit self, name: [u8]) -> Bool {
  waiting.has_file(@top, @turn.routing, edit @step, name)
}

pub table Refusal | message: LogLine {
  name_taken      | "that name is taken"
  left_by_step    | "an unfinished step may have left this file. Run `prefold balance` first"
}

// What `add` does with a file.
type Verdict = refuse(Refusal) | already_home | move(source: Path, stat: io.Stat)

// Moves a file to its home, durably. A file that's refused is left where it is.
pub fn Session.add(edit self, file: cli.File) -> Refusal? {
  (whole, after_slash) = file.text().cut_last('/')
  name = system.raw_name_bytes(after_slash else whole)
  match @judge(file, name) {
    :refuse(refusal) => return refusal
    :already_home => {
      io.sync(@path_to(@home_of(name), name))
      @top.sync(@home_of(name))
    }
    :move(source, stat) => @move_home(source, stat, name)
  }

  none
}

// Decides about a file, and changes nothing on the disk. Fails if it could never be a result.
fn Session.judge(edit self, file: cli.File, name: [u8]) -> Verdict {
  source = file.path()
  if layout.is_reserved(name) { fail layout.Reserved.name(file.text()) }
  if layout.is_own_file(@dir, source) { fail layout.Reserved.own_file(file.text()) }

  stat = io.stat_no_follow(source) else {
    if @was_cleared(source, name) { return :refuse(:left_by_step) }
    fail io.error(source, :missing)
  }

  if stat.kind != :file { fail io.error(source, :not_file) }

  // The owner's subfolder or link would stop the result from ever being rejoined into the top.
  in_top = @top.stat(path_in("", name))
  if in_top is some(other) and other.kind != :file { return :refuse(:name_taken) }

  // A job may have written it into the top folder, which happens to be its home.
  if @top.stat(path_in(@home_of(name), name)) is some(at_home) {
    return if at_home.is_same_file(stat) { :already_home } else { :refuse(:name_taken) }
  }

  if in_top is some(other) and @has_waiting_file(name) {
    if not other.is_same_file(stat) { return :refuse(:name_taken) }

    // If `source` is another link to it, the one in the top folder mustn't outlast the result.
    return :move(@path_to("", name), stat)
  }

  if @may_be_leftover(source, stat, name) { :refuse(:left_by_step) } else { :move(source, stat) }
}

// Whether a file is missing because it was a deleted file's link, which this session set aside.
fn Session.was_cleared(self, source: Path, name: [u8]) -> Bool {
  @cleared.has(name) and @is_entry_of(@home_of(name), source)
}

// Whether a file is where an unfinished step may have left a link, which may be a deleted file's.
fn Session.may_be_leftover(self, source: Path, stat: io.Stat, name: [u8]) -> Bool {
  spare = @turn.spare_folder_of(name) else return false
  @top.stat(path_in(spare, name))?.is_same_file(stat) == true and @is_entry_of(spare, source)
}

// Whether a path names an entry of this folder, even one that's gone. It compares the folders
// themselves, since a step's link has to be refused through a second mount of the tree too, where
// its real path is another.
fn Session.is_entry_of(self, folder: Str, path: Path) -> Bool {
  parent = file_details.with_parent(path, (opened, _) => opened.stat()) else return false
  @top.stat(folder)?.is_same_file(parent) == true
}

fn Session.move_home(edit self, source: Path, stat: io.Stat, name: [u8]) {
  home = @turn.routing.home_of(name)
  tree.make_folder(@top, home)
  if intake.folder_taken_from(@dir, source) is some(folder) and not @renames.are_exclusive(@top) {
    return intake.move_by_holding(@top, name, folder, home, durable: true)
  }

  target = @path_to(home, name)
  io.rename_new(source, target) catch io.Error { reason: :cross_device, .. } {
    copy_in(@dir, @top, source, stat, target)
  }
}

// The copy is made among the tool's own files, so a crash can't leave part of one among the
// results. A copy takes a while, so it fails, and leaves `source`, if that's no longer as in
// `stat`.
fn copy_in(dir: Path, top: io.Folder, source: Path, stat: io.Stat, target: Path) {
  staged = layout.path_below(dir, layout.incoming_path)
  io.remove(staged, durable: false)
  file_details.copy_new(source, staged)
  match_permissions(source, top, layout.incoming_path)
  if io.stat_no_follow(source) != stat {
    io.remove(staged, durable: false)
    fail io.error(source, :changed)
  }

  io.rename_new(staged, target)
  if io.stat_no_follow(source) != stat { fail io.error(source, :changed) }

  io.remove(source)
}

// Lets the same people use a copy as its original, as a rename would. If this user or disk can't do
// that, the copy keeps the narrower mode that it was made with.
fn match_permissions(original: Path, top: io.Folder, path: Str) {
  made = file_details.metadata_in(top, path) else fail top.error(path, :missing)

  // It has to be opened to write, even if the original is read-only.
  file_details.set_metadata(top, path, mode: 0o600)
  (from, to) = (io.open(original), top.open_to_write(path, create: false))
  is_matched = file_details.copy_permissions(from, to) catch e {
    if e.reason == :unsupported { false } else { fail e }
  }

  if not is_matched { file_details.set_metadata(to, mode: made.mode) }
}

// Durably deletes the results with these names, and returns the names that had none.
pub fn Session.remove(edit self, names: [Name]) -> List<Name> {
  clear_other_names(@top, @turn, names)

  var folders = Set<Text>(), missing = List<Name>()
  for name in names {
    home = @home_of(name)
    folders.add(home)
    if @top.stat(path_in(home, name))?.kind == :file {
      @top.remove(path_in(home, name), durable: false)
    } else if @has_waiting_file(name) {
      folders.add("")
      @top.remove(path_in("", name), durable: false)
    } else {
      missing.push(name)
    }
  }

  @top.sync_all(folders.keys())
  missing
}

// Durably clears away what could take the place of these results once they're deleted.
fn clear_other_names(top: io.Folder, turn: Turn, names: [Name]) {
  var spare_folders = Set<Text>()
  for name in names {
    home = turn.routing.home_of(name)
    home_path = path_in(home, name)

    // Second links can be recognized only while the result is there. An interrupted step may have
    // left one, and so may an interrupted move from the top folder.
    if turn.spare_folder_of(name) is some(folder) and folder != home {
      spare_folders.add(folder)
      if tree.are_twins(top, path_in(folder, name), home_path) {
        top.remove(path_in(folder, name), durable: false)
      }
    }

    if home != "" { spare_folders.add("") }
    if not waiting.is_misplaced(top, turn.routing, name) { continue }

    if tree.are_twins(top, path_in("", name), home_path) {
      top.remove(path_in("", name), durable: false)
    } else if top.stat(home_path)?.kind == :file {
      _ = aside.set_aside(top, "", name, "another result has its name")
    }
  }

  top.sync_all(spare_folders.keys())
}
