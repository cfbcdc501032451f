// The names that prefold keeps for itself: every path in `.prefold`, and what no result may be
// called. Paths are below the top folder.
import io
import ./prefix

pub const control_folder = ".prefold"

pub const record_path = ".prefold/routes"
pub const next_path = ".prefold/routes.next"
pub const previous_path = ".prefold/routes.previous"

pub const lock_path = ".prefold/lock"
pub const queue_path = ".prefold/queue"

pub const aside_folder = ".prefold/set-aside"

// On a disk like NFS a file waits here on its way home, so that it has left the tree before any
// lookup can find it.
pub const holding_folder = ".prefold/moving"

// Where a file or a folder is prepared before it gets its name, by the holder of the lock.
pub const incoming_path = ".prefold/incoming"
pub const incoming_folder = ".prefold/incoming-folder"

// The two files with which the disk's renames are tried.
pub const probe_paths = (".prefold/incoming-1", ".prefold/incoming-2")

const unconfirmed_stem = ".prefold/unconfirmed-"
const confirmed_stem = ".prefold/confirmed-"

// A step's marker. It exists from just before the record changes to `generation`, until the step
// has looked at each old name again. Until then, the step has removed none of them.
pub fn unconfirmed_path(generation: Int) -> Text { "{unconfirmed_stem}{generation}" }

// The marker's name from then until the step ends, since its list is still needed.
pub fn confirmed_path(generation: Int) -> Text { "{confirmed_stem}{generation}" }

pub fn is_lock(path: Str) -> Bool { path == lock_path or path == queue_path }

pub fn is_record_or_marker(path: Str) -> Bool {
  [record_path, unconfirmed_stem, confirmed_stem].any(stem => path.starts_with(stem))
}

pub type Reserved = name(path: Text) | folder(path: Text) | own_file(path: Text)

pub Reserved is Shown {
  fn text(self) -> LogLine {
    match self {
      :name(path) => "{path} has a name that's reserved for prefold's folders"
      :folder(path) => "{path} is reserved for prefold, so it can't be balanced by itself"
      :own_file(path) => "{path} is one of prefold's own files"
    }
  }
}

pub fn is_reserved(name: [u8]) -> Bool {
  name == control_folder.bytes or prefix.is_folder_name(name)
}

// Opens a folder to set it up or balance it. Doing that to one of prefold's own would hide the
// results, or the record, of the folder above.
pub fn open_unreserved(dir: Path) -> io.Folder {
  top = io.Folder.open_to_edit(dir)
  real_path = io.real_path(dir)
  parts = real_path.split('/').list()
  if parts.has(control_folder) or (parts.last() is some(name) and is_reserved(name)) {
    fail Reserved.folder(top.name)
  }

  top
}

// Whether `path` is a record, a lock or the like. What's set aside is the user's.
pub fn is_own_file(dir: Path, path: Path) -> Bool {
  io.is_within(path, path_below(dir, control_folder))
    and not io.is_within(path, path_below(dir, aside_folder))
}

pub fn path_below(dir: Path, path: Str) -> Path {
  dir.inside(path) else panic("prefold's paths stay inside the top folder")
}
