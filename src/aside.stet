// Keeps the files that prefold can neither give a home nor safely delete.
import io
import ./layout { aside_folder, incoming_path }
import ./marker
import ./routing { path_in }
import ./tree
import ./unfinished { Step }

// Moves a file to where no lookup finds it, for a person to decide about. Returns false if it's
// gone.
pub fn set_aside(top: io.Folder, folder: Str, name: [u8], reason: LogLine) -> Bool {
  shelf = shelf_for(top, name)
  (from, to) = (path_in(folder, name), path_in(shelf, name))

  // Only the lock's holder fills a shelf, so the name is still free. And this is one call on any
  // disk, where `rename_new` may be two.
  top.rename(from, to) catch e {
    if tree.lacked_source(top, e, shelf) { return false }
    fail e
  }

  report_set_aside(top, from, to, reason)
  true
}

// Like `set_aside`, but gives the name to the file at `successor` in the same moment.
pub fn supersede(top: io.Folder, edit step: Step, folder: Str, name: [u8], successor: Str) {
  shelf = shelf_for(top, name)
  (from, to) = (path_in(folder, name), path_in(shelf, name))
  tree.make_link(top, from, to)
  top.sync(shelf)
  report_set_aside(top, from, to, "it was replaced as it moved")

  top.remove(incoming_path, durable: false)
  tree.make_link(top, successor, incoming_path)

  // The successor can be replaced in turn, so the marker has to list it before it has the name.
  linked = top.stat(incoming_path) else fail top.error(incoming_path, :missing)
  step.add_link(top, marker.Link { name, inode: linked.inode })
  top.rename(incoming_path, from)
}

// Returns a folder for what's set aside, in which this name is free.
fn shelf_for(top: io.Folder, name: [u8]) -> Text {
  var shelf = 1
  while top.exists(path_in("{aside_folder}/{shelf}", name)) { shelf += 1 }

  tree.make_folder(top, "{aside_folder}/{shelf}")
  "{aside_folder}/{shelf}"
}

fn report_set_aside(top: io.Folder, from: Str, to: Str, reason: LogLine) {
  Log.line("prefold: set {top.name_of(from)} aside as {top.name_of(to)}: {reason}")
}

pub fn sync_set_aside(top: io.Folder) {
  shelves = top.list_names(aside_folder) catch io.Error { reason: :missing, .. } { return }
  top.sync_all(shelves.map(shelf => "{aside_folder}/{shelf}") + [aside_folder])
}
