// Links, files and folders below the top folder: the small operations that the other modules share.
import file_details
import io
import system
import ./layout
import ./routing { Routing, parent_of }
import ./sharing

pub fn file_at(top: io.Folder, path: Str) -> io.Stat? {
  claim if succeeds {
    last io.Folder.stat(_, asked) returned stat
      and asked == path
      and (result is not none) == (stat?.kind == :file)
  }

  stat = try top.stat(path)
  if stat.kind == :file { stat } else { none }
}

pub spec fn was_gone(path: Str) -> Bool {
  any file_at(_, asked) returned none { asked == path }
}

// Whether these are two links to one file, so that either can go and nothing is lost. The count of
// links rules out two spellings of a single name, as on a disk that ignores case.
pub fn are_twins(top: io.Folder, one_path: Str, other_path: Str) -> Bool {
  claim if succeeds and result {
    any file_details.metadata_in(_, first) returned some(one) {
      any file_details.metadata_in(_, second) returned some(other) {
        (first, second) == (one_path, other_path)
          and (one.device, one.inode) == (other.device, other.inode)
          and one.links >= 2
      }
    }
  }

  one = file_details.metadata_in(top, one_path) else return false
  other = file_details.metadata_in(top, other_path) else return false
  one.kind == :file and one.is_same_file(other) and one.links >= 2
}

// The system's own error names the path that the file was to get, where there's nothing to see.
pub data NotLinked { path: Text, into: Text, reason: system.FsError }

pub NotLinked is Shown {
  fn text(self) -> LogLine {
    match @reason {
      :unsupported => "{@path} couldn't be linked: it isn't permitted. Either this user neither owns the file nor may write it, or the disk has no hard links"
      :invalid => "{@path} couldn't be linked: it has as many links as the disk allows, or its new path is too long"
      else => "{@path} couldn't be linked into {io.Error { path: @into, reason: @reason }}"
    }
  }
}

// Gives the file at `from` a second name. A name that's missing or taken is the caller's to handle.
pub fn make_link(top: io.Folder, from: Str, to: Str) {
  file_details.make_hard_link_in(top, from, to) catch e {
    if e.reason is :missing | :exists { fail e }

    fail NotLinked { path: top.name_of(from), into: top.name_of(parent_of(to)), reason: e.reason }
  }
}

// Whether a link or a rename into `folder` failed because its source was gone. A job may remove its
// file and write it again at any time, so looking at the source afterward wouldn't tell.
pub fn lacked_source(top: io.Folder, failure: io.Error, folder: Str) -> Bool {
  failure.reason == :missing and top.exists(folder)
}

// Saves a file durably. It gets its name last, so a kill can't leave one that others can't use.
pub fn save_shared(top: io.Folder, path: Str, text: Str) {
  top.remove(layout.incoming_path, durable: false)
  top.save(layout.incoming_path, text, mode: sharing.private_file_mode, durable: false)
  sharing.share(top, layout.incoming_path, :record)
  top.rename(layout.incoming_path, path)
}

// Durably makes a folder and those above it, if they're missing. Each gets its name last, so a kill
// can't leave one that others can't use.
pub fn make_folder(top: io.Folder, path: Str) {
  if path == "" or top.exists(path) { return }

  make_folder(top, parent_of(path))
  _ = top.remove_folder_if_empty(layout.incoming_folder, durable: false)
  make_shared_folder(top, layout.incoming_folder)
  top.rename_new(layout.incoming_folder, path)
}

// Makes a step's new folder and those above it, and leaves the syncing to the step. They're made in
// place, since they're removed if it's killed, and renames that aren't synced could leave one
// folder with two names after a power cut.
pub fn make_folder_in_place(top: io.Folder, path: Str) {
  if path == "" or top.exists(path) { return }

  make_folder_in_place(top, parent_of(path))
  make_shared_folder(top, path)
}

fn make_shared_folder(top: io.Folder, path: Str) {
  top.make_folders(path, mode: sharing.private_folder_mode, durable: false)
  sharing.share(top, path, :folder)
}

// Makes the names in these folders and in the top one durable. Parents are listed first and synced
// last, since a file that's renamed goes downward, and its new name has to be safe first.
pub fn sync_folders(top: io.Folder, folders: [Text]) { top.sync_all(folders.reversed() + [""]) }

// Removes those of `folders` that are empty and have no route. Parents have to be listed first.
pub fn remove_unused_folders(top: io.Folder, folders: [Text], routing: Routing) {
  used = Set.of(routing.folders())
  for folder in reverse folders {
    if not used.has(folder) { _ = top.remove_folder_if_empty(folder, durable: false) }
  }
}
