// Moves a misplaced file to its home, on a disk that may have no exclusive rename, such as NFS.
// There `rename_new` links and then unlinks. A kill in between would leave the misplaced name, and
// the file would be taken in again after it was deleted.
import io
import unix { FileInfo }
import ./layout
import ./prefix
import ./routing { parent_of, path_in }
import ./sharing
import ./tree

// What kind of rename the disk has, for the holder of the lock. The first time that it's asked, it
// tries the disk, and makes the holding folder if that will be needed.
pub type Renames { is_exclusive: Bool? = none }

pub fn Renames.new() -> Renames { Renames {} }

pub fn Renames.are_exclusive(edit self, top: io.Folder) -> Bool {
  answer = @is_exclusive else try_renames(top)
  @is_exclusive = answer
  answer
}

// `rename_new` doesn't say what it did, so this goes by two signs. Such a disk seldom swaps names,
// and an open file's name is gone after a link and an unlink, where it would follow a rename.
fn try_renames(top: io.Folder) -> Bool {
  (one, other) = layout.probe_paths
  for path in [one, other] {
    top.remove(path, durable: false)
    top.save(path, "", mode: sharing.private_file_mode, durable: false)
  }

  var is_exclusive = top.swap(one, other, durable: false)
  top.remove(other, durable: false)
  if is_exclusive {
    sharing.keep_private(top, one, :record)
    file = top.open(one)
    top.rename_new(one, other, durable: false)
    is_exclusive = FileInfo.real_path_of(file.handle) is not :failed(:missing)
  }

  for path in [one, other] { top.remove(path, durable: false) }
  if not is_exclusive { tree.make_folder(top, layout.holding_folder) }

  is_exclusive
}

// The folder to give `move_by_holding` for a file, if balancing would take it in from where it is.
// That can be any prefix folder, even one that no record has, so its name comes from the path.
pub fn folder_taken_from(dir: Path, file: Path) -> Text? {
  (top_path, path) = (io.real_path(dir), io.real_path(file))
  folder = parent_of(try path.strip_prefix("{top_path.trim_suffix("/")}/"))
  if folder == "" or folder.split('/').all(part => prefix.is_folder_name(part)) {
    folder
  } else {
    none
  }
}

// Moves a file from `folder` to `home` by way of the holding folder, and replaces nothing. If it's
// killed, the file may be left there for recovery.
pub fn move_by_holding(top: io.Folder, name: [u8], folder: Str, home: Str, durable: Bool) {
  // The file gets its home only once it has durably left its old name.
  claim before io.Folder.rename_new(_, _, _, _) {
    io.Folder.rename(_, path_in(folder, name), path_in(layout.holding_folder, name)) returned _
      and after io.Folder.rename(_, _, _) returned _ { io.Folder.sync(_, folder) returned _ }
  }

  (path, held) = (path_in(folder, name), path_in(layout.holding_folder, name))
  if top.exists(held) { fail top.error(held, :exists) }

  top.rename(path, held, durable: false)
  top.sync(layout.holding_folder)
  top.sync(folder)

  home_path = path_in(home, name)
  top.rename_new(held, home_path, durable) catch e {
    // If it was refused outright, no lookup has found it, so it can go back.
    if e.reason is :exists | :denied | :full | :missing
        and not tree.are_twins(top, held, home_path) {
      top.rename_new(held, path)
    }

    fail e
  }
}

// The files that a killed run left on their way.
pub fn held_names(top: io.Folder) -> List<Text> {
  top.list_names(layout.holding_folder) catch io.Error { reason: :missing, .. } { [] }
}
