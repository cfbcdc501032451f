// The tool's own files in the top folder: the routing record and the lock.
import file_details
import io
import system
import ./prefix
import ./record
import ./routing { Limit, Routing }

pub const control_folder = ".prefold"
const record_path = ".prefold/routes"
const lock_path = ".prefold/lock"

pub type StoreError = not_set_up | damaged(path: Text) | reserved_name(path: Text)

pub StoreError is Shown {
  fn text(self) -> LogLine {
    match self {
      :not_set_up => "the folder has no routing record. Run `prefold init` first"
      :damaged(path) => "{path} is damaged"
      :reserved_name(path) => "{path} has a name that's reserved for prefold's folders"
    }
  }
}

pub fn is_reserved(name: [u8]) -> Bool {
  name == control_folder.bytes or prefix.is_folder_name(name)
}

fn read_record(top: io.Folder, path: Str) -> Routing? {
  bytes = top.read(path) catch io.Error { reason: :missing, .. } { return none }
  record.decode(bytes) else fail StoreError.damaged(top.name_of(path))
}

pub fn read_routing(top: io.Folder) -> Routing {
  read_record(top, record_path) else fail StoreError.not_set_up
}

// Much quicker than `read_routing` on a large record.
pub fn read_generation(top: io.Folder) -> Int {
  var head = List<u8>()
  top.open(record_path).read_with(max_bytes: record.head_size, chunk => head.extend(chunk))
  record.generation_in(head) else fail StoreError.damaged(top.name_of(record_path))
}

// Gives a flat folder a record with no routes, or changes the limit in the record that it has.
pub fn set_up(top: io.Folder, limit: Limit) {
  if not top.exists(control_folder) {
    // A folder of the owner's with such a name would be taken for one of ours, and emptied.
    if top.list_names().first_where(name => is_reserved(name)) is some(name) {
      fail StoreError.reserved_name(top.name_of(name))
    }
  }

  top.make_folders(control_folder)
  lock = top.open_to_write(lock_path)
  lock.lock()
  if read_record(top, record_path) is some(current) {
    return top.save(record_path, record.encode(Routing { ..current, limit }))
  }

  share_like_top(top, control_folder, :folder)
  share_like_top(top, lock_path, :file)
  top.save(record_path, record.encode(Routing { limit }))
  share_like_top(top, record_path, :file)
}

// Gives a new entry the top folder's mode, so that the same people can use it whatever our umask.
// It gets that folder's owner and group too, as far as this user may give them away.
fn share_like_top(top: io.Folder, path: Str, kind: system.FileKind) {
  model = file_details.metadata_of(top)
  file_details.set_metadata(top, path, group: model.group) catch io.Error { reason: :denied, .. } {}
  file_details.set_metadata(
    top,
    path,
    mode: if kind == :folder { model.mode } else { model.mode & 0o666 },
  )
  file_details.set_metadata(top, path, user: model.user) catch io.Error { reason: :denied, .. } {}
}
