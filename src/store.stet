// The routing record on the disk: setting it up, reading it, and replacing it in a step.
import file_details
import io
import ./layout { control_folder, next_path, previous_path, record_path }
import ./record
import ./routing { Limit, Routing }
import ./sharing { private_file_mode, private_folder_mode }
import ./tree

pub type StoreError = not_set_up | damaged(path: Text)

pub StoreError is Shown {
  fn text(self) -> LogLine {
    match self {
      :not_set_up => "the folder has no routing record. Run `prefold init` first"
      :damaged(path) => "{path} is damaged"
    }
  }
}

fn read_record(top: io.Folder, path: Str) -> Routing? {
  bytes = top.read(path) catch io.Error { reason: :missing, .. } { return none }
  record.decode(bytes) else fail StoreError.damaged(top.name_of(path))
}

pub fn read_routing(top: io.Folder) -> Routing {
  routing = read_record(top, record_path) else fail StoreError.not_set_up

  // A step may have been killed before it synced this record. If a power cut brought the old one
  // back, a file that was deleted at its new path would be found again under its old name.
  if top.exists(previous_path) { top.subfolder(control_folder).sync() }

  routing
}

// The routing that a step is about to change to, if there's such a step.
pub fn read_next(top: io.Folder) -> Routing? { read_record(top, next_path) }

// The routing before the last step, if that step hasn't ended.
pub fn read_previous(top: io.Folder) -> Routing? { read_record(top, previous_path) }

// Much quicker than `read_routing` on a large record.
pub fn read_generation(top: io.Folder) -> Int {
  var head = List<u8>()
  top.open(record_path).read_with(max_bytes: record.head_size, chunk => head.extend(chunk))
  record.generation_in(head) else fail StoreError.damaged(top.name_of(record_path))
}

// Gives a flat folder a record with no routes, or changes the limit in the record that it has.
// Either way, all that's prefold's gets the top folder's access.
pub fn set_up(top: io.Folder, limit: Limit) {
  if not top.exists(control_folder) {
    // A folder of the owner's with such a name would be taken for one of ours, and emptied.
    if top.list_names().first_where(name => layout.is_reserved(name)) is some(name) {
      fail layout.Reserved.name(top.name_of(name))
    }
  }

  save_limit(top, limit) catch io.Error { reason: :denied, .. } {
    // The top folder may have been opened to this user since the last time.
    sharing.share_all(top)
    save_limit(top, limit)
  }
}

fn save_limit(top: io.Folder, limit: Limit) {
  top.make_folders(control_folder, mode: private_folder_mode)
  queue = top.open_to_write(layout.queue_path, mode: private_file_mode)
  queue.lock(shared: true)
  lock = top.open_to_write(layout.lock_path, mode: private_file_mode)
  lock.lock()

  // Sharing comes last here, since the top folder may have been made read-only.
  if read_record(top, record_path) is some(current) {
    tree.save_shared(top, record_path, record.encode(Routing { ..current, limit }))
    return sharing.share_all(top)
  }

  // Without the record, an unfinished step's links could be mistaken for new results.
  if top.exists(next_path) or top.exists(previous_path) {
    fail StoreError.damaged(top.name_of(control_folder))
  }

  sharing.share_all(top)
  tree.save_shared(top, record_path, record.encode(Routing { limit }))
}

// Writes the record that `commit` will put in place. Lookups don't read it yet.
pub fn draft(top: io.Folder, next: Routing) {
  claim before io.Folder.save(_, path) { path != record_path }
  claim before io.Folder.rename(_, _, path) { path != record_path }

  tree.save_shared(top, next_path, record.encode(next))
}

// Replaces the record with the draft, in one rename. The old one keeps a name until `end_step`.
pub fn commit(top: io.Folder) {
  claim before io.Folder.rename(_, _, _) {
    file_details.make_hard_link_in(_, record_path, previous_path) returned _
      and after file_details.make_hard_link_in(_, _, _) returned _ {
        io.Folder.sync(_, control_folder) returned _
      }
  }

  claim if succeeds {
    io.Folder.rename(_, next_path, record_path, durable: true) returned _
  }

  tree.make_link(top, record_path, previous_path)
  top.sync(control_folder)
  top.rename(next_path, record_path)
}

// Says that no name is left over from the step, so call it only once their removal is durable.
// `routes.previous` goes before the draft, since by itself it would mean that the record had
// changed, and before the list, since by itself it would hide jobs' new files.
pub fn end_step(top: io.Folder, generation: Size) {
  top.remove(layout.unconfirmed_path(generation + 1))
  top.remove(previous_path)
  top.remove(next_path)
  top.remove(layout.confirmed_path(generation), durable: false)
}
