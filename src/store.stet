// The tool's own files in the top folder: the routing record, the locks and what's set aside.
import file_details
import io
import ./layout { control_folder, next_path, previous_path, record_path }
import ./marker { Link }
import ./record
import ./routing { Limit, Routing, path_in }
import ./sharing { private_file_mode, private_folder_mode }
import ./tree
import ./unfinished { Stage, Step }

pub type StoreError = not_set_up | damaged(path: Text)

pub StoreError is Shown {
  fn text(self) -> LogLine {
    match self {
      :not_set_up => "the folder has no routing record. Run `prefold init` first"
      :damaged(path) => "{path} is damaged"
    }
  }
}

fn read_record(top: io.Folder, path: Str) -> Routing? {
  bytes = top.read(path) catch io.Error { reason: :missing, .. } { return none }
  record.decode(bytes) else fail StoreError.damaged(top.name_of(path))
}

pub fn read_routing(top: io.Folder) -> Routing {
  routing = read_record(top, record_path) else fail StoreError.not_set_up

  // A step may have been killed before it synced this record. If a power cut brought the old one
  // back, a file that was deleted at its new path would be found again under its old name.
  if top.exists(previous_path) { top.subfolder(control_folder).sync() }

  routing
}

// The routing that a step is about to change to, if there's such a step.
pub fn read_next(top: io.Folder) -> Routing? { read_record(top, next_path) }

// The routing before the last step, if that step hasn't ended.
pub fn read_previous(top: io.Folder) -> Routing? { read_record(top, previous_path) }

// Much quicker than `read_routing` on a large record.
pub fn read_generation(top: io.Folder) -> Int {
  var head = List<u8>()
  top.open(record_path).read_with(max_bytes: record.head_size, chunk => head.extend(chunk))
  record.generation_in(head) else fail StoreError.damaged(top.name_of(record_path))
}

// Gives a flat folder a record with no routes, or changes the limit in the record that it has.
// Either way, all that's prefold's gets the top folder's access.
pub fn set_up(top: io.Folder, limit: Limit) {
  if not top.exists(control_folder) {
    // A folder of the owner's with such a name would be taken for one of ours, and emptied.
    if top.list_names().first_where(name => layout.is_reserved(name)) is some(name) {
      fail layout.Reserved.name(top.name_of(name))
    }
  }

  save_limit(top, limit) catch io.Error { reason: :denied, .. } {
    // The top folder may have been opened to this user since the last time.
    sharing.share_all(top)
    save_limit(top, limit)
  }
}

fn save_limit(top: io.Folder, limit: Limit) {
  top.make_folders(control_folder, mode: private_folder_mode)
  queue = top.open_to_write(layout.queue_path, mode: private_file_mode)
  queue.lock(shared: true)
  lock = top.open_to_write(layout.lock_path, mode: private_file_mode)
  lock.lock()

  // Sharing comes last here, since the top folder may have been made read-only.
  if read_record(top, record_path) is some(current) {
    tree.save_shared(top, record_path, record.encode(Routing { ..current, limit }))
    return sharing.share_all(top)
  }

  // Without the record, an unfinished step's links could be mistaken for new results.
  if top.exists(next_path) or top.exists(previous_path) {
    fail StoreError.damaged(top.name_of(control_folder))
  }

  sharing.share_all(top)
  tree.save_shared(top, record_path, record.encode(Routing { limit }))
}

// The right to change the tree, which one process has at a time. The system takes it back from a
// process that dies.
pub type Turn {
  lock: io.File,
  pub readonly routing: Routing,
  pub readonly unfinished: Stage?,  // as it was when the turn began
}

// Where an unfinished step may have left a second link to the file with this name.
pub fn Turn.spare_folder_of(self, name: [u8]) -> Str? {
  match try @unfinished {
    :linking(other) | :unlinking(other) => other.home_of(name)
  }
}

// How long a step holds back for others, so that an endless stream of them can't stop it for good.
const longest_pause = 5s

// A lock isn't handed out in order, so balancing would take it straight back after each step.
// Others therefore share a lock on the queue until they've had their turn, and a step waits for
// them.
pub fn take_turn_for_step(top: io.Folder) -> Turn {
  open_lock(top, layout.queue_path)
    .lock(wait: longest_pause) catch io.Error { reason: :busy, .. } {}
  turn = take_turn(top)

  // A step that's killed just as it ends leaves its list.
  if turn.unfinished is none {
    top.remove(layout.confirmed_path(turn.routing.generation), durable: false)
  }

  turn
}

pub fn take_turn_between_steps(top: io.Folder) -> Turn {
  queue = open_lock(top, layout.queue_path)
  queue.lock(shared: true)
  take_turn(top)
}

fn take_turn(top: io.Folder) -> Turn {
  lock = open_lock(top, layout.lock_path)
  lock.lock()

  // A killed run may have changed the records without syncing them. Nothing may be built on a
  // change that a power cut could still undo.
  top.sync(control_folder)
  routing = read_routing(top)
  stage = unfinished.read_stage(top)
  if stage is some(reached) { check_follows_on(top, routing, reached) }

  Turn { lock, routing, unfinished: stage }
}

// Refuses records that don't follow on from each other, as after one was restored from a backup.
// Going by those could remove a file's only name.
fn check_follows_on(top: io.Folder, routing: Routing, stage: Stage) {
  (gap, path) = match stage {
    :linking(next) => (next.generation - routing.generation, next_path)
    :unlinking(previous) => (routing.generation - previous.generation, previous_path)
  }

  if gap != 1 { fail StoreError.damaged(top.name_of(path)) }
}

fn open_lock(top: io.Folder, path: Str) -> io.File {
  top.open_to_write(path, create: false, durable: false) catch io.Error { reason: :missing, .. } {
    fail StoreError.not_set_up
  }
}

// Writes the record that `commit` will put in place. Lookups don't read it yet.
pub fn draft(top: io.Folder, next: Routing) {
  claim before io.Folder.save(_, path) { path != record_path }
  claim before io.Folder.rename(_, _, path) { path != record_path }

  tree.save_shared(top, next_path, record.encode(next))
}

// Replaces the record with the draft, in one rename. The old one keeps a name until `end_step`.
pub fn commit(top: io.Folder) {
  claim before io.Folder.rename(_, _, _) {
    file_details.make_hard_link_in(_, record_path, previous_path) returned _
      and after file_details.make_hard_link_in(_, _, _) returned _ {
        io.Folder.sync(_, control_folder) returned _
      }
  }

  claim if succeeds {
    io.Folder.rename(_, next_path, record_path, durable: true) returned _
  }

  tree.make_link(top, record_path, previous_path)
  top.sync(control_folder)
  top.rename(next_path, record_path)
}

// Says that no name is left over from the step, so call it only once their removal is durable.
// `routes.previous` goes before the draft, since by itself it would mean that the record had
// changed, and before the list, since by itself it would hide jobs' new files.
pub fn end_step(top: io.Folder, generation: Size) {
  top.remove(layout.unconfirmed_path(generation + 1))
  top.remove(previous_path)
  top.remove(next_path)
  top.remove(layout.confirmed_path(generation), durable: false)
}

// Moves a file to where no lookup finds it, for a person to decide about. Returns false if it's
// gone.
pub fn set_aside(top: io.Folder, folder: Str, name: [u8], reason: LogLine) -> Bool {
  shelf = shelf_for(top, name)
  (from, to) = (path_in(folder, name), path_in(shelf, name))

  // Only the lock's holder fills a shelf, so the name is still free. And this is one call on any
  // disk, where `rename_new` may be two.
  top.rename(from, to) catch e {
    if tree.lacked_source(top, e, shelf) { return false }
    fail e
  }

  report_set_aside(top, from, to, reason)
  true
}

// Like `set_aside`, but gives the name to the file at `successor` in the same moment.
pub fn supersede(top: io.Folder, edit step: Step, folder: Str, name: [u8], successor: Str) {
  shelf = shelf_for(top, name)
  (from, to) = (path_in(folder, name), path_in(shelf, name))
  tree.make_link(top, from, to)
  top.sync(shelf)
  report_set_aside(top, from, to, "it was replaced as it moved")

  top.remove(layout.incoming_path, durable: false)
  tree.make_link(top, successor, layout.incoming_path)

  // The successor can be replaced in turn, so the marker has to list it before it has the name.
  linked = top.stat(layout.incoming_path) else fail top.error(layout.incoming_path, :missing)
  step.add_link(top, Link { name, inode: linked.inode })
  top.rename(layout.incoming_path, from)
}

// Returns a folder for what's set aside, in which this name is free.
fn shelf_for(top: io.Folder, name: [u8]) -> Text {
  var shelf = 1
  while top.exists(path_in("{layout.aside_folder}/{shelf}", name)) { shelf += 1 }

  tree.make_folder(top, "{layout.aside_folder}/{shelf}")
  "{layout.aside_folder}/{shelf}"
}

fn report_set_aside(top: io.Folder, from: Str, to: Str, reason: LogLine) {
  Log.line("prefold: set {top.name_of(from)} aside as {top.name_of(to)}: {reason}")
}

pub fn sync_set_aside(top: io.Folder) {
  shelves = top.list_names(layout.aside_folder) catch io.Error { reason: :missing, .. } { return }
  top.sync_all(shelves.map(shelf => "{layout.aside_folder}/{shelf}") + [layout.aside_folder])
}
