// The tool's own files in the top folder: the routing record, the locks and what's set aside.
import file_details
import io
import ./layout { control_folder, next_path, previous_path, record_path }
import ./prefix
import ./record
import ./routing { Limit, Routing, path_in }
import ./sharing { private_file_mode, private_folder_mode }
import ./tree

pub type StoreError = not_set_up | damaged(path: Text)

pub StoreError is Shown {
  fn text(self) -> LogLine {
    match self {
      :not_set_up => "the folder has no routing record. Run `prefold init` first"
      :damaged(path) => "{path} is damaged"
    }
  }
}

fn read_record(top: io.Folder, path: Str) -> Routing? {
  bytes = top.read(path) catch io.Error { reason: :missing, .. } { return none }
  record.decode(bytes) else fail StoreError.damaged(top.name_of(path))
}

pub fn read_routing(top: io.Folder) -> Routing {
  routing = read_record(top, record_path) else fail StoreError.not_set_up

  // A step may have been killed before it synced this record. If a power cut brought the old one
  // back, a file that was deleted at its new path would be found again under its old name.
  if top.exists(previous_path) { top.subfolder(control_folder).sync() }

  routing
}

// The routing before the last step, if that step hasn't ended.
pub fn read_previous(top: io.Folder) -> Routing? { read_record(top, previous_path) }

// Much quicker than `read_routing` on a large record.
pub fn read_generation(top: io.Folder) -> Int {
  var head = List<u8>()
  top.open(record_path).read_with(max_bytes: record.head_size, chunk => head.extend(chunk))
  record.generation_in(head) else fail StoreError.damaged(top.name_of(record_path))
}

// Gives a flat folder a record with no routes, or changes the limit in the record that it has.
// Either way, all that's prefold's gets the top folder's access.
pub fn set_up(top: io.Folder, limit: Limit) {
  if not top.exists(control_folder) {
    // A folder of the owner's with such a name would be taken for one of ours, and emptied.
    if top.list_names().first_where(name => layout.is_reserved(name)) is some(name) {
      fail layout.Reserved.name(top.name_of(name))
    }
  }

  save_limit(top, limit) catch io.Error { reason: :denied, .. } {
    // The top folder may have been opened to this user since the last time.
    sharing.share_all(top)
    save_limit(top, limit)
  }
}

fn save_limit(top: io.Folder, limit: Limit) {
  top.make_folders(control_folder, mode: private_folder_mode)
  queue = top.open_to_write(layout.queue_path, mode: private_file_mode)
  queue.lock(shared: true)
  lock = top.open_to_write(layout.lock_path, mode: private_file_mode)
  lock.lock()

  // Sharing comes last here, since the top folder may have been made read-only.
  if read_record(top, record_path) is some(current) {
    tree.save_shared(top, record_path, record.encode(Routing { ..current, limit }))
    return sharing.share_all(top)
  }

  // Without the record, an unfinished step's links could be mistaken for new results.
  if top.exists(next_path) or top.exists(previous_path) {
    fail StoreError.damaged(top.name_of(control_folder))
  }

  sharing.share_all(top)
  tree.save_shared(top, record_path, record.encode(Routing { limit }))
}

// The right to change the tree, which one process has at a time. The system takes it back from a
// process that dies.
pub type Turn {
  lock: io.File,
  pub readonly routing: Routing,
  pub readonly unfinished: UnfinishedStep?,  // as it was when the turn began
}

// A step that was interrupted before it changed the record, or after.
pub type UnfinishedStep = linking(next: Routing) | unlinking(previous: Routing)

// Where an unfinished step may have left a second link to the file with this name.
pub fn Turn.spare_folder_of(self, name: [u8]) -> Str? {
  match try @unfinished {
    :linking(other) | :unlinking(other) => other.home_of(name)
  }
}

// How long a step holds back for others, so that an endless stream of them can't stop it for good.
const longest_pause = 5s

// A lock isn't handed out in order, so balancing would take it straight back after each step.
// Others therefore share a lock on the queue until they've had their turn, and a step waits for
// them.
pub fn take_turn_for_step(top: io.Folder) -> Turn {
  open_lock(top, layout.queue_path)
    .lock(wait: longest_pause) catch io.Error { reason: :busy, .. } {}
  turn = take_turn(top)

  // A step that's killed just as it ends leaves its list.
  if turn.unfinished is none {
    top.remove(layout.confirmed_path(turn.routing.generation), durable: false)
  }

  turn
}

pub fn take_turn_between_steps(top: io.Folder) -> Turn {
  queue = open_lock(top, layout.queue_path)
  queue.lock(shared: true)
  take_turn(top)
}

fn take_turn(top: io.Folder) -> Turn {
  lock = open_lock(top, layout.lock_path)
  lock.lock()

  // A killed run may have changed the records without syncing them. Nothing may be built on a
  // change that a power cut could still undo.
  top.sync(control_folder)
  routing = read_routing(top)
  Turn { lock, unfinished: read_unfinished(top, routing.generation), routing }
}

// Refuses records that don't follow on from each other, as after one was restored from a backup.
// Going by those could remove a file's only name.
fn read_unfinished(top: io.Folder, generation: Size) -> UnfinishedStep? {
  if read_record(top, next_path) is some(next) {
    if next.generation - 1 != generation { fail StoreError.damaged(top.name_of(next_path)) }
    return :linking(next)
  }

  previous = try read_previous(top)
  if previous.generation != generation - 1 { fail StoreError.damaged(top.name_of(previous_path)) }

  :unlinking(previous)
}

// Like `read_unfinished`, but without a turn, so a step may change the records meanwhile.
pub fn peek_unfinished(top: io.Folder) -> UnfinishedStep? {
  if read_record(top, next_path) is some(next) { return :linking(next) }

  :unlinking(try read_previous(top))
}

// The records that only an unfinished step has.
pub data StepRecords { next: io.Stat?, previous: io.Stat? }

pub fn StepRecords.has_any(self) -> Bool { @next is not none or @previous is not none }

pub fn step_records(top: io.Folder) -> StepRecords {
  StepRecords { next: top.stat(next_path), previous: top.stat(previous_path) }
}

fn open_lock(top: io.Folder, path: Str) -> io.File {
  top.open_to_write(path, create: false, durable: false) catch io.Error { reason: :missing, .. } {
    fail StoreError.not_set_up
  }
}

// Writes the record that `commit` will put in place. Lookups don't read it yet.
pub fn draft(top: io.Folder, next: Routing) {
  claim before io.Folder.save(_, path) { path != record_path }
  claim before io.Folder.rename(_, _, path) { path != record_path }

  tree.save_shared(top, next_path, record.encode(next))
}

// A file that a step has put at a result's new name. Its device isn't kept, since a restart may
// number that differently.
pub data Link { name: [u8], inode: Int }

fn Link.line(self) -> Text { "{@inode} {prefix.escape(@name)}" }

// A step's list of its links. It has no lines if the step left no list.
pub type LinkList { lines: Set<Text> = Set(), names: Set<Text> = Set() }

pub fn LinkList.new() -> LinkList { LinkList {} }

// Whether the step is known not to have been moving this name, so that none of its links has it.
pub fn LinkList.rules_out(self, name: [u8]) -> Bool {
  not @lines.is_empty() and not @names.has(prefix.escape(name))
}

fn read_list(top: io.Folder, path: Str) -> LinkList {
  var list = LinkList {}
  bytes = top.read(path) catch io.Error { reason: :missing, .. } { return list }
  for line in bytes.split('\n') {
    if line.is_empty() { continue }

    list.lines.add(line.utf8_lossy())
    if line.cut(' ') is (_, some(name)) { list.names.add(name.utf8_lossy()) }
  }

  list
}

// The list of the step that led to `generation`, from when it's confirmed until it ends.
pub fn read_confirmed_list(top: io.Folder, generation: Int) -> LinkList {
  read_list(top, layout.confirmed_path(generation))
}

// That list under either of its names, which are tried in the order that it has them.
pub fn read_step_list(top: io.Folder, generation: Int) -> LinkList {
  list = read_list(top, layout.unconfirmed_path(generation))
  if list.lines.is_empty() { read_confirmed_list(top, generation) } else { list }
}

// The marker lists the step's links. Nothing else tells them from files that a user or a job has
// put there: a file can have any date.
pub fn mark_unconfirmed(top: io.Folder, generation: Int, links: [Link]) {
  claim if succeeds {
    io.Folder.rename(_, _, layout.unconfirmed_path(generation), durable: true) returned _
  }

  // An empty marker is one from before there were lists.
  var text: Text = if links.is_empty() { "none\n" } else { "" }
  for link in links { text.add("{link.line()}\n") }

  tree.save_shared(top, layout.unconfirmed_path(generation), text)
}

pub fn is_unconfirmed(top: io.Folder, generation: Int) -> Bool {
  top.exists(layout.unconfirmed_path(generation))
}

// The list in a step's marker. It's long and seldom needed, so it's read only when it's asked
// about, and again only if it has changed.
pub type Marker {
  pub readonly generation: Int,
  seen: io.Stat? = none,
  list: LinkList = LinkList {},
}

pub fn Marker.new(generation: Int) -> Marker { Marker { generation } }

// Returns false if the marker is gone.
fn Marker.refresh(edit self, top: io.Folder) -> Bool {
  path = layout.unconfirmed_path(@generation)
  stat = top.stat(path) else return false
  if stat != @seen {
    @list = read_list(top, path)
    @seen = stat
  }

  true
}

// Whether the step made this link, and is still unconfirmed.
pub fn Marker.has(edit self, top: io.Folder, link: Link) -> Bool {
  @refresh(top) and @list.lines.has(link.line())
}

// Whether the step wasn't moving this name, and is still unconfirmed.
pub fn Marker.rules_out(edit self, top: io.Folder, name: [u8]) -> Bool {
  @refresh(top) and @list.rules_out(name)
}

// Lists one more link. `has` must have read the others, since this doesn't.
fn Marker.add(edit self, top: io.Folder, link: Link) {
  require @seen is not none

  path = layout.unconfirmed_path(@generation)
  top.append_lines(path, "{link.line()}\n")
  @list.lines.add(link.line())
  @seen = top.stat(path)
}

// This has to be durable. If a power cut brought the marker back, every file whose old name had
// been removed would count as deleted.
pub fn mark_confirmed(top: io.Folder, generation: Int) {
  claim if succeeds {
    io.Folder.rename(
      _,
      layout.unconfirmed_path(generation),
      layout.confirmed_path(generation),
      durable: true,
    ) returned _
  }

  top.rename(layout.unconfirmed_path(generation), layout.confirmed_path(generation))
}

// Replaces the record with the draft, in one rename. The old one keeps a name until `end_step`.
pub fn commit(top: io.Folder) {
  claim before io.Folder.rename(_, _, _) {
    file_details.make_hard_link_in(_, record_path, previous_path) returned _
      and after file_details.make_hard_link_in(_, _, _) returned _ {
        io.Folder.sync(_, control_folder) returned _
      }
  }

  claim if succeeds {
    io.Folder.rename(_, next_path, record_path, durable: true) returned _
  }

  tree.make_link(top, record_path, previous_path)
  top.sync(control_folder)
  top.rename(next_path, record_path)
}

// Says that no name is left over from the step, so call it only once their removal is durable.
// `routes.previous` goes before the draft, since by itself it would mean that the record had
// changed, and before the list, since by itself it would hide jobs' new files.
pub fn end_step(top: io.Folder, generation: Size) {
  top.remove(layout.unconfirmed_path(generation + 1))
  top.remove(previous_path)
  top.remove(next_path)
  top.remove(layout.confirmed_path(generation), durable: false)
}

// Moves a file to where no lookup finds it, for a person to decide about. Returns false if it's
// gone.
pub fn set_aside(top: io.Folder, folder: Str, name: [u8], reason: LogLine) -> Bool {
  shelf = shelf_for(top, name)
  (from, to) = (path_in(folder, name), path_in(shelf, name))

  // Only the lock's holder fills a shelf, so the name is still free. And this is one call on any
  // disk, where `rename_new` may be two.
  top.rename(from, to) catch e {
    if tree.lacked_source(top, e, shelf) { return false }
    fail e
  }

  report_set_aside(top, from, to, reason)
  true
}

// Like `set_aside`, but gives the name to the file at `successor` in the same moment.
pub fn supersede(top: io.Folder, edit marker: Marker, folder: Str, name: [u8], successor: Str) {
  shelf = shelf_for(top, name)
  (from, to) = (path_in(folder, name), path_in(shelf, name))
  tree.make_link(top, from, to)
  top.sync(shelf)
  report_set_aside(top, from, to, "it was replaced as it moved")

  top.remove(layout.incoming_path, durable: false)
  tree.make_link(top, successor, layout.incoming_path)

  // The successor can be replaced in turn, so the marker has to list it before it has the name.
  linked = top.stat(layout.incoming_path) else fail top.error(layout.incoming_path, :missing)
  marker.add(top, Link { name, inode: linked.inode })
  top.rename(layout.incoming_path, from)
}

// Returns a folder for what's set aside, in which this name is free.
fn shelf_for(top: io.Folder, name: [u8]) -> Text {
  var shelf = 1
  while top.exists(path_in("{layout.aside_folder}/{shelf}", name)) { shelf += 1 }

  tree.make_folder(top, "{layout.aside_folder}/{shelf}")
  "{layout.aside_folder}/{shelf}"
}

fn report_set_aside(top: io.Folder, from: Str, to: Str, reason: LogLine) {
  Log.line("prefold: set {top.name_of(from)} aside as {top.name_of(to)}: {reason}")
}

pub fn sync_set_aside(top: io.Folder) {
  shelves = top.list_names(layout.aside_folder) catch io.Error { reason: :missing, .. } { return }
  top.sync_all(shelves.map(shelf => "{layout.aside_folder}/{shelf}") + [layout.aside_folder])
}
