// Taking turns to change the tree. Lookups take none.
import io
import ./layout { queue_path }
import ./routing { Routing }
import ./store
import ./unfinished { Stage }

// The right to change the tree, which one process has at a time. The system takes it back from a
// process that dies. Nobody else changes the records during a turn, so it holds them as it read
// them, where a reader without the lock needs an `unfinished.Step` to keep up.
pub type Turn {
  lock: io.File,
  pub readonly routing: Routing,
  pub readonly unfinished: Stage?,  // as it was when the turn began
}

// Where an unfinished step may have left a second link to the file with this name.
pub fn Turn.spare_folder_of(self, name: [u8]) -> Str? {
  match try @unfinished {
    :linking(other) | :unlinking(other) => other.home_of(name)
  }
}

// How long a step holds back for others, so that an endless stream of them can't stop it for good.
const longest_pause = 5s

// A lock isn't handed out in order, so balancing would take it straight back after each step.
// Others therefore share a lock on the queue until they've had their turn, and a step waits for
// them.
pub fn take_turn_for_step(top: io.Folder) -> Turn {
  open_lock(top, queue_path).lock(wait: longest_pause) catch io.Error { reason: :busy, .. } {}
  turn = take_turn(top)

  // A step that's killed just as it ends leaves its list.
  if turn.unfinished is none {
    top.remove(layout.confirmed_path(turn.routing.generation), durable: false)
  }

  turn
}

pub fn take_turn_between_steps(top: io.Folder) -> Turn {
  queue = open_lock(top, queue_path)
  queue.lock(shared: true)
  take_turn(top)
}

fn take_turn(top: io.Folder) -> Turn {
  lock = open_lock(top, layout.lock_path)
  lock.lock()

  // A killed run may have changed the records without syncing them. Nothing may be built on a
  // change that a power cut could still undo.
  top.sync(layout.control_folder)
  routing = store.read_routing(top)
  stage = unfinished.read_stage(top)
  if stage is some(reached) { check_follows_on(top, routing, reached) }

  Turn { lock, routing, unfinished: stage }
}

// Refuses records that don't follow on from each other, as after one was restored from a backup.
// Going by those could remove a file's only name.
fn check_follows_on(top: io.Folder, routing: Routing, stage: Stage) {
  (gap, path) = match stage {
    :linking(next) => (next.generation - routing.generation, layout.next_path)
    :unlinking(previous) => (routing.generation - previous.generation, layout.previous_path)
  }

  if gap != 1 { fail store.StoreError.damaged(top.name_of(path)) }
}

fn open_lock(top: io.Folder, path: Str) -> io.File {
  top.open_to_write(path, create: false, durable: false) catch io.Error { reason: :missing, .. } {
    fail store.StoreError.not_set_up
  }
}
