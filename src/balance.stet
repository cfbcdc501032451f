// One step of balancing. A step remembers nothing from the last: it starts from what's on the disk.
import io
import ./locks
import ./moves
import ./plan { Batch }
import ./recovery { Tally }
import ./routing { Routing }
import ./sharing
import ./survey { Survey, survey }

pub type Progress = moved(files: Size) | finished(files: Size, subfolders: Size)
pub data Outcome { tidied: Tally?, progress: Progress }

// Each step lists the whole tree, so steps grow with it. That keeps their number small.
fn default_batch(files: Size) -> Batch { max(files.ceil_div(10), 10_000) }

pub fn step(top: io.Folder, batch: Batch?) -> Outcome {
  // Recovery removes old names too, so an interrupted step is confirmed first.
  claim before recovery.tidy(_, _, _, _) { recovery.confirm_interrupted returned _ }

  turn = locks.take_turn_for_step(top)
  sharing.close_up(top)
  _ = recovery.confirm_interrupted(top, turn)
  held = recovery.clear_held(top, turn)
  recovery.remove_empty_new_folders(top, turn)

  var found = recovery.durable_survey(top, turn.routing), tidied: Tally? = none
  if turn.unfinished is not none or found.has_clutter(turn.routing) or held != (Tally {}) {
    tidied = recovery.tidy(top, turn, found, held)
    found = survey(top, turn.routing)
  }

  Outcome { tidied, progress: advance(top, turn.routing, found, batch) }
}

fn advance(top: io.Folder, current: Routing, found: Survey, batch: Batch?) -> Progress {
  // The listing decides whether the job is done, and not the planner's own arithmetic.
  claim if succeeds and result is :finished(_, _) {
    every _, count in found.entries { count <= current.limit }
  }

  moves_wanted = batch else default_batch(found.names.size)
  routes = plan.next_routes(current, found.names, found.fixed, moves_wanted)
  if routes != current.routes {
    next = Routing { ..current, generation: current.generation + 1, routes }
    return :moved(moves.apply(top, current, next, found.names))
  }

  if found.crowded_count(current.limit) == 0 {
    return :finished(found.names.size, found.subfolders().size)
  }

  // More names have turned up since the tidying, and the next step will see to them.
  if found.has_clutter(current) { :moved(0) } else { panic("the plan left a folder crowded") }
}
