// One step of balancing. A step remembers nothing from the last, and starts from what's on the
// disk.
import io
import ./moves
import ./plan { Batch }
import ./routing { Routing }
import ./store
import ./survey { survey }

pub type Outcome = moved(files: Size) | finished(files: Size, subfolders: Size)

// Each step lists the whole tree, so steps grow with it. That keeps their number small.
fn default_batch(files: Size) -> Batch { max(files.ceil_div(10), 10_000) }

pub fn step(top: io.Folder, batch: Batch?) -> Outcome {
  turn = store.take_turn(top)
  current = turn.routing
  found = survey(top, current)

  moves_wanted = batch else default_batch(found.names.size)
  routes = plan.next_routes(current, found.names, found.fixed_entries, moves_wanted)
  if routes != current.routes {
    next = Routing { ..current, generation: current.generation + 1, routes }
    return :moved(moves.apply(top, current, next, found.names))
  }

  :finished(found.names.size, current.folders().size)
}
