// Pauses or kills a command at a chosen point.
import sim
import server/scenarios { CommandResult, HostProcess, kill, run_command, start_command }
import ./disk { has_record }

// More than any run of balance in these tests makes.
pub const most_operations = 700

// More than balancing makes until the end of its first step.
pub const most_operations_to_step = 400

// More than any step in these tests makes once it's about to change the record.
pub const most_operations_to_end = 200

// More than any run of list in these tests makes.
pub const most_operations_to_list = 200

// Pauses a command before its nth file operation, and runs `meanwhile`. Returns none if the command
// has no such operation.
pub fn paused_at(n: Int, command: Str, meanwhile: concurrent fn()) -> CommandResult? {
  (outcome, paused) =
    sim.pause_at_file_operation(n, 1m, () => run_command(command), _ => meanwhile())
  if paused is none { none } else { outcome }
}

pub fn wait_until(is_done: fn() -> Bool, interval: Duration = 100us) {
  while not is_done() { sim.sleep(interval) }
}

pub fn has_ended(process: HostProcess) -> Bool { process.exit_code() is not none }

// Starts a command, and kills it as soon as `is_due` says so.
pub fn kill_when(command: Str, is_due: fn() -> Bool) {
  _ = start_command(command)
  wait_until(is_due)
  kill()
}

// Kills a process after so many more file operations, unless it ends first.
pub fn kill_later(process: HostProcess, operations: Int) {
  _ = sim.pause_at_file_operation(operations, 1m, () => process.wait_for_exit(1m), _ => kill())
}

// Starts balancing, and returns when a step is just about to change the record.
pub fn balance_up_to_commit() -> HostProcess {
  balancer = start_command("balance d")
  wait_until(() => has_record("previous"))
  expect has_record("next")
  balancer
}

pub fn kill_balance_before_commit() {
  _ = balance_up_to_commit()
  kill()
}

pub fn kill_balance_after_commit() {
  balancer = balance_up_to_commit()
  wait_until(() => not has_record("next"))
  kill()
  expect balancer.stdout() == "" and has_record("previous")
}

pub type Operation = Int where 1 <= it <= 400

// When a user makes a change beside a running step.
pub type Moment = at_operation(Operation) | before_commit

// Runs balance, calls `meanwhile` at that moment or else at the end, and kills it later.
pub fn beside_killed_balance(moment: Moment, operations_later: Int, meanwhile: concurrent fn()) {
  match moment {
    :at_operation(n) => {
      last_operation = sim.file_operations() + n + operations_later
      (_, paused) = sim.pause_at_file_operation(
        n,
        1m,
        () => {
          balancer = start_command("balance d")
          wait_until(() => has_ended(balancer) or sim.file_operations() >= last_operation)
          balancer.signal(:kill)
          expect balancer.wait_for_exit(1m) is some(0 | 137)
        },
        _ => meanwhile(),
      )
      if paused is none { meanwhile() }
    }
    :before_commit => {
      balancer = start_command("balance d")
      wait_until(() => has_ended(balancer) or (has_record("previous") and has_record("next")))
      meanwhile()
      kill_later(balancer, operations_later)
    }
  }
}
