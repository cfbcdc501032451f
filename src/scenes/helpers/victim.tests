// Deletes or replaces a1, the file that each kind of work moves, and checks that it stays so.
import io
import server/scenarios { main_host, run_command }
import ./commands { expect_found, expect_tree_has, succeed }
import ./disk { Change, change_by_hand, delete_by_hand, has_record }
import ./interruptions { balance_up_to_commit, kill_later, most_operations_to_end }

pub fn without_a1(names: [Str]) -> List<Str> { names.filter(name => name != "a1") }

pub type Deletion = by_command | by_hand

pub fn delete_a1(how: Deletion) {
  match how {
    :by_command => _ = succeed("remove d a1")
    :by_hand => delete_by_hand(succeed("find d a1").trim())
  }
}

// Changes a1 just before a step changes the record, and kills that step so many file operations
// later.
pub fn change_a1_and_kill_after(change: Change, operations: Int) {
  path = succeed("find d a1").trim()
  balancer = balance_up_to_commit()
  change_by_hand(change, path, "second")
  kill_later(balancer, operations)
  if operations == 1 { expect has_record("previous") and balancer.stdout() == "" }
  if operations == most_operations_to_end { expect balancer.stdout().starts_with("step 1") }
}

// How far a step gets after a1 is changed, and about how many file operations that takes.
pub table KillPoint | operations: Int {
  at_once           | 1
  record_changed    | 12  // The new record is in place, and nothing has been done about a1.
  setting_aside     | 60  // The step has seen the change, and has begun to set a1's link aside.
}

// Changes a1 just before a step changes the record, and kills that step before it's confirmed.
pub fn change_a1_and_kill(change: Change, point: KillPoint = :at_once) {
  change_a1_and_kill_after(change, point.operations)
  if point == :at_once { return }

  own_names = main_host().run_function(() => io.list_names("d/.prefold"))
  expect has_record("previous") and not has_record("next")
  expect own_names.any(name => name.starts_with("unconfirmed-"))
  expect own_names.has("set-aside") == (point == :setting_aside)
}

pub fn a1_after(change: Change) -> Text {
  if change == :delete { "" } else { "second" }
}

pub fn expect_a1_changed(change: Change) {
  expect run_command("cat d a1").stdout == a1_after(change)
}

pub fn expect_finished_after(change: Change, names: [Str], limit: Int) {
  expect run_command("balance d").exit_code == 0
  expect_a1_changed(change)
  expect_found(without_a1(names))
  expect_tree_has(if change == :delete { without_a1(names) } else { names }, limit)
}
