// A file that's deleted or replaced by hand stays so, whatever a step does or leaves. "A change to
// a moving file" is one that's made at its old name, just before the step changes the record.
import io
import server/scenarios {
  CommandResult, main_host, power_loss, read_file, run_command, wait, write_file,
}
import ./helpers/commands { expect_finished_with, path_of, succeed }
import ./helpers/disk {
  Change, Date, change_by_hand, delete_by_hand, is_interrupted, set_date, tree,
}
import ./helpers/folders {
  Work, fake_interrupted_split, five, split_record, three_links, with_copied_split, with_five,
  with_work,
}
import ./helpers/interruptions {
  balance_up_to_commit, beside_killed_balance, kill_balance_after_commit, most_operations,
  most_operations_to_end, most_operations_to_step, paused_at,
}
import ./helpers/victim {
  Deletion, a1_after, change_a1_and_kill, change_a1_and_kill_after, delete_a1, expect_a1_changed,
  expect_finished_after, without_a1,
}

test "a file that's deleted before the record changes is gone for good" with scenarios {
  with_five(() => {
    fake_interrupted_split(false)
    delete_by_hand("d/a1")
    _ = succeed("balance d")
    expect tree() == ["@b@", "@b@/b1", "@b@/b2", "a2", "c"]
    expect read_file("d/.prefold/set-aside/1/a1") is none
  })
}

test "a deleted file's copy in a folder that a killed step made is removed" with scenarios {
  with_five(() => {
    write_file("d/.prefold/routes.next", split_record)
    for path in ["@a@/a1", "@a@/a2", "@b@/b1", "@b@/b2"] { write_file("d/{path}", "copy") }
    delete_by_hand("d/a1")
    expect succeed("balance d")
      == "step 1: removed 4 leftover names, took in 0 files, set 0 aside\nstep 1: moved 2 files\nbalanced: 4 files, 1 subfolder\n"
    expect run_command("cat d a1 a2 b1")
      == CommandResult { exit_code: 1, stdout: "a2b1", stderr: "prefold: a1: no such result\n" }
  })
}

test "an old name whose file was deleted after the record changed is set aside" with scenarios {
  with_five(() => {
    fake_interrupted_split(true)
    delete_by_hand("d/@a@/a1")
    expect run_command("balance d").stderr
      == "prefold: set d/a1 aside as d/.prefold/set-aside/1/a1: it was deleted or written during an interrupted step\n"
    expect tree() == ["@b@", "@b@/b1", "@b@/b2", "a2", "c"]
  })
}

test "a name that an unconfirmed step was moving is deleted if its old name is gone"
    with scenarios {
  with_copied_split(["a1", "a3", "@a@/a1", "@a@/a2", "@a@/a3"], three_links, () => {
    expect run_command("find d a1 a2") == CommandResult {
      exit_code: 1,
      stdout: "d/@a@/a1\n",
      stderr: "prefold: a2: no such result\n",
    }
  })
}

test "under a step that left no list, any name may be a deleted file's" with scenarios {
  with_copied_split(["a2", "@a@/a1", "@a@/a3"], none, () => {
    outcome = run_command("balance d")
    expect outcome.exit_code == 0 and outcome.stderr.contains("aside")
    expect outcome.stdout
      == "step 1: removed 0 leftover names, took in 0 files, set 1 aside\nbalanced: 2 files, 1 subfolder\n"
    expect run_command("find d a2 a3") == CommandResult {
      exit_code: 1,
      stdout: "d/@a@/a3\n",
      stderr: "prefold: a2: no such result\n",
    }
  })
}

test "an older version's empty marker is no list, so nothing comes back" with scenarios {
  with_copied_split(["a1", "@a@/a2"], "", () => {
    expect run_command("cat d a1 a2").stdout == ""
    expect run_command("balance d").stdout.ends_with("balanced: 0 files, 0 subfolders\n")
  })
}

test "whatever fails, a file that's deleted before the next run stays deleted" with scenarios {
  set_time_limit(300s)
  (work, how) = (each(Work.all), each(Deletion.all))
  with_work(work, names => {
    _ = simulate(() => run_command("balance d"))
    delete_a1(how)
    power_loss()
    expect run_command("find d a1").exit_code == 1
    expect_finished_with(without_a1(names), work.limit())
  })
}

test "a file that's deleted by hand at any point of balancing stays deleted" with scenarios {
  set_time_limit(300s)
  work = each(Work.all)
  with_work(work, names => {
    outcome =
      paused_at(each(1..=most_operations), "balance d", () => delete_a1(:by_hand)) else return
    expect outcome.exit_code == 0
    expect_finished_with(without_a1(names), work.limit())
  })
}

test "a change to a moving file isn't undone, wherever the step is then killed" with scenarios {
  set_time_limit(300s)
  (work, change) = (each(Work.all), each(Change.all))
  with_work(work, names => {
    change_a1_and_kill_after(change, each(1..=most_operations_to_end))
    if each(false, true) { power_loss() }
    expect_a1_changed(change)
    expect_finished_after(change, names, work.limit())
  })
}

test "whatever fails during recovery, a change to a moving file isn't undone" with scenarios {
  set_time_limit(300s)
  (work, change) = (each(Work.split, Work.rejoin), each(:delete, Change.replace))
  with_work(work, names => {
    change_a1_and_kill(change)
    _ = simulate(() => run_command("balance d"))
    expect_a1_changed(change)
    expect_finished_after(change, names, work.limit())
  })
}

test "a lookup sees a change to a moving file, even if the step is resumed meanwhile"
    with scenarios {
  (change, operation) = (each(Change.all), each(1..=60))
  with_five(() => {
    change_a1_and_kill(change)
    outcome = paused_at(operation, "cat d a1", () => {
      expect run_command("balance d").exit_code == 0
    }) else return

    expect operation < 60 and outcome.stdout == a1_after(change)
  })
}

test "a replaced file can be changed again at any point of recovery" with scenarios {
  (change, operation) = (each(:delete, Change.replace), each(1..=most_operations))
  with_five(() => {
    change_a1_and_kill(:replace)
    outcome = paused_at(
      operation,
      "balance d",
      () => change_by_hand(change, path_of("a1"), "third"),
    ) else return
    expect outcome.exit_code == 0 and operation < most_operations
    expect run_command("cat d a1").stdout == if change == :delete { "" } else { "third" }
  })
}

test "the version that was deleted or replaced as it moved is set aside" with scenarios {
  with_five(() => {
    change_a1_and_kill(each(Change.all))
    expect run_command("balance d").stderr.ends_with(" as it moved\n")
    expect read_file("d/.prefold/set-aside/1/a1") == "a1"
    expect main_host().run_function(() => io.list_names("d/.prefold"))
      == ["lock", "queue", "routes", "set-aside"]
  })
}

test "a file that's replaced at its new name stays replaced, even by an older one" with scenarios {
  with_five(() => {
    write_file("new/older", "older")
    wait(1s)
    kill_balance_after_commit()

    main_host().run_function(() => io.rename("new/older", "d/@a@/a1"))
    expect run_command("balance d").exit_code == 0
    expect succeed("cat d a1") == "older"
    expect read_file("d/.prefold/set-aside/1/a1") == "a1"
  })
}

test "a file that's dated in the future doesn't come back over its successor" with scenarios {
  with_five(() => {
    set_date("d/a1", :far_ahead)
    kill_balance_after_commit()

    change_by_hand(:delete_and_write_again, path_of("a1"), "second")
    expect_a1_changed(:delete_and_write_again)
    expect_finished_after(:delete_and_write_again, five, 4)
  })
}

test "a version that was written before the step can replace a file as it moves" with scenarios {
  with_five(() => {
    wait(1s)
    write_file("new/a1", "second")
    wait(1s)
    balancer = balance_up_to_commit()
    main_host().run_function(() => io.rename("new/a1", "d/a1", durable: false))
    expect balancer.wait_for_exit(1m) == 0
    expect_a1_changed(:replace)
  })
}

test "a file that's replaced at any point stays replaced, whatever the dates" with scenarios {
  set_time_limit(300s)
  (work, operation) = (each(Work.split, Work.rejoin), each(1..=most_operations_to_step))
  (first, second) =
    each((Date.far_ahead, Date.now), (Date.now, Date.long_ago), (Date.far_ahead, Date.far_ahead))
  with_work(work, names => {
    old_path = path_of("a1")
    set_date(old_path, first)
    beside_killed_balance(:at_operation(operation), each(1, 20), () => {
      if operation == most_operations_to_step {
        expect path_of("a1") != old_path and not is_interrupted()
      }

      change_by_hand(:delete_and_write_again, path_of("a1"), "second", second)
    })

    expect_a1_changed(:delete_and_write_again)
    expect_finished_after(:delete_and_write_again, names, work.limit())
  })
}

test "add and remove see a change to a moving file before balancing is resumed" with scenarios {
  (work, change) = (each(Work.all), each(Change.all))
  with_work(work, names => {
    change_a1_and_kill(change)
    write_file("new/a1", "a1")
    if each(false, true) {
      expect run_command("remove d a1").exit_code == if change == :delete { 1 } else { 0 }
    } else if change != :delete {
      expect run_command("add d new/a1").exit_code == 1
      return expect_finished_after(change, names, work.limit())
    }

    expect run_command("add d new/a1").exit_code == 0
    power_loss()
    expect_finished_with(names, work.limit())
  })
}
