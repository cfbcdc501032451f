// The `remove` command.
import server/scenarios { CommandResult, power_loss, run_command, write_file }
import ./helpers/commands { expect_finished_with, succeed }
import ./helpers/disk { tree, versions_aside }
import ./helpers/folders { fake_interrupted_split, with_five, with_waiting_runs, with_work }
import ./helpers/victim { without_a1 }

test "remove deletes results, and says which weren't there" with scenarios {
  with_five(() => {
    _ = succeed("balance d")
    expect run_command("remove d a1 a9 c")
      == CommandResult { exit_code: 1, stderr: "prefold: a9: no such result\n" }
    expect tree() == ["@a@", "@a@/a2", "@b@", "@b@/b1", "@b@/b2"]
    _ = succeed("remove d b1 b2")
    _ = succeed("balance d")
    expect tree() == ["a2"]
  })
}

test "during an interrupted split, remove deletes both links and the name is free" with scenarios {
  with_five(() => {
    fake_interrupted_split(each(false, true))
    _ = succeed("remove d a1 b1")
    expect not tree().any(path => path.ends_with("1"))
    write_file("new/b1", "second")
    _ = succeed("add d new/b1")
    _ = succeed("balance d")
    expect tree() == ["@b@", "@b@/b1", "@b@/b2", "a2", "c"]
    expect succeed("cat d b1") == "second"
  })
}

test "whatever fails, a removal from an interrupted split is whole or not at all" with scenarios {
  set_time_limit(300s)
  with_work(:split, names => {
    fake_interrupted_split(each(false, true))
    outcome = simulate(() => run_command("remove d a1"))
    power_loss()
    is_gone = run_command("find d a1").exit_code == 1
    expect is_gone or outcome.exit_code != 0
    expect_finished_with(if is_gone { without_a1(names) } else { names }, 4)
  })
}

test "remove deletes a waiting file, or sets it aside if it deletes a result" with scenarios {
  with_waiting_runs(() => {
    expect run_command("remove d run-17 run-11") == CommandResult {
      stderr: "prefold: set d/run-11 aside as d/.prefold/set-aside/1/run-11: another result has its name\n",
    }

    power_loss()
    expect versions_aside("run-11") == ["second 11\n"] and versions_aside("run-17") == []
    expect succeed("list d") == "run-10\nrun-12\nrun-123\nrun-125\nrun-13\nrun-15\nrun-2\n"
    expect succeed("balance d")
      == "step 1: removed 0 leftover names, took in 2 files, set 0 aside\nbalanced: 7 files, 2 subfolders\n"
    expect run_command("find d run-15 run-17 run-125 run-11") == CommandResult {
      exit_code: 1,
      stdout: "d/@run-1@/run-15\nd/@run-1@/@2@/run-125\n",
      stderr: "prefold: run-17: no such result\nprefold: run-11: no such result\n",
    }
  })
}

test "a name that remove is given twice doesn't cost the waiting file too" with scenarios {
  with_waiting_runs(() => {
    expect run_command("remove d run-11 run-11").exit_code == 1
    expect versions_aside("run-11") == ["second 11\n"]
  })
}

test "whatever fails in remove, a waiting file isn't lost, or found in a result's place"
    with scenarios {
  set_time_limit(300s)
  with_waiting_runs(() => {
    outcome = simulate(() => run_command("remove d run-11 run-17"))
    power_loss()
    left = run_command("cat d run-11 run-17").stdout
    expect left == ""
      or (outcome.exit_code != 0 and left is "first 11\n17\n" | "first 11\n" | "17\n")
    expect run_command("balance d").exit_code == 0
    expect run_command("cat d run-11 run-17").stdout == left
    expect versions_aside("run-11").has("second 11\n")
  })
}
