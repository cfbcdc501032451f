// Balancing takes in the files that jobs write into the top folder, or sets them aside.
import io
import sim
import server/scenarios {
  CommandResult, kill, main_host, power_loss, read_file, run_command, start_command, write_file,
}
import ../main { with_files }
import ./helpers/commands { expect_finished_with, expect_found, expect_tree_has, path_of, succeed }
import ./helpers/disk {
  change_by_hand, delete_by_hand, exists_in_top, is_under_pending_rejoin, set_access,
  use_plain_renames, versions_aside,
}
import ./helpers/folders {
  Work, five, three_links, with_copied_split, with_five, with_runs, with_work,
}
import ./helpers/interruptions {
  beside_killed_balance, has_ended, kill_balance_after_commit, kill_when, most_operations,
  most_operations_to_step, paused_at, wait_until,
}
import ./helpers/victim { KillPoint, change_a1_and_kill, delete_a1, without_a1 }

// Runs balance beside a job that removes a file in the top folder if it's there, and otherwise
// writes it. The job does that after each of these numbers of the balancer's file operations.
fn balance_beside_flicker(name: Str, gaps: [Int]) -> Int? {
  balancer = start_command("balance d")
  for gap in gaps {
    due = sim.file_operations() + gap
    wait_until(() => has_ended(balancer) or sim.file_operations() >= due, interval: 50us)
    main_host().run_function(() => {
      top = io.Folder.open_to_edit("d")
      if top.exists(name) {
        top.remove(name, durable: false)
      } else {
        top.save(name, "draft", durable: false)
      }
    })
  }

  balancer.wait_for_exit(1m)
}

test "files written into the top folder are taken in, and replace nothing" with scenarios {
  with_five(() => {
    _ = succeed("balance d")
    write_file("d/a3", "a3")
    for shelf in [1, 2] {
      write_file("d/b1", "rival {shelf}")
      expect run_command("balance d").stderr.ends_with("another result has its name\n")
      expect read_file("d/.prefold/set-aside/{shelf}/b1") == "rival {shelf}"
    }

    expect_found(five + ["a3"])
  })
}

test "whatever fails, a file written into the top folder is taken in" with scenarios {
  set_time_limit(300s)
  with_work(:rejoin, names => {
    write_file("d/a3", "a3")
    _ = simulate(() => run_command("balance d"))
    expect_finished_with(names + ["a3"], 20)
  })
}

test "a file that's written into the top folder at any point of balancing is kept" with scenarios {
  set_time_limit(300s)
  work = each(Work.all)
  with_work(work, names => {
    outcome =
      paused_at(each(1..=most_operations), "balance d", () => write_file("d/a3", "a3")) else return
    expect outcome.exit_code == 0

    // It counts once a step that began after it was written has ended.
    expect run_command("balance d --steps 1").exit_code is 0 | 3
    power_loss()
    expect_found(["a3"])
    expect_finished_with(names + ["a3"], work.limit())
  })
}

test "a job's file with the name of a result is never lost, at any point of a rejoin"
    with scenarios {
  set_time_limit(300s)
  with_work(:rejoin, names => {
    outcome = paused_at(each(1..=most_operations), "balance d", () => {
      change_by_hand(:replace, "d/a1", "rival")
    }) else return

    expect outcome.exit_code == 0 and run_command("balance d").exit_code == 0
    expect (versions_aside("a1") + [succeed("cat d a1")]).has("rival")
    expect_tree_has(names, 20)
  })
}

test "a job's scratch file can come and go at any point, and balancing carries on" with scenarios {
  set_time_limit(300s)
  (work, name) = (each(Work.split, Work.rejoin), each("a9", "a1"))
  with_work(work, names => {
    if name == "a9" { write_file("d/a9", "draft") }
    later: List<Int> = each([1], [2], [1, 1], [1, 2], [1, 9], [9, 1])
    expect balance_beside_flicker(name, [each(1..=most_operations_to_step)] + later) == 0
    expect_found(names.filter(other => other != name))
  })
}

test "what jobs write after a split was killed is taken in" with scenarios {
  with_runs(() => {
    kill_when("balance d", () => not exists_in_top("run-10"))

    names = List.filled_by(10, i => "run-{200 + i}")
    for name in names { write_file("d/{name}", name) }
    expect run_command("balance d").stdout.contains("took in 10 files, set 0 aside")
    expect succeed("cat d {names.join(" ")}") == names.join("")
  })
}

test "after a killed split, a new name is taken in, and one that was moving isn't" with scenarios {
  with_copied_split(["a1", "a2", "a3", "a4", "@a@/a1", "@a@/a3"], three_links, () => {
    expect run_command("balance d").stdout
      == "step 1: removed 0 leftover names, took in 1 file, set 3 aside\nbalanced: 3 files, 1 subfolder\n"
    expect run_command("cat d a2 a4")
      == CommandResult { exit_code: 1, stdout: "a4", stderr: "prefold: a2: no such result\n" }
  })
}

test "a new name is taken in even if an add has confirmed a killed step" with scenarios {
  with_copied_split(["a1", "a2", "a3", "a4", "@a@/a1", "@a@/a2", "@a@/a3"], three_links, () => {
    write_file("b1", "b1")
    expect succeed("add d b1") == ""
    expect run_command("balance d").stdout
      == "step 1: removed 0 leftover names, took in 1 file, set 3 aside\nbalanced: 5 files, 1 subfolder\n"
    expect succeed("cat d a1 a4 b1") == "@a@/a1a4b1"
  })
}

test "a job's file is taken in even if the killed step had no file to move" with scenarios {
  with_files([], () => {
    names: List<Str> = ["a11", "a12", "a21", "a22"]
    for name in names { write_file("d/@a@/@{name[1..2]}@/{name}", name) }
    routes = "plan a a @a@\nroute a1 a1 @a@/@1@\nroute a2 a2 @a@/@2@\n"
    write_file("d/.prefold/routes", "prefold 1\ngeneration 1\nlimit 3\n{routes}end\n")
    _ = succeed("init d --limit 3")
    kill_balance_after_commit()
    write_file("d/a3", "a3")
    expect_finished_with(names + ["a3"], 3)
  })
}

test "a job's file is taken in if the step beside it is killed, unless its rejoin was pending"
    with scenarios {
  set_time_limit(300s)
  with_work(each(Work.split, Work.rejoin), names => {
    beside_killed_balance(:at_operation(each(1..=400)), each(1, 40), () => write_file("d/a3", "a3"))
    is_unclear = is_under_pending_rejoin("a3")
    expect run_command("balance d").exit_code == 0
    expect versions_aside("a3").join("") == if is_unclear { "a3" } else { "" }
    expect run_command("cat d a3").stdout == if is_unclear { "" } else { "a3" }
    expect_found(names)
  })
}

test "wherever a step is killed, new files are kept and deleted ones aren't, whatever comes next"
    with scenarios {
  set_time_limit(300s)
  work = each(Work.all)
  with_work(work, names => {
    operation = each(1..=most_operations)
    _ = paused_at(operation, "balance d", () => kill()) else return
    expect operation < most_operations

    delete_a1(:by_hand)
    var kept = without_a1(names)
    written: List<Str> = ["a14", "b3", "z"]
    for name in written { write_file("d/{name}", name) }

    match each("add", "remove", "power cut") {
      "add" => {
        write_file("new/y", "y")
        _ = succeed("add d new/y")
        kept.push("y")
      }
      "remove" => {
        _ = succeed("remove d c")
        kept.retain(name => name != "c")
      }
      else => power_loss()
    }

    kept.append(written.filter(name => not is_under_pending_rejoin(name)))
    expect_finished_with(kept, work.limit())
  })
}

test "wherever recovery is killed, new files are kept and deleted ones aren't" with scenarios {
  set_time_limit(300s)
  work = each(Work.split, Work.rejoin)
  with_work(work, names => {
    change_a1_and_kill(:delete, each(KillPoint.record_changed, KillPoint.setting_aside))
    delete_by_hand(path_of("b1"))
    write_file("d/a3", "a3")
    operation = each(1..=most_operations)
    _ = paused_at(operation, "balance d", () => kill()) else return
    expect operation < most_operations

    var kept = without_a1(names).filter(name => name != "b1") + ["a3"]
    write_file("d/b3", "b3")
    if not is_under_pending_rejoin("b3") { kept.push("b3") }
    expect_finished_with(kept, work.limit())
  })
}

test "whatever fails on a disk like NFS, a job's file isn't lost, and stays deleted"
    with scenarios {
  set_time_limit(300s)
  (command, is_deleted) = (each("balance d", "add d d/a3"), each(false, true))
  with_five(() => {
    use_plain_renames()
    _ = succeed("balance d")
    write_file("d/a3", "a3")
    outcome = simulate(() => run_command(command))
    power_loss()
    is_found = run_command("find d a3").exit_code == 0
    expect is_found or outcome.exit_code != 0
    if is_found and is_deleted {
      delete_by_hand(path_of("a3"))
      expect_finished_with(five, 4)
    } else if is_found {
      expect_finished_with(five + ["a3"], 4)
    } else {
      expect run_command("balance d").exit_code == 0
      expect run_command("cat d a3").stdout == "a3" or versions_aside("a3") == ["a3"]
    }
  })
}

test "a file that a kill left on its way home is set aside, and add takes it from there"
    with scenarios {
  with_five(() => {
    _ = succeed("balance d")
    write_file("d/.prefold/moving/a3", "a3")
    outcome = run_command("balance d")
    expect outcome.exit_code == 0 and outcome.stderr.contains("aside")
    expect outcome.stdout
      == "step 1: removed 0 leftover names, took in 0 files, set 1 aside\nbalanced: 5 files, 2 subfolders\n"
    expect succeed("add d d/.prefold/set-aside/1/a3") == ""
    expect_found(["a3"])
  })
}

test "on any disk, a job's file that's refused its home stays where it was" with scenarios {
  with_five(() => {
    if each(false, true) { use_plain_renames() }
    _ = succeed("balance d")
    write_file("d/a3", "a3")
    set_access("d/@a@", 0o555, 0, 0)
    expect run_command(each("balance d", "add d d/a3")).exit_code == 2
    expect read_file("d/a3") == "a3"
    set_access("d/@a@", 0o755, 0, 0)
    expect_finished_with(five + ["a3"], 4)
  })
}
