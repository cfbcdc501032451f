// Lookups find a job's file while it waits in the top folder, and never take a deleted file's last
// link for one. add.tests and remove.tests have what those commands do with it.
import file_details
import io
import tasks
import server/scenarios { CommandResult, kill, main_host, run_command, write_file }
import ../lookup
import ../main { with_files }
import ./helpers/commands { expect_finished_with, expect_found, lines, rebalance, succeed }
import ./helpers/disk { contents_at, exists_in_top, is_under_pending_rejoin, tree, versions_aside }
import ./helpers/folders {
  Work, five, three_links, with_copied_split, with_five, with_waiting_runs, with_work,
}
import ./helpers/interruptions {
  kill_balance_after_commit, kill_balance_before_commit, most_operations, most_operations_to_list,
  most_operations_to_step, paused_at,
}
import ./helpers/victim { change_a1_and_kill, delete_a1, without_a1 }

// Runs a scene whose top folder has a link, a folder and a reserved name that belong in subfolders.
fn with_no_waiting_file(scene: fn()) {
  with_files([".prefold/lock", ".prefold/queue", "@x@", "a1/mine", "c"], () => {
    routes = "route %40 %40 @%40@\nroute a a @a@\n"
    write_file("d/.prefold/routes", "prefold 1\ngeneration 1\nlimit 9\n{routes}end\n")
    main_host().run_function(() => file_details.make_symlink("c", "d/a2"))
    scene()
  })
}

// Checks that find, cat and list all give a file that holds its own name, or that none does.
fn expect_lookups_agree(name: Str, is_found: Bool) {
  code = if is_found { 0 } else { 1 }
  (found, read_out, listed) =
    (run_command("find d {name}"), run_command("cat d {name}"), run_command("list d {name}"))
  expect [found, read_out, listed].all(outcome => outcome.exit_code == code)
  if is_found {
    expect contents_at(found.stdout.trim()) == name
    expect (read_out.stdout, listed.stdout) == (name, "{name}\n")
  }
}

test "find, cat and list give a waiting file, unless its home has a result" with scenarios {
  with_waiting_runs(() => {
    before = main_host().edit_disk(disk => disk.files)
    expect run_command("find d run-15 run-18 run-125 run-11") == CommandResult {
      exit_code: 1,
      stdout: "d/run-15\nd/run-125\nd/@run-1@/run-11\n",
      stderr: "prefold: run-18: no such result\n",
    }

    expect run_command("cat d --stdin", input: "run-11\nrun-15\nrun-125\n")
      == CommandResult { stdout: "first 11\n15\n125\n" }
    expect succeed("list d 'run-1?' 'run-125*'")
      == "run-10\nrun-11\nrun-12\nrun-125\nrun-13\nrun-15\nrun-17\n"
    expect main_host().edit_disk(disk => disk.files) == before
  })
}

test "only a regular file whose name isn't reserved can be waiting" with scenarios {
  with_no_waiting_file(() => {
    (command, name) = (each("find", "cat", "list", "remove"), each("@x@", "a1", "a2"))
    outcome = run_command("{command} d {name}")
    expect outcome.exit_code == 1 and outcome.stdout == "" and exists_in_top(name)
  })
}

test "a waiting file is found at every point of its move home, and of the steps after it"
    with scenarios {
  set_time_limit(300s)
  (work, command) = (each(Work.deepen, Work.rejoin), each("balance d", "add d d/a3"))
  with_work(work, _ => {
    write_file("d/a3", "a3")
    operation = each(1..=most_operations)
    outcome = paused_at(operation, command, () => expect_lookups_agree("a3", true)) else return
    expect operation < most_operations and outcome.exit_code == 0
  })
}

test "a job's file is found as soon as it's written at any point, unless its rejoin is pending"
    with scenarios {
  set_time_limit(300s)
  with_work(each(Work.all), _ => {
    _ = paused_at(each(1..=most_operations), "balance d", () => {
      write_file("d/a3", "a3")
      expect_lookups_agree("a3", not is_under_pending_rejoin("a3"))
    })
  })
}

test "a waiting file is found, whatever balancing does at any point of the lookup" with scenarios {
  set_time_limit(300s)
  (work, rounds, operation) = (each(Work.all), each(1..=3), each(1..=most_operations_to_list))
  with_work(work, names => {
    if work == :split { change_a1_and_kill(:replace, :record_changed) }
    write_file("d/a3", "a3")
    (command, output) = each(("cat d a3", "a3"), ("list d", lines((names + ["a3"]).sorted())))
    outcome = paused_at(operation, command, () => rebalance(rounds, work.limit())) else return
    expect operation < most_operations_to_list and outcome == CommandResult { stdout: output }
  })
}

test "list gives a file that's left waiting by a split at any point of the listing" with scenarios {
  with_five(() => {
    // The step is held before it commits, and has listed the top folder without this file.
    kill_balance_before_commit()
    write_file("d/a3", "a3")
    outcome = paused_at(
      each(1..=most_operations_to_list),
      "list d",
      () => main_host()
        .run_function(() => { io.rename("d/.prefold/routes.next", "d/.prefold/routes") }),
    ) else return
    expect outcome == CommandResult { stdout: lines((five + ["a3"]).sorted()) }
  })
}

test "a second file doesn't hide one that's taken in at any point of a lookup" with scenarios {
  with_five(() => {
    _ = succeed("balance d")
    write_file("d/a3", "first")
    operation = each(1..=60)
    outcome = paused_at(operation, "cat d a3", () => {
      _ = succeed("balance d")
      write_file("d/a3", "second")
    }) else return

    expect operation < 60 and outcome == CommandResult { stdout: "first" }
  })
}

test "waiting files can be read, listed, added and removed beside a balancer" with scenarios {
  set_time_limit(300s)
  with_work(:deepen, names => {
    for name in ["a3", "a4", "b3"] { write_file("d/{name}", name) }
    for path in ["d/a2", "d/b1", "new/a3"] { write_file(path, "rival") }
    commands = [("balance d --batch 1", 0), ("add d new/a3", 1), ("remove d a4 b1", 0)]
    _ = simulate(only: [], () => tasks.map_index(5, i => {
      if commands.get(i) is some((command, code)) {
        expect run_command(command).exit_code == code
      } else if i == 3 {
        for _ in 0..10 { expect_found(["a2", "a3", "b3"]) }
      } else {
        for _ in 0..10 { expect succeed("list d '?[23]'") == "a2\na3\nb2\nb3\n" }
      }
    }))

    expect_finished_with(names.filter(name => name != "b1") + ["a3", "b3"], 4)
    expect versions_aside("a2") == ["rival"] and versions_aside("b1") == ["rival"]
  })
}

test "after a killed split, a file is waiting only if the step's list rules its name out"
    with scenarios {
  with_copied_split(["a2", "a4"], none, () => {
    (list, found) = each((three_links, "a4"), ("none\n", "a2a4"), ("", ""))
    write_file("d/.prefold/{each("unconfirmed", "confirmed")}-1", list)
    expect run_command("cat d a2 a4").stdout == found
    expect succeed("list d").replace("\n", "") == found
    expect run_command("remove d a2 a4").exit_code == if found == "a2a4" { 0 } else { 1 }
    expect tree().join("") + found == "a2a4"
  })
}

test "a deleted file's last link isn't waiting, and doesn't keep its name" with scenarios {
  set_time_limit(300s)
  work = each(Work.split, Work.rejoin)
  with_work(work, names => {
    _ = paused_at(each(1..=most_operations_to_step), "balance d", () => kill()) else return
    delete_a1(:by_hand)
    expect run_command("cat d a1").exit_code == 1
    expect succeed("list d") == lines(without_a1(names))
    if each(false, true) { expect run_command("remove d a1").exit_code == 1 }

    write_file("new/a1", "a1")
    expect run_command("add d new/a1").exit_code == 0
    expect_finished_with(names, work.limit())
  })
}

test "a deleted file's last link isn't found if its step is cleared up at any point of a lookup"
    with scenarios {
  set_time_limit(300s)
  (work, is_confirmed) = each((Work.rejoin, false), (Work.split, false), (Work.split, true))
  with_work(work, names => {
    if work == :split { kill_balance_after_commit() } else { kill_balance_before_commit() }
    if is_confirmed { _ = run_command("remove d z") }
    delete_a1(:by_hand)
    expect exists_in_top("a1")

    operation = each(1..=most_operations_to_list)
    (command, output) = each(("find d a1", ""), ("list d", lines(without_a1(names))))
    outcome = paused_at(operation, command, () => rebalance(1, work.limit())) else return
    expect operation < most_operations_to_list and outcome.stdout == output
  })
}

test "a lookup that has found a waiting file notices the next step's links" with scenarios {
  with_work(:rejoin, _ => main_host().run_function(() => {
    top = io.Folder.open_to_read("d")
    var view = lookup.View(top)
    write_file("d/a3", "a3")
    expect lookup.find(top, edit view, "a3") == "a3"

    kill_balance_before_commit()
    delete_a1(:by_hand)
    expect exists_in_top("a1") and lookup.find(top, edit view, "a1") is none
  }))
}
