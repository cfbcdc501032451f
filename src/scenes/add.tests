// The `add` command.
import file_details
import io
import sim
import system
import server/scenarios {
  CommandResult, kill, main_host, power_loss, read_file, run_command, start_command, write_file,
}
import ./helpers/commands { expect_finished_with, expect_found, lines, path_of, succeed, trouble }
import ./helpers/disk {
  access_of, delete_by_hand, exists_in_top, set_access, set_date, time_of, tree, use_plain_renames,
}
import ./helpers/folders {
  Work, five, three_links, with_copied_split, with_five, with_runs, with_waiting_runs, with_work,
}
import ./helpers/interruptions {
  kill_when, most_operations, most_operations_to_end, paused_at, wait_until,
}
import ./helpers/victim { change_a1_and_kill, change_a1_and_kill_after, delete_a1, without_a1 }

fn refusal_of(path: Str) -> Text {
  "prefold: {path}: an unfinished step may have left this file. Run `prefold balance` first\n"
}

test "add moves a result home, even from another disk" with scenarios {
  with_five(() => {
    _ = succeed("balance d")
    source = each("new/a3", "/tmp/a3", "d/a3")
    write_file(source, "a3")
    expect succeed("add d {source}") == ""
    expect succeed("find d a3") == "d/@a@/a3\n"
    expect read_file(source) is none
    expect_found(five + ["a3"])
  })
}

test "add accepts a file that's already at home" with scenarios {
  with_five(() => {
    write_file("d/e", "e")
    expect succeed("add d d/e") == ""
    expect_found(["e"])
  })
}

test "add refuses a name that's taken, and goes on with the rest" with scenarios {
  with_five(() => {
    _ = succeed("balance d")
    for path in ["new/a1", "new/a3", "new/a4", "new/@z@", "d/a4/mine"] { write_file(path, "new") }
    expect run_command("add d new/a1 new/a4 new/a3") == CommandResult {
      exit_code: 1,
      stderr: "prefold: new/a1: that name is taken\nprefold: new/a4: that name is taken\n",
    }

    expect succeed("cat d a1 a3") == "a1new"
    expect read_file("new/a1") == "new"
    expect run_command("add d {each("new/@z@", "new", "new/", ".", "new/none")}").exit_code == 2
  })
}

test "add refuses the routing record" with scenarios {
  with_five(() => {
    _ = succeed("balance d")
    expect run_command("add d d/.prefold/routes")
      == trouble("\"d/.prefold/routes\" is one of prefold's own files")
    expect_found(five)
  })
}

test "add takes none of prefold's own files by any path, but takes what's set aside"
    with scenarios {
  with_five(() => {
    change_a1_and_kill(:delete)
    main_host().run_function(() => file_details.make_symlink("d/.prefold", "shortcut"))
    write_file("d/.prefold/incoming", "part of a copy")
    folder = each("d/.prefold", "shortcut", "d/@a@/../.prefold", "d/.prefold/set-aside/..")
    for name in main_host().run_function(() => io.list_names("d/.prefold")) {
      expect run_command("add d {folder}/{name}").exit_code == 2
    }

    expect_found(without_a1(five))
    _ = succeed("add d {folder}/set-aside/1/a1")
    expect_finished_with(five, 4)
  })
}

test "a colleague can still read a result that was added from another disk" with scenarios {
  with_five(() => {
    write_file("/tmp/e", "e")
    set_access("/tmp/e", 0o640, 12, 13)
    _ = succeed("add d /tmp/e")
    expect access_of("d/e") == (0o640, 12, 13)
  })
}

test "add gives the same result from any disk" with scenarios {
  with_five(() => {
    source = each("new/e", "/tmp/e")
    (mode, (user, group)) =
      (each(0o666, 0o660, 0o600, 0o444, 0o775), each((0, 0), (0, 13), (12, 13)))
    write_file(source, "e")
    set_access(source, mode, user, group)
    set_date(source, :long_ago)
    _ = succeed("add d {source}")
    power_loss()
    expect access_of("d/e") == (mode, user, group)
    expect main_host().run_function(() => io.stat("d/e"))?.modified == time_of(:long_ago)
    expect_found(["e"])
  })
}

test "a copy that can't keep its group gives the new group only what everyone had" with scenarios {
  with_five(() => {
    (mode, narrowed) = each((0o664, 0o644), (0o660, 0o600), (0o444, 0o444), (0o604, 0o600))
    write_file("/tmp/e", "e")
    set_access("/tmp/e", mode, 12, 99)
    main_host().edit_disk(disk => {
      disk.user = 12
      disk.group = 13
    })

    _ = succeed("add d /tmp/e")
    expect access_of("d/e") == (narrowed, 12, 13)
  })
}

test "add doesn't destroy a new version that arrives as it copies the old one" with scenarios {
  with_five(() => {
    write_file("/tmp/e", "first")
    write_file("/tmp/draft", "second")
    adder = start_command("add d /tmp/e")
    wait_until(() => exists_in_top(".prefold/incoming"))
    main_host().run_function(() => io.rename("/tmp/draft", "/tmp/e", durable: false))
    _ = adder.wait_for_exit(1m)
    expect read_file("/tmp/e") == "second"
  })
}

test "what's written to a file before add has put it in place is never lost" with scenarios {
  with_five(() => {
    (source, is_appended, operation) = (each("new/e", "/tmp/e"), each(false, true), each(1..=120))
    write_file(source, "one")
    write_file("{source}.draft", "one two")
    (outcome, some(true)) = sim.pause_at_file_operation(
      operation,
      1m,
      () => run_command("add d {source}"),
      _ => {
        if exists_in_top("e") { return false }

        main_host().run_function(() => {
          path = system.any_path(source)
          if is_appended {
            file_details.append(path, " two", 0o644)
          } else {
            io.rename("{path}.draft", path)
          }
        })

        true
      },
    ) else return

    expect operation < 120
    expect read_file(if outcome.exit_code == 0 { "d/e" } else { source }) == "one two"
  })
}

test "whatever fails, an added file is in its old place or can be found" with scenarios {
  set_time_limit(300s)
  with_work(:rejoin, names => {
    source = each("new/a3", "/tmp/a3")
    write_file(source, "a3")
    outcome = simulate(() => run_command("add d {source}"))
    power_loss()
    if outcome.exit_code != 0 and run_command("find d a3").exit_code == 1 {
      _ = succeed("add d {source}")
    }

    expect_finished_with(names + ["a3"], 20)
  })
}

test "add refuses a waiting file's name, but moves that file itself home" with scenarios {
  with_waiting_runs(() => {
    if each(false, true) { use_plain_renames() }
    source = each("run-15", "/tmp/run-15")
    write_file(source, "another 15\n")
    expect run_command("add d {source}")
      == CommandResult { exit_code: 1, stderr: "prefold: {source}: that name is taken\n" }
    expect read_file(source) == "another 15\n"

    expect run_command("add d d/run-15 d/run-11")
      == CommandResult { exit_code: 1, stderr: "prefold: d/run-11: that name is taken\n" }
    expect succeed("find d run-15") == "d/@run-1@/run-15\n" and not exists_in_top("run-15")
    expect succeed("cat d run-15 run-11") == "15\nfirst 11\n"
  })
}

test "a waiting file that's added by another link to it can be deleted for good" with scenarios {
  with_waiting_runs(() => {
    if each(false, true) { use_plain_renames() }
    main_host().run_function(() => {
      file_details.make_hard_link_in(io.Folder.open_to_edit("."), "d/run-15", "run-15")
    })

    expect succeed("add d run-15") == "" and read_file("run-15") == "15\n"
    delete_by_hand(path_of("run-15"))
    expect run_command("find d run-15").exit_code == 1
  })
}

test "add doesn't bring back a file that was deleted after a split was killed" with scenarios {
  with_runs(() => {
    kill_when("balance d", () => exists_in_top(".prefold/confirmed-1"))
    delete_by_hand(path_of("run-49"))
    write_file("d/run-4x", "job's")
    expect run_command("add d d/run-48 d/run-49 d/run-4x")
      == CommandResult { exit_code: 1, stderr: refusal_of("d/run-49") }
    expect run_command("find d run-49 run-4x").stdout == "d/@run-4@/run-4x\n"
    expect exists_in_top("run-49")

    expect run_command("balance d").exit_code == 0
    _ = succeed("add d d/.prefold/set-aside/1/run-49")
    expect_found(["run-49"])
  })
}

test "add refuses a name that a killed step was moving, and takes one that it wasn't"
    with scenarios {
  with_copied_split(["a2", "a4", "@a@/a1", "@a@/a3"], none, () => {
    write_file("d/.prefold/confirmed-1", three_links)
    expect run_command("add d d/a2 d/a4")
      == CommandResult { exit_code: 1, stderr: refusal_of("d/a2") }
    expect run_command("find d a2 a4") == CommandResult {
      exit_code: 1,
      stdout: "d/@a@/a4\n",
      stderr: "prefold: a2: no such result\n",
    }
  })
}

test "wherever a step is killed, add can be given the whole tree, and a deleted file stays deleted"
    with scenarios {
  set_time_limit(300s)
  (work, is_deleted_first) = (each(Work.all), each(false, true))
  with_work(work, names => {
    if is_deleted_first {
      change_a1_and_kill_after(:delete, each(1..=most_operations_to_end))
    } else {
      _ = paused_at(each(1..=most_operations), "balance d", () => kill()) else return
      delete_a1(:by_hand)
    }

    main_host().run_function(() => file_details.make_symlink("d", "shortcut"))
    folder = if work is :split | :deepen { "d" } else { "shortcut/.prefold/.." }
    paths = tree().filter(path => not path.ends_with("@")).map(path => "{folder}/{path}")
    links_left = paths.filter(path => path.ends_with("/a1"))
    write_file("new/z", "z")
    outcome = run_command("add d {paths.join(" ")} new/z")
    expect outcome.exit_code == if links_left.is_empty() { 0 } else { 1 }
    expect links_left.all(path => outcome.stderr.replace("\"", "").contains(refusal_of(path)))
    expect succeed("list d") == lines((without_a1(names) + ["z"]).sorted())
    expect_finished_with(without_a1(names) + ["z"], work.limit())
  })
}
