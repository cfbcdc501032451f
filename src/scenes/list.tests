// The `list` command.
import file_details
import io
import tasks
import server/scenarios { CommandResult, main_host, run_command, start_command, write_file }
import ../main { with_files }
import ./helpers/commands { lines, path_of, rebalance, succeed, trouble }
import ./helpers/disk { Change, delete_by_hand, set_access, tree }
import ./helpers/folders {
  Work, three_links, with_copied_split, with_five, with_run_tree, with_work,
}
import ./helpers/interruptions {
  kill_balance_before_commit, most_operations, most_operations_to_end, most_operations_to_list,
  paused_at,
}
import ./helpers/victim { change_a1_and_kill, change_a1_and_kill_after, without_a1 }

test "list gives the names that find would find, in byte order" with scenarios {
  with_run_tree(() => {
    main_host().run_function(() => file_details.make_symlink("Zed", "d/latest"))
    expect succeed("list d")
      == ".notes\nZed\nrun-1\nrun-10\nrun-12\nrun-12*\nrun-123\nrun-15\nrun-19.err\nrun-2\nrun-3\n"
  })
}

test "list gives each match once, and names each pattern that has none" with scenarios {
  with_run_tree(() => {
    expect run_command(`list d 'run-[!2]' 'run-1?' 'run-9*' 'run-1[0-2]' 'run-12\*' '*es'`)
      == CommandResult {
        exit_code: 1,
        stdout: ".notes\nrun-1\nrun-10\nrun-12\nrun-12*\nrun-15\nrun-3\n",
        stderr: "prefold: no result matches 'run-9*'\n",
      }

    pattern = each("run-11", "plots", `run-1\*`)
    expect run_command("list d '{pattern}'")
      == CommandResult { exit_code: 1, stderr: "prefold: no result matches '{pattern}'\n" }
  })
}

test "an empty folder lists nothing, which is a miss only for a pattern" with scenarios {
  with_files(["mine/a"], () => {
    expect run_command("list d")
      == trouble("the folder has no routing record. Run `prefold init` first")
    _ = succeed("init d --limit 4")
    expect succeed("list d") == ""
    expect run_command("list d '*'").exit_code == 1
  })
}

test "a bad pattern lists nothing" with scenarios {
  with_five(() => {
    (pattern, fault) = each(("", "is empty"), ("[b-a]", "has a backward range"))
    expect run_command("list d c '{pattern}'") == trouble("the pattern '{pattern}' {fault}")
  })
}

test "a name with a line break is listed only with --null" with scenarios {
  with_files(["a", "a\nb", "ab", "b"], () => {
    _ = succeed("init d --limit 8")
    advice = `prefold: "a\x0ab" has a line break. Use --null to list it` + "\n"
    expect run_command("list d 'a*'")
      == CommandResult { exit_code: 2, stdout: "a\nab\n", stderr: advice }
    expect run_command("list d 'a?b' z")
      == CommandResult { exit_code: 2, stderr: "prefold: no result matches 'z'\n{advice}" }
    expect succeed("list d --null 'a*'") == "a\0a\nb\0ab\0"
    expect succeed("list d b") == "b\n"
  })
}

test "list needs only the folders that could hold a match, and names one that it can't read"
    with scenarios {
  with_run_tree(() => {
    for folder in ["plots", "@run-1@/@2@"] { set_access("d/{folder}", 0, 0, 0) }
    expect succeed("list d 'run-1[!2]*' 'run-[23]*' run-1")
      == "run-1\nrun-10\nrun-15\nrun-19.err\nrun-2\nrun-3\n"
    needy = "list d {each("", "'*3'", "Zed 'run-1?'")}"
    expect run_command(needy) == trouble("\"d/@run-1@/@2@\": access is denied")

    set_access("d/@run-1@", each(0, 0o444), 0, 0)
    expect succeed("list d 'Z*'") == "Zed\n"
    expect run_command(needy) == trouble("\"d/@run-1@\": access is denied")
  })
}

test "list finds no results in a home that's gone" with scenarios {
  with_five(() => {
    _ = succeed("balance d")
    main_host().run_function(() => io.remove_tree("d/@a@"))
    if each(false, true) { write_file("d/@a@", "") }
    expect succeed("list d '[a-c]*'") == "b1\nb2\nc\n"
  })
}

test "list gives every result once, whatever balancing does at any point of the listing"
    with scenarios {
  set_time_limit(300s)
  (work, rounds, operation) = (each(Work.all), each(1..=3), each(1..=most_operations_to_list))
  with_work(work, names => {
    outcome = paused_at(operation, "list d", () => rebalance(rounds, work.limit())) else return
    expect operation < most_operations_to_list
    expect outcome == CommandResult { stdout: lines(names.sorted()) }
  })
}

test "list gives every result once at every point of balancing, and waits for no lock"
    with scenarios {
  set_time_limit(300s)
  with_work(each(Work.all), names => {
    _ = paused_at(each(1..=most_operations), "balance d", () => {
      lister = start_command("list d")
      expect lister.wait_for_exit(1s) == 0 and lister.stdout() == lines(names.sorted())
    })
  })
}

test "list carries on if a folder that it can't read has just been rejoined" with scenarios {
  with_work(:rejoin, names => {
    outcome = paused_at(each(1..=most_operations_to_list), "list d", () => {
      _ = succeed("balance d")

      // Opening this gives another error than :missing, as a removed folder does on NFS.
      main_host().run_function(() => file_details.make_symlink("nowhere", "d/@a@"))
    }) else return

    expect outcome == CommandResult { stdout: lines(names) }
  })
}

test "list can run beside two balancers, an add and a piped remove" with scenarios {
  set_time_limit(300s)
  work = each(Work.split, Work.rejoin)
  with_work(work, names => {
    write_file("new/b3", "b3")
    commands = ["balance d --batch 1", "balance d", "add d new/b3", "remove d --stdin"]
    _ = simulate(only: [], () => tasks.map_index(5, i => {
      if commands.get(i) is some(command) {
        expect run_command(command, input: "a1\n").exit_code == 0
      } else {
        for _ in 0..10 { expect succeed("list d '?2' b1 c") == "a2\nb1\nb2\nc\n" }
      }
    }))

    expect succeed("list d") == lines((without_a1(names) + ["b3"]).sorted())
  })
}

test "list leaves out what was deleted at either name during a killed split" with scenarios {
  paths: List<Str> = ["a1", "a3", "a4", "b1", "@a@/a1", "@a@/a2", "@a@/a4"]
  with_copied_split(paths, three_links + "900000004 a4\n", () => {
    before = (tree(), main_host().edit_disk(disk => disk.files))
    expect succeed("list d 'a*'") == "a1\na4\n"
    expect (tree(), main_host().edit_disk(disk => disk.files)) == before
  })
}

test "list sees a change to a moving file, wherever the step is then killed" with scenarios {
  set_time_limit(300s)
  (work, change) = (each(Work.all), each(:delete, Change.replace))
  with_work(work, names => {
    change_a1_and_kill_after(change, each(1..=most_operations_to_end))
    expect succeed("list d")
      == lines((if change == :delete { without_a1(names) } else { names }).sorted())
  })
}

test "list leaves out a deleted file if its step begins or is resumed at any point" with scenarios {
  set_time_limit(300s)
  (work, is_resumed) = (each(Work.all), each(false, true))
  operation = each(1..=most_operations_to_list)
  with_work(work, names => {
    var outcome: CommandResult? = none
    if is_resumed {
      change_a1_and_kill(:delete, :record_changed)
      outcome = paused_at(operation, "list d", () => rebalance(1, work.limit()))
    } else {
      // The step has linked a1, and only its change of the record is left to do.
      path = path_of("a1")
      kill_balance_before_commit()
      delete_by_hand(path)
      outcome = paused_at(operation, "list d", () => main_host()
        .run_function(() => { io.rename("d/.prefold/routes.next", "d/.prefold/routes") }))
    }

    if outcome is some(seen) {
      expect operation < most_operations_to_list
      expect seen == CommandResult { stdout: lines(without_a1(names).sorted()) }
    }
  })
}

test "whatever fails, a list that ends well is whole, and any other has only its start"
    with scenarios {
  set_time_limit(300s)
  with_work(each(Work.split, Work.deepen), names => {
    change_a1_and_kill(:delete, :record_changed)
    outcome = simulate(() => run_command("list d"))
    whole = lines(without_a1(names).sorted())
    expect if outcome.exit_code == 0 {
      outcome.stdout == whole
    } else {
      whole.starts_with(outcome.stdout)
    }
  })
}
