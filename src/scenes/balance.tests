// The `balance` command: what it splits and rejoins, and what stops it.
import io
import server/scenarios { CommandResult, main_host, read_file, run_command, write_file }
import ../main { with_files }
import ./helpers/commands { expect_finished_with, expect_found, succeed, trouble }
import ./helpers/disk { delete_by_hand, exists_in_top, tree }
import ./helpers/folders { Work, five, five_split, with_five, with_runs, with_work }
import ./helpers/interruptions { most_operations, most_operations_to_step, paused_at }
import ./helpers/victim { change_a1_and_kill, delete_a1, expect_finished_after, without_a1 }

// Linux gives the same error for this as for a colleague's read-only file.
fn refuse_links() {
  main_host().edit_disk(disk => { disk.supports_links = false })
}

const link_refusal = " couldn't be linked: it isn't permitted. Either this user neither owns the file nor may write it, or the disk has no hard links"

test "balance splits a crowded folder, and a second run changes nothing" with scenarios {
  with_five(() => {
    expect succeed("balance d") == "step 1: moved 4 files\nbalanced: 5 files, 2 subfolders\n"
    expect tree() == five_split
    expect read_file("d/.prefold/routes")
      == "prefold 1\ngeneration 1\nlimit 4\nroute a a @a@\nroute b b @b@\nend\n"
    expect succeed("balance d") == "balanced: 5 files, 2 subfolders\n"
    expect_found(five)
  })
}

test "balance can stop between steps, with every file findable" with scenarios {
  with_five(() => {
    expect run_command("balance d --batch 1 --steps 1") == CommandResult {
      exit_code: 3,
      stdout: "step 1: moved 2 files\nstopped: run balance again to go on\n",
    }

    expect tree() == ["@a@", "@a@/a1", "@a@/a2", "b1", "b2", "c"]
    expect succeed("find d --null a1 b1") == "d/@a@/a1\0d/b1\0"
    expect_found(five)
    _ = succeed("balance d")
    expect tree() == five_split
  })
}

test "a higher limit rejoins the subfolders" with scenarios {
  with_five(() => {
    for command in ["balance d", "init d --limit 20", "balance d"] { _ = succeed(command) }
    expect tree() == ["a1", "a2", "b1", "b2", "c"]
    expect_found(five)
  })
}

test "the owner's subfolders stay, and count against the limit" with scenarios {
  with_files(["a1", "a2", "b1", "b2", "x/1", "y/1"], () => {
    _ = succeed("init d --limit 4")
    expect run_command("balance d")
      == trouble("the limit is too low for the 3 entries that have to stay in the top folder")
    for command in ["init d --limit 5", "balance d"] { _ = succeed(command) }
    expect tree() == ["@a@", "@a@/a1", "@a@/a2", "@b@", "@b@/b1", "@b@/b2", "x", "x/1", "y", "y/1"]
  })
}

test "a subfolder isn't rejoined while the top folder has one of its names" with scenarios {
  with_five(() => {
    for command in ["balance d", "init d --limit 20"] { _ = succeed(command) }
    write_file("d/a1/mine", "mine")
    expect succeed("balance d") == "step 1: moved 2 files\nbalanced: 5 files, 1 subfolder\n"
    expect tree() == ["@a@", "@a@/a1", "@a@/a2", "a1", "a1/mine", "b1", "b2", "c"]
    expect succeed("balance d") == "balanced: 5 files, 1 subfolder\n"
    expect_found(five)

    for path in ["d/a1/mine", "d/a1"] { delete_by_hand(path) }
    _ = succeed("balance d")
    expect tree() == ["a1", "a2", "b1", "b2", "c"]
  })
}

test "each kind of work moves a1" with scenarios {
  with_work(each(Work.all), _ => {
    before = succeed("find d a1")
    _ = succeed("balance d")
    expect succeed("find d a1") != before
  })
}

test "a subfolder that takes a result's name at any point of balancing stays put" with scenarios {
  set_time_limit(300s)
  (work, is_deleted) = each((Work.rejoin, false), (Work.rejoin, true), (Work.split, true))
  with_work(work, names => {
    _ = paused_at(each(1..=most_operations), "balance d", () => {
      if is_deleted { delete_a1(:by_hand) }
      main_host().run_function(() => io.Folder.open_to_edit("d").make_folders("a1") catch _ {})
    }) else return

    was_made = main_host().edit_disk(disk => disk.is_folder("d/a1"))
    _ = succeed("init d --limit 20")
    expect run_command("balance d").exit_code == 0
    expect main_host().edit_disk(disk => disk.is_folder("d/a1")) == was_made
    expect not main_host().edit_disk(disk => disk.is_folder("d/.prefold/set-aside/1/a1"))
    expect_found(if is_deleted { without_a1(names) } else { names })
  })
}

test "a file that can't be linked is named by the path that it has" with scenarios {
  with_runs(() => {
    refuse_links()
    expect run_command("balance d") == trouble("\"d/run-10\"{link_refusal}")
  })
}

test "whichever link is refused, the error names the file, and the next run finishes"
    with scenarios {
  set_time_limit(300s)
  (work, is_resumed) = (each(Work.split, Work.rejoin), each(false, true))
  with_work(work, names => {
    if is_resumed { change_a1_and_kill(:replace) }
    outcome =
      paused_at(each(1..=most_operations_to_step), "balance d", () => refuse_links()) else return
    if outcome.exit_code == 0 { return }

    message = outcome.stderr.lines().last() else panic("it said nothing")
    expect outcome.exit_code == 2 and message.ends_with(link_refusal)
    path = message.trim_prefix("prefold: \"d/").trim_suffix("\"{link_refusal}")
    expect exists_in_top(path)

    main_host().edit_disk(disk => { disk.supports_links = true })
    if is_resumed {
      expect_finished_after(:replace, names, work.limit())
    } else {
      expect_finished_with(names, work.limit())
    }
  })
}
