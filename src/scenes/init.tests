// The `init` command, and the folders that it and `balance` refuse.
import file_details
import io
import system
import server/scenarios { CommandResult, main_host, read_file, run_command, write_file }
import ../main { with_files }
import ./helpers/commands { lines, succeed, trouble }
import ./helpers/folders { flat_record, with_runs, with_work }

fn reserved_folder(path: Str) -> CommandResult {
  trouble("\"{path}\" is reserved for prefold, so it can't be balanced by itself")
}

test "init writes a record with no routes, and files are found where they were" with scenarios {
  with_files(["a", "b"], () => {
    expect succeed("init d --limit 5") == ""
    expect read_file("d/.prefold/routes") == "prefold 1\ngeneration 0\nlimit 5\nend\n"
    expect succeed("cat d b a") == "ba"
    expect run_command("find d a c b") == CommandResult {
      exit_code: 1,
      stdout: "d/a\nd/b\n",
      stderr: "prefold: c: no such result\n",
    }
  })
}

test "a lookup follows the record, and a second init changes only the limit" with scenarios {
  with_files(["a1", "a2", "@a@/a1"], () => {
    write_file("d/.prefold/routes", "prefold 1\ngeneration 4\nlimit 5\nroute a a @a@\nend\n")
    _ = succeed("init d --limit 9")
    expect read_file("d/.prefold/routes")
      == "prefold 1\ngeneration 4\nlimit 9\nroute a a @a@\nend\n"
    expect succeed("find d a1 a2") == "d/@a@/a1\nd/a2\n"
  })
}

test "init refuses a prefix folder and .prefold, and the results stay findable" with scenarios {
  with_runs(() => {
    _ = succeed("balance d")
    folder = each("d/@run-1@", "d/.prefold")
    expect run_command("init {folder} --limit 3") == reserved_folder(folder)
    expect run_command("balance {folder}") == reserved_folder(folder)
    expect succeed("list d").lines().size == 40
  })
}

test "balance refuses a prefix folder that an older version has set up" with scenarios {
  with_files(
    ["@a@/a1", "@a@/a2", "@a@/a3", "@a@/a4", "@a@/.prefold/lock", "@a@/.prefold/queue"],
    () => {
      write_file("d/@a@/.prefold/routes", flat_record)
      expect run_command("balance d/@a@") == reserved_folder("d/@a@")
    },
  )
}

test "whichever folder below is set up and balanced, by whatever path, no result is hidden"
    with scenarios {
  with_work(:split, names => {
    _ = succeed("balance d")
    for path in ["d/b1", "d/mine/@x/plot"] { write_file(path, "") }
    for command in ["init d --limit 5", "balance d"] { expect run_command(command).exit_code == 0 }

    walk = main_host().run_function(() => io.walk("d", _ => true))
    folders = walk.filter(entry => entry.stat.kind == :folder).map(entry => entry.name)
    expect folders.size == 7
    folder = folders[each(0..7)]
    main_host()
      .run_function(() => file_details.make_symlink(system.any_path("d/{folder}"), "@link@"))
    path = each("d/{folder}", "d/{folder}/", "d/{folder}/.", "d/@a@/../{folder}", "@link@")

    before = main_host().edit_disk(disk => (disk.files, disk.folders))
    outcomes = [run_command("init {path} --limit 3"), run_command("balance {path}")]
    expect succeed("list d") == lines(names.sorted())
    if folder.starts_with("mine") {
      expect outcomes.all(outcome => outcome.exit_code == 0)
    } else {
      expect outcomes.all(outcome => outcome.exit_code == 2 and outcome.stderr.contains("reserved"))
      expect main_host().edit_disk(disk => (disk.files, disk.folders)) == before
    }
  })
}
