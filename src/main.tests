// These tests run the real main on a simulated machine.
import file_details
import io
import random
import sim
import tasks
import ./record
import server/scenarios {
  CommandResult, HostProcess, check_concurrent, kill, main_host, power_loss, read_file, run_command,
  start_command, wait, write_file,
}

// Runs a scene on a machine whose folder d has these files. Each holds its own name.
fn with_files(names: [Str], scene: fn()) {
  scenarios.run(main, autostart: false, () => {
    for name in names { write_file("d/{name}", name) }
    scene()
  })
}

fn succeed(arguments: Str) -> Text {
  outcome = run_command(arguments)
  expect (outcome.exit_code, outcome.stderr) == (0, "")
  outcome.stdout
}

fn trouble(message: Str) -> CommandResult {
  CommandResult { exit_code: 2, stderr: "prefold: {message}\n" }
}

test "init writes a record with no routes, and files are found where they were" with scenarios {
  with_files(["a", "b"], () => {
    expect succeed("init d --limit 5") == ""
    expect read_file("d/.prefold/routes") == "prefold 1\ngeneration 0\nlimit 5\nend\n"
    expect succeed("cat d b a") == "ba"
    expect run_command("find d a c b") == CommandResult {
      exit_code: 1,
      stdout: "d/a\nd/b\n",
      stderr: "prefold: c: no such result\n",
    }
  })
}

test "a lookup follows the record, and a second init changes only the limit" with scenarios {
  with_files(["a1", "a2", "@a@/a1"], () => {
    write_file("d/.prefold/routes", "prefold 1\ngeneration 4\nlimit 5\nroute a a @a@\nend\n")
    _ = succeed("init d --limit 9")
    expect read_file("d/.prefold/routes")
      == "prefold 1\ngeneration 4\nlimit 9\nroute a a @a@\nend\n"
    expect succeed("find d a1 a2") == "d/@a@/a1\nd/a2\n"
  })
}

test "a folder isn't a result" with scenarios {
  with_files(["sub/a"], () => {
    _ = succeed("init d --limit 5")
    expect run_command("{each("find", "cat")} d {each("sub", ".prefold")}").exit_code == 1
  })
}

test "mistakes are refused with exit code 2" with scenarios {
  with_files(["a", "@b@/c"], () => {
    expect run_command("find d a")
      == trouble("the folder has no routing record. Run `prefold init` first")
    expect run_command("init d --limit 5")
      == trouble("\"d/@b@\" has a name that's reserved for prefold's folders")
    expect run_command("init x --limit 5") == trouble("\"x\": no such file or folder")
    expect run_command("init d --limit 2").stderr.contains("has to be at least 3")
    expect run_command("find d ../a").stderr.contains("has to be a file's name")

    write_file("d/.prefold/routes", "prefold 1\ngeneration 4\n")
    expect run_command(each("find d a", "init d --limit 5"))
      == trouble("\"d/.prefold/routes\" is damaged")
  })
}

test "measure shows what balancing would do, even before init" with scenarios {
  with_files(["run-1a", "run-1b", "run-1c", "run-2a", "run-2b", "log"], () => {
    expect succeed("measure d --limit 4") == """
      files: 6
      misplaced names: 0
      subfolders: 0
      entry limit: 4
      entries in the fullest folder: 6
      folders over the limit: 1
      subfolders once balanced: 3
      files to move: 5
      largest prefixes:
               5  run-
               3  run-1
               2  run-2

      """
    expect not main_host().edit_disk(disk => disk.is_folder("d/.prefold"))
  })
}

test "measure tells files that are at home from misplaced ones" with scenarios {
  with_files(["a1", "b", "@a@/a2", "@a@/a3", "@c@/c", "mine/x"], () => {
    write_file("d/.prefold/routes", "prefold 1\ngeneration 4\nlimit 9\nroute a a @a@\nend\n")
    expect succeed("measure d").starts_with("files: 3\nmisplaced names: 2\nsubfolders: 2\n")
    expect succeed("measure d --limit 5").contains("fullest folder: 6\nfolders over the limit: 1\n")
  })
}

test "a reserved name, or a stranger's folder among the results, is reported" with scenarios {
  with_files(["a"], () => {
    _ = succeed("init d --limit 5")
    (path, message) = each(
      ("d/@a@", "\"d/@a@\" has a name that's reserved for prefold's folders"),
      ("d/@a@/x/y", "\"d/@a@/x\" isn't a regular file. Move it out of the prefix folders"),
    )
    write_file(path, "")
    expect run_command("measure d") == trouble(message)
  })
}

// Every name in d but the tool's own, as paths below it.
fn tree() -> List<Text> {
  main_host().run_function(() => {
    io
      .walk("d", below => below != ".prefold")
      .map(entry => entry.name)
      .filter(path => path != ".prefold")
  })
}

fn expect_found(names: [Str]) { expect succeed("cat d {names.join(" ")}") == names.join("") }

const five: List<Str> = ["a1", "a2", "b1", "b2", "c"]
const five_split: List<Text> = ["@a@", "@a@/a1", "@a@/a2", "@b@", "@b@/b1", "@b@/b2", "c"]

fn with_five(scene: fn()) {
  with_files(five, () => {
    _ = succeed("init d --limit 4")
    scene()
  })
}

test "balance splits a crowded folder, and a second run changes nothing" with scenarios {
  with_five(() => {
    expect succeed("balance d") == "step 1: moved 4 files\nbalanced: 5 files, 2 subfolders\n"
    expect tree() == five_split
    expect read_file("d/.prefold/routes")
      == "prefold 1\ngeneration 1\nlimit 4\nroute a a @a@\nroute b b @b@\nend\n"
    expect succeed("balance d") == "balanced: 5 files, 2 subfolders\n"
    expect_found(five)
  })
}

test "balance can stop between steps, with every file findable" with scenarios {
  with_five(() => {
    expect run_command("balance d --batch 1 --steps 1") == CommandResult {
      exit_code: 3,
      stdout: "step 1: moved 2 files\nstopped: run balance again to go on\n",
    }

    expect tree() == ["@a@", "@a@/a1", "@a@/a2", "b1", "b2", "c"]
    expect_found(five)
    _ = succeed("balance d")
    expect tree() == five_split
  })
}

test "a higher limit rejoins the subfolders" with scenarios {
  with_five(() => {
    for command in ["balance d", "init d --limit 20", "balance d"] { _ = succeed(command) }
    expect tree() == ["a1", "a2", "b1", "b2", "c"]
    expect_found(five)
  })
}

test "the owner's subfolders stay, and count against the limit" with scenarios {
  with_files(["a1", "a2", "b1", "b2", "x/1", "y/1"], () => {
    _ = succeed("init d --limit 4")
    expect run_command("balance d")
      == trouble("the limit is too low for the 3 entries that have to stay in the top folder")
    for command in ["init d --limit 5", "balance d"] { _ = succeed(command) }
    expect tree() == ["@a@", "@a@/a1", "@a@/a2", "@b@", "@b@/b1", "@b@/b2", "x", "x/1", "y", "y/1"]
  })
}

test "a subfolder isn't rejoined while the top folder has one of its names" with scenarios {
  with_five(() => {
    for command in ["balance d", "init d --limit 20"] { _ = succeed(command) }
    write_file("d/a1/mine", "mine")
    _ = succeed("balance d")
    expect tree() == ["@a@", "@a@/a1", "@a@/a2", "a1", "a1/mine", "b1", "b2", "c"]
    expect succeed("balance d") == "balanced: 5 files, 1 subfolder\n"
    expect_found(five)

    for path in ["d/a1/mine", "d/a1"] { delete_by_hand(path) }
    _ = succeed("balance d")
    expect tree() == ["a1", "a2", "b1", "b2", "c"]
  })
}

const flat_record = "prefold 1\ngeneration 0\nlimit 4\nend\n"
const split_record = "prefold 1\ngeneration 1\nlimit 4\nroute a a @a@\nroute b b @b@\nend\n"

// Leaves what a split of the five files does if it's killed just before or after it commits.
fn fake_interrupted_split(is_committed: Bool) {
  main_host().run_function(() => {
    top = io.Folder.open_to_edit("d")
    for (folder, name) in [("@a@", "a1"), ("@a@", "a2"), ("@b@", "b1"), ("@b@", "b2")] {
      top.make_folders(folder)
      file_details.make_hard_link_in(top, name, "{folder}/{name}")
      top.sync(folder)
    }
  })

  if is_committed {
    write_file("d/.prefold/routes.previous", flat_record)
    write_file("d/.prefold/routes", split_record)
  } else {
    write_file("d/.prefold/routes.next", split_record)
  }
}

fn delete_by_hand(path: Str) {
  main_host().run_function(() => io.Folder.open_to_edit(".").remove(path))
}

test "an interrupted split is inferred from the records and the links" with scenarios {
  with_five(() => {
    fake_interrupted_split(each(false, true))
    expect_found(five)
    expect succeed("balance d")
      .starts_with("step 1: removed 4 leftover names, took in 0 files, set 0")
    expect tree() == five_split
    expect_found(five)
  })
}

test "a file that's deleted before the record changes is gone for good" with scenarios {
  with_five(() => {
    fake_interrupted_split(false)
    delete_by_hand("d/a1")
    _ = succeed("balance d")
    expect tree() == ["@b@", "@b@/b1", "@b@/b2", "a2", "c"]
    expect read_file("d/.prefold/set-aside/1/a1") is none
  })
}

test "an old name whose file was deleted after the record changed is set aside" with scenarios {
  with_five(() => {
    fake_interrupted_split(true)
    delete_by_hand("d/@a@/a1")
    expect run_command("balance d").stderr
      == "prefold: set d/a1 aside as d/.prefold/set-aside/1/a1: it was deleted or written during an interrupted step\n"
    expect tree() == ["@b@", "@b@/b1", "@b@/b2", "a2", "c"]
  })
}

test "files written into the top folder are taken in, and replace nothing" with scenarios {
  with_five(() => {
    _ = succeed("balance d")
    write_file("d/a3", "a3")
    for shelf in [1, 2] {
      write_file("d/b1", "rival {shelf}")
      expect run_command("balance d").stderr.ends_with("another result has its name\n")
      expect read_file("d/.prefold/set-aside/{shelf}/b1") == "rival {shelf}"
    }

    expect_found(five + ["a3"])
  })
}

test "an old record from a backup loses no file" with scenarios {
  with_five(() => {
    _ = succeed("balance d")
    write_file("d/.prefold/routes", flat_record)
    expect succeed("balance d").contains("took in 4 files")
    expect tree() == five_split
  })
}

test "records that don't follow on from each other are refused" with scenarios {
  with_five(() => {
    path = "d/.prefold/routes.{each("next", "previous")}"
    write_file(path, flat_record.replace("generation 0", "generation 5"))
    expect run_command("balance d") == trouble("\"{path}\" is damaged")
    delete_by_hand("d/.prefold/routes")
    expect run_command("init d --limit 4") == trouble("\"d/.prefold\" is damaged")
  })
}

test "add moves a result home, even from another disk" with scenarios {
  with_five(() => {
    _ = succeed("balance d")
    source = each("new/a3", "/tmp/a3", "d/a3")
    write_file(source, "a3")
    expect succeed("add d {source}") == ""
    expect succeed("find d a3") == "d/@a@/a3\n"
    expect read_file(source) is none
    expect_found(five + ["a3"])
  })
}

// A file's mode, owner and group.
fn access_of(path: Str) -> (Int, Int, Int) {
  main_host().run_function(() => {
    found = file_details.metadata(system.any_path(path), false) else panic("{path} is missing")
    (found.mode, found.user, found.group)
  })
}

fn set_access(path: Str, mode: Int, user: Int, group: Int) {
  main_host().run_function(() => {
    file_details.chown(system.any_path(path), user, group)
    file_details.chmod(system.any_path(path), mode)
  })
}

test "a colleague can still read a result that was added from another disk" with scenarios {
  with_five(() => {
    write_file("/tmp/e", "e")
    set_access("/tmp/e", 0o640, 12, 13)
    _ = succeed("add d /tmp/e")
    expect access_of("d/e") == (0o640, 12, 13)
  })
}

test "add gives the same result from any disk" with scenarios {
  with_five(() => {
    source = each("new/e", "/tmp/e")
    (mode, (user, group)) =
      (each(0o666, 0o660, 0o600, 0o444, 0o775), each((0, 0), (0, 13), (12, 13)))
    write_file(source, "e")
    set_access(source, mode, user, group)
    set_date(source, :long_ago)
    _ = succeed("add d {source}")
    power_loss()
    expect access_of("d/e") == (mode, user, group)
    expect main_host().run_function(() => io.stat("d/e"))?.modified == time_of(:long_ago)
    expect_found(["e"])
  })
}

test "a copy that can't keep its group gives the new group only what everyone had" with scenarios {
  with_five(() => {
    (mode, narrowed) = each((0o664, 0o644), (0o660, 0o600), (0o444, 0o444), (0o604, 0o600))
    write_file("/tmp/e", "e")
    set_access("/tmp/e", mode, 12, 99)
    main_host().edit_disk(disk => {
      disk.user = 12
      disk.group = 13
    })

    _ = succeed("add d /tmp/e")
    expect access_of("d/e") == (narrowed, 12, 13)
  })
}

test "add accepts a file that's already at home" with scenarios {
  with_five(() => {
    write_file("d/e", "e")
    expect succeed("add d d/e") == ""
    expect_found(["e"])
  })
}

test "add refuses a name that's taken, and goes on with the rest" with scenarios {
  with_five(() => {
    _ = succeed("balance d")
    for path in ["new/a1", "new/a3", "new/a4", "new/@z@", "d/a4/mine"] { write_file(path, "new") }
    expect run_command("add d new/a1 new/a4 new/a3") == CommandResult {
      exit_code: 1,
      stderr: "prefold: new/a1: that name is taken\nprefold: new/a4: that name is taken\n",
    }

    expect succeed("cat d a1 a3") == "a1new"
    expect read_file("new/a1") == "new"
    expect run_command("add d {each("new/@z@", "new", "new/", ".", "new/none")}").exit_code == 2
  })
}

test "add refuses the routing record" with scenarios {
  with_five(() => {
    _ = succeed("balance d")
    expect run_command("add d d/.prefold/routes")
      == trouble("\"d/.prefold/routes\" is one of prefold's own files")
    expect_found(five)
  })
}

test "remove deletes results, and says which weren't there" with scenarios {
  with_five(() => {
    _ = succeed("balance d")
    expect run_command("remove d a1 a9 c")
      == CommandResult { exit_code: 1, stderr: "prefold: a9: no such result\n" }
    expect tree() == ["@a@", "@a@/a2", "@b@", "@b@/b1", "@b@/b2"]
    _ = succeed("remove d b1 b2")
    _ = succeed("balance d")
    expect tree() == ["a2"]
  })
}

test "during an interrupted split, remove deletes both links and the name is free" with scenarios {
  with_five(() => {
    fake_interrupted_split(each(false, true))
    _ = succeed("remove d a1 b1")
    expect not tree().any(path => path.ends_with("1"))
    write_file("new/b1", "second")
    _ = succeed("add d new/b1")
    _ = succeed("balance d")
    expect tree() == ["@b@", "@b@/b1", "@b@/b2", "a2", "c"]
    expect succeed("cat d b1") == "second"
  })
}

// The kinds of work that balancing does, each set up by `with_work`.
type Work = split | deepen | rejoin | regroup

// Runs a scene where balancing has `work` to do, and passes it the results. The work moves a1.
fn with_work(work: Work, scene: fn([Str])) {
  with_five(() => {
    if work != :split { _ = succeed("balance d") }
    added: List<Str> = match work {
      :split | :rejoin => []
      :deepen => ["a11", "a12", "a13"]
      :regroup => ["a0", "e", "f", "g", "h", "i"]
    }

    for name in added {
      write_file("new/{name}", name)
      _ = succeed("add d new/{name}")
    }

    if work == :rejoin { _ = succeed("init d --limit 20") }
    scene(five + added)
  })
}

fn expect_finished_with(names: [Str], limit: Int) {
  expect run_command("balance d").exit_code == 0
  expect_found(names)
  expect_tree_has(names, limit)
}

// Checks that the tree has each of `names` once and nothing else, and that no folder is crowded.
fn expect_tree_has(names: [Str], limit: Int) {
  var entries = Map<Text, Int>(), files = List<Text>()
  entries[""] = 1
  for path in tree() {
    (folder, name) = path.cut_last('/')
    entries.increment(if name is none { "" } else { folder })
    if not path.ends_with("@") { files.push(name else folder) }
  }

  expect files.sorted().join(" ") == names.sorted().join(" ")
  expect entries.all((_, count) => count <= limit)
}

fn Work.limit(self) -> Int {
  if self == :rejoin { 20 } else { 4 }
}

fn without_a1(names: [Str]) -> List<Str> { names.filter(name => name != "a1") }

type Deletion = by_command | by_hand

fn delete_a1(how: Deletion) {
  match how {
    :by_command => _ = succeed("remove d a1")
    :by_hand => delete_by_hand(succeed("find d a1").trim())
  }
}

test "each kind of work moves a1" with scenarios {
  with_work(each(Work.all), _ => {
    before = succeed("find d a1")
    _ = succeed("balance d")
    expect succeed("find d a1") != before
  })
}

test "whatever fails, every file is found and the next run finishes" with scenarios {
  set_time_limit(300s)
  work = each(Work.all)
  with_work(work, names => {
    _ = simulate(() => run_command("balance d"))
    expect_found(names)
    expect_finished_with(names, work.limit())
    power_loss()
    expect succeed("balance d").starts_with("balanced")
    expect_found(names)
  })
}

test "whatever fails, a file that's deleted before the next run stays deleted" with scenarios {
  set_time_limit(300s)
  (work, how) = (each(Work.all), each(Deletion.all))
  with_work(work, names => {
    _ = simulate(() => run_command("balance d"))
    delete_a1(how)
    power_loss()
    expect run_command("find d a1").exit_code == 1
    expect_finished_with(without_a1(names), work.limit())
  })
}

test "whatever fails during recovery, nothing is lost and nothing comes back" with scenarios {
  set_time_limit(300s)
  with_work(:split, names => {
    fake_interrupted_split(each(false, true))
    delete_a1(:by_hand)
    _ = simulate(() => run_command("balance d"))
    expect run_command("find d a1").exit_code == 1
    expect_found(without_a1(names))
    expect_finished_with(without_a1(names), 4)
  })
}

test "whatever fails, a file written into the top folder is taken in" with scenarios {
  set_time_limit(300s)
  with_work(:rejoin, names => {
    write_file("d/a3", "a3")
    _ = simulate(() => run_command("balance d"))
    expect_finished_with(names + ["a3"], 20)
  })
}

test "whatever fails, an added file is in its old place or can be found" with scenarios {
  set_time_limit(300s)
  with_work(:rejoin, names => {
    source = each("new/a3", "/tmp/a3")
    write_file(source, "a3")
    outcome = simulate(() => run_command("add d {source}"))
    power_loss()
    if outcome.exit_code != 0 and run_command("find d a3").exit_code == 1 {
      _ = succeed("add d {source}")
    }

    expect_finished_with(names + ["a3"], 20)
  })
}

const shared_mode = 0o2770

// Runs a scene in which d belongs to a group, and hasn't been set up yet.
fn with_shared_five(scene: fn()) {
  with_files(five, () => {
    set_access("d", shared_mode, 12, 13)
    scene()
  })
}

test "the group can read the record after an init that was killed is run again" with scenarios {
  with_shared_five(() => {
    kill_when("init d --limit 4", () => exists_in_top(".prefold/routes"))
    _ = succeed("init d --limit 4")
    expect access_of("d/.prefold/routes") == (0o660, 12, 13)
  })
}

test "the group can use a lock that init has made again" with scenarios {
  with_shared_five(() => {
    _ = succeed("init d --limit 4")
    delete_by_hand("d/.prefold/lock")
    _ = succeed("init d --limit 4")
    expect access_of("d/.prefold/lock") == (0o660, 12, 13)
  })
}

test "init brings all that's prefold's into line with the top folder, and nothing else"
    with scenarios {
  with_five(() => {
    write_file("d/mine/plot", "")
    _ = succeed("init d --limit 5")
    change_a1_and_kill(:delete, :record_changed)
    write_file("d/.prefold/set-aside/1/x", "")
    write_file("d/.prefold/moving/y", "")
    theirs = ["mine", "mine/plot", "a2", "@b@/b1", ".prefold/set-aside/1/x", ".prefold/moving/y"]
    before = theirs.map(path => access_of("d/{path}"))

    set_access("d/@a@", each(0, 0o777), 0, 0)
    set_access("d", shared_mode, 12, 13)
    _ = succeed("init d --limit 5")
    for path in ["@a@", "@b@", ".prefold", ".prefold/moving", ".prefold/set-aside/1"] {
      expect access_of("d/{path}") == (shared_mode, 12, 13)
    }

    for name in ["lock", "queue", "routes", "routes.previous", "unconfirmed-1"] {
      expect access_of("d/.prefold/{name}") == (0o660, 12, 13)
    }

    expect theirs.map(path => access_of("d/{path}")) == before
  })
}

test "init can make the tree read-only, and open it again" with scenarios {
  with_five(() => {
    _ = succeed("balance d")
    for mode in [0o555, 0o750] {
      set_access("d", mode, 0, 0)
      _ = succeed("init d --limit 4")
      expect access_of("d/@a@").0 == mode and access_of("d/.prefold/lock").0 == (mode & 0o666)
    }

    _ = succeed("remove d a1")
  })
}

test "a job's file isn't moved into a folder that's more open than the top one" with scenarios {
  with_shared_five(() => {
    for command in ["init d --limit 4", "balance d"] { _ = succeed(command) }
    set_access("d/@b@", 0o700, 12, 13)
    set_access("d", 0o750, 12, 13)
    write_file("d/a3", "a3")
    _ = succeed("balance d")
    expect access_of("d/@a@") == (0o750, 12, 13) and access_of("d/@b@") == (0o700, 12, 13)
  })
}

test "a step can be resumed by someone who can't open the folder that it was making"
    with scenarios {
  with_five(() => {
    write_file("d/.prefold/routes.next", split_record)
    main_host().run_function(() => io.make_folders("d/@a@"))
    set_access("d/@a@", 0, 0, 0)
    expect_finished_with(five, 4)
  })
}

test "a colleague can change the limit and balance" with scenarios {
  with_shared_five(() => {
    _ = succeed("init d --limit 9")
    main_host().edit_disk(disk => {
      disk.user = 14
      disk.group = 13
    })

    for command in ["init d --limit 4", "balance d"] { _ = succeed(command) }
    expect access_of("d/.prefold/routes") == (0o660, 14, 13)
  })
}

// The bits of a mode that apply to this user.
fn bits_for(access: (Int, Int, Int), user: Int, groups: [Int]) -> Int {
  (mode, owner, group) = access
  (if user == owner { mode >> 6 } else if groups.has(group) { mode >> 3 } else { mode }) & 7
}

test "on a disk without ACLs, nobody gains by a folder's having another owner or group"
    with scenarios {
  with_files(five, () => {
    (owner, group) = (each(12, 14), each(13, 15))
    mode = each(0o500, 0o700) | each(0o010, 0o050, 0o070) | each(0, 0o005, 0o007)
    top = (mode, owner, group)
    if bits_for(top, 14, [13]) != 7 { return }

    set_access("d", mode, owner, group)
    main_host().edit_disk(disk => {
      disk.user = 14
      disk.group = 13
    })

    for command in ["init d --limit 4", "balance d"] { _ = succeed(command) }

    memberships: List<List<Int>> = [[], [13], [15], [13, 15]]
    for path in ["@a@", ".prefold", ".prefold/routes", ".prefold/lock"] {
      made = access_of("d/{path}")
      for user in [12, 16] {
        for groups in memberships {
          expect (bits_for(made, user, groups) & ~bits_for(top, user, groups)) == 0
        }
      }
    }
  })
}

// Checks the access to every folder and record in d, apart from drafts, which nobody else reads.
fn expect_shared(except_new_folders: Bool = false) {
  for entry in main_host().run_function(() => io.walk("d", _ => true)) {
    is_own = entry.name.starts_with(".prefold")
    if entry.name.starts_with(".prefold/incoming") or entry.name.ends_with("~") { continue }
    if entry.stat.kind == :folder and (is_own or not except_new_folders) {
      expect access_of("d/{entry.name}") == (shared_mode, 12, 13)
    } else if is_own and not entry.name.contains("/set-aside/") {
      expect access_of("d/{entry.name}") == (0o660, 12, 13)
    }
  }
}

test "wherever a command is killed, what it made is the group's once it's run again"
    with scenarios {
  set_time_limit(300s)
  with_shared_five(() => {
    commands = ["init d --limit 4", "balance d", "add d new/a3", "balance d", "init d --limit 9"]
    (victim, operation) = (each(0..commands.size), each(1..=600))
    write_file("new/a3", "a3")
    for at, command in commands[..victim + 1] {
      // These leave a home to be made again, a file to be set aside, and no lock.
      if at == 2 { main_host().run_function(() => io.remove_tree("d/@a@")) }
      if at == 3 { write_file("d/b1", "rival") }
      if at == 4 { delete_by_hand("d/.prefold/lock") }
      if at == victim {
        _ = paused_at(operation, command, () => kill()) else return
        expect operation < 600

        // Anyone in the group may be the next to read the records.
        if not command.starts_with("init") { expect_shared(except_new_folders: true) }
      }

      _ = run_command(command)
    }

    expect_shared()
  })
}

test "whatever fails, a removal from an interrupted split is whole or not at all" with scenarios {
  set_time_limit(300s)
  with_work(:split, names => {
    fake_interrupted_split(each(false, true))
    outcome = simulate(() => run_command("remove d a1"))
    power_loss()
    is_gone = run_command("find d a1").exit_code == 1
    expect is_gone or outcome.exit_code != 0
    expect_finished_with(if is_gone { without_a1(names) } else { names }, 4)
  })
}

// Pauses a command before its nth file operation, and runs `meanwhile`. Returns none if the command
// has no such operation.
fn paused_at(n: Int, command: Str, meanwhile: concurrent fn()) -> CommandResult? {
  (outcome, paused) =
    sim.pause_at_file_operation(n, 1m, () => run_command(command), _ => meanwhile())
  if paused is none { none } else { outcome }
}

// More than any run of balance in these tests makes.
const most_operations = 700

test "add doesn't destroy a new version that arrives as it copies the old one" with scenarios {
  with_five(() => {
    write_file("/tmp/e", "first")
    write_file("/tmp/draft", "second")
    adder = start_command("add d /tmp/e")
    wait_until(() => exists_in_top(".prefold/incoming"))
    main_host().run_function(() => io.rename("/tmp/draft", "/tmp/e", durable: false))
    _ = adder.wait_for_exit(1m)
    expect read_file("/tmp/e") == "second"
  })
}

test "what's written to a file before add has put it in place is never lost" with scenarios {
  with_five(() => {
    (source, is_appended, operation) = (each("new/e", "/tmp/e"), each(false, true), each(1..=120))
    write_file(source, "one")
    write_file("{source}.draft", "one two")
    (outcome, some(true)) = sim.pause_at_file_operation(
      operation,
      1m,
      () => run_command("add d {source}"),
      _ => {
        if exists_in_top("e") { return false }

        main_host().run_function(() => {
          path = system.any_path(source)
          if is_appended {
            file_details.append(path, " two", 0o644)
          } else {
            io.rename("{path}.draft", path)
          }
        })

        true
      },
    ) else return

    expect operation < 120
    expect read_file(if outcome.exit_code == 0 { "d/e" } else { source }) == "one two"
  })
}

test "a lookup survives a split, or a split and a rejoin, at any point" with scenarios {
  with_five(() => {
    (operation, rejoins) = (each(1..=60), each(false, true))
    outcome = paused_at(operation, "cat d a1", () => {
      _ = succeed("balance d")
      if rejoins {
        for command in ["init d --limit 20", "balance d"] { _ = succeed(command) }
      }
    })

    if outcome is some(seen) {
      expect operation < 60 and seen == CommandResult { stdout: "a1" }
    }
  })
}

test "a lookup isn't fooled by a record that has changed back" with scenarios {
  with_five(() => main_host().run_function(() => {
    top = io.Folder.open_to_read("d")
    var routing = store.read_routing(top), looks = 0
    is_seen = lookup.with_stable_routing(top, edit routing, _ => {
      looks += 1
      if looks == 1 { _ = succeed("balance d") }
      is_there = top.exists("a1")
      if looks == 1 {
        for command in ["init d --limit 20", "balance d"] { _ = succeed(command) }
      }

      is_there
    })

    expect is_seen and looks == 2
  }))
}

test "every file is found at every point of balancing" with scenarios {
  set_time_limit(300s)
  with_work(each(Work.all), names => {
    operation = each(1..=most_operations)
    if paused_at(operation, "balance d", () => expect_found(names)) is some(outcome) {
      expect operation < most_operations and outcome.exit_code == 0
    }
  })
}

test "a file that's deleted by hand at any point of balancing stays deleted" with scenarios {
  set_time_limit(300s)
  work = each(Work.all)
  with_work(work, names => {
    outcome =
      paused_at(each(1..=most_operations), "balance d", () => delete_a1(:by_hand)) else return
    expect outcome.exit_code == 0
    expect_finished_with(without_a1(names), work.limit())
  })
}

// What a user may do at the path that a lookup gave.
type Change = delete | replace | delete_and_write_again

// A file's modification time, which says nothing of when it was put in its place.
type Date = now | long_ago | far_ahead

table time_of(date: Date) -> system.FileTime? {
  :now       => none
  :long_ago  => system.FileTime.from_seconds(1_000_000_000)
  :far_ahead => system.FileTime.from_seconds(4_000_000_000)
}

fn set_date(path: Str, date: Date) {
  time = time_of(date) else return
  main_host().run_function(() => file_details.set_times(system.any_path(path), time, time))
}

// Makes a change at once, and then makes it durable.
fn change_by_hand(change: Change, path: Str, version: Str, date: Date = :now) {
  write_file("new/draft", version)
  main_host().run_function(() => {
    here = io.Folder.open_to_edit(".")
    if time_of(date) is some(modified) {
      file_details.set_metadata(here, "new/draft", modified: modified)
    }

    if change != :replace { here.remove(path, durable: false) }
    if change != :delete { here.rename("new/draft", path, durable: false) }
    here.sync_all([path.cut_last('/').0, "new"])
  })
}

fn has_record(suffix: Str) -> Bool {
  main_host().run_function(() => io.Folder.open_to_read("d").exists(".prefold/routes.{suffix}"))
}

fn wait_until(is_done: fn() -> Bool, interval: Duration = 100us) {
  while not is_done() { sim.sleep(interval) }
}

fn has_ended(process: HostProcess) -> Bool { process.exit_code() is not none }

// Starts a command, and kills it as soon as `is_due` says so.
fn kill_when(command: Str, is_due: fn() -> Bool) {
  _ = start_command(command)
  wait_until(is_due)
  kill()
}

// Kills a process after so many more file operations, unless it ends first.
fn kill_later(process: HostProcess, operations: Int) {
  _ = sim.pause_at_file_operation(operations, 1m, () => process.wait_for_exit(1m), _ => kill())
}

// Starts balancing, and returns when a step is just about to change the record.
fn balance_up_to_commit() -> HostProcess {
  balancer = start_command("balance d")
  wait_until(() => has_record("previous"))
  expect has_record("next")
  balancer
}

fn kill_balance_before_commit() {
  _ = balance_up_to_commit()
  kill()
}

fn kill_balance_after_commit() {
  balancer = balance_up_to_commit()
  wait_until(() => not has_record("next"))
  kill()
  expect balancer.stdout() == "" and has_record("previous")
}

// More than any step in these tests makes once it's about to change the record.
const most_operations_to_end = 200

// More than balancing makes until the end of its first step.
const most_operations_to_step = 400

// Changes a1 just before a step changes the record, and kills that step so many file operations
// later.
fn change_a1_and_kill_after(change: Change, operations: Int) {
  path = succeed("find d a1").trim()
  balancer = balance_up_to_commit()
  change_by_hand(change, path, "second")
  kill_later(balancer, operations)
  if operations == 1 { expect has_record("previous") and balancer.stdout() == "" }
  if operations == most_operations_to_end { expect balancer.stdout().starts_with("step 1") }
}

// How far a step gets after a1 is changed, and about how many file operations that takes.
table KillPoint  | operations: Int {
  at_once        | 1
  record_changed | 12  // The new record is in place, and nothing has been done about a1.
  setting_aside  | 60  // The step has seen the change, and has begun to set a1's link aside.
}

// Changes a1 just before a step changes the record, and kills that step before it's confirmed.
fn change_a1_and_kill(change: Change, point: KillPoint = :at_once) {
  change_a1_and_kill_after(change, point.operations)
  if point == :at_once { return }

  own_names = main_host().run_function(() => io.list_names("d/.prefold"))
  expect has_record("previous") and not has_record("next")
  expect own_names.any(name => name.starts_with("unconfirmed-"))
  expect own_names.has("set-aside") == (point == :setting_aside)
}

fn Change.contents(self) -> Text {
  if self == :delete { "" } else { "second" }
}

fn expect_a1_changed(change: Change) { expect run_command("cat d a1").stdout == change.contents() }

fn expect_finished_after(change: Change, names: [Str], limit: Int) {
  expect run_command("balance d").exit_code == 0
  expect_a1_changed(change)
  expect_found(without_a1(names))
  expect_tree_has(if change == :delete { without_a1(names) } else { names }, limit)
}

test "a change to a moving file isn't undone, wherever the step is then killed" with scenarios {
  set_time_limit(300s)
  (work, change) = (each(Work.all), each(Change.all))
  with_work(work, names => {
    change_a1_and_kill_after(change, each(1..=most_operations_to_end))
    if each(false, true) { power_loss() }
    expect_a1_changed(change)
    expect_finished_after(change, names, work.limit())
  })
}

test "whatever fails during recovery, a change to a moving file isn't undone" with scenarios {
  set_time_limit(300s)
  (work, change) = (each(Work.split, Work.rejoin), each(:delete, Change.replace))
  with_work(work, names => {
    change_a1_and_kill(change)
    _ = simulate(() => run_command("balance d"))
    expect_a1_changed(change)
    expect_finished_after(change, names, work.limit())
  })
}

test "a lookup sees a change to a moving file, even if the step is resumed meanwhile"
    with scenarios {
  (change, operation) = (each(Change.all), each(1..=60))
  with_five(() => {
    change_a1_and_kill(change)
    outcome = paused_at(operation, "cat d a1", () => {
      expect run_command("balance d").exit_code == 0
    }) else return

    expect operation < 60 and outcome.stdout == change.contents()
  })
}

test "a replaced file can be changed again at any point of recovery" with scenarios {
  (change, operation) = (each(:delete, Change.replace), each(1..=most_operations))
  with_five(() => {
    change_a1_and_kill(:replace)
    outcome = paused_at(
      operation,
      "balance d",
      () => change_by_hand(change, path_of("a1"), "third"),
    ) else return
    expect outcome.exit_code == 0 and operation < most_operations
    expect run_command("cat d a1").stdout == if change == :delete { "" } else { "third" }
  })
}

test "the version that was deleted or replaced as it moved is set aside" with scenarios {
  with_five(() => {
    change_a1_and_kill(each(Change.all))
    expect run_command("balance d").stderr.ends_with(" as it moved\n")
    expect read_file("d/.prefold/set-aside/1/a1") == "a1"
    expect main_host().run_function(() => io.list_names("d/.prefold"))
      == ["lock", "queue", "routes", "set-aside"]
  })
}

test "a file that's replaced at its new name stays replaced, even by an older one" with scenarios {
  with_five(() => {
    write_file("new/older", "older")
    wait(1s)
    kill_balance_after_commit()

    main_host().run_function(() => io.rename("new/older", "d/@a@/a1"))
    expect run_command("balance d").exit_code == 0
    expect succeed("cat d a1") == "older"
    expect read_file("d/.prefold/set-aside/1/a1") == "a1"
  })
}

test "a file that's dated in the future doesn't come back over its successor" with scenarios {
  with_five(() => {
    set_date("d/a1", :far_ahead)
    kill_balance_after_commit()

    change_by_hand(:delete_and_write_again, path_of("a1"), "second")
    expect_a1_changed(:delete_and_write_again)
    expect_finished_after(:delete_and_write_again, five, 4)
  })
}

test "a version that was written before the step can replace a file as it moves" with scenarios {
  with_five(() => {
    wait(1s)
    write_file("new/a1", "second")
    wait(1s)
    balancer = balance_up_to_commit()
    main_host().run_function(() => io.rename("new/a1", "d/a1", durable: false))
    expect balancer.wait_for_exit(1m) == 0
    expect_a1_changed(:replace)
  })
}

test "a file that's replaced at any point stays replaced, whatever the dates" with scenarios {
  set_time_limit(300s)
  (work, operation) = (each(Work.split, Work.rejoin), each(1..=most_operations_to_step))
  (first, second) =
    each((Date.far_ahead, Date.now), (Date.now, Date.long_ago), (Date.far_ahead, Date.far_ahead))
  with_work(work, names => {
    old_path = path_of("a1")
    set_date(old_path, first)
    beside_killed_balance(:at_operation(operation), each(1, 20), () => {
      if operation == most_operations_to_step {
        expect path_of("a1") != old_path and not is_interrupted()
      }

      change_by_hand(:delete_and_write_again, path_of("a1"), "second", second)
    })

    expect_a1_changed(:delete_and_write_again)
    expect_finished_after(:delete_and_write_again, names, work.limit())
  })
}

test "add and remove see a change to a moving file before balancing is resumed" with scenarios {
  (work, change) = (each(Work.all), each(Change.all))
  with_work(work, names => {
    change_a1_and_kill(change)
    write_file("new/a1", "a1")
    if each(false, true) {
      expect run_command("remove d a1").exit_code == if change == :delete { 1 } else { 0 }
    } else if change != :delete {
      expect run_command("add d new/a1").exit_code == 1
      return expect_finished_after(change, names, work.limit())
    }

    expect run_command("add d new/a1").exit_code == 0
    power_loss()
    expect_finished_with(names, work.limit())
  })
}

test "a file that's written into the top folder at any point of balancing is kept" with scenarios {
  set_time_limit(300s)
  work = each(Work.all)
  with_work(work, names => {
    outcome =
      paused_at(each(1..=most_operations), "balance d", () => write_file("d/a3", "a3")) else return
    expect outcome.exit_code == 0

    // It counts once a step that began after it was written has ended.
    expect run_command("balance d --steps 1").exit_code is 0 | 3
    power_loss()
    expect_found(["a3"])
    expect_finished_with(names + ["a3"], work.limit())
  })
}

// Whether a step that's bringing this name to the top folder has yet to change the record.
fn is_under_pending_rejoin(name: Str) -> Bool {
  main_host().run_function(() => {
    top = io.Folder.open_to_read("d")
    if not top.exists(".prefold/routes.next") { return false }

    next = record.decode(top.read(".prefold/routes.next")) else panic("the draft is damaged")
    next.home_of(name) == "" and store.read_routing(top).home_of(name) != ""
  })
}

test "a job's file is taken in if the step beside it is killed, unless its rejoin was pending"
    with scenarios {
  set_time_limit(300s)
  with_work(each(Work.split, Work.rejoin), names => {
    beside_killed_balance(:at_operation(each(1..=400)), each(1, 40), () => write_file("d/a3", "a3"))
    is_unclear = is_under_pending_rejoin("a3")
    expect run_command("balance d").exit_code == 0
    expect versions_aside("a3").join("") == if is_unclear { "a3" } else { "" }
    expect run_command("cat d a3").stdout == if is_unclear { "" } else { "a3" }
    expect_found(names)
  })
}

test "wherever a step is killed, new files are kept and deleted ones aren't, whatever comes next"
    with scenarios {
  set_time_limit(300s)
  work = each(Work.all)
  with_work(work, names => {
    operation = each(1..=most_operations)
    _ = paused_at(operation, "balance d", () => kill()) else return
    expect operation < most_operations

    delete_a1(:by_hand)
    var kept = without_a1(names)
    written: List<Str> = ["a14", "b3", "z"]
    for name in written { write_file("d/{name}", name) }

    match each("add", "remove", "power cut") {
      "add" => {
        write_file("new/y", "y")
        _ = succeed("add d new/y")
        kept.push("y")
      }
      "remove" => {
        _ = succeed("remove d c")
        kept.retain(name => name != "c")
      }
      else => power_loss()
    }

    kept.append(written.filter(name => not is_under_pending_rejoin(name)))
    expect_finished_with(kept, work.limit())
  })
}

test "wherever recovery is killed, new files are kept and deleted ones aren't" with scenarios {
  set_time_limit(300s)
  work = each(Work.split, Work.rejoin)
  with_work(work, names => {
    change_a1_and_kill(:delete, each(KillPoint.record_changed, KillPoint.setting_aside))
    delete_by_hand(path_of("b1"))
    write_file("d/a3", "a3")
    operation = each(1..=most_operations)
    _ = paused_at(operation, "balance d", () => kill()) else return
    expect operation < most_operations

    var kept = without_a1(names).filter(name => name != "b1") + ["a3"]
    write_file("d/b3", "b3")
    if not is_under_pending_rejoin("b3") { kept.push("b3") }
    expect_finished_with(kept, work.limit())
  })
}

test "a job's file is taken in even if the killed step had no file to move" with scenarios {
  with_files([], () => {
    names: List<Str> = ["a11", "a12", "a21", "a22"]
    for name in names { write_file("d/@a@/@{name[1..2]}@/{name}", name) }
    routes = "plan a a @a@\nroute a1 a1 @a@/@1@\nroute a2 a2 @a@/@2@\n"
    write_file("d/.prefold/routes", "prefold 1\ngeneration 1\nlimit 3\n{routes}end\n")
    _ = succeed("init d --limit 3")
    kill_balance_after_commit()
    write_file("d/a3", "a3")
    expect_finished_with(names + ["a3"], 3)
  })
}

// Runs a scene where d has run-10 to run-49, and a limit of 20.
fn with_runs(scene: fn()) {
  names = List.filled_by(40, i => "run-{10 + i}")
  with_files(names.map(name => name[..]), () => {
    _ = succeed("init d --limit 20")
    scene()
  })
}

test "what jobs write after a split was killed is taken in" with scenarios {
  with_runs(() => {
    kill_when("balance d", () => not exists_in_top("run-10"))

    names = List.filled_by(10, i => "run-{200 + i}")
    for name in names { write_file("d/{name}", name) }
    expect run_command("balance d").stdout.contains("took in 10 files, set 0 aside")
    expect succeed("cat d {names.join(" ")}") == names.join("")
  })
}

// Runs a scene in a copy of a folder whose split was killed after it changed the record, so that no
// two names have one file. `marker` is what the step's marker holds, if it's still there.
fn with_copied_split(paths: [Str], marker: Str?, scene: fn()) {
  with_files(paths + [".prefold/lock", ".prefold/queue"], () => {
    write_file("d/.prefold/routes", "prefold 1\ngeneration 1\nlimit 4\nroute a a @a@\nend\n")
    write_file("d/.prefold/routes.previous", flat_record)
    if marker is some(text) { write_file("d/.prefold/unconfirmed-1", text) }
    scene()
  })
}

const three_links = "900000001 a1\n900000002 a2\n900000003 a3\n"

test "a new name is taken in even if an add has confirmed a killed step" with scenarios {
  with_copied_split(["a1", "a2", "a3", "a4", "@a@/a1", "@a@/a2", "@a@/a3"], three_links, () => {
    write_file("b1", "b1")
    expect succeed("add d b1") == ""
    expect run_command("balance d").stdout
      == "step 1: removed 0 leftover names, took in 1 file, set 3 aside\nbalanced: 5 files, 1 subfolder\n"
    expect succeed("cat d a1 a4 b1") == "@a@/a1a4b1"
  })
}

test "after a killed split, a new name is taken in, and one that was moving isn't" with scenarios {
  with_copied_split(["a1", "a2", "a3", "a4", "@a@/a1", "@a@/a3"], three_links, () => {
    expect run_command("balance d").stdout
      == "step 1: removed 0 leftover names, took in 1 file, set 3 aside\nbalanced: 3 files, 1 subfolder\n"
    expect run_command("cat d a2 a4")
      == CommandResult { exit_code: 1, stdout: "a4", stderr: "prefold: a2: no such result\n" }
  })
}

test "under a step that left no list, any name may be a deleted file's" with scenarios {
  with_copied_split(["a2", "@a@/a1", "@a@/a3"], none, () => {
    outcome = run_command("balance d")
    expect outcome.exit_code == 0 and outcome.stderr.contains("aside")
    expect outcome.stdout
      == "step 1: removed 0 leftover names, took in 0 files, set 1 aside\nbalanced: 2 files, 1 subfolder\n"
    expect run_command("find d a2 a3") == CommandResult {
      exit_code: 1,
      stdout: "d/@a@/a3\n",
      stderr: "prefold: a2: no such result\n",
    }
  })
}

test "a name that an unconfirmed step was moving is deleted if its old name is gone"
    with scenarios {
  with_copied_split(["a1", "a3", "@a@/a1", "@a@/a2", "@a@/a3"], three_links, () => {
    expect run_command("find d a1 a2") == CommandResult {
      exit_code: 1,
      stdout: "d/@a@/a1\n",
      stderr: "prefold: a2: no such result\n",
    }
  })
}

test "an older version's empty marker is no list, so nothing comes back" with scenarios {
  with_copied_split(["a1", "@a@/a2"], "", () => {
    expect run_command("cat d a1 a2").stdout == ""
    expect run_command("balance d").stdout.ends_with("balanced: 0 files, 0 subfolders\n")
  })
}

// Every version of a name that has been set aside.
fn versions_aside(name: Str) -> List<Text> {
  main_host().run_function(() => {
    shelves = io.list_names("d/.prefold/set-aside") catch _ { return [] }
    shelves.filter_map(shelf => {
      io.Folder.open_to_read("d").read_text(".prefold/set-aside/{shelf}/{name}") catch _ { none }
    })
  })
}

test "a job's file with the name of a result is never lost, at any point of a rejoin"
    with scenarios {
  set_time_limit(300s)
  with_work(:rejoin, names => {
    outcome = paused_at(each(1..=most_operations), "balance d", () => {
      change_by_hand(:replace, "d/a1", "rival")
    }) else return

    expect outcome.exit_code == 0 and run_command("balance d").exit_code == 0
    expect (versions_aside("a1") + [succeed("cat d a1")]).has("rival")
    expect_tree_has(names, 20)
  })
}

// Linux gives the same error for this as for a colleague's read-only file.
fn refuse_links() {
  main_host().edit_disk(disk => { disk.supports_links = false })
}

const link_refusal = " couldn't be linked: it isn't permitted. Either this user neither owns the file nor may write it, or the disk has no hard links"

test "a file that can't be linked is named by the path that it has" with scenarios {
  with_runs(() => {
    refuse_links()
    expect run_command("balance d") == trouble("\"d/run-10\"{link_refusal}")
  })
}

test "whichever link is refused, the error names the file, and the next run finishes"
    with scenarios {
  set_time_limit(300s)
  (work, is_resumed) = (each(Work.split, Work.rejoin), each(false, true))
  with_work(work, names => {
    if is_resumed { change_a1_and_kill(:replace) }
    outcome =
      paused_at(each(1..=most_operations_to_step), "balance d", () => refuse_links()) else return
    if outcome.exit_code == 0 { return }

    message = outcome.stderr.lines().last() else panic("it said nothing")
    expect outcome.exit_code == 2 and message.ends_with(link_refusal)
    path = message.trim_prefix("prefold: \"d/").trim_suffix("\"{link_refusal}")
    expect exists_in_top(path)

    main_host().edit_disk(disk => { disk.supports_links = true })
    if is_resumed {
      expect_finished_after(:replace, names, work.limit())
    } else {
      expect_finished_with(names, work.limit())
    }
  })
}

// From now on the disk is like NFS: a rename can't refuse to replace, or swap two names.
fn use_plain_renames() {
  main_host().edit_disk(disk => {
    disk.supports_new_renames = false
    disk.supports_swaps = false
  })
}

test "whatever fails on a disk like NFS, a job's file isn't lost, and stays deleted"
    with scenarios {
  set_time_limit(300s)
  (command, is_deleted) = (each("balance d", "add d d/a3"), each(false, true))
  with_five(() => {
    use_plain_renames()
    _ = succeed("balance d")
    write_file("d/a3", "a3")
    outcome = simulate(() => run_command(command))
    power_loss()
    is_found = run_command("find d a3").exit_code == 0
    expect is_found or outcome.exit_code != 0
    if is_found and is_deleted {
      delete_by_hand(path_of("a3"))
      expect_finished_with(five, 4)
    } else if is_found {
      expect_finished_with(five + ["a3"], 4)
    } else {
      expect run_command("balance d").exit_code == 0
      expect run_command("cat d a3").stdout == "a3" or versions_aside("a3") == ["a3"]
    }
  })
}

test "on any disk, a job's file that's refused its home stays where it was" with scenarios {
  with_five(() => {
    if each(false, true) { use_plain_renames() }
    _ = succeed("balance d")
    write_file("d/a3", "a3")
    set_access("d/@a@", 0o555, 0, 0)
    expect run_command(each("balance d", "add d d/a3")).exit_code == 2
    expect read_file("d/a3") == "a3"
    set_access("d/@a@", 0o755, 0, 0)
    expect_finished_with(five + ["a3"], 4)
  })
}

test "add takes none of prefold's own files by any path, but takes what's set aside"
    with scenarios {
  with_five(() => {
    change_a1_and_kill(:delete)
    main_host().run_function(() => file_details.make_symlink("d/.prefold", "shortcut"))
    write_file("d/.prefold/incoming", "part of a copy")
    folder = each("d/.prefold", "shortcut", "d/@a@/../.prefold", "d/.prefold/set-aside/..")
    for name in main_host().run_function(() => io.list_names("d/.prefold")) {
      expect run_command("add d {folder}/{name}").exit_code == 2
    }

    expect_found(without_a1(five))
    _ = succeed("add d {folder}/set-aside/1/a1")
    expect_finished_with(five, 4)
  })
}

// Runs balance beside a job that removes a file in the top folder if it's there, and otherwise
// writes it. The job does that after each of these numbers of the balancer's file operations.
fn balance_beside_flicker(name: Str, gaps: [Int]) -> Int? {
  balancer = start_command("balance d")
  for gap in gaps {
    due = sim.file_operations() + gap
    wait_until(() => has_ended(balancer) or sim.file_operations() >= due, interval: 50us)
    main_host().run_function(() => {
      top = io.Folder.open_to_edit("d")
      if top.exists(name) {
        top.remove(name, durable: false)
      } else {
        top.save(name, "draft", durable: false)
      }
    })
  }

  balancer.wait_for_exit(1m)
}

test "a job's scratch file can come and go at any point, and balancing carries on" with scenarios {
  set_time_limit(300s)
  (work, name) = (each(Work.split, Work.rejoin), each("a9", "a1"))
  with_work(work, names => {
    if name == "a9" { write_file("d/a9", "draft") }
    later: List<Int> = each([1], [2], [1, 1], [1, 2], [1, 9], [9, 1])
    expect balance_beside_flicker(name, [each(1..=most_operations_to_step)] + later) == 0
    expect_found(names.filter(other => other != name))
  })
}

test "a subfolder that takes a result's name at any point of balancing stays put" with scenarios {
  set_time_limit(300s)
  (work, is_deleted) = each((Work.rejoin, false), (Work.rejoin, true), (Work.split, true))
  with_work(work, names => {
    _ = paused_at(each(1..=most_operations), "balance d", () => {
      if is_deleted { delete_a1(:by_hand) }
      main_host().run_function(() => io.Folder.open_to_edit("d").make_folders("a1") catch _ {})
    }) else return

    was_made = main_host().edit_disk(disk => disk.is_folder("d/a1"))
    _ = succeed("init d --limit 20")
    expect run_command("balance d").exit_code == 0
    expect main_host().edit_disk(disk => disk.is_folder("d/a1")) == was_made
    expect not main_host().edit_disk(disk => disk.is_folder("d/.prefold/set-aside/1/a1"))
    expect_found(if is_deleted { without_a1(names) } else { names })
  })
}

test "add and remove get their turn before the next step" with scenarios {
  with_five(() => {
    write_file("new/b3", "b3")
    during_first_step = 60
    (outcome, started) = sim.pause_at_file_operation(
      during_first_step,
      1m,
      () => run_command("balance d --batch 1"),
      _ => {
        waiting = [start_command("add d new/b3"), start_command("remove d c")]
        wait(2s)
        expect waiting.all(process => process.exit_code() is none)
        waiting
      },
    )
    expect started is not none
    expect outcome.stdout
      == "step 1: moved 2 files\nstep 2: moved 3 files\nbalanced: 5 files, 2 subfolders\n"
  })
}

test "two balancers, an add, a remove and a reader can all run at once" with scenarios {
  set_time_limit(300s)
  with_five(() => {
    write_file("new/a3", "a3")
    commands = [
      "balance d --batch 1",
      "balance d",
      "add d new/a3",
      "remove d a1",
      "cat d a2 b1 b2 c",
    ]
    outcomes = simulate(only: [], () => tasks.map_index(5, i => run_command(commands[i])))
    expect outcomes.all(outcome => outcome.exit_code == 0 and outcome.stderr == "")
    expect outcomes[4].stdout == "a2b1b2c"
    expect_finished_with(without_a1(five) + ["a3"], 4)
  })
}

test "of two results with one name, only one is accepted" with scenarios {
  with_five(() => {
    write_file("x/n", "first")
    write_file("y/n", "second")
    check_concurrent("add d x/n", each("add d y/n", "remove d n"), reads: ["cat d n"])
  })
}

type Operation = Int where 1 <= it <= 400
type SmallLimit = Int where 3 <= it <= 30

const pool: List<Str> = ["a", "aa", "aaa", "aab", "ab", "ac", "b", "ba", "bb", "c", "d", "é"]

type Pick = Int where 0 <= it < pool.size

// When a user makes a change beside a running step.
type Moment = at_operation(Operation) | before_commit

type Event =
  | add(Pick)
  | remove(Pick)
  | change(Pick, Change)
  | change_and_kill(Pick, Change, Moment, operations_later: Operation)
  | job_writes(Pick)
  | set_limit(SmallLimit)
  | one_step
  | killed_balance(Operation)
  | power_cut

type Story = List<Event> where it.size <= 20

// A file that a job wrote into the top folder, and that no lookup has found at home yet. It may be
// set aside only if it was unclear when it came, or its name has been taken since.
type Arrival { name: Str, version: Text, may_be_set_aside: Bool }

// Runs balance, calls `meanwhile` at that moment or else at the end, and kills it later.
fn beside_killed_balance(moment: Moment, operations_later: Int, meanwhile: concurrent fn()) {
  match moment {
    :at_operation(n) => {
      last_operation = sim.file_operations() + n + operations_later
      (_, paused) = sim.pause_at_file_operation(
        n,
        1m,
        () => {
          balancer = start_command("balance d")
          wait_until(() => has_ended(balancer) or sim.file_operations() >= last_operation)
          balancer.signal(:kill)
          expect balancer.wait_for_exit(1m) is some(0 | 137)
        },
        _ => meanwhile(),
      )
      if paused is none { meanwhile() }
    }
    :before_commit => {
      balancer = start_command("balance d")
      wait_until(() => has_ended(balancer) or (has_record("previous") and has_record("next")))
      meanwhile()
      kill_later(balancer, operations_later)
    }
  }
}

// Where a lookup leads, without the time that a command would take to start.
fn path_of(name: Str) -> Text {
  main_host().run_function(() => {
    top = io.Folder.open_to_read("d")
    var view = lookup.View(top)
    "d/{lookup.find(top, edit view, name) else panic("{name} is missing")}"
  })
}

fn is_interrupted() -> Bool { has_record("next") or has_record("previous") }

fn exists_in_top(name: Str) -> Bool {
  main_host().run_function(() => io.Folder.open_to_read("d").exists(name))
}

// What the folder should hold.
type Model {
  files: Map<Str, Text>,
  arrivals: List<Arrival> = [],
  waiting: Map<Str, Text> = Map(),  // the arrivals that lookups find in the top folder
  limit: Int = 4,
  seen_by_steps: Set<Str> = Set(),  // the names that a killed step may have been moving
}

// Whether a file in the top folder could be a link that an interrupted step left.
fn Model.is_unclear(self, name: Str) -> Bool {
  is_under_pending_rejoin(name) or (is_interrupted() and @seen_by_steps.has(name))
}

fn Model.note(edit self, name: Str, change: Change, version: Str) {
  from name

  if change == :delete { _ = @files.swap_remove(name) } else { @files[name] = version }
}

fn Model.note_arrival(edit self, name: Str, version: Str) {
  from name

  @arrivals.push(Arrival { name, version, may_be_set_aside: @is_unclear(name) })
}

fn Model.forget_waiting(edit self, name: Str) {
  version = @waiting.swap_remove(name) else return
  @arrivals.retain(arrival => arrival.version != version)
}

fn Model.play(edit self, event: Event, version: Str, date: Date) {
  if event is :killed_balance(_) | :change_and_kill(_, _, _, _) {
    for name, _ in @files { @seen_by_steps.add(name) }
    for arrival in @arrivals { @seen_by_steps.add(arrival.name) }
  }

  match event {
    :add(pick) => {
      name = pool[pick]
      write_file("new/{name}", version)
      is_taken = @files.has(name) or @waiting.has(name)
      expect run_command("add d new/{name}").exit_code == if is_taken { 1 } else { 0 }
      if not is_taken { @files[name] = version }
    }
    :remove(pick) => {
      name = pool[pick]
      was_there = @files.swap_remove(name) is not none or @waiting.has(name)
      @forget_waiting(name)
      expect run_command("remove d {name}").exit_code == if was_there { 0 } else { 1 }
      expect run_command("find d {name}").exit_code == 1
    }
    :change(pick, change) => if @files.has(pool[pick]) {
      change_by_hand(change, path_of(pool[pick]), version, date)
      @note(pool[pick], change, version)
    } else if @waiting.has(pool[pick]) {
      change_by_hand(change, path_of(pool[pick]), version, date)
      @forget_waiting(pool[pick])
      if change != :delete { @note_arrival(pool[pick], version) }
    }
    :change_and_kill(pick, change, moment, later) => if @files.has(pool[pick]) {
      beside_killed_balance(
        moment,
        later,
        () => change_by_hand(change, path_of(pool[pick]), version, date),
      )
      @note(pool[pick], change, version)
    }
    :job_writes(pick) => if not exists_in_top(pool[pick]) {
      change_by_hand(:replace, "d/{pool[pick]}", version, date)
      @note_arrival(pool[pick], version)
    }
    :set_limit(limit) => {
      @limit = limit
      _ = succeed("init d --limit {limit}")
    }
    :one_step => {
      expect run_command("balance d --steps 1 --batch 1").exit_code is 0 | 3
      @seen_by_steps = Set()
    }
    :killed_balance(operation) => _ = paused_at(operation, "balance d", () => kill())
    :power_cut => {
      seemed_ended = not is_interrupted()
      power_loss()

      // A step that was killed before its end was durable turns out to be unfinished after all.
      if seemed_ended and is_interrupted() {
        for at in 0..@arrivals.size {
          if @is_unclear(@arrivals[at].name) { @arrivals[at].may_be_set_aside = true }
        }
      }
    }
  }
}

// Unlike `read_file`, this reads a file by any of its links.
fn contents_at(path: Str) -> Text? {
  main_host().run_function(() => {
    io.Folder.open_to_read(".").read_text(path) catch io.Error { reason: :missing, .. } { none }
  })
}

// Whether this version is in the top folder, and its home is a subfolder that it hasn't reached.
fn is_waiting(name: Str, version: Str) -> Bool {
  home = main_host()
    .run_function(() => Text(store.read_routing(io.Folder.open_to_read("d")).home_of(name)))
  home != "" and contents_at("d/{name}") == version and contents_at("d/{home}/{name}") != version
}

// Looks up every name. Once a job's file is found at home, the model expects it like any other.
fn Model.expect_match(edit self, was_killed: Bool = false) {
  @waiting = Map()
  unclear = pool.filter(name => @arrivals.any(it => it.name == name) and @is_unclear(name))
  for edit arrival in @arrivals {
    if @files.has(arrival.name) {
      arrival.may_be_set_aside = true
    } else if run_command("cat d {arrival.name}").stdout != arrival.version {
      expect arrival.may_be_set_aside
      expect unclear.has(arrival.name) or not is_waiting(arrival.name, arrival.version)
    } else if is_waiting(arrival.name, arrival.version) {
      @waiting[arrival.name] = arrival.version
    } else {
      @files[arrival.name] = arrival.version

      // It needn't count yet if the step was killed, so a power cut could send it back to the top.
      if was_killed {
        main_host().run_function(() => io.Folder.open_to_edit("d").sync_tree())
      }
    }
  }

  @arrivals.retain(arrival => @files.get(arrival.name) != arrival.version)
  expect run_command("cat d {pool.join(" ")}").stdout
    == pool.filter_map(name => @files.get(name) else @waiting.get(name)).join("")
  expect succeed("list d") == lines((@files.keys() + @waiting.keys()).sorted())
}

fn expect_story_ends_well(story: [Event]) {
  with_files(pool[..9], () => {
    var model = Model { files: Map.of(pool[..9], name => (name, Text(name))) }
    for at, name in pool[..9] { set_date("d/{name}", Date.all[at % 3]) }
    _ = succeed("init d --limit 4")
    for at, event in story {
      model.play(event, "v{at};", Date.all[at % 3])
      model.expect_match(was_killed: event is :killed_balance(_) | :change_and_kill(_, _, _, _))
    }

    expect run_command("balance d").exit_code == 0
    model.expect_match()
    expect_tree_has(model.files.keys(), model.limit)
    for arrival in model.arrivals {
      expect arrival.may_be_set_aside and versions_aside(arrival.name).has(arrival.version)
    }

    expect succeed("balance d").starts_with("balanced")
  })
}

test "after any story, the folder holds just what a plain map would" (story: Story) with scenarios {
  set_time_limit(300s)
  expect_story_ends_well(story)
}

// Most drawn stories are short, and seldom come back to a name. These dwell on three names, and
// keep changing the limit so that steps have work to do.
fn busy_story(seed: Int) -> List<Event> {
  var rng = random.new(seed)
  first = rng.below(pool.size - 2)
  List.filled_by(20, _ => {
    (pick, change) = (first + rng.below(3), Change.all[rng.below(3)])
    (operation, soon) = (1 + rng.below(400), 1 + rng.below(60))
    match rng.below(12) {
      0 => Event.add(pick)
      1 => :remove(pick)
      2 => :change(pick, change)
      3 => :change_and_kill(pick, change, :at_operation(operation), soon)
      4 | 5 => :change_and_kill(pick, change, :before_commit, soon)
      6 | 7 => :job_writes(pick)
      8 | 9 => :set_limit([3, 4, 30][rng.below(3)])
      10 => :killed_balance(operation)
      else => :power_cut
    }
  })
}

test "after a busy story, the folder holds just what a plain map would" with scenarios {
  set_time_limit(300s)
  expect_story_ends_well(busy_story(each(0..500)))
}

test "a job's file is kept if a power cut brings back a step that seemed to have ended"
    with scenarios {
  set_time_limit(300s)
  expect_story_ends_well([:remove(7), :killed_balance(each(1..=400)), :job_writes(7), :power_cut])
}

test "names from standard input are treated just as arguments are" with scenarios {
  (command, (option, ending)) = (each("find", "cat", "remove"), each(("", "\n"), ("--null", "\0")))
  with_five(() => {
    for name in five { write_file("e/{name}", name) }
    for setup in ["init e --limit 4", "balance d", "balance e"] { _ = succeed(setup) }
    names: List<Str> = ["b2", "a*", "a1", "b2", "-é", "c\r", ".prefold"]
    piped = run_command("{command} d --stdin {option}", input: names.join(ending) + ending)
    given = run_command("{command} e {option} -- '{names.join("' '")}'")
    expect piped == CommandResult { ..given, stdout: given.stdout.replace("e/", "d/") }
    expect piped.exit_code == 1
    expect_tree_has(if command == "remove" { ["a2", "b1", "c"] } else { five }, 4)
  })
}

test "find --null ends each path with a zero byte" with scenarios {
  with_files(["a\nb", "c"], () => {
    _ = succeed("init d --limit 4")
    expect succeed("find d c --null") == "d/c\0"
    expect run_command("find d --stdin --null", input: "a\nb\0c\0")
      == CommandResult { stdout: "d/a\nb\0d/c\0" }
  })
}

test "bad input prints and removes nothing, and the error has the name's position" with scenarios {
  (input, fault) = each(
    ("a1\nc", "has no ending, so it may have been cut short"),
    ("a1\n\n", "is empty"),
    ("a1\n../d/c\nb1\n", "has a slash"),
    ("a1\nc\0\n", "has a zero byte"),
  )
  with_five(() => {
    expect run_command("{each("find", "cat", "remove")} d --stdin", input: input)
      == trouble("name 2 of the input {fault}")
    expect_found(five)
  })
}

test "names have to come from the arguments or from the input, and not both" with scenarios {
  with_five(() => {
    command = "{each("find", "cat", "remove")} d {each("", "--null", "--stdin c")}"
    outcome = run_command(command, input: "a1\n")
    expect outcome.exit_code == 2 and outcome.stdout == "" and outcome.stderr.contains("--stdin")
    expect_found(five)
  })
}

test "empty input does nothing, even to an interrupted step" with scenarios {
  with_five(() => {
    change_a1_and_kill(:delete)
    before = tree()
    expect succeed("{each("find", "cat", "remove")} d --stdin") == ""
    expect tree() == before and exists_in_top(".prefold/unconfirmed-1")
  })
}

test "a remove that's waiting for its input holds up no other command" with scenarios {
  with_five(() => {
    remover = start_command("remove d --stdin")
    remover.type_text("a1\n")
    wait(1s)
    write_file("new/a3", "a3")
    for command in ["balance d", "add d new/a3", "remove d c"] {
      expect start_command(command).wait_for_exit(2s) == 0
    }

    expect_found(["a1"])
    remover.type_text("a3\n")
    remover.close_input()
    expect remover.wait_for_exit(1m) == 0
    expect_tree_has(["a2", "b1", "b2"], 4)
  })
}

fn lines(names: [Str]) -> Text { names.map(name => "{name}\n").join("") }

// Runs a scene with two levels of prefix folders. Beside the results there's a waiting file
// (run-15), one that's set aside (run-11), and the owner's own folder (plots).
fn with_run_tree(scene: fn()) {
  loose: List<Str> = [".notes", "Zed", "run-2", "run-3", "run-15", "plots/run-4"]
  own: List<Str> = [".prefold/lock", ".prefold/queue", ".prefold/set-aside/1/run-11"]
  with_files(loose + own, () => {
    for name in ["run-1", "run-10", "run-19.err"] { write_file("d/@run-1@/{name}", name) }
    for name in ["run-12", "run-12*", "run-123"] { write_file("d/@run-1@/@2@/{name}", name) }
    routes = "route run-1 run-1 @run-1@\nroute run-12 run-12 @run-1@/@2@\n"
    write_file("d/.prefold/routes", "prefold 1\ngeneration 2\nlimit 8\n{routes}end\n")
    scene()
  })
}

test "list gives the names that find would find, in byte order" with scenarios {
  with_run_tree(() => {
    main_host().run_function(() => file_details.make_symlink("Zed", "d/latest"))
    expect succeed("list d")
      == ".notes\nZed\nrun-1\nrun-10\nrun-12\nrun-12*\nrun-123\nrun-15\nrun-19.err\nrun-2\nrun-3\n"
  })
}

test "list gives each match once, and names each pattern that has none" with scenarios {
  with_run_tree(() => {
    expect run_command(`list d 'run-[!2]' 'run-1?' 'run-9*' 'run-1[0-2]' 'run-12\*' '*es'`)
      == CommandResult {
        exit_code: 1,
        stdout: ".notes\nrun-1\nrun-10\nrun-12\nrun-12*\nrun-15\nrun-3\n",
        stderr: "prefold: no result matches 'run-9*'\n",
      }

    pattern = each("run-11", "plots", `run-1\*`)
    expect run_command("list d '{pattern}'")
      == CommandResult { exit_code: 1, stderr: "prefold: no result matches '{pattern}'\n" }
  })
}

test "piped names are exact, and one that may be cut short removes nothing" with scenarios {
  with_run_tree(() => {
    expect run_command("remove d --stdin", input: "run-2\nrun-12")
      == trouble("name 2 of the input has no ending, so it may have been cut short")
    expect run_command("remove d --stdin --null", input: "run-12*\0run-10\0") == CommandResult {}
    expect run_command("cat d --stdin", input: "run-2\nrun-10\nrun-123\nrun-12\n")
      == CommandResult {
        exit_code: 1,
        stdout: "run-2run-123run-12",
        stderr: "prefold: run-10: no such result\n",
      }
  })
}

test "an empty folder lists nothing, which is a miss only for a pattern" with scenarios {
  with_files(["mine/a"], () => {
    expect run_command("list d")
      == trouble("the folder has no routing record. Run `prefold init` first")
    _ = succeed("init d --limit 4")
    expect succeed("list d") == ""
    expect run_command("list d '*'").exit_code == 1
  })
}

test "a bad pattern lists nothing" with scenarios {
  with_five(() => {
    (pattern, fault) = each(("", "is empty"), ("[b-a]", "has a backward range"))
    expect run_command("list d c '{pattern}'") == trouble("the pattern '{pattern}' {fault}")
  })
}

test "a name with a line break is listed only with --null" with scenarios {
  with_files(["a", "a\nb", "ab", "b"], () => {
    _ = succeed("init d --limit 8")
    advice = `prefold: "a\x0ab" has a line break. Use --null to list it` + "\n"
    expect run_command("list d 'a*'")
      == CommandResult { exit_code: 2, stdout: "a\nab\n", stderr: advice }
    expect run_command("list d 'a?b' z")
      == CommandResult { exit_code: 2, stderr: "prefold: no result matches 'z'\n{advice}" }
    expect succeed("list d --null 'a*'") == "a\0a\nb\0ab\0"
    expect succeed("list d b") == "b\n"
  })
}

test "list leaves out what was deleted at either name during a killed split" with scenarios {
  paths: List<Str> = ["a1", "a3", "a4", "b1", "@a@/a1", "@a@/a2", "@a@/a4"]
  with_copied_split(paths, three_links + "900000004 a4\n", () => {
    before = (tree(), main_host().edit_disk(disk => disk.files))
    expect succeed("list d 'a*'") == "a1\na4\n"
    expect (tree(), main_host().edit_disk(disk => disk.files)) == before
  })
}

test "list needs only the folders that could hold a match, and names one that it can't read"
    with scenarios {
  with_run_tree(() => {
    for folder in ["plots", "@run-1@/@2@"] { set_access("d/{folder}", 0, 0, 0) }
    expect succeed("list d 'run-1[!2]*' 'run-[23]*' run-1")
      == "run-1\nrun-10\nrun-15\nrun-19.err\nrun-2\nrun-3\n"
    needy = "list d {each("", "'*3'", "Zed 'run-1?'")}"
    expect run_command(needy) == trouble("\"d/@run-1@/@2@\": access is denied")

    set_access("d/@run-1@", each(0, 0o444), 0, 0)
    expect succeed("list d 'Z*'") == "Zed\n"
    expect run_command(needy) == trouble("\"d/@run-1@\": access is denied")
  })
}

test "list finds no results in a home that's gone" with scenarios {
  with_five(() => {
    _ = succeed("balance d")
    main_host().run_function(() => io.remove_tree("d/@a@"))
    if each(false, true) { write_file("d/@a@", "") }
    expect succeed("list d '[a-c]*'") == "b1\nb2\nc\n"
  })
}

// Balances, and changes the limit and balances again, for so many rounds.
fn rebalance(rounds: Int, limit: Int) {
  for round in 0..rounds {
    if round > 0 {
      _ = succeed("init d --limit {if round % 2 == 0 { limit } else { 24 - limit }}")
    }

    expect run_command("balance d").exit_code == 0
  }
}

// More than any run of list in these tests makes.
const most_operations_to_list = 200

test "list gives every result once, whatever balancing does at any point of the listing"
    with scenarios {
  set_time_limit(300s)
  (work, rounds, operation) = (each(Work.all), each(1..=3), each(1..=most_operations_to_list))
  with_work(work, names => {
    outcome = paused_at(operation, "list d", () => rebalance(rounds, work.limit())) else return
    expect operation < most_operations_to_list
    expect outcome == CommandResult { stdout: lines(names.sorted()) }
  })
}

test "list gives every result once at every point of balancing, and waits for no lock"
    with scenarios {
  set_time_limit(300s)
  with_work(each(Work.all), names => {
    _ = paused_at(each(1..=most_operations), "balance d", () => {
      lister = start_command("list d")
      expect lister.wait_for_exit(1s) == 0 and lister.stdout() == lines(names.sorted())
    })
  })
}

test "list sees a change to a moving file, wherever the step is then killed" with scenarios {
  set_time_limit(300s)
  (work, change) = (each(Work.all), each(:delete, Change.replace))
  with_work(work, names => {
    change_a1_and_kill_after(change, each(1..=most_operations_to_end))
    expect succeed("list d")
      == lines((if change == :delete { without_a1(names) } else { names }).sorted())
  })
}

test "list leaves out a deleted file if its step begins or is resumed at any point" with scenarios {
  set_time_limit(300s)
  (work, is_resumed) = (each(Work.all), each(false, true))
  operation = each(1..=most_operations_to_list)
  with_work(work, names => {
    var outcome: CommandResult? = none
    if is_resumed {
      change_a1_and_kill(:delete, :record_changed)
      outcome = paused_at(operation, "list d", () => rebalance(1, work.limit()))
    } else {
      // The step has linked a1, and only its change of the record is left to do.
      path = path_of("a1")
      kill_balance_before_commit()
      delete_by_hand(path)
      outcome = paused_at(operation, "list d", () => main_host()
        .run_function(() => { io.rename("d/.prefold/routes.next", "d/.prefold/routes") }))
    }

    if outcome is some(seen) {
      expect operation < most_operations_to_list
      expect seen == CommandResult { stdout: lines(without_a1(names).sorted()) }
    }
  })
}

test "list can run beside two balancers, an add and a piped remove" with scenarios {
  set_time_limit(300s)
  work = each(Work.split, Work.rejoin)
  with_work(work, names => {
    write_file("new/b3", "b3")
    commands = ["balance d --batch 1", "balance d", "add d new/b3", "remove d --stdin"]
    _ = simulate(only: [], () => tasks.map_index(5, i => {
      if commands.get(i) is some(command) {
        expect run_command(command, input: "a1\n").exit_code == 0
      } else {
        for _ in 0..10 { expect succeed("list d '?2' b1 c") == "a2\nb1\nb2\nc\n" }
      }
    }))

    expect succeed("list d") == lines((without_a1(names) + ["b3"]).sorted())
  })
}

test "whatever fails, a list that ends well is whole, and any other has only its start"
    with scenarios {
  set_time_limit(300s)
  with_work(each(Work.split, Work.deepen), names => {
    change_a1_and_kill(:delete, :record_changed)
    outcome = simulate(() => run_command("list d"))
    whole = lines(without_a1(names).sorted())
    expect if outcome.exit_code == 0 {
      outcome.stdout == whole
    } else {
      whole.starts_with(outcome.stdout)
    }
  })
}

test "list carries on if a folder that it can't read has just been rejoined" with scenarios {
  with_work(:rejoin, names => {
    outcome = paused_at(each(1..=most_operations_to_list), "list d", () => {
      _ = succeed("balance d")

      // Opening this gives another error than :missing, as a removed folder does on NFS.
      main_host().run_function(() => file_details.make_symlink("nowhere", "d/@a@"))
    }) else return

    expect outcome == CommandResult { stdout: lines(names) }
  })
}

// Runs a scene in a balanced folder in which jobs have written run-15, run-125, run-17 and a second
// run-11. A folder there is named run-18.
fn with_waiting_runs(scene: fn()) {
  with_files([".prefold/lock", ".prefold/queue", "run-18/plot"], () => {
    routes = "route run-1 run-1 @run-1@\nroute run-12 run-12 @run-1@/@2@\n"
    write_file("d/.prefold/routes", "prefold 1\ngeneration 2\nlimit 6\n{routes}end\n")
    for path in ["run-2", "@run-1@/run-10", "@run-1@/run-13", "run-15", "run-125", "run-17"] {
      write_file("d/{path}", "{path.cut_last('-').1 else ""}\n")
    }

    for number in [12, 123] { write_file("d/@run-1@/@2@/run-{number}", "{number}\n") }
    write_file("d/@run-1@/run-11", "first 11\n")
    write_file("d/run-11", "second 11\n")
    scene()
  })
}

test "find, cat and list give a waiting file, unless its home has a result" with scenarios {
  with_waiting_runs(() => {
    before = main_host().edit_disk(disk => disk.files)
    expect run_command("find d run-15 run-18 run-125 run-11") == CommandResult {
      exit_code: 1,
      stdout: "d/run-15\nd/run-125\nd/@run-1@/run-11\n",
      stderr: "prefold: run-18: no such result\n",
    }

    expect run_command("cat d --stdin", input: "run-11\nrun-15\nrun-125\n")
      == CommandResult { stdout: "first 11\n15\n125\n" }
    expect succeed("list d 'run-1?' 'run-125*'")
      == "run-10\nrun-11\nrun-12\nrun-125\nrun-13\nrun-15\nrun-17\n"
    expect main_host().edit_disk(disk => disk.files) == before
  })
}

// Runs a scene whose top folder has a link, a folder and a reserved name that belong in subfolders.
fn with_no_waiting_file(scene: fn()) {
  with_files([".prefold/lock", ".prefold/queue", "@x@", "a1/mine", "c"], () => {
    routes = "route %40 %40 @%40@\nroute a a @a@\n"
    write_file("d/.prefold/routes", "prefold 1\ngeneration 1\nlimit 9\n{routes}end\n")
    main_host().run_function(() => file_details.make_symlink("c", "d/a2"))
    scene()
  })
}

test "only a regular file whose name isn't reserved can be waiting" with scenarios {
  with_no_waiting_file(() => {
    (command, name) = (each("find", "cat", "list", "remove"), each("@x@", "a1", "a2"))
    outcome = run_command("{command} d {name}")
    expect outcome.exit_code == 1 and outcome.stdout == "" and exists_in_top(name)
  })
}

test "after a killed split, a file is waiting only if the step's list rules its name out"
    with scenarios {
  with_copied_split(["a2", "a4"], none, () => {
    (list, found) = each((three_links, "a4"), ("none\n", "a2a4"), ("", ""))
    write_file("d/.prefold/{each("unconfirmed", "confirmed")}-1", list)
    expect run_command("cat d a2 a4").stdout == found
    expect succeed("list d").replace("\n", "") == found
    expect run_command("remove d a2 a4").exit_code == if found == "a2a4" { 0 } else { 1 }
    expect tree().join("") + found == "a2a4"
  })
}

test "remove deletes a waiting file, or sets it aside if it deletes a result" with scenarios {
  with_waiting_runs(() => {
    expect run_command("remove d run-17 run-11") == CommandResult {
      stderr: "prefold: set d/run-11 aside as d/.prefold/set-aside/1/run-11: another result has its name\n",
    }

    power_loss()
    expect versions_aside("run-11") == ["second 11\n"] and versions_aside("run-17") == []
    expect succeed("list d") == "run-10\nrun-12\nrun-123\nrun-125\nrun-13\nrun-15\nrun-2\n"
    expect succeed("balance d")
      == "step 1: removed 0 leftover names, took in 2 files, set 0 aside\nbalanced: 7 files, 2 subfolders\n"
    expect run_command("find d run-15 run-17 run-125 run-11") == CommandResult {
      exit_code: 1,
      stdout: "d/@run-1@/run-15\nd/@run-1@/@2@/run-125\n",
      stderr: "prefold: run-17: no such result\nprefold: run-11: no such result\n",
    }
  })
}

test "a name that remove is given twice doesn't cost the waiting file too" with scenarios {
  with_waiting_runs(() => {
    expect run_command("remove d run-11 run-11").exit_code == 1
    expect versions_aside("run-11") == ["second 11\n"]
  })
}

test "whatever fails in remove, a waiting file isn't lost, or found in a result's place"
    with scenarios {
  set_time_limit(300s)
  with_waiting_runs(() => {
    outcome = simulate(() => run_command("remove d run-11 run-17"))
    power_loss()
    left = run_command("cat d run-11 run-17").stdout
    expect left == ""
      or (outcome.exit_code != 0 and left is "first 11\n17\n" | "first 11\n" | "17\n")
    expect run_command("balance d").exit_code == 0
    expect run_command("cat d run-11 run-17").stdout == left
    expect versions_aside("run-11").has("second 11\n")
  })
}

test "add refuses a waiting file's name, but moves that file itself home" with scenarios {
  with_waiting_runs(() => {
    if each(false, true) { use_plain_renames() }
    source = each("run-15", "/tmp/run-15")
    write_file(source, "another 15\n")
    expect run_command("add d {source}")
      == CommandResult { exit_code: 1, stderr: "prefold: {source}: that name is taken\n" }
    expect read_file(source) == "another 15\n"

    expect run_command("add d d/run-15 d/run-11")
      == CommandResult { exit_code: 1, stderr: "prefold: d/run-11: that name is taken\n" }
    expect succeed("find d run-15") == "d/@run-1@/run-15\n" and not exists_in_top("run-15")
    expect succeed("cat d run-15 run-11") == "15\nfirst 11\n"
  })
}

test "a waiting file that's added by another link to it can be deleted for good" with scenarios {
  with_waiting_runs(() => {
    if each(false, true) { use_plain_renames() }
    main_host().run_function(() => {
      file_details.make_hard_link_in(io.Folder.open_to_edit("."), "d/run-15", "run-15")
    })

    expect succeed("add d run-15") == "" and read_file("run-15") == "15\n"
    delete_by_hand(path_of("run-15"))
    expect run_command("find d run-15").exit_code == 1
  })
}

test "a deleted file's last link isn't waiting, and doesn't keep its name" with scenarios {
  set_time_limit(300s)
  work = each(Work.split, Work.rejoin)
  with_work(work, names => {
    _ = paused_at(each(1..=most_operations_to_step), "balance d", () => kill()) else return
    delete_a1(:by_hand)
    expect run_command("cat d a1").exit_code == 1
    expect succeed("list d") == lines(without_a1(names))
    if each(false, true) { expect run_command("remove d a1").exit_code == 1 }

    write_file("new/a1", "a1")
    expect run_command("add d new/a1").exit_code == 0
    expect_finished_with(names, work.limit())
  })
}

// Checks that find, cat and list all give a file that holds its own name, or that none does.
fn expect_lookups_agree(name: Str, is_found: Bool) {
  code = if is_found { 0 } else { 1 }
  (found, read_out, listed) =
    (run_command("find d {name}"), run_command("cat d {name}"), run_command("list d {name}"))
  expect [found, read_out, listed].all(outcome => outcome.exit_code == code)
  if is_found {
    expect contents_at(found.stdout.trim()) == name
    expect (read_out.stdout, listed.stdout) == (name, "{name}\n")
  }
}

test "a waiting file is found at every point of its move home, and of the steps after it"
    with scenarios {
  set_time_limit(300s)
  (work, command) = (each(Work.deepen, Work.rejoin), each("balance d", "add d d/a3"))
  with_work(work, _ => {
    write_file("d/a3", "a3")
    operation = each(1..=most_operations)
    outcome = paused_at(operation, command, () => expect_lookups_agree("a3", true)) else return
    expect operation < most_operations and outcome.exit_code == 0
  })
}

test "a job's file is found as soon as it's written at any point, unless its rejoin is pending"
    with scenarios {
  set_time_limit(300s)
  with_work(each(Work.all), _ => {
    _ = paused_at(each(1..=most_operations), "balance d", () => {
      write_file("d/a3", "a3")
      expect_lookups_agree("a3", not is_under_pending_rejoin("a3"))
    })
  })
}

test "a waiting file is found, whatever balancing does at any point of the lookup" with scenarios {
  set_time_limit(300s)
  (work, rounds, operation) = (each(Work.all), each(1..=3), each(1..=most_operations_to_list))
  with_work(work, names => {
    if work == :split { change_a1_and_kill(:replace, :record_changed) }
    write_file("d/a3", "a3")
    (command, output) = each(("cat d a3", "a3"), ("list d", lines((names + ["a3"]).sorted())))
    outcome = paused_at(operation, command, () => rebalance(rounds, work.limit())) else return
    expect operation < most_operations_to_list and outcome == CommandResult { stdout: output }
  })
}

test "list gives a file that's left waiting by a split at any point of the listing" with scenarios {
  with_five(() => {
    // The step is held before it commits, and has listed the top folder without this file.
    kill_balance_before_commit()
    write_file("d/a3", "a3")
    outcome = paused_at(
      each(1..=most_operations_to_list),
      "list d",
      () => main_host()
        .run_function(() => { io.rename("d/.prefold/routes.next", "d/.prefold/routes") }),
    ) else return
    expect outcome == CommandResult { stdout: lines((five + ["a3"]).sorted()) }
  })
}

test "a second file doesn't hide one that's taken in at any point of a lookup" with scenarios {
  with_five(() => {
    _ = succeed("balance d")
    write_file("d/a3", "first")
    operation = each(1..=60)
    outcome = paused_at(operation, "cat d a3", () => {
      _ = succeed("balance d")
      write_file("d/a3", "second")
    }) else return

    expect operation < 60 and outcome == CommandResult { stdout: "first" }
  })
}

test "a deleted file's last link isn't found if its step is cleared up at any point of a lookup"
    with scenarios {
  set_time_limit(300s)
  (work, is_confirmed) = each((Work.rejoin, false), (Work.split, false), (Work.split, true))
  with_work(work, names => {
    if work == :split { kill_balance_after_commit() } else { kill_balance_before_commit() }
    if is_confirmed { _ = run_command("remove d z") }
    delete_a1(:by_hand)
    expect exists_in_top("a1")

    operation = each(1..=most_operations_to_list)
    (command, output) = each(("find d a1", ""), ("list d", lines(without_a1(names))))
    outcome = paused_at(operation, command, () => rebalance(1, work.limit())) else return
    expect operation < most_operations_to_list and outcome.stdout == output
  })
}

test "a lookup that has found a waiting file notices the next step's links" with scenarios {
  with_work(:rejoin, _ => main_host().run_function(() => {
    top = io.Folder.open_to_read("d")
    var view = lookup.View(top)
    write_file("d/a3", "a3")
    expect lookup.find(top, edit view, "a3") == "a3"

    kill_balance_before_commit()
    delete_a1(:by_hand)
    expect exists_in_top("a1") and lookup.find(top, edit view, "a1") is none
  }))
}

test "waiting files can be read, listed, added and removed beside a balancer" with scenarios {
  set_time_limit(300s)
  with_work(:deepen, names => {
    for name in ["a3", "a4", "b3"] { write_file("d/{name}", name) }
    for path in ["d/a2", "d/b1", "new/a3"] { write_file(path, "rival") }
    commands = [("balance d --batch 1", 0), ("add d new/a3", 1), ("remove d a4 b1", 0)]
    _ = simulate(only: [], () => tasks.map_index(5, i => {
      if commands.get(i) is some((command, code)) {
        expect run_command(command).exit_code == code
      } else if i == 3 {
        for _ in 0..10 { expect_found(["a2", "a3", "b3"]) }
      } else {
        for _ in 0..10 { expect succeed("list d '?[23]'") == "a2\na3\nb2\nb3\n" }
      }
    }))

    expect_finished_with(names.filter(name => name != "b1") + ["a3", "b3"], 4)
    expect versions_aside("a2") == ["rival"] and versions_aside("b1") == ["rival"]
  })
}

fn refusal_of(path: Str) -> Text {
  "prefold: {path}: an unfinished step may have left this file. Run `prefold balance` first\n"
}

test "add doesn't bring back a file that was deleted after a split was killed" with scenarios {
  with_runs(() => {
    kill_when("balance d", () => exists_in_top(".prefold/confirmed-1"))
    delete_by_hand(path_of("run-49"))
    write_file("d/run-4x", "job's")
    expect run_command("add d d/run-48 d/run-49 d/run-4x")
      == CommandResult { exit_code: 1, stderr: refusal_of("d/run-49") }
    expect run_command("find d run-49 run-4x").stdout == "d/@run-4@/run-4x\n"
    expect exists_in_top("run-49")

    expect run_command("balance d").exit_code == 0
    _ = succeed("add d d/.prefold/set-aside/1/run-49")
    expect_found(["run-49"])
  })
}

test "add refuses a name that a killed step was moving, and takes one that it wasn't"
    with scenarios {
  with_copied_split(["a2", "a4", "@a@/a1", "@a@/a3"], none, () => {
    write_file("d/.prefold/confirmed-1", three_links)
    expect run_command("add d d/a2 d/a4")
      == CommandResult { exit_code: 1, stderr: refusal_of("d/a2") }
    expect run_command("find d a2 a4") == CommandResult {
      exit_code: 1,
      stdout: "d/@a@/a4\n",
      stderr: "prefold: a2: no such result\n",
    }
  })
}

test "wherever a step is killed, add can be given the whole tree, and a deleted file stays deleted"
    with scenarios {
  set_time_limit(300s)
  (work, is_deleted_first) = (each(Work.all), each(false, true))
  with_work(work, names => {
    if is_deleted_first {
      change_a1_and_kill_after(:delete, each(1..=most_operations_to_end))
    } else {
      _ = paused_at(each(1..=most_operations), "balance d", () => kill()) else return
      delete_a1(:by_hand)
    }

    main_host().run_function(() => file_details.make_symlink("d", "shortcut"))
    folder = if work is :split | :deepen { "d" } else { "shortcut/.prefold/.." }
    paths = tree().filter(path => not path.ends_with("@")).map(path => "{folder}/{path}")
    links_left = paths.filter(path => path.ends_with("/a1"))
    write_file("new/z", "z")
    outcome = run_command("add d {paths.join(" ")} new/z")
    expect outcome.exit_code == if links_left.is_empty() { 0 } else { 1 }
    expect links_left.all(path => outcome.stderr.replace("\"", "").contains(refusal_of(path)))
    expect succeed("list d") == lines((without_a1(names) + ["z"]).sorted())
    expect_finished_with(without_a1(names) + ["z"], work.limit())
  })
}

fn reserved_folder(path: Str) -> CommandResult {
  trouble("\"{path}\" is reserved for prefold, so it can't be balanced by itself")
}

test "init refuses a prefix folder and .prefold, and the results stay findable" with scenarios {
  with_runs(() => {
    _ = succeed("balance d")
    folder = each("d/@run-1@", "d/.prefold")
    expect run_command("init {folder} --limit 3") == reserved_folder(folder)
    expect run_command("balance {folder}") == reserved_folder(folder)
    expect succeed("list d").lines().size == 40
  })
}

test "balance refuses a prefix folder that an older version has set up" with scenarios {
  with_files(
    ["@a@/a1", "@a@/a2", "@a@/a3", "@a@/a4", "@a@/.prefold/lock", "@a@/.prefold/queue"],
    () => {
      write_file("d/@a@/.prefold/routes", flat_record)
      expect run_command("balance d/@a@") == reserved_folder("d/@a@")
    },
  )
}

test "whichever folder below is set up and balanced, by whatever path, no result is hidden"
    with scenarios {
  with_work(:split, names => {
    _ = succeed("balance d")
    for path in ["d/b1", "d/mine/@x/plot"] { write_file(path, "") }
    for command in ["init d --limit 5", "balance d"] { expect run_command(command).exit_code == 0 }

    walk = main_host().run_function(() => io.walk("d", _ => true))
    folders = walk.filter(entry => entry.stat.kind == :folder).map(entry => entry.name)
    expect folders.size == 7
    folder = folders[each(0..7)]
    main_host()
      .run_function(() => file_details.make_symlink(system.any_path("d/{folder}"), "@link@"))
    path = each("d/{folder}", "d/{folder}/", "d/{folder}/.", "d/@a@/../{folder}", "@link@")

    before = main_host().edit_disk(disk => (disk.files, disk.folders))
    outcomes = [run_command("init {path} --limit 3"), run_command("balance {path}")]
    expect succeed("list d") == lines(names.sorted())
    if folder.starts_with("mine") {
      expect outcomes.all(outcome => outcome.exit_code == 0)
    } else {
      expect outcomes.all(outcome => outcome.exit_code == 2 and outcome.stderr.contains("reserved"))
      expect main_host().edit_disk(disk => (disk.files, disk.folders)) == before
    }
  })
}

test "measure forecasts what balancing does with jobs' files" with scenarios {
  with_runs(() => {
    _ = succeed("balance d")
    for number in 100..500 { write_file("d/run-{number}", "") }
    expect succeed("measure d").contains(
      "subfolders once balanced: 44\nfiles to move: 440\nlargest prefixes:\n       110  run-1\n"
    )
  })
}

test "measure counts a waiting file once, unless a result has its name" with scenarios {
  at_home: List<Str> = ["b1", "@a@/a10", "@a@/a11", "@a@/a20", "@a@/a21", "plots/p1"]
  with_files(at_home + ["a12", "a13", "a14", "a22", "a3", "a10"], () => {
    write_file("d/.prefold/routes", "prefold 1\ngeneration 1\nlimit 6\nroute a a @a@\nend\n")
    expect succeed("measure d") == """
      files: 5
      misplaced names: 6
      subfolders: 1
      entry limit: 6
      entries in the fullest folder: 10
      folders over the limit: 1
      subfolders once balanced: 3
      files to move: 9
      largest prefixes:
               9  a
               5  a1
               3  a2

      """
  })
}

// The path of each name that list gives.
fn paths_by_name() -> Map<Text, Text> {
  Map.of(succeed("list d").lines(), name => (Text(name), path_of(name)))
}

fn largest_prefixes(report: Str) -> Str { report.cut_text("largest prefixes:").1 else "" }

test "measure's forecast is what balance then does, whatever jobs wrote and a kill left"
    with scenarios {
  set_time_limit(300s)
  var rng = random.new(each(0..400))
  with_files(pool.filter(_ => rng.below(2) == 0) + ["z"], () => {
    for command in [
      "init d --limit 4",
      "balance d",
      "init d --limit {[3, 4, 6, 30][rng.below(4)]}",
    ] {
      _ = succeed(command)
    }

    if rng.below(2) == 0 { _ = paused_at(1 + rng.below(300), "balance d", () => kill()) }
    for name in pool {
      if rng.below(2) == 0 and not exists_in_top(name) { write_file("d/{name}", "job's") }
    }

    (before, forecast) = (paths_by_name(), succeed("measure d"))
    expect run_command("balance d").exit_code == 0
    moved = paths_by_name().count((name, path) => before.get(name) != path)
    subfolders = tree().count(path => path.ends_with("@"))
    expect forecast.contains("subfolders once balanced: {subfolders}\nfiles to move: {moved}\n")
    expect largest_prefixes(forecast) == largest_prefixes(succeed("measure d"))
  })
}
