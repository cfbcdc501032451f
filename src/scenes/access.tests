// Who can use prefold's folders and files. The simulated disk has no ACLs, so test/access.py tries
// those.
import io
import server/scenarios { kill, main_host, run_command, write_file }
import ../main { with_files }
import ./helpers/commands { expect_finished_with, succeed }
import ./helpers/disk { access_of, delete_by_hand, exists_in_top, set_access }
import ./helpers/folders { five, split_record, with_five }
import ./helpers/interruptions { kill_when, paused_at }
import ./helpers/victim { change_a1_and_kill }

const shared_mode = 0o2770

// Runs a scene in which d belongs to a group, and hasn't been set up yet.
fn with_shared_five(scene: fn()) {
  with_files(five, () => {
    set_access("d", shared_mode, 12, 13)
    scene()
  })
}

// The bits of a mode that apply to this user.
fn bits_for(access: (Int, Int, Int), user: Int, groups: [Int]) -> Int {
  (mode, owner, group) = access
  (if user == owner { mode >> 6 } else if groups.has(group) { mode >> 3 } else { mode }) & 7
}

// Checks the access to every folder and record in d, apart from drafts, which nobody else reads.
fn expect_shared(except_new_folders: Bool = false) {
  for entry in main_host().run_function(() => io.walk("d", _ => true)) {
    is_own = entry.name.starts_with(".prefold")
    if entry.name.starts_with(".prefold/incoming") or entry.name.ends_with("~") { continue }
    if entry.stat.kind == :folder and (is_own or not except_new_folders) {
      expect access_of("d/{entry.name}") == (shared_mode, 12, 13)
    } else if is_own and not entry.name.contains("/set-aside/") {
      expect access_of("d/{entry.name}") == (0o660, 12, 13)
    }
  }
}

test "the group can read the record after an init that was killed is run again" with scenarios {
  with_shared_five(() => {
    kill_when("init d --limit 4", () => exists_in_top(".prefold/routes"))
    _ = succeed("init d --limit 4")
    expect access_of("d/.prefold/routes") == (0o660, 12, 13)
  })
}

test "the group can use a lock that init has made again" with scenarios {
  with_shared_five(() => {
    _ = succeed("init d --limit 4")
    delete_by_hand("d/.prefold/lock")
    _ = succeed("init d --limit 4")
    expect access_of("d/.prefold/lock") == (0o660, 12, 13)
  })
}

test "init brings all that's prefold's into line with the top folder, and nothing else"
    with scenarios {
  with_five(() => {
    write_file("d/mine/plot", "")
    _ = succeed("init d --limit 5")
    change_a1_and_kill(:delete, :record_changed)
    write_file("d/.prefold/set-aside/1/x", "")
    write_file("d/.prefold/moving/y", "")
    theirs = ["mine", "mine/plot", "a2", "@b@/b1", ".prefold/set-aside/1/x", ".prefold/moving/y"]
    before = theirs.map(path => access_of("d/{path}"))

    set_access("d/@a@", each(0, 0o777), 0, 0)
    set_access("d", shared_mode, 12, 13)
    _ = succeed("init d --limit 5")
    for path in ["@a@", "@b@", ".prefold", ".prefold/moving", ".prefold/set-aside/1"] {
      expect access_of("d/{path}") == (shared_mode, 12, 13)
    }

    for name in ["lock", "queue", "routes", "routes.previous", "unconfirmed-1"] {
      expect access_of("d/.prefold/{name}") == (0o660, 12, 13)
    }

    expect theirs.map(path => access_of("d/{path}")) == before
  })
}

test "init can make the tree read-only, and open it again" with scenarios {
  with_five(() => {
    _ = succeed("balance d")
    for mode in [0o555, 0o750] {
      set_access("d", mode, 0, 0)
      _ = succeed("init d --limit 4")
      expect access_of("d/@a@").0 == mode and access_of("d/.prefold/lock").0 == (mode & 0o666)
    }

    _ = succeed("remove d a1")
  })
}

test "a job's file isn't moved into a folder that's more open than the top one" with scenarios {
  with_shared_five(() => {
    for command in ["init d --limit 4", "balance d"] { _ = succeed(command) }
    set_access("d/@b@", 0o700, 12, 13)
    set_access("d", 0o750, 12, 13)
    write_file("d/a3", "a3")
    _ = succeed("balance d")
    expect access_of("d/@a@") == (0o750, 12, 13) and access_of("d/@b@") == (0o700, 12, 13)
  })
}

test "a step can be resumed by someone who can't open the folder that it was making"
    with scenarios {
  with_five(() => {
    write_file("d/.prefold/routes.next", split_record)
    main_host().run_function(() => io.make_folders("d/@a@"))
    set_access("d/@a@", 0, 0, 0)
    expect_finished_with(five, 4)
  })
}

test "a colleague can change the limit and balance" with scenarios {
  with_shared_five(() => {
    _ = succeed("init d --limit 9")
    main_host().edit_disk(disk => {
      disk.user = 14
      disk.group = 13
    })

    for command in ["init d --limit 4", "balance d"] { _ = succeed(command) }
    expect access_of("d/.prefold/routes") == (0o660, 14, 13)
  })
}

test "on a disk without ACLs, nobody gains by a folder's having another owner or group"
    with scenarios {
  with_files(five, () => {
    (owner, group) = (each(12, 14), each(13, 15))
    mode = each(0o500, 0o700) | each(0o010, 0o050, 0o070) | each(0, 0o005, 0o007)
    top = (mode, owner, group)
    if bits_for(top, 14, [13]) != 7 { return }

    set_access("d", mode, owner, group)
    main_host().edit_disk(disk => {
      disk.user = 14
      disk.group = 13
    })

    for command in ["init d --limit 4", "balance d"] { _ = succeed(command) }

    memberships: List<List<Int>> = [[], [13], [15], [13, 15]]
    for path in ["@a@", ".prefold", ".prefold/routes", ".prefold/lock"] {
      made = access_of("d/{path}")
      for user in [12, 16] {
        for groups in memberships {
          expect (bits_for(made, user, groups) & ~bits_for(top, user, groups)) == 0
        }
      }
    }
  })
}

test "wherever a command is killed, what it made is the group's once it's run again"
    with scenarios {
  set_time_limit(300s)
  with_shared_five(() => {
    commands = ["init d --limit 4", "balance d", "add d new/a3", "balance d", "init d --limit 9"]
    (victim, operation) = (each(0..commands.size), each(1..=600))
    write_file("new/a3", "a3")
    for at, command in commands[..victim + 1] {
      // These leave a home to be made again, a file to be set aside, and no lock.
      if at == 2 { main_host().run_function(() => io.remove_tree("d/@a@")) }
      if at == 3 { write_file("d/b1", "rival") }
      if at == 4 { delete_by_hand("d/.prefold/lock") }
      if at == victim {
        _ = paused_at(operation, command, () => kill()) else return
        expect operation < 600

        // Anyone in the group may be the next to read the records.
        if not command.starts_with("init") { expect_shared(except_new_folders: true) }
      }

      _ = run_command(command)
    }

    expect_shared()
  })
}
