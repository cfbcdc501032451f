// The `find` and `cat` commands, which find a result whatever balancing does meanwhile.
import io
import server/scenarios { CommandResult, main_host, run_command }
import ../lookup
import ../store
import ../main { with_files }
import ./helpers/commands { expect_found, succeed }
import ./helpers/folders { Work, with_five, with_work }
import ./helpers/interruptions { most_operations, paused_at }

test "a folder isn't a result" with scenarios {
  with_files(["sub/a"], () => {
    _ = succeed("init d --limit 5")
    expect run_command("{each("find", "cat")} d {each("sub", ".prefold")}").exit_code == 1
  })
}

test "find --null ends each path with a zero byte" with scenarios {
  with_files(["a\nb", "c"], () => {
    _ = succeed("init d --limit 4")
    expect succeed("find d c --null") == "d/c\0"
    expect run_command("find d --stdin --null", input: "a\nb\0c\0")
      == CommandResult { stdout: "d/a\nb\0d/c\0" }
  })
}

test "a lookup survives a split, or a split and a rejoin, at any point" with scenarios {
  with_five(() => {
    (operation, rejoins) = (each(1..=60), each(false, true))
    outcome = paused_at(operation, "cat d a1", () => {
      _ = succeed("balance d")
      if rejoins {
        for command in ["init d --limit 20", "balance d"] { _ = succeed(command) }
      }
    })

    if outcome is some(seen) {
      expect operation < 60 and seen == CommandResult { stdout: "a1" }
    }
  })
}

test "a lookup isn't fooled by a record that has changed back" with scenarios {
  with_five(() => main_host().run_function(() => {
    top = io.Folder.open_to_read("d")
    var routing = store.read_routing(top), looks = 0
    is_seen = lookup.with_stable_routing(top, edit routing, _ => {
      looks += 1
      if looks == 1 { _ = succeed("balance d") }
      is_there = top.exists("a1")
      if looks == 1 {
        for command in ["init d --limit 20", "balance d"] { _ = succeed(command) }
      }

      is_there
    })

    expect is_seen and looks == 2
  }))
}

test "every file is found at every point of balancing" with scenarios {
  set_time_limit(300s)
  with_work(each(Work.all), names => {
    operation = each(1..=most_operations)
    if paused_at(operation, "balance d", () => expect_found(names)) is some(outcome) {
      expect operation < most_operations and outcome.exit_code == 0
    }
  })
}
