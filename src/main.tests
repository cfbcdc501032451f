// These tests run the real main on a simulated machine.
import server/scenarios { CommandResult, main_host, read_file, run_command, write_file }

// Runs a scene on a machine whose folder d has these files. Each holds its own name.
fn with_files(names: [Str], scene: fn()) {
  scenarios.run(main, autostart: false, () => {
    for name in names { write_file("d/{name}", name) }
    scene()
  })
}

fn succeed(arguments: Str) -> Text {
  outcome = run_command(arguments)
  expect (outcome.exit_code, outcome.stderr) == (0, "")
  outcome.stdout
}

fn trouble(message: Str) -> CommandResult {
  CommandResult { exit_code: 2, stderr: "prefold: {message}\n" }
}

test "init writes a record with no routes, and files are found where they were" with scenarios {
  with_files(["a", "b"], () => {
    expect succeed("init d --limit 5") == ""
    expect read_file("d/.prefold/routes") == "prefold 1\ngeneration 0\nlimit 5\nend\n"
    expect succeed("cat d b a") == "ba"
    expect run_command("find d a c b") == CommandResult {
      exit_code: 1,
      stdout: "d/a\nd/b\n",
      stderr: "prefold: c: no such result\n",
    }
  })
}

test "a lookup follows the record, and a second init changes only the limit" with scenarios {
  with_files(["a1", "a2", "@a@/a1"], () => {
    write_file("d/.prefold/routes", "prefold 1\ngeneration 4\nlimit 5\nroute a a @a@\nend\n")
    _ = succeed("init d --limit 9")
    expect read_file("d/.prefold/routes")
      == "prefold 1\ngeneration 4\nlimit 9\nroute a a @a@\nend\n"
    expect succeed("find d a1") == "d/@a@/a1\n"
    expect run_command("find d a2").exit_code == 1
  })
}

test "a folder isn't a result" with scenarios {
  with_files(["sub/a"], () => {
    _ = succeed("init d --limit 5")
    expect run_command("{each("find", "cat")} d {each("sub", ".prefold")}").exit_code == 1
  })
}

test "mistakes are refused with exit code 2" with scenarios {
  with_files(["a", "@b@/c"], () => {
    expect run_command("find d a")
      == trouble("the folder has no routing record. Run `prefold init` first")
    expect run_command("init d --limit 5")
      == trouble("\"d/@b@\" has a name that's reserved for prefold's folders")
    expect run_command("init x --limit 5") == trouble("\"x\": no such file or folder")
    expect run_command("init d --limit 2").stderr.contains("has to be at least 3")
    expect run_command("find d ../a").stderr.contains("has to be a file's name")

    write_file("d/.prefold/routes", "prefold 1\ngeneration 4\n")
    expect run_command(each("find d a", "init d --limit 5"))
      == trouble("\"d/.prefold/routes\" is damaged")
  })
}
