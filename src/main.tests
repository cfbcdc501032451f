// Runs the real main on a simulated machine. The scenes are in scenes/, with a file for each
// command or rule, and what they share is in scenes/helpers/.
import server/scenarios { run_command, write_file }
import ./scenes/helpers/commands { trouble }

// Runs a scene on a machine whose folder d has these files. Each holds its own name.
pub fn with_files(names: [Str], scene: fn()) {
  scenarios.run(main, autostart: false, () => {
    for name in names { write_file("d/{name}", name) }
    scene()
  })
}

test "mistakes are refused with exit code 2" with scenarios {
  with_files(["a", "@b@/c"], () => {
    expect run_command("find d a")
      == trouble("the folder has no routing record. Run `prefold init` first")
    expect run_command("init d --limit 5")
      == trouble("\"d/@b@\" has a name that's reserved for prefold's folders")
    expect run_command("init x --limit 5") == trouble("\"x\": no such file or folder")
    expect run_command("init d --limit 2").stderr.contains("has to be at least 3")
    expect run_command("find d ../a").stderr.contains("has to be a file's name")

    write_file("d/.prefold/routes", "prefold 1\ngeneration 4\n")
    expect run_command(each("find d a", "init d --limit 5"))
      == trouble("\"d/.prefold/routes\" is damaged")
  })
}
