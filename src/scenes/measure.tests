// The `measure` command.
import random
import server/scenarios { kill, main_host, run_command, write_file }
import ../main { with_files }
import ./helpers/commands { path_of, succeed, trouble }
import ./helpers/disk { exists_in_top, tree }
import ./helpers/folders { five, pool, with_runs }
import ./helpers/interruptions { paused_at }

// The path of each name that list gives.
fn paths_by_name() -> Map<Text, Text> {
  Map.of(succeed("list d").lines(), name => (Text(name), path_of(name)))
}

fn largest_prefixes(report: Str) -> Str { report.cut_text("largest prefixes:").1 else "" }

test "measure shows what balancing would do, even before init" with scenarios {
  with_files(["run-1a", "run-1b", "run-1c", "run-2a", "run-2b", "log"], () => {
    expect succeed("measure d --limit 4") == """
      files: 6
      misplaced names: 0
      subfolders: 0
      entry limit: 4
      entries in the fullest folder: 6
      folders over the limit: 1
      subfolders once balanced: 3
      files to move: 5
      largest prefixes:
               5  run-
               3  run-1
               2  run-2

      """
    expect not main_host().edit_disk(disk => disk.is_folder("d/.prefold"))
  })
}

test "measure lists prefixes of equal size in order" with scenarios {
  with_files(five, () => {
    expect succeed("measure d --limit 4") == """
      files: 5
      misplaced names: 0
      subfolders: 0
      entry limit: 4
      entries in the fullest folder: 5
      folders over the limit: 1
      subfolders once balanced: 2
      files to move: 4
      largest prefixes:
               2  a
               2  b

      """
  })
}

test "measure tells files that are at home from misplaced ones" with scenarios {
  with_files(["a1", "b", "@a@/a2", "@a@/a3", "@c@/c", "mine/x"], () => {
    write_file("d/.prefold/routes", "prefold 1\ngeneration 4\nlimit 9\nroute a a @a@\nend\n")
    expect succeed("measure d").starts_with("files: 3\nmisplaced names: 2\nsubfolders: 2\n")
    expect succeed("measure d --limit 5").contains("fullest folder: 6\nfolders over the limit: 1\n")
  })
}

test "a reserved name, or a stranger's folder among the results, is reported" with scenarios {
  with_files(["a"], () => {
    _ = succeed("init d --limit 5")
    (path, message) = each(
      ("d/@a@", "\"d/@a@\" has a name that's reserved for prefold's folders"),
      ("d/@a@/x/y", "\"d/@a@/x\" isn't a regular file. Move it out of the prefix folders"),
    )
    write_file(path, "")
    expect run_command("measure d") == trouble(message)
  })
}

test "measure forecasts what balancing does with jobs' files" with scenarios {
  with_runs(() => {
    _ = succeed("balance d")
    for number in 100..500 { write_file("d/run-{number}", "") }
    expect succeed("measure d").contains(
      "subfolders once balanced: 44\nfiles to move: 440\nlargest prefixes:\n       110  run-1\n"
    )
  })
}

test "measure counts a waiting file once, unless a result has its name" with scenarios {
  at_home: List<Str> = ["b1", "@a@/a10", "@a@/a11", "@a@/a20", "@a@/a21", "plots/p1"]
  with_files(at_home + ["a12", "a13", "a14", "a22", "a3", "a10"], () => {
    write_file("d/.prefold/routes", "prefold 1\ngeneration 1\nlimit 6\nroute a a @a@\nend\n")
    expect succeed("measure d") == """
      files: 5
      misplaced names: 6
      subfolders: 1
      entry limit: 6
      entries in the fullest folder: 10
      folders over the limit: 1
      subfolders once balanced: 3
      files to move: 9
      largest prefixes:
               9  a
               5  a1
               3  a2

      """
  })
}

test "measure's forecast is what balance then does, whatever jobs wrote and a kill left"
    with scenarios {
  set_time_limit(300s)
  var rng = random.new(each(0..400))
  with_files(pool.filter(_ => rng.below(2) == 0) + ["z"], () => {
    for command in [
      "init d --limit 4",
      "balance d",
      "init d --limit {[3, 4, 6, 30][rng.below(4)]}",
    ] {
      _ = succeed(command)
    }

    if rng.below(2) == 0 { _ = paused_at(1 + rng.below(300), "balance d", () => kill()) }
    for name in pool {
      if rng.below(2) == 0 and not exists_in_top(name) { write_file("d/{name}", "job's") }
    }

    (before, forecast) = (paths_by_name(), succeed("measure d"))
    expect run_command("balance d").exit_code == 0
    moved = paths_by_name().count((name, path) => before.get(name) != path)
    subfolders = tree().count(path => path.ends_with("@"))
    expect forecast.contains("subfolders once balanced: {subfolders}\nfiles to move: {moved}\n")
    expect largest_prefixes(forecast) == largest_prefixes(succeed("measure d"))
  })
}
