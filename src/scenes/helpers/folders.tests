// The folders that scenes begin with. Each is named d.
import file_details
import io
import server/scenarios { main_host, write_file }
import ../../main { with_files }
import ./commands { succeed }

// Short names, many of which begin with another.
pub const pool: List<Str> = ["a", "aa", "aaa", "aab", "ab", "ac", "b", "ba", "bb", "c", "d", "é"]

pub const five: List<Str> = ["a1", "a2", "b1", "b2", "c"]
pub const five_split: List<Text> = ["@a@", "@a@/a1", "@a@/a2", "@b@", "@b@/b1", "@b@/b2", "c"]

pub const flat_record = "prefold 1\ngeneration 0\nlimit 4\nend\n"
pub const split_record = "prefold 1\ngeneration 1\nlimit 4\nroute a a @a@\nroute b b @b@\nend\n"

// Runs a scene where d has the five files, and a limit of 4.
pub fn with_five(scene: fn()) {
  with_files(five, () => {
    _ = succeed("init d --limit 4")
    scene()
  })
}

// The kinds of work that balancing does, each set up by `with_work`.
pub type Work = split | deepen | rejoin | regroup

pub fn Work.limit(self) -> Int {
  if self == :rejoin { 20 } else { 4 }
}

// Runs a scene where balancing has `work` to do, and passes it the results. The work moves a1.
pub fn with_work(work: Work, scene: fn([Str])) {
  with_five(() => {
    if work != :split { _ = succeed("balance d") }
    added: List<Str> = match work {
      :split | :rejoin => []
      :deepen => ["a11", "a12", "a13"]
      :regroup => ["a0", "e", "f", "g", "h", "i"]
    }

    for name in added {
      write_file("new/{name}", name)
      _ = succeed("add d new/{name}")
    }

    if work == :rejoin { _ = succeed("init d --limit 20") }
    scene(five + added)
  })
}

// Runs a scene where d has run-10 to run-49, and a limit of 20.
pub fn with_runs(scene: fn()) {
  names = List.filled_by(40, i => "run-{10 + i}")
  with_files(names.map(name => name[..]), () => {
    _ = succeed("init d --limit 20")
    scene()
  })
}

// Runs a scene with two levels of prefix folders. Beside the results there's a waiting file
// (run-15), one that's set aside (run-11), and the owner's own folder (plots).
pub fn with_run_tree(scene: fn()) {
  loose: List<Str> = [".notes", "Zed", "run-2", "run-3", "run-15", "plots/run-4"]
  own: List<Str> = [".prefold/lock", ".prefold/queue", ".prefold/set-aside/1/run-11"]
  with_files(loose + own, () => {
    for name in ["run-1", "run-10", "run-19.err"] { write_file("d/@run-1@/{name}", name) }
    for name in ["run-12", "run-12*", "run-123"] { write_file("d/@run-1@/@2@/{name}", name) }
    routes = "route run-1 run-1 @run-1@\nroute run-12 run-12 @run-1@/@2@\n"
    write_file("d/.prefold/routes", "prefold 1\ngeneration 2\nlimit 8\n{routes}end\n")
    scene()
  })
}

// Runs a scene in a balanced folder in which jobs have written run-15, run-125, run-17 and a second
// run-11. A folder there is named run-18.
pub fn with_waiting_runs(scene: fn()) {
  with_files([".prefold/lock", ".prefold/queue", "run-18/plot"], () => {
    routes = "route run-1 run-1 @run-1@\nroute run-12 run-12 @run-1@/@2@\n"
    write_file("d/.prefold/routes", "prefold 1\ngeneration 2\nlimit 6\n{routes}end\n")
    for path in ["run-2", "@run-1@/run-10", "@run-1@/run-13", "run-15", "run-125", "run-17"] {
      write_file("d/{path}", "{path.cut_last('-').1 else ""}\n")
    }

    for number in [12, 123] { write_file("d/@run-1@/@2@/run-{number}", "{number}\n") }
    write_file("d/@run-1@/run-11", "first 11\n")
    write_file("d/run-11", "second 11\n")
    scene()
  })
}

// Leaves what a split of the five files does if it's killed just before or after it commits.
pub fn fake_interrupted_split(is_committed: Bool) {
  main_host().run_function(() => {
    top = io.Folder.open_to_edit("d")
    for (folder, name) in [("@a@", "a1"), ("@a@", "a2"), ("@b@", "b1"), ("@b@", "b2")] {
      top.make_folders(folder)
      file_details.make_hard_link_in(top, name, "{folder}/{name}")
      top.sync(folder)
    }
  })

  if is_committed {
    write_file("d/.prefold/routes.previous", flat_record)
    write_file("d/.prefold/routes", split_record)
  } else {
    write_file("d/.prefold/routes.next", split_record)
  }
}

// A marker that lists a1, a2 and a3, with inodes that no file has.
pub const three_links = "900000001 a1\n900000002 a2\n900000003 a3\n"

// Runs a scene in a copy of a folder whose split was killed after it changed the record, so that no
// two names have one file. `marker` is what the step's marker holds, if it's still there.
pub fn with_copied_split(paths: [Str], marker: Str?, scene: fn()) {
  with_files(paths + [".prefold/lock", ".prefold/queue"], () => {
    write_file("d/.prefold/routes", "prefold 1\ngeneration 1\nlimit 4\nroute a a @a@\nend\n")
    write_file("d/.prefold/routes.previous", flat_record)
    if marker is some(text) { write_file("d/.prefold/unconfirmed-1", text) }
    scene()
  })
}
