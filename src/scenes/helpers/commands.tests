// Runs prefold's commands on the folder d, and checks what they give.
import io
import server/scenarios { CommandResult, main_host, run_command }
import ../../lookup
import ./disk { tree }

pub fn succeed(arguments: Str) -> Text {
  outcome = run_command(arguments)
  expect (outcome.exit_code, outcome.stderr) == (0, "")
  outcome.stdout
}

pub fn trouble(message: Str) -> CommandResult {
  CommandResult { exit_code: 2, stderr: "prefold: {message}\n" }
}

pub fn lines(names: [Str]) -> Text { names.map(name => "{name}\n").join("") }

// Balances, and changes the limit and balances again, for so many rounds.
pub fn rebalance(rounds: Int, limit: Int) {
  for round in 0..rounds {
    if round > 0 {
      _ = succeed("init d --limit {if round % 2 == 0 { limit } else { 24 - limit }}")
    }

    expect run_command("balance d").exit_code == 0
  }
}

// Where a lookup leads, without the time that a command would take to start.
pub fn path_of(name: Str) -> Text {
  main_host().run_function(() => {
    top = io.Folder.open_to_read("d")
    var view = lookup.View(top)
    "d/{lookup.find(top, edit view, name) else panic("{name} is missing")}"
  })
}

pub fn expect_found(names: [Str]) { expect succeed("cat d {names.join(" ")}") == names.join("") }

// Checks that the tree has each of `names` once and nothing else, and that no folder is crowded.
pub fn expect_tree_has(names: [Str], limit: Int) {
  var entries = Map<Text, Int>(), files = List<Text>()
  entries[""] = 1
  for path in tree() {
    (folder, name) = path.cut_last('/')
    entries.increment(if name is none { "" } else { folder })
    if not path.ends_with("@") { files.push(name else folder) }
  }

  expect files.sorted().join(" ") == names.sorted().join(" ")
  expect entries.all((_, count) => count <= limit)
}

pub fn expect_finished_with(names: [Str], limit: Int) {
  expect run_command("balance d").exit_code == 0
  expect_found(names)
  expect_tree_has(names, limit)
}
