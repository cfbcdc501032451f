// prefold spreads a huge flat folder into prefix subfolders. This module is its command line.
import cli
import io
import system
import ./balance
import ./layout
import ./listing
import ./lookup
import ./measure
import ./name_stream
import ./pattern { Pattern }
import ./plan { Batch }
import ./prefix { Name }
import ./recovery
import ./results { Session }
import ./routing { Limit }
import ./store

// Spreads a crowded folder into prefix subfolders, and keeps every file findable.
type Command =
  | init(dir: cli.File, Init)         // give a folder a routing record, or change its limit
  | measure(dir: cli.File, Measure)   // show how the names are distributed
  | balance(dir: cli.File, Balance)   // split crowded folders and rejoin thin ones
  | list(dir: cli.File, Listing)      // print the names that match any pattern, or all of them
  | find(dir: cli.File, Names)        // print where files are
  | cat(dir: cli.File, Names)         // print what files hold
  | add(dir: cli.File, files: Files)  // move new results to where they belong
  | remove(dir: cli.File, Names)      // delete results

data Init {
  limit: Limit,  // the most entries that a folder may have
}

data Measure {
  limit: Limit?,  // try this limit. Before init, it's needed
}

data Balance {
  steps: Steps?,  // stop after this many steps
  batch: Batch?,  // about how many files a step moves (default: a tenth, or at least 10000)
}

data Listing {
  patterns: List<Text>,
  null: Bool,  // end each name with a zero byte, in place of a line break
}

data Names {
  names: List<FileName>,
  stdin: Bool,  // read the names from standard input, one on each line
  null: Bool,   // end each name or path with a zero byte, in place of a line break
}
  where stdin or names.size > 0, "too few arguments: give NAMES, or --stdin",
    not stdin or names.size == 0, "with --stdin, no names can be given as arguments"

type Steps = Int where it >= 1, "has to be at least 1"

type FileName = Text
  where it != "" and it != "." and it != ".." and not it.has('/'),
    "has to be a file's name, without a folder"

type Files = List<cli.File> where it.size > 0

Command is cli.Cli
Init is cli.Cli
Measure is cli.Cli
Balance is cli.Cli
Listing is cli.Cli { patterns as "PATTERN" }
Names is cli.Cli { names as "NAMES" }

const exit_refused: u8 = 1
const exit_trouble: u8 = 2
const exit_unfinished: u8 = 3

fn ending_for(null: Bool) -> u8 {
  if null { 0 } else { '\n' }
}

// Runs a command once all its names have been read and checked, so that it holds no lock while it
// waits for them. With no names, it does nothing.
fn with_names<E>(given: Names, command: fn([Name]) -> u8 fails E) -> u8 {
  names = if given.stdin {
    name_stream.decode(io.read_stdin(), ending_for(given.null))
  } else {
    given.names.map(name => system.raw_name_bytes(name))
  }

  if names.is_empty() { 0 } else { command(names) }
}

fn report_missing(name: [u8]) -> u8 {
  io.report(exit_refused, "prefold: {system.decode_file_name(name)}: no such result")
}

fn run_steps(dir: Path, options: Balance) -> u8 {
  top = layout.open_unreserved(dir)
  var steps = 0
  while steps != options.steps {
    steps += 1
    outcome = balance.step(top, options.batch)
    if outcome.tidied is some(tally) { io.write_stdout("step {steps}: {tally.summary()}\n") }
    match outcome.progress {
      :moved(files) => io.write_stdout("step {steps}: moved {files.with_noun("file", "files")}\n")
      :finished(files, subfolders) => {
        file_count = files.with_noun("file", "files")
        io.write_stdout(
          "balanced: {file_count}, {subfolders.with_noun("subfolder", "subfolders")}\n"
        )
        return 0
      }
    }
  }

  io.write_stdout("stopped: run balance again to go on\n")
  exit_unfinished
}

fn list(dir: Path, options: Listing) -> u8 {
  patterns = options.patterns.map(text => Pattern.parse(system.raw_name_bytes(text)))
  wanted = if patterns.is_empty() { [Pattern.parse("*")] } else { patterns }
  names = listing.list(io.Folder.open_to_read(dir), wanted)
  ending = ending_for(options.null)
  io.write_stdout(name_stream.encode(names, ending))

  var code: u8 = 0
  for pattern in patterns {
    if not names.any(name => pattern.matches(name)) {
      code = io.report(exit_refused, "prefold: no result matches {pattern}")
    }
  }

  for name in names {
    if name.has(ending) {
      shown = system.decode_file_name(name)
      code = io.report(exit_trouble, "prefold: {shown} has a line break. Use --null to list it")
    }
  }

  code
}

fn find(dir: Path, names: [Name], ending: u8) -> u8 {
  top = io.Folder.open_to_read(dir)
  var view = lookup.View(top), code: u8 = 0
  for name in names {
    match lookup.find(top, edit view, name) {
      some(path) => io.write_stdout(system.raw_name_bytes(top.name_of(path)) + [ending])
      none => code = report_missing(name)
    }
  }

  code
}

fn is_output(file: io.File, output: io.Stat?) -> Bool {
  output is some(stat) and stat.kind == :file and file.stat().is_same_file(stat)
}

fn cat(dir: Path, names: [Name]) -> u8 {
  top = io.Folder.open_to_read(dir)
  output = io.stat("/proc/self/fd/1")
  var view = lookup.View(top), code: u8 = 0
  for name in names {
    match lookup.open(top, edit view, name) {
      some(file) if is_output(file, output) => {
        shown = system.decode_file_name(name)
        code = io.report(exit_trouble, "prefold: {shown}: left out, since it's the output file")
      }
      some(file) => file.read_with(chunk => io.write_stdout(chunk))
      none => code = max(code, report_missing(name))
    }
  }

  code
}

fn add(dir: Path, files: [cli.File]) -> u8 {
  var session = Session.begin(dir), code: u8 = 0
  for file in files {
    if session.add(file) is some(refusal) {
      code = io.report(exit_refused, "prefold: {file.text()}: {refusal.message}")
    }
  }

  code
}

fn remove(dir: Path, names: [Name]) -> u8 {
  var session = Session.begin(dir), code: u8 = 0
  for name in session.remove(names) { code = report_missing(name) }

  code
}

fn run(command: Command) -> u8 {
  // No result is added or removed while a deleted file may still have its new name.
  claim before Session.add(_, _) { recovery.confirm_interrupted returned _ }
  claim before Session.remove(_, _) { recovery.confirm_interrupted returned _ }

  // A command that has taken its turn never waits for input.
  claim before io.read_stdin(_) { Session.begin never called }

  match command {
    :init(dir, options) => {
      store.set_up(layout.open_unreserved(dir.path()), options.limit)
      0
    }
    :measure(dir, options) => {
      io.write_stdout(measure.report(io.Folder.open_to_read(dir.path()), options.limit))
      0
    }
    :balance(dir, options) => run_steps(dir.path(), options)
    :list(dir, options) => list(dir.path(), options)
    :find(dir, given) => with_names(given, names => find(dir.path(), names, ending_for(given.null)))
    :cat(dir, given) => with_names(given, names => cat(dir.path(), names))
    :add(dir, files) => add(dir.path(), files)
    :remove(dir, given) => with_names(given, names => remove(dir.path(), names))
  }
}

fn main() -> u8 {
  command = cli.read<Command>("prefold") catch e { return cli.report(e) }
  run(command) catch e { io.report(exit_trouble, "prefold: {e}") }
}
