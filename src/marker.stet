// A step's marker: the file that lists the step's links, and whose name says whether the step has
// been confirmed.
import io
import ./layout { confirmed_path, unconfirmed_path }
import ./prefix
import ./tree

// A file that a step has put at a result's new name. Its device isn't kept, since a restart may
// number that differently.
pub data Link { name: [u8], inode: Int }

fn Link.line(self) -> Text { "{@inode} {prefix.escape(@name)}" }

// A step's list of its links. It has no lines if the step left no list.
pub type LinkList { lines: Set<Text> = Set(), names: Set<Text> = Set() }

pub fn LinkList.new() -> LinkList { LinkList {} }

pub fn LinkList.has(self, link: Link) -> Bool { @lines.has(link.line()) }

// Whether the step is known not to have been moving this name, so that none of its links has it.
pub fn LinkList.rules_out(self, name: [u8]) -> Bool {
  not @lines.is_empty() and not @names.has(prefix.escape(name))
}

fn read_list(top: io.Folder, path: Str) -> LinkList {
  var list = LinkList {}
  bytes = top.read(path) catch io.Error { reason: :missing, .. } { return list }
  for line in bytes.split('\n') {
    if line.is_empty() { continue }

    list.lines.add(line.utf8_lossy())
    if line.cut(' ') is (_, some(name)) { list.names.add(name.utf8_lossy()) }
  }

  list
}

// The list of the step that led to `generation`, from when it's confirmed until it ends.
pub fn read_confirmed_list(top: io.Folder, generation: Int) -> LinkList {
  read_list(top, confirmed_path(generation))
}

// That list under either of its names, which are tried in the order that it has them.
pub fn read_step_list(top: io.Folder, generation: Int) -> LinkList {
  list = read_list(top, unconfirmed_path(generation))
  if list.lines.is_empty() { read_confirmed_list(top, generation) } else { list }
}

// The marker lists the step's links. Nothing else tells them from files that a user or a job has
// put there: a file can have any date.
pub fn mark_unconfirmed(top: io.Folder, generation: Int, links: [Link]) {
  claim if succeeds {
    io.Folder.rename(_, _, unconfirmed_path(generation), durable: true) returned _
  }

  // An empty marker is one from before there were lists.
  var text: Text = if links.is_empty() { "none\n" } else { "" }
  for link in links { text.add("{link.line()}\n") }

  tree.save_shared(top, unconfirmed_path(generation), text)
}

pub fn is_unconfirmed(top: io.Folder, generation: Int) -> Bool {
  top.exists(unconfirmed_path(generation))
}

// Lists one more link, both in an unconfirmed step's marker and in what has been read of it.
pub fn add_link(top: io.Folder, generation: Int, edit list: LinkList, link: Link) {
  top.append_lines(unconfirmed_path(generation), "{link.line()}\n")
  list.lines.add(link.line())
}

// This has to be durable. If a power cut brought the marker back, every file whose old name had
// been removed would count as deleted.
pub fn mark_confirmed(top: io.Folder, generation: Int) {
  claim if succeeds {
    io.Folder.rename(
      _,
      unconfirmed_path(generation),
      confirmed_path(generation),
      durable: true,
    ) returned _
  }

  top.rename(unconfirmed_path(generation), confirmed_path(generation))
}
