// Tells a job's file that's waiting in the top folder from a link that a step has there. Such a
// link may be a deleted file's last name.
import io
import ./layout
import ./marker { LinkList }
import ./routing { Routing, path_in }
import ./unfinished { Stage, Step }

// Whether the top folder has a waiting file with this name, whatever is at its home. Without the
// lock, look at the file afterward: the one that this saw may be a link that has just been cleared.
pub fn has_file(top: io.Folder, routing: Routing, edit step: Step, name: [u8]) -> Bool {
  require step.generation == routing.generation
  claim if succeeds {
    last is_misplaced(_, routing, name) returned is_there
      and result == (is_there and not may_be_link(step.stage.value, step.list.value, name))
  }

  if not is_misplaced(top, routing, name) { return false }

  step.refresh(top)
  not may_be_link(step.stage.value, step.list.value, name)
}

// Whether the top folder has a regular file with this name, which belongs in a subfolder.
pub fn is_misplaced(top: io.Folder, routing: Routing, name: [u8]) -> Bool {
  claim if succeeds {
    result
      == (routing.home_of(name) != ""
        and not layout.is_reserved(name)
        and any io.Folder.stat(_, path) returned some(seen) {
          path == path_in("", name) and seen.kind == :file
        })
  }

  routing.home_of(name) != ""
    and not layout.is_reserved(name)
    and top.stat(path_in("", name))?.kind == :file
}

// Whether a step may have a link with this name in the top folder.
pub fn may_be_link(stage: Stage?, list: LinkList, name: [u8]) -> Bool {
  match stage {
    none => false
    some(:linking(next)) => next.home_of(name) == ""
    some(:unlinking(previous)) => previous.home_of(name) == "" and not list.rules_out(name)
  }
}
