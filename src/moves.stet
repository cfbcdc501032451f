// Takes the tree from one routing to another, so that every file is at home under both.
import file_details
import io
import ./aside
import ./layout
import ./marker { Link }
import ./prefix { Name }
import ./routing { Move, Routing, lines_of, path_in }
import ./store
import ./tree { are_twins, file_at, was_gone }
import ./unfinished { Step, change_to }

pub fn names_of(moves: [Move]) -> Set<Name> { Set.of(moves.map(move => copy move.name)) }

// Returns how many files moved. `names` has every file, each at its home under `current`.
pub fn apply(top: io.Folder, current: Routing, next: Routing, names: [Name]) -> Size {
  // When the record changes, each file whose home changes has been linked there, or seen to be
  // gone.
  claim before store.commit(_) {
    every name in names {
      (from, to) = (current.home_of(name), next.home_of(name))
      from == to
        or was_linked(path_in(from, name), path_in(to, name))
        or was_gone(path_in(from, name))
    }
  }

  // And every file's new home has been synced since the last link was made.
  claim before store.commit(_) {
    after file_details.make_hard_link_in(_, _, _) returned _ {
      any io.Folder.sync_all(_, synced) returned _ {
        every name in names { synced.has(next.home_of(name)) }
      }
    }
  }

  // No old name is removed until each has been looked at again, and the step is marked as
  // confirmed.
  claim before remove_old_names(_, _, _, _) {
    marker.mark_confirmed(_, next.generation) returned _ and every name in names {
      move = Move { name, from: current.home_of(name), to: next.home_of(name) }
      move.from == move.to or was_gone(move.old_path()) or was_carried_over(move)
    }
  }

  // Links come first, then the record, and old names go last. A failure stops all that follows it.
  claim before link_new_names(_, _, _) { store.draft returned _ }
  claim before marker.mark_unconfirmed(_, _, _) { link_new_names returned _ }
  claim before store.commit(_) { marker.mark_unconfirmed(_, next.generation) returned _ }
  claim before confirm(_, _, _) { store.commit returned _ }
  claim before change_to(_, _, _) { store.commit returned _ }
  claim before remove_old_names(_, _, _, _) { confirm returned _ }
  claim before store.end_step(_, _) { remove_old_names returned _ }
  claim never uses files except [
    store.draft,
    link_new_names,
    marker.mark_unconfirmed,
    store.commit,
    confirm,
    remove_old_names,
    store.end_step,
  ]

  moves = moves_between(current, next, names)
  store.draft(top, next)
  (linked, links) = link_new_names(top, next, moves)
  marker.mark_unconfirmed(top, next.generation, links)
  store.commit(top)
  confirmed = confirm(top, next.generation, linked)
  remove_old_names(top, confirmed, current.folders(), next)
  store.end_step(top, next.generation)
  confirmed.size
}

spec fn was_linked(old_path: Str, new_path: Str) -> Bool {
  any file_details.make_hard_link_in(_, from, at) returned _ { from == old_path and at == new_path }
}

spec fn is_linked_or_gone(move: Move) -> Bool {
  was_linked(move.old_path(), move.new_path()) or was_gone(move.old_path())
}

spec fn was_carried_over(move: Move) -> Bool {
  any carry_over(_, _, seen) returned _ { seen == move }
}

pub fn moves_between(current: Routing, next: Routing, names: [Name]) -> List<Move> {
  claim every name in names {
    (from, to) = (current.home_of(name), next.home_of(name))
    from == to or result.has(Move { name, from, to })
  }

  var moves = List<Move>()
  for name in names {
    (from, to) = (current.home_of(name), next.home_of(name))
    if from != to { moves.push(Move { name, from, to }) }
  }

  moves
}

// Returns the moves whose files still exist, and their new links, once those are durable.
fn link_new_names(top: io.Folder, next: Routing, moves: [Move]) -> (List<Move>, List<Link>) {
  claim if succeeds {
    every move in moves { is_linked_or_gone(move) }
  }

  claim if succeeds {
    every move in moves { result.0.has(move) or was_gone(move.old_path()) }
  }

  claim if succeeds {
    after file_details.make_hard_link_in(_, _, _) returned _ {
      any io.Folder.sync_all(_, synced) returned _ {
        synced.has("") and every line in lines_of(next.routes) { synced.has(line.folder) }
      }
    }
  }

  claim never uses files except [
    files.read,
    tree.make_folder_in_place,
    link,
    link_again,
    tree.sync_folders,
  ]

  for folder in next.folders() { tree.make_folder_in_place(top, folder) }

  var linked = List<Move>()
  for at, move in moves {
    invariant every done in moves[..at] { is_linked_or_gone(done) }
    invariant every done in moves[..at] { linked.has(done) or was_gone(done.old_path()) }

    if link(top, move) { linked.push(move) }
  }

  // Linking can take minutes, in which a user may delete or replace a file by hand.
  var checked = List<Move>(), links = List<Link>()
  for at, move in linked {
    invariant every done in linked[..at] { checked.has(done) or was_gone(done.old_path()) }

    var at_new = file_at(top, move.new_path())
    if at_new is none or at_new?.inode != file_at(top, move.old_path())?.inode {
      if not link_again(top, move) { continue }
      at_new = file_at(top, move.new_path())
    }

    checked.push(move)
    if at_new is some(file) { links.push(Link { name: move.name, inode: file.inode }) }
  }

  tree.sync_folders(top, next.folders())
  (checked, links)
}

// Returns false if the file has been deleted.
fn link(top: io.Folder, move: Move) -> Bool {
  claim if succeeds {
    if result { was_linked(move.old_path(), move.new_path()) } else { was_gone(move.old_path()) }
  }

  claim if succeeds {
    after aside.set_aside(_, _, _, _) returned _ { is_linked_or_gone(move) }
  }

  tree.make_link(top, move.old_path(), move.new_path()) catch io.Error(e) {
    if e.reason == :exists
        and move.to == ""
        and top.stat(move.new_path())?.kind is none | some(:file) {
      // A job has written it into the top folder since that was listed.
      _ = aside.set_aside(top, move.to, move.name, "another result has its name")
      return link(top, move)
    }

    if not tree.lacked_source(top, e, move.to) { fail e }

    return file_at(top, move.old_path()) is not none and link(top, move)
  }

  true
}

fn link_again(top: io.Folder, move: Move) -> Bool {
  claim if succeeds { result or was_gone(move.old_path()) }

  // It removes only a new name, and never from the top folder. Then it makes that name again.
  claim before io.Folder.remove(_, removed, _) { removed == move.new_path() and move.to != "" }
  claim if succeeds {
    after io.Folder.remove(_, _, _) returned _ { is_linked_or_gone(move) }
  }

  claim if succeeds {
    after aside.set_aside(_, _, _, _) returned _ { is_linked_or_gone(move) }
  }

  if move.to != "" {
    top.remove(move.new_path(), durable: false)
  } else if file_at(top, move.new_path()) is not none {
    // In the top folder, a job may have replaced the step's link with a file of its own.
    _ = aside.set_aside(top, move.to, move.name, "it was deleted or replaced as it moved")
  }

  file_at(top, move.old_path()) is not none and link(top, move)
}

// Once the record has changed, does to each new name what a user has done to the old one. That has
// to come before any old name is removed, since the step's removal would look just like a user's.
// Returns the moves whose files still exist.
pub fn confirm(top: io.Folder, generation: Int, moves: [Move]) -> List<Move> {
  claim before marker.mark_confirmed(_, _) {
    every move in moves { was_carried_over(move) }
  }

  claim if succeeds { marker.mark_confirmed(_, generation) returned _ }
  claim if succeeds {
    every move in moves { was_carried_over(move) }
  }

  if not marker.is_unconfirmed(top, generation) {
    fail store.StoreError.damaged(top.name_of(layout.control_folder))
  }

  var step = Step(generation), confirmed = List<Move>()
  for at, move in moves {
    invariant every done in moves[..at] { was_carried_over(done) }

    if carry_over(top, edit step, move) { confirmed.push(move) }
  }

  marker.mark_confirmed(top, generation)
  confirmed
}

// Returns false if the file has been deleted.
fn carry_over(top: io.Folder, edit step: Step, move: Move) -> Bool {
  // A new name is set aside just when the old one has been deleted.
  claim before aside.set_aside(_, _, _, _) { last change_to(_, _, move) returned :deleted }
  claim if succeeds and result { last change_to(_, _, move) returned :unchanged }
  claim if succeeds and not result {
    aside.set_aside(_, move.to, move.name) returned _ or was_gone(move.new_path())
  }

  // And it gets another file only when the old one has been replaced.
  claim before aside.supersede(_, _, _, _, _) { last change_to(_, _, move) returned :replaced }

  // Lookups lead to a replacement's old name until it has the new one, so it may change again.
  loop {
    match change_to(top, edit step, move) {
      :unchanged => return true
      :deleted => {
        if file_at(top, move.new_path()) is not none {
          _ = aside.set_aside(top, move.to, move.name, "it was deleted as it moved")
        }

        return false
      }
      :replaced => {
        aside.supersede(top, edit step, move.to, move.name, move.old_path()) catch io.Error(e) {
          // If either name has gone meanwhile, the next look says what to do.
          if not tree.lacked_source(top, e, layout.control_folder) { fail e }
        }
      }
    }
  }
}

fn remove_old_names(top: io.Folder, moves: [Move], old_folders: [Text], next: Routing) {
  // A name is removed only just after its file was seen under a second one.
  claim before io.Folder.remove(_, removed, _) {
    last are_twins(_, checked, second) returned true
      and checked == removed
      and any move in moves { (checked, second) == (move.old_path(), move.new_path()) }
  }

  for move in moves {
    if are_twins(top, move.old_path(), move.new_path()) {
      top.remove(move.old_path(), durable: false)
    } else if file_at(top, move.old_path()) is not none {
      _ = aside.set_aside(top, move.from, move.name, "it was deleted or replaced as it moved")
    } else if file_at(top, move.new_path()) is not none {
      _ = aside.set_aside(top, move.to, move.name, "it was deleted as it moved")
    }
  }

  tree.remove_unused_folders(top, old_folders, next)
  tree.sync_folders(top, old_folders)
}
