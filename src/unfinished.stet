// What a reader knows of a step that hasn't ended: how far it has got, which links it has made, and
// what a user has done to a file since it was linked.
import io
import ./layout
import ./marker { Link, LinkList }
import ./routing { Move, Routing }
import ./store
import ./tree { file_at, was_gone }

// Whether a step has yet to change the record, or has changed it.
pub type Stage = linking(next: Routing) | unlinking(previous: Routing)

// Returns none if no step is unfinished. Without the lock, the answer may be out of date at once.
pub fn read_stage(top: io.Folder) -> Stage? {
  if store.read_next(top) is some(next) { return :linking(next) }

  :unlinking(try store.read_previous(top))
}

// Much quicker than `read_stage` on a large record.
pub fn has_any_step(top: io.Folder) -> Bool { stage_record(top) is not none }

// The file that the stage would be read from.
fn stage_record(top: io.Folder) -> io.Stat? {
  top.stat(layout.next_path) else top.stat(layout.previous_path)
}

// What has been read about the step that's unfinished while the record has this generation. Its
// files are large and seldom needed, so each is read only when it's asked about.
pub type Step {
  pub readonly generation: Int,
  pub readonly stage: Cached<Stage?> = Cached { value: none },
  pub readonly list: Cached<LinkList> = Cached { value: LinkList() },
}

pub fn Step.new(generation: Int) -> Step { Step { generation } }

// What was read from a file, and the file as it was just before that.
pub type Cached<T> { pub readonly value: T, is_read: Bool = false, file: io.Stat? = none }

// Reads the value, unless it has been read and the file is still the same.
fn Cached.update<T, E>(edit self, file: io.Stat?, read: fn() -> T fails E) {
  if @is_read and file == @file { return }

  self = Cached { value: read(), is_read: true, file }
}

// Brings the stage up to date, and the names in the list.
pub fn Step.refresh(edit self, top: io.Folder) {
  // A step that ends removes its list after its old record. So the list is read first, or such a
  // step could seem to have left none. Once is enough, since a list never gains a name.
  if not @list.is_read { _ = @refresh_list(top) }

  @stage.update(stage_record(top), () => read_stage(top))
}

// Returns false unless the step is still unconfirmed.
fn Step.refresh_list(edit self, top: io.Folder) -> Bool {
  file = top.stat(layout.unconfirmed_path(@generation))
  @list.update(file, () => marker.read_step_list(top, @generation))
  file is not none
}

// A name's home under the old record, or none if the step ended before that could be read. The old
// record never changes, so once it has been read, its file isn't looked at again.
pub fn Step.old_home_of(edit self, top: io.Folder, name: [u8]) -> Text? {
  if @stage.value is not some(:unlinking(_)) {
    @stage.update(top.stat(layout.previous_path), () => :unlinking(try store.read_previous(top)))
  }

  some(:unlinking(previous)) = @stage.value else return none
  previous.home_of(name)
}

// Whether the step made this link, and is still unconfirmed.
fn Step.has_link(edit self, top: io.Folder, link: Link) -> Bool {
  @refresh_list(top) and @list.value.has(link)
}

// Whether the step wasn't moving this name, and is still unconfirmed.
fn Step.rules_out(edit self, top: io.Folder, name: [u8]) -> Bool {
  @refresh_list(top) and @list.value.rules_out(name)
}

// Lists one more link. `change_to` must have read the others, since this doesn't.
pub fn Step.add_link(edit self, top: io.Folder, link: Link) {
  require @list.file is not none

  marker.add_link(top, @generation, edit @list.value, link)
  @list.file = top.stat(layout.unconfirmed_path(@generation))
}

// What a user has done at a file's old name, which lookups led to until the record changed.
pub type Change = unchanged | deleted | replaced

pub fn change_to(top: io.Folder, edit step: Step, move: Move) -> Change {
  // A file counts as deleted only if its old name was missing, and the step was still unconfirmed
  // after that, so that it can't have removed the name itself.
  claim if succeeds and result == :deleted {
    was_gone(move.old_path()) and after file_at(_, _) returned _ {
      marker.is_unconfirmed(_, old step.generation) returned true
    }
  }

  // And then it always does, unless the step wasn't moving that name.
  claim if succeeds and result != :deleted and move.old_path() != move.new_path() {
    not was_gone(move.old_path())
      or marker.is_unconfirmed(_, old step.generation) returned false
      or Step.rules_out(_, _, move.name) returned true
  }

  claim if succeeds and result == :deleted { Step.rules_out(_, _, move.name) returned false }

  // What's at the new name gives way only if the marker lists it.
  claim if succeeds and result == :replaced {
    last Step.has_link(_, _, asked) returned true and any file_at(_, path) returned some(file) {
      path == move.new_path() and asked == Link { name: move.name, inode: file.inode }
    }
  }

  old_file = file_at(top, move.old_path()) else {
    // A job's new file has no old name either, if a rejoin has made the top folder its home.
    if step.rules_out(top, move.name) { return :unchanged }

    return if marker.is_unconfirmed(top, step.generation) { :deleted } else { :unchanged }
  }

  new_file = file_at(top, move.new_path()) else return :unchanged
  if old_file.is_same_file(new_file) { return :unchanged }

  // Of two different files, the one that the step didn't put there is the user's.
  is_own_link = step.has_link(top, Link { name: move.name, inode: new_file.inode })
  if is_own_link { :replaced } else { :unchanged }
}
