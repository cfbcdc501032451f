// Gives prefold's folders and files the access that the top folder gives. Each is made for its
// owner alone, and then shared, so that a umask or a default ACL never opens it to anyone.
import file_details
import io
import unix { FileControl, FileInfo }
import ./acl { Acl }
import ./layout
import ./record

pub const private_folder_mode = 0o700
pub const private_file_mode = 0o600

pub type Kind = folder | lock | record

// Gives one entry the top folder's access.
pub fn share(top: io.Folder, path: Str, kind: Kind) { Access.of(top).give(top, path, kind) }

// Brings prefold's folders and files into line with the top folder, as far as this user may.
pub fn share_all(top: io.Folder) {
  access = Access.of(top)
  for_each_own(top, (path, kind) => access.give(top, path, kind))
}

// Does that for just those that give more than the top folder now does, since a file that's moved
// from there would be opened up.
pub fn close_up(top: io.Folder) {
  access = Access.of(top)
  for_each_own(top, (path, kind) => {
    if access.may_be_exceeded(top, path, kind) { access.give(top, path, kind) }
  })
}

// Visits prefold's folders and files, each before what it leads to, and passes over those that are
// gone or aren't this user's to change. What's being prepared may be a user's file, so it's left
// out.
fn for_each_own(top: io.Folder, visit: fn(Str, Kind) fails io.Error) {
  if_within_reach(() => visit(layout.control_folder, :folder))
  for folder in [layout.control_folder, layout.aside_folder] {
    if_within_reach(() => {
      for entry in top.list(folder) {
        path = "{folder}/{entry.name}"
        if kind_of(path, entry.stat) is some(kind) { if_within_reach(() => visit(path, kind)) }
      }
    })
  }

  // The records name the prefix folders, which saves listing millions of results.
  for path in [layout.record_path, layout.next_path, layout.previous_path] {
    if_within_reach(() => {
      for folder in record.decode(top.read(path))?.folders() else [] {
        if_within_reach(() => visit(folder, :folder))
      }
    })
  }
}

fn kind_of(path: Str, stat: io.Stat) -> Kind? {
  if stat.kind == :folder { return :folder }
  if layout.is_lock(path) { return :lock }

  if layout.is_record_or_marker(path) { :record } else { none }
}

fn if_within_reach(work: fn() fails io.Error) {
  work() catch io.Error { reason: :denied | :missing | :not_folder | :not_file | :link, .. } {}
}

const acl_attribute = "system.posix_acl_access"
const default_attribute = "system.posix_acl_default"
const set_group = 0o2000
const sticky = 0o1000

type Access {
  acl: Acl,
  flags: Int,             // the mode's bits above the rights
  default_acl: List<u8>,  // what a folder gives to new files, if anything
}

fn Access.of(top: io.Folder) -> Access {
  match FileControl.reopen(top.handle) {
    :ok(handle) => read_access(io.File.of(handle, top.name))
    :failed(reason) => fail top.error("", reason)
  }
}

fn Access.is_sticky(self) -> Bool { (@flags & sticky) != 0 }

// What this folder's access comes to for an entry that has the owner and group in `present`.
fn Access.for_entry(self, kind: Kind, present: Acl) -> Access {
  acl = @acl.under(present.user, present.group)
  if kind != :folder {
    // In a sticky folder, nobody can replace another's file.
    is_shared = kind == :lock or not @is_sticky()
    return Access { acl: acl.for_file(is_shared), flags: 0, default_acl: [] }
  }

  // New files mustn't be handed to another group than the top folder's.
  Access { ..self, acl, flags: if acl.group == @acl.group { @flags } else { @flags & ~set_group } }
}

// Whether an entry may give anyone more than this access does. Only a plain mode is seen to give
// less.
fn Access.may_be_exceeded(self, top: io.Folder, path: Str, kind: Kind) -> Bool {
  present = read_access(open_entry(top, path, kind))
  wanted = @for_entry(kind, present.acl)
  if wanted.is_sticky() and not present.is_sticky() { return true }
  if not present.acl.is_plain() { return present.acl != wanted.acl }

  (present.acl.mode() & ~wanted.acl.as_plain().mode() & 0o077) != 0
}

// Gives an entry this access, and its group and owner too, as far as this user may give them away.
fn Access.give(self, top: io.Folder, path: Str, kind: Kind) {
  entry = open_entry(top, path, kind) catch io.Error { reason: :denied, .. } {
    keep_private(top, path, kind)
    open_entry(top, path, kind)
  }

  // The rights come first, so that an old group's or owner's don't pass to the new one.
  acl = @set_rights(entry, kind)
  if acl.group != @acl.group { @hand_over(entry, kind, group: @acl.group) }
  if acl.user != @acl.user { @hand_over(entry, kind, user: @acl.user) }
}

fn Access.hand_over(self, entry: io.File, kind: Kind, user: Int? = none, group: Int? = none) {
  {
    file_details.set_metadata(entry, user: user, group: group)
    _ = @set_rights(entry, kind)
  } catch io.Error { reason: :denied, .. } {}
}

fn Access.set_rights(self, entry: io.File, kind: Kind) -> Acl {
  present = read_access(entry)
  wanted = @for_entry(kind, present.acl)
  if wanted == present { return present.acl }

  if wanted.default_acl != present.default_acl {
    set_attribute(entry, default_attribute, wanted.default_acl)
  }

  // Even an ACL that names nobody has to go, or the mode would set only its mask.
  var acl = wanted.acl
  if not acl.is_plain() or get_attribute(entry, acl_attribute) is not none {
    // An ACL takes effect at once, so a folder has to be sticky before it's opened up.
    if wanted.is_sticky() {
      file_details.set_metadata(entry, mode: sticky | present.acl.mode())
    }

    set_attribute(entry, acl_attribute, acl.encode()) catch io.Error { reason: :unsupported, .. } {
      acl = acl.as_plain()
    }
  }

  file_details.set_metadata(entry, mode: wanted.flags | acl.mode())
  acl
}

// Opens an entry to its owner alone. An old mode or a default ACL may have closed it even to them.
pub fn keep_private(top: io.Folder, path: Str, kind: Kind) {
  mode = if kind == :folder { private_folder_mode } else { private_file_mode }
  file_details.set_metadata(top, path, mode: mode)
}

fn open_entry(top: io.Folder, path: Str, kind: Kind) -> io.File {
  if kind != :folder { return top.open(path) }

  io.File.of(top.subfolder(path).into_handle(), top.name_of(path))
}

fn read_access(entry: io.File) -> Access {
  found = file_details.metadata_of(entry)
  var acl = Acl.of_mode(found.user, found.group, found.mode)
  if get_attribute(entry, acl_attribute) is some(bytes) {
    acl = acl.with_attribute(bytes) else fail entry.error(:unsupported)
  }

  default_acl = if found.kind == :folder { get_attribute(entry, default_attribute) } else { none }
  Access { acl, flags: found.mode & ~0o777, default_acl: default_acl else [] }
}

fn get_attribute(entry: io.File, name: Str) -> List<u8>? {
  match FileInfo.get_attribute(entry.handle, name) {
    :ok(bytes) => bytes
    :failed(:missing | :unsupported) => none
    :failed(reason) => fail entry.error(reason)
  }
}

// Setting an ACL to no bytes removes it.
fn set_attribute(entry: io.File, name: Str, bytes: [u8]) {
  if FileControl.set_attribute(entry.handle, name, bytes) is :failed(reason) {
    fail entry.error(reason)
  }
}
