// Looks at the simulated disk and changes it by hand, without running prefold.
import file_details
import io
import system
import server/scenarios { main_host, write_file }
import ../../record
import ../../store

pub fn exists_in_top(name: Str) -> Bool {
  main_host().run_function(() => io.Folder.open_to_read("d").exists(name))
}

// Every name in d but the tool's own, as paths below it.
pub fn tree() -> List<Text> {
  main_host().run_function(() => {
    io
      .walk("d", below => below != ".prefold")
      .map(entry => entry.name)
      .filter(path => path != ".prefold")
  })
}

// Unlike `read_file`, this reads a file by any of its links.
pub fn contents_at(path: Str) -> Text? {
  main_host().run_function(() => {
    io.Folder.open_to_read(".").read_text(path) catch io.Error { reason: :missing, .. } { none }
  })
}

// Every version of a name that has been set aside.
pub fn versions_aside(name: Str) -> List<Text> {
  main_host().run_function(() => {
    shelves = io.list_names("d/.prefold/set-aside") catch _ { return [] }
    shelves.filter_map(shelf => {
      io.Folder.open_to_read("d").read_text(".prefold/set-aside/{shelf}/{name}") catch _ { none }
    })
  })
}

pub fn has_record(suffix: Str) -> Bool {
  main_host().run_function(() => io.Folder.open_to_read("d").exists(".prefold/routes.{suffix}"))
}

pub fn is_interrupted() -> Bool { has_record("next") or has_record("previous") }

// Whether a step that's bringing this name to the top folder has yet to change the record.
pub fn is_under_pending_rejoin(name: Str) -> Bool {
  main_host().run_function(() => {
    top = io.Folder.open_to_read("d")
    if not top.exists(".prefold/routes.next") { return false }

    next = record.decode(top.read(".prefold/routes.next")) else panic("the draft is damaged")
    next.home_of(name) == "" and store.read_routing(top).home_of(name) != ""
  })
}

// A file's mode, owner and group.
pub fn access_of(path: Str) -> (Int, Int, Int) {
  main_host().run_function(() => {
    found = file_details.metadata(system.any_path(path), false) else panic("{path} is missing")
    (found.mode, found.user, found.group)
  })
}

pub fn set_access(path: Str, mode: Int, user: Int, group: Int) {
  main_host().run_function(() => {
    file_details.chown(system.any_path(path), user, group)
    file_details.chmod(system.any_path(path), mode)
  })
}

// A file's modification time, which says nothing of when it was put in its place.
pub type Date = now | long_ago | far_ahead

pub table time_of(date: Date) -> system.FileTime? {
  :now       => none
  :long_ago  => system.FileTime.from_seconds(1_000_000_000)
  :far_ahead => system.FileTime.from_seconds(4_000_000_000)
}

pub fn set_date(path: Str, date: Date) {
  time = time_of(date) else return
  main_host().run_function(() => file_details.set_times(system.any_path(path), time, time))
}

pub fn delete_by_hand(path: Str) {
  main_host().run_function(() => io.Folder.open_to_edit(".").remove(path))
}

// What a user may do at the path that a lookup gave.
pub type Change = delete | replace | delete_and_write_again

// Makes a change at once, and then makes it durable.
pub fn change_by_hand(change: Change, path: Str, version: Str, date: Date = :now) {
  write_file("new/draft", version)
  main_host().run_function(() => {
    here = io.Folder.open_to_edit(".")
    if time_of(date) is some(modified) {
      file_details.set_metadata(here, "new/draft", modified: modified)
    }

    if change != :replace { here.remove(path, durable: false) }
    if change != :delete { here.rename("new/draft", path, durable: false) }
    here.sync_all([path.cut_last('/').0, "new"])
  })
}

// From now on the disk is like NFS: a rename can't refuse to replace, or swap two names.
pub fn use_plain_renames() {
  main_host().edit_disk(disk => {
    disk.supports_new_renames = false
    disk.supports_swaps = false
  })
}
