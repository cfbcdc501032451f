// Reports how the names are distributed, and what balancing would do. It changes nothing.
import io
import ./listing
import ./lookup
import ./marker
import ./plan
import ./prefix { Name }
import ./routing { Route, Routing, path_in }
import ./survey { Survey }
import ./unfinished

const prefixes_shown = 10

// The misplaced files that lookups find in the top folder.
pub fn waiting_names(top: io.Folder, routing: Routing, found: Survey) -> Set<Name> {
  // Until a step is confirmed, what's at home may be a deleted file's link.
  is_home_sure = not marker.is_unconfirmed(top, routing.generation)
  var names = found.strays.filter(stray => stray.folder == "").map(stray => copy stray.name)
  names.retain(name => not (is_home_sure and listing.has_in_order(found.names, name)))
  if unfinished.has_any_step(top) {
    var view = lookup.View(top)
    names.retain(name => lookup.find(top, edit view, name) == path_in("", name))
  }

  Set.of(names)
}

pub fn report(routing: Routing, take found: Survey, waiting: Set<Name>) -> Text {
  // The forecast is for the waiting files too.
  files_at_home = found.names.size
  found.names = listing.in_order(take found.names + waiting.keys())
  target = plan.final_routing(routing, found.names, found.fixed)
  moves = found.names.count(name => {
    target.home_of(name) != if waiting.has(name) { "" } else { routing.home_of(name) }
  })

  fullest = found.entries.values().max() else panic("a survey always has the top folder")
  figures = [
    ("files", files_at_home),
    ("misplaced names", found.strays.size),
    ("subfolders", found.subfolders().size),
    ("entry limit", routing.limit),
    ("entries in the fullest folder", fullest),
    ("folders over the limit", found.crowded_count(routing.limit)),
    ("subfolders once balanced", target.folders().size),
    ("files to move", moves),
  ]

  var text = ""
  for (label, figure) in figures { text.add("{label}: {figure}\n") }

  shares = shares_of(target.routes, found.names).sorted_by(share => -share.files)
  if not shares.is_empty() { text.add("largest prefixes:\n") }
  for share in shares.first_items(prefixes_shown) {
    text.add("{"{share.files}".pad_start(10)}  {share.prefix}\n")
  }

  text
}

type Share { prefix: Text, files: Int }

fn shares_of(routes: [Route], names: [Name]) -> List<Share> {
  var shares = List<Share>()
  for route in routes {
    (start, end) = route.prefix.range_in(names)
    shares.push(Share { prefix: route.prefix.spelling(), files: end - start })
    shares.append(shares_of(route.children, names[start..end]))
  }

  shares
}
