// Reports how the names are distributed, and what balancing would do. It changes nothing.
import io
import ./layout
import ./lookup
import ./marker
import ./name_order { has_in_order, in_order }
import ./plan
import ./prefix { Name }
import ./routing { Limit, Route, Routing, path_in }
import ./store
import ./survey { Survey, survey }
import ./unfinished

const prefixes_shown = 10

// With a `limit`, it tries that one in place of the record's, and the folder needn't be set up.
pub fn report(top: io.Folder, limit: Limit?) -> Text {
  if limit is some(tried) and not top.exists(layout.control_folder) {
    flat = Routing { limit: tried }
    var found = survey(top, flat)
    found.fixed.push(copy layout.control_folder.bytes)  // init will add it.
    return describe(flat, found, Set())
  }

  var routing = store.read_routing(top)
  found = lookup.with_stable_routing(top, edit routing, current => survey(top, current))
  waiting = waiting_names(top, routing, found)
  describe(Routing { ..routing, limit: limit else routing.limit }, found, waiting)
}

// The misplaced files that lookups find in the top folder.
fn waiting_names(top: io.Folder, routing: Routing, found: Survey) -> Set<Name> {
  // Until a step is confirmed, what's at home may be a deleted file's link.
  is_home_sure = not marker.is_unconfirmed(top, routing.generation)
  var names = found.strays.filter(stray => stray.folder == "").map(stray => copy stray.name)
  names.retain(name => not (is_home_sure and has_in_order(found.names, name)))
  if unfinished.has_any_step(top) {
    var view = lookup.View(top)
    names.retain(name => lookup.find(top, edit view, name) == path_in("", name))
  }

  Set.of(names)
}

fn describe(routing: Routing, take found: Survey, waiting: Set<Name>) -> Text {
  present = present_figures(found, routing.limit)
  names = in_order(take found.names + waiting.keys())
  present + forecast(routing, names, waiting, found.fixed)
}

fn present_figures(found: Survey, limit: Limit) -> Text {
  fullest = found.entries.values().max() else panic("a survey always has the top folder")
  labeled([
    ("files", found.names.size),
    ("misplaced names", found.strays.size),
    ("subfolders", found.subfolders().size),
    ("entry limit", limit),
    ("entries in the fullest folder", fullest),
    ("folders over the limit", found.crowded_count(limit)),
  ])
}

// What balancing would do with `names`, which has both the files at home and the waiting ones.
fn forecast(routing: Routing, names: [Name], waiting: Set<Name>, fixed: [Name]) -> Text {
  target = plan.final_routing(routing, names, fixed)
  moves = names.count(name => {
    target.home_of(name) != if waiting.has(name) { "" } else { routing.home_of(name) }
  })

  var text =
    labeled([("subfolders once balanced", target.folders().size), ("files to move", moves)])
  shares = shares_of(target.routes, names).sorted_by(share => -share.files)
  if not shares.is_empty() { text.add("largest prefixes:\n") }
  for share in shares.first_items(prefixes_shown) {
    text.add("{"{share.files}".pad_start(10)}  {share.prefix}\n")
  }

  text
}

fn labeled(figures: [(Str, Int)]) -> Text {
  figures.map(((label, figure)) => "{label}: {figure}\n").join("")
}

type Share { prefix: Text, files: Int }

fn shares_of(routes: [Route], names: [Name]) -> List<Share> {
  var shares = List<Share>()
  for route in routes {
    (start, end) = route.prefix.range_in(names)
    shares.push(Share { prefix: route.prefix.spelling(), files: end - start })
    shares.append(shares_of(route.children, names[start..end]))
  }

  shares
}
