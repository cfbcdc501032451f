// Reports how the names are distributed, and what balancing would do. It changes nothing.
import ./plan
import ./prefix { Name }
import ./routing { Route, Routing }
import ./survey { Survey }

const prefixes_shown = 10

pub fn report(routing: Routing, found: Survey) -> Text {
  target = plan.final_routing(routing, found.names, found.fixed)
  moves = found.names.count(name => routing.home_of(name) != target.home_of(name))
  fullest = found.entries.values().max() else panic("a survey always has the top folder")
  figures = [
    ("files", found.names.size),
    ("misplaced names", found.strays.size),
    ("subfolders", found.subfolders().size),
    ("entry limit", routing.limit),
    ("entries in the fullest folder", fullest),
    ("folders over the limit", found.crowded_count(routing.limit)),
    ("subfolders once balanced", target.folders().size),
    ("files to move", moves),
  ]

  var text = ""
  for (label, figure) in figures { text.add("{label}: {figure}\n") }

  shares = shares_of(target.routes, found.names).sorted_by(share => -share.files)
  if not shares.is_empty() { text.add("largest prefixes:\n") }
  for share in shares.first_items(prefixes_shown) {
    text.add("{"{share.files}".pad_start(10)}  {share.prefix}\n")
  }

  text
}

type Share { prefix: Text, files: Int }

fn shares_of(routes: [Route], names: [Name]) -> List<Share> {
  var shares = List<Share>()
  for route in routes {
    (start, end) = route.prefix.range_in(names)
    shares.push(Share { prefix: route.prefix.spelling(), files: end - start })
    shares.append(shares_of(route.children, names[start..end]))
  }

  shares
}
