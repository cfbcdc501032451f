// Lemmas that show that a search of the tree finds the last line that covers a name.
part of routing

proof fn last_cover_of_joined(a: [Route], b: [Route], name: [u8]) {
  claim last_cover(a + b, name) == (last_cover(b, name) else last_cover(a, name))

  if b.size > 0 { last_cover_of_joined(a, b[..b.size - 1], name) }
}

// The last cover among a route's own line and those of the routes inside it.
spec fn cover_from(route: Route, name: [u8]) -> Text? {
  last_cover(lines_of(route.children), name) else last_cover([route], name)
}

proof fn split_off_last(routes: [Route], name: [u8]) {
  require routes.size > 0
  claim last_cover(lines_of(routes), name)
    == (cover_from(routes[routes.size - 1], name)
      else last_cover(lines_of(routes[..routes.size - 1]), name))

  (earlier, last) = (routes[..routes.size - 1], routes[routes.size - 1])
  prove lines_of(routes) == lines_of(earlier) + ([last] + lines_of(last.children))
  last_cover_of_joined(lines_of(earlier), [last] + lines_of(last.children), name)
}

proof fn cover_from_one(routes: [Route], at: Int, name: [u8]) {
  require every i in 0..routes.size { i == at or cover_from(routes[i], name) is none }
  claim last_cover(lines_of(routes), name)
    == if 0 <= at < routes.size { cover_from(routes[at], name) } else { none }

  if routes.size > 0 {
    split_off_last(routes, name)
    cover_from_one(routes[..routes.size - 1], at, name)
  }
}

proof fn no_cover_outside(route: Route, name: [u8]) {
  require are_nested(route.children), route.prefix.place_of(name) != :inside
  require every child in route.children { prefix.is_within(child.prefix, route.prefix) }
  claim cover_from(route, name) is none

  prove every child in route.children { cover_from(child, name) is none } by {
    if child.prefix.place_of(name) == :inside {
      prefix.inside_outer(child.prefix, route.prefix, name)
    }

    no_cover_outside(child, name)
  }

  cover_from_one(route.children, -1, name)
}

proof fn above_all_earlier(routes: [Route], at: Int, name: [u8]) {
  require are_nested(routes), 0 <= at < routes.size, routes[at].prefix.place_of(name) != :below
  claim every i in 0..at { routes[i].prefix.place_of(name) == :above }

  if at > 0 {
    prefix.above_earlier(routes[at - 1].prefix, routes[at].prefix, name)
    above_all_earlier(routes, at - 1, name)
  }
}

// Only the first route that the name isn't above can have a line that covers it.
proof fn only_candidate(routes: [Route], at: Int, name: [u8]) {
  require are_nested(routes), 0 <= at <= routes.size
  require at == 0 or routes[at - 1].prefix.place_of(name) == :above
  require at == routes.size or routes[at].prefix.place_of(name) != :above
  claim last_cover(lines_of(routes), name)
    == if at < routes.size and routes[at].prefix.place_of(name) == :inside {
      cover_from(routes[at], name)
    } else {
      none
    }

  if at > 0 { above_all_earlier(routes, at - 1, name) }
  prove every i in at + 1..routes.size { routes[i].prefix.place_of(name) == :below } by {
    if routes[i].prefix.place_of(name) != :below { above_all_earlier(routes, i, name) }
  }

  prove every i in 0..routes.size {
    routes[i].prefix.place_of(name) == :inside or cover_from(routes[i], name) is none
  } by {
    if routes[i].prefix.place_of(name) != :inside { no_cover_outside(routes[i], name) }
  }

  cover_from_one(routes, at, name)
}

pub spec fn Routing.home_by_rule(self, name: [u8]) -> Text {
  last_cover(lines_of(@routes), name) else ""
}

spec fn has_edges(edges: [Name], lines: [Route]) -> Bool {
  every line in lines {
    edges.has(line.prefix.stem + [line.prefix.low])
      and (prefix.next_beginning(line.prefix.stem + [line.prefix.high]) is none
        or any edge in edges {
          prefix.next_beginning(line.prefix.stem + [line.prefix.high]) == edge
        })
  }
}

// The greatest edge that isn't after the name.
spec fn edge_before(edges: [Name], name: [u8]) -> [u8] {
  claim result <= name and (result.size == 0 or edges.has(result))
  claim every edge in edges { edge <= result or name < edge }

  last = edges.last() else return []
  so_far = edge_before(edges[..edges.size - 1], name)
  if so_far < last and last <= name { last } else { so_far }
}

proof fn same_cover_as_edge(lines: [Route], edges: [Name], name: [u8]) {
  require has_edges(edges, lines)
  claim last_cover(lines, name) == last_cover(lines, edge_before(edges, name))

  if lines.last() is some(line) {
    // Neither of the line's own edges can come between the two.
    prefix.inside_between_edges(line.prefix, name)
    prefix.inside_between_edges(line.prefix, edge_before(edges, name))
    same_cover_as_edge(lines[..lines.size - 1], edges, name)
  }
}

// A route changes the last cover only of the names that it covers itself.
pub proof fn one_more_route(routes: [Route], at: Int) {
  require are_nested(routes), 0 <= at < routes.size

  spec route = routes[at]
  claim every name: [u8] {
    earlier = last_cover(lines_of(routes[..at]), name)
    own = if route.is_live { some(route.folder) } else { none }
    last_cover(lines_of(routes[..at + 1]), name)
      == if route.prefix.place_of(name) == :inside {
        last_cover(lines_of(route.children), name) else own else earlier
      } else {
        earlier
      }
  } by {
    split_off_last(routes[..at + 1], name)
    if route.prefix.place_of(name) != :inside { no_cover_outside(route, name) }
  }
}
