// The routing record's text. It has a format of its own, which README.md gives, so that a script
// in any language can follow the lookup rule.
import ./prefix { Prefix, escape }
import ./routing { Limit, Route, Routes, Routing }

const heading = "prefold 1"

pub fn encode(routing: Routing) -> Text {
  var text = "{heading}\ngeneration {routing.generation}\nlimit {routing.limit}\n"
  add_routes(edit text, routing.routes)
  text + "end\n"
}

fn add_routes(edit text: Text, routes: [Route]) {
  for route in routes {
    text.add("{line_of(route)}\n")
    add_routes(edit text, route.children)
  }
}

fn line_of(route: Route) -> Text {
  word = if route.is_live { "route" } else { "plan" }
  "{word} {escape(route.prefix.first())} {escape(route.prefix.last())} {route.folder}"
}

// Returns none for a damaged record, such as one that's cut short or whose routes overlap.
pub fn decode(bytes: [u8]) -> Routing? {
  lines = (try bytes.utf8()).lines()
  if lines.size < 4 or lines[0] != heading or lines[lines.size - 1] != "end" { return none }

  generation = try Size.of(try number_after("generation ", lines[1]))
  limit = try Limit.of(try number_after("limit ", lines[2]))
  var at: Size = 3
  routes = try Routes.of(try read_routes(lines, edit at, none, ""))
  if at != lines.size - 1 { return none }

  Routing { generation, limit, routes }
}

// The first two lines always fit in this many bytes.
pub const head_size = 64

// Reads just the generation, from the start of a record.
pub fn generation_in(head: [u8]) -> Int? {
  number_after("generation ", try (try head.utf8()).lines().get(1))
}

fn number_after(label: Str, line: Str) -> Int? { (try line.strip_prefix(label)).parse_digits(10) }

// Reads the routes inside `folder`, and leaves `at` on the first line that isn't one of them.
fn read_routes(lines: [Str], edit at: Size, parent: Prefix?, folder: Str) -> List<Route>? {
  inherited = parent?.shared().size else 0
  var routes = List<Route>()
  while lines.get(at) is some(line) {
    [word, first, last, path] = line.split(' ').list() else break
    if folder != "" and not path.starts_with("{folder}/") { break }

    prefix = try read_prefix(first, last)
    if parent is some(outer) and not prefix.is_part_of(outer) { return none }

    var route = Route(prefix, folder, inherited)
    route.is_live = word == "route"
    if line_of(route) != line { return none }

    at += 1
    route.children = try read_routes(lines, edit at, prefix, path)
    routes.push(route)
  }

  routes
}

fn read_prefix(first_text: [u8], last_text: [u8]) -> Prefix? {
  first = try first_text.percent_decode()
  low = try first.last()
  high = try (try last_text.percent_decode()).last()
  if low > high { return none }

  Prefix { stem: copy first[..first.size - 1], low, high }
}
