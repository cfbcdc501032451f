import ./record

fn sorted_names(texts: [Text]) -> List<Name> {
  Set.of(texts.map(text => copy text.bytes)).keys().sorted()
}

fn numbered(start: Str, count: Size) -> List<Text> {
  List.filled_by(count, i => "{start}{i.zero_pad(3)}")
}

// README.md's lookup rule, read straight from the record's text.
fn home_by_readme(text: Str, name: [u8]) -> Text {
  var home = ""
  for line in text.lines() {
    ["route", first_text, last_text, folder] = line.split(' ').list() else continue
    first = first_text.bytes.percent_decode() else panic("bad escape")
    last = last_text.bytes.percent_decode() else panic("bad escape")
    if first <= copy name.first_items(first.size) <= last { home = folder }
  }

  home
}

const own_folder: List<Name> = sorted_names([".prefold"])

fn most_entries(routing: Routing, names: [Name], fixed: [Name]) -> Int {
  var entries = Map<Text, Int>()
  entries[""] = fixed.size
  for name in names { entries.increment(routing.home_of(name)) }
  for folder in routing.folders() {
    (parent, last) = folder.cut_last('/')
    entries.increment(if last is none { "" } else { parent })
  }

  entries.values().max() else 0
}

// Takes steps until the plan stops changing, and returns how many times a file moved.
fn balance(
  edit routing: Routing,
  names: [Name],
  batch: Batch = 1_000_000,
  fixed: [Name] = own_folder,
) -> Int {
  var moves = 0
  for _ in 0..10 * names.size + 100 {
    next = Routing { ..routing, routes: next_routes(routing, names, fixed, batch) }
    expect not fixed.any(entry => names.has(entry) and next.home_of(entry) == "")
    if next == routing {
      expect most_entries(routing, names, fixed) <= routing.limit
      text = record.encode(routing)
      for name in names { expect routing.home_of(name) == home_by_readme(text, name) }
      return moves
    }

    expect record.decode(record.encode(next)) == next
    expect Set.of(next.folders()).size == next.folders().size
    moves += names.count(name => routing.home_of(name) != next.home_of(name))
    routing = next
  }

  panic("the plan never settled")
}

test "a folder at its limit is left alone, and one more file splits it" {
  var routing = Routing { limit: 21 }
  expect balance(edit routing, sorted_names(numbered("run-", 20))) == 0
  expect balance(edit routing, sorted_names(numbered("run-", 21))) == 20
  expect routing.folders() == ["@run-00@", "@run-01@"]
}

test "only the crowded prefix is split, and its shared bytes make one folder" {
  var routing = Routing { limit: 20 }
  _ = balance(edit routing, sorted_names(numbered("run-", 30) + ["log-1", "log-2", "notes"]))
  expect routing.folders() == ["@run-0@", "@run-0@/@0@", "@run-0@/@1@", "@run-0@/@2@"]
}

test "each file moves once, however small the steps" {
  var routing = Routing { limit: 12 }
  names = sorted_names(numbered("a", 300) + numbered("b", 100))
  expect balance(edit routing, names, each(1, 25, 1000)) == 400
}

test "a step moves about a batch" {
  names = sorted_names(numbered("a", 500))
  routing = Routing { limit: 12, routes: next_routes(Routing { limit: 12 }, names, own_folder, 25) }
  expect names.count(name => routing.home_of(name) != "") == 30
}

test "new names get new folders without moving the old ones" {
  var routing = Routing { limit: 20 }
  _ = balance(edit routing, sorted_names(numbered("result-", 50)))
  expect balance(edit routing, sorted_names(numbered("result-", 50) + numbered("report-", 20)))
    == 20
}

test "thin folders are rejoined, but not to fill more than half of the parent" {
  var routing = Routing { limit: 21 }
  _ = balance(edit routing, sorted_names(numbered("a", 15) + numbered("b", 15)))
  expect balance(edit routing, sorted_names(numbered("a", 10) + numbered("b", 10))) == 0
  expect balance(edit routing, sorted_names(numbered("a", 10) + numbered("b", 9))) == 9
  expect routing.folders() == ["@a@"]
  expect balance(edit routing, sorted_names(numbered("a", 6) + numbered("b", 4))) == 6
  expect routing.folders() == []
}

test "awkward names fit any limit" {
  long = List.filled(253, u8(0xff))
  every_byte = List.filled_by(255, i => u8(i + 1)).filter(byte => byte != '/')
  names = each(
    every_byte.map(byte => long + [byte]) + [long],
    List.filled_by(120, i => List.filled(i + 1, u8('a'))),
    List.filled_by(120, i => List.filled(i, u8('a')) + ['b']),
  )
  var routing = Routing { limit: each(3, 4, 50) }
  _ = balance(edit routing, names.sorted())
}

test "a top folder with no room for subfolders is refused only if it's crowded" {
  (four, six) = (sorted_names(numbered("x", 4)), sorted_names(numbered("x", 6)))
  expect next_routes(Routing { limit: 5 }, sorted_names(["a"]), four, 9) == []
  expect next_routes(Routing { limit: 5 }, sorted_names(["a", "b"]), four, 9) fails NoRoom { .. }
  expect next_routes(Routing { limit: 5 }, [], six, 9) fails NoRoom { .. }
}

test "regrouping doesn't bring a file into the top folder if its name is taken there" {
  var routing = Routing { limit: 4 }
  _ = balance(edit routing, sorted_names(["a", "a1", "b", "b1"]))
  expect routing.folders() == ["@a@", "@b@"]

  // The top has room for just "a" and one subfolder, which is how the plan would regroup these.
  names = sorted_names(["a", "b", "b1", "c"])
  _ = balance(edit routing, names, each(1, 1000), sorted_names([".prefold", "a"]))
  expect routing.home_of("a") != ""
}

test "nor does rejoining it into a subfolder that's only planned" {
  flat = Routing { limit: 12 }
  names = sorted_names(numbered("a", 300))
  var routing = Routing { ..flat, routes: next_routes(flat, names, own_folder, 1) }
  expect (routing.home_of("a009"), routing.home_of("a010")) == ("@a0@/@0@", "")

  _ = balance(edit routing, names[9..], 1, sorted_names([".prefold", "a009"]))
}

// A test draws the bytes that its six letters stand for, so that names still share prefixes.
type Letter = Int where 0 <= it < 6
type NameByte = u8 where it != 0 and it != '/'
type Alphabet = [NameByte; 6]
type Word = List<Letter> where 1 <= it.size <= 4

fn spelled(word: [Letter], alphabet: [NameByte]) -> Name {
  word.map(letter => u8(alphabet[letter]))
}

type Small = Int where 3 <= it <= 9

// Each round adds a family of names, removes those with a prefix, and may change the limit. The top
// folder may also have an entry with the name of a file in a subfolder.
type Round { stem: Word, added: List<Word>, removed: Word, limit: Small?, batch: Small, clash: u8? }

test "every folder fits after each round of changes" (
  limit: Small,
  drawn: Alphabet,
  rounds: List<Round>,
) {
  alphabet: Alphabet = each(
    ['a', 'b', 'c', 'd', 'e', 'f'],
    [0x01, '\n', ' ', 0x7f, 0x80, 0xff],
    ['%', '+', '.', '@', '~', 'A'],
    drawn,
  )
  var routing = Routing { limit }, names = Set<Name>()
  for round in rounds {
    names.retain(name => not name.starts_with(spelled(round.removed, alphabet)))
    for word in round.added {
      names.add(spelled(word, alphabet))
      names.add(spelled(round.stem + word, alphabet))
    }

    routing.limit = round.limit else routing.limit
    var fixed = own_folder
    below = names.keys().filter(name => routing.home_of(name) != "")
    if round.clash is some(pick) and not below.is_empty() and routing.limit > 3 {
      fixed.push(below[Int(pick) % below.size])
    }

    _ = balance(edit routing, names.keys().sorted(), round.batch - 2, fixed)
    if fixed == own_folder and names.size <= (routing.limit - 1) / 2 { expect routing.routes == [] }
  }
}

test "any names fit any limit, under a stem of any length" (
  limit: Small,
  stem: List<NameByte>,
  ends: List<List<NameByte>>,
) {
  whole = ends.flat_map(end => [end, stem + end]).filter(name => not name.is_empty())
  names = Set.of(whole.map(name => name.first_items(255).map(byte => u8(byte)))).keys().sorted()
  var routing = Routing { limit }
  _ = balance(edit routing, names, each(1, 1000))
}
