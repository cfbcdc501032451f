import ./plan
import ./routing { Limit }

const bytes: List<u8> = [0x01, 'a', 'b', 'c', 0xfe, 0xff]

type Letter = Int where 0 <= it < bytes.size
type Word = List<Letter> where 1 <= it.size <= 4
type SmallLimit = Int where 3 <= it <= 8

fn names_of(words: [Word]) -> List<Name> {
  Set.of(words.map(word => word.map(letter => bytes[letter]))).keys().sorted()
}

fn routing_for(names: [Name], limit: Limit) -> Routing {
  plan.final_routing(Routing { limit }, names, [])
}

test "an unread name is followed to its new home, and a home that has been read is left" (
  before: List<Word>,
  after: List<Word>,
  others: List<Word>,
  limits: (SmallLimit, SmallLimit),
) {
  (older, newer) = (routing_for(names_of(before), limits.0), routing_for(names_of(after), limits.1))
  for name in names_of(before + after + others) {
    (from, to) = (older.home_of(name), newer.home_of(name))
    expect unread_homes(older, newer, Set.of([Text(from)]), "elsewhere", true).has(to)
    expect unread_homes(older, newer, Set(), from, false).has(to)
    expect unread_homes(older, newer, Set(), from, true).has(to) == (from != to)
    expect unread_homes(older, older, Set(), from, true).is_empty()
  }
}
