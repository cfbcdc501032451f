type Letter = u8 where 'a' <= it <= 'd'

// Spells the letters with four bytes in a row, from `start`.
fn bytes_of(letters: [Letter], start: u8) -> List<u8> {
  letters.map(letter => start + (letter - 'a'))
}

test "a prefix covers the names whose beginning is from its first to its last" (
  stem: List<Letter>,
  ends: (Letter, Letter),
  words: List<List<Letter>>,
) {
  start: u8 = each('a', 0x01, 0x7e, 0xfc)
  [low, high] = bytes_of([ends.0, ends.1], start).sorted() else panic("there are two")
  prefix = Prefix { stem: bytes_of(stem, start), low, high }
  names = words.flat_map(word => [bytes_of(word, start), bytes_of(stem + word, start)]).sorted()
  expected = names.filter(name => {
    prefix.first() <= copy name.first_items(stem.size + 1) <= prefix.last()
  })

  (from, to) = prefix.range_in(names)
  expect names[from..to] == expected
  expect names.filter(name => prefix.covers(name)) == expected
}

expect Prefix.exactly("run-1").folder_name(0) == "@run-1@"
expect Prefix.exactly("run-1").folder_name(4) == "@1@"
expect Prefix.exactly("a b~é").folder_name(0) == "@a%20b%7E%C3%A9@"
expect Prefix { stem: ['x'], low: '0', high: '4' }.folder_name(0) == "@x0~4@"

test "long prefixes that differ only at the end get short, different folders" {
  one = Prefix.exactly(List.filled(254, u8(0xff)) + ['1']).folder_name(0)
  two = Prefix.exactly(List.filled(254, u8(0xff)) + ['2']).folder_name(0)
  expect one != two and one.size == 67
}

test "every prefix has a legal folder name of the reserved shape" (prefix: Prefix) {
  name = prefix.folder_name(0)
  expect is_folder_name(name) and name.size <= 255 and not name.has('/')
}

expect not is_folder_name(each("", "@", "@@", "@a", "a@", "@a b@", "@a@b@", "ann@lab.txt"))
