// Prefixes of file names, and the names of the folders that hold them.
part proofs/prefix

import codec
import sha256

// A file's name as Linux stores it, which needn't be UTF-8.
pub type Name = List<u8>

// Covers the names that begin with `stem`, followed by a byte from `low` to `high`. The two are
// usually equal. A range is for a limit that leaves no room for one subfolder per byte.
pub data Prefix { stem: List<u8>, low: u8, high: u8 } where low <= high

// The prefix that covers the names that begin with exactly these bytes.
pub fn Prefix.exactly(bytes: [u8]) -> Prefix {
  require bytes.size > 0

  end = bytes.size - 1
  Prefix { stem: copy bytes[..end], low: bytes[end], high: bytes[end] }
}

pub fn Prefix.first(self) -> List<u8> { @stem + [@low] }
pub fn Prefix.last(self) -> List<u8> { @stem + [@high] }

// The bytes that every covered name begins with.
pub fn Prefix.shared(self) -> List<u8> {
  if @low == @high { @first() } else { @stem }
}

// The first name that sorts after all those that this prefix covers, if there is one.
pub fn Prefix.beyond(self) -> Name? {
  claim result == next_beginning(@stem + [@high])

  first_after(@last())
}

fn first_after(beginning: [u8]) -> Name? {
  claim result == next_beginning(beginning)

  last = try beginning.last()
  rest = beginning[..beginning.size - 1]
  if last < 0xff { rest + [last + 1] } else { first_after(rest) }
}

pub type Position = below | inside | above

pub spec fn beginning_of(name: [u8], size: Int) -> [u8] { name[..min(name.size, max(size, 0))] }

// README.md's test. A name is inside if its first bytes, as many as FIRST has, are from FIRST to
// LAST.
pub spec fn Prefix.place_of(self, name: [u8]) -> Position {
  beginning = beginning_of(name, @stem.size + 1)
  if beginning < @stem + [@low] {
    :below
  } else if @stem + [@high] < beginning {
    :above
  } else {
    :inside
  }
}

// Where a name sorts, compared with the names that this prefix covers.
pub fn Prefix.position_of(self, name: [u8]) -> Position {
  claim result == @place_of(name)

  proof compare_beginning(name, @stem, @low)
  proof compare_beginning(name, @stem, @high)
  if not name.starts_with(@stem) {
    return if name < @stem[..] { :below } else { :above }
  }

  next = name.get(@stem.size) else return :below
  if next < @low { :below } else if next > @high { :above } else { :inside }
}

pub fn Prefix.covers(self, name: [u8]) -> Bool {
  claim result
    == (name.size > @stem.size and name.starts_with(@stem) and @low <= name[@stem.size] <= @high)
  claim result == (@place_of(name) == :inside)

  @position_of(name) == :inside
}

// Whether this prefix's names all sort before the other's.
pub fn Prefix.is_before(self, other: Prefix) -> Bool {
  claim result == precedes(self, other)

  @position_of(other.first()) == :above
}

// Whether this prefix covers some of the other's names, and no more.
pub fn Prefix.is_part_of(self, outer: Prefix) -> Bool {
  claim if result { is_within(self, outer) }

  self != outer and outer.covers(@first()) and outer.covers(@last())
}

pub spec fn precedes(one: Prefix, other: Prefix) -> Bool {
  one.place_of(other.stem + [other.low]) == :above
}

pub spec fn is_within(inner: Prefix, outer: Prefix) -> Bool {
  outer.place_of(inner.stem + [inner.low]) == :inside
    and outer.place_of(inner.stem + [inner.high]) == :inside
}

// The covered part of a sorted list of names, as a start and an end.
pub fn Prefix.range_in(self, names: [Name]) -> (Int, Int) {
  start = names.partition_point(name => @position_of(name) == :below)
  (start, start + names[start..].partition_point(name => @covers(name)))
}

const plain_bytes = ascii_set_where(c => c is 'a'..='z' | 'A'..='Z' | '0'..='9' | '-' | '.' | '_')

pub fn escape(bytes: [u8]) -> Text { bytes.percent_encode(plain_bytes) }

// Spells the prefix without its first `skipped` bytes, as in "run-1" or "run-1~5".
pub fn Prefix.spelling(self, skipped: Size = 0) -> Text {
  start = escape(@first()[skipped..])
  if @low == @high { start } else { "{start}~{escape([@high])}" }
}

// A longer spelling is cut and given a hash, since a name has only 255 bytes, and escapes can
// triple a prefix.
const max_spelling_size = 64

// The name of this prefix's folder, inside a folder whose names all share `inherited` bytes.
pub fn Prefix.folder_name(self, inherited: Size) -> Text {
  require inherited <= @stem.size

  spelling = @spelling(inherited)
  if spelling.size <= max_spelling_size { return "@{spelling}@" }

  hash = codec.hex(sha256.sha256(spelling)[..16])
  "@{spelling.first_bytes(max_spelling_size / 2)}+{hash}@"
}

const folder_bytes = ascii_set_where(c => plain_bytes.has(c) or c is '%' | '~' | '+')

// Whether a name has the shape of a prefix folder's. No result may have one, or it could stand in
// the way of a folder.
pub fn is_folder_name(name: [u8]) -> Bool {
  name.size >= 3
    and name[0] == '@'
    and name[name.size - 1] == '@'
    and name[1..name.size - 1].all(byte => folder_bytes.has(byte))
}
