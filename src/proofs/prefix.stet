// Lemmas about the order of prefixes.
part of prefix

// Two strings are ordered by their first `size` bytes, or by the rest if those are the same.
proof fn compare_at(a: [u8], b: [u8], size: Int) {
  require 0 <= size <= a.size, size <= b.size
  claim if a[..size] != b[..size] { (a < b) == (a[..size] < b[..size]) }
  claim if a[..size] == b[..size] and size == min(a.size, b.size) { (a < b) == (a.size < b.size) }
  claim if a[..size] == b[..size] and size < min(a.size, b.size) and a[size] != b[size] {
    (a < b) == (a[size] < b[size])
  }
}

proof fn compare_beginning(name: [u8], stem: [u8], byte: u8) {
  spec beginning = beginning_of(name, stem.size + 1)
  claim if name.size > stem.size and name[..stem.size] == stem {
    (beginning < stem + [byte]) == (name[stem.size] < byte)
      and (stem + [byte] < beginning) == (byte < name[stem.size])
  } else {
    (beginning < stem + [byte]) == (name <= stem) and (stem + [byte] < beginning) == (stem < name)
  }

  size = min(name.size, stem.size)
  compare_at(beginning, stem + [byte], size)
  compare_at(name, stem, size)
  compare_at(stem, name, size)
}

proof fn beginnings_keep_order(a: [u8], b: [u8], size: Int) {
  require a <= b, size >= 0
  claim beginning_of(a, size) <= beginning_of(b, size)

  shared = min(size, min(a.size, b.size))
  prove beginning_of(a, size)[..shared] == a[..shared]
  prove beginning_of(b, size)[..shared] == b[..shared]
  compare_at(b, a, shared)
}

pub proof fn inside_outer(inner: Prefix, outer: Prefix, name: [u8]) {
  require is_within(inner, outer), inner.place_of(name) == :inside
  claim outer.place_of(name) == :inside

  (beginning, size) = (beginning_of(name, inner.stem.size + 1), outer.stem.size + 1)
  prove beginning_of(beginning, size) == beginning_of(name, size)
  beginnings_keep_order(inner.stem + [inner.low], beginning, size)
  beginnings_keep_order(beginning, inner.stem + [inner.high], size)
}

pub proof fn above_earlier(earlier: Prefix, later: Prefix, name: [u8]) {
  require precedes(earlier, later), later.place_of(name) != :below
  claim earlier.place_of(name) == :above

  beginning = beginning_of(name, later.stem.size + 1)
  compare_at(name, beginning, beginning.size)
  beginnings_keep_order(later.stem + [later.low], name, earlier.stem.size + 1)
}

// The first name that sorts after all those that begin with these bytes.
pub spec fn next_beginning(bytes: [u8]) -> [u8]? {
  last = try bytes.last()
  rest = bytes[..bytes.size - 1]
  if last < 0xff { rest + [last + 1] } else { next_beginning(rest) }
}

proof fn above_from_next_beginning(bytes: [u8], name: [u8]) {
  claim (bytes < beginning_of(name, bytes.size))
    == (next_beginning(bytes) is some(next) and next <= name)

  if bytes.last() is some(last) {
    rest = bytes[..bytes.size - 1]
    compare_beginning(name, rest, last)
    if last < 0xff {
      compare_beginning(name, rest, last + 1)
    } else {
      above_from_next_beginning(rest, name)
      compare_at(rest, name, min(rest.size, name.size))
    }
  }
}

proof fn below_by_beginning(bytes: [u8], name: [u8]) {
  claim (beginning_of(name, bytes.size) < bytes) == (name < bytes)
}

// A prefix covers the names from its first one up to the one beyond it.
pub proof fn inside_between_edges(prefix: Prefix, name: [u8]) {
  claim (prefix.place_of(name) == :inside)
    == (prefix.stem + [prefix.low] <= name
      and not (next_beginning(prefix.stem + [prefix.high]) is some(next) and next <= name))

  below_by_beginning(prefix.stem + [prefix.low], name)
  above_from_next_beginning(prefix.stem + [prefix.high], name)
}

pub proof fn Prefix.covered_names_begin_with_it(self) {
  claim every name: [u8] {
    if @place_of(name) == :inside {
      name.size > @stem.size and name[..@stem.size] == @stem and @low <= name[@stem.size] <= @high
    }
  } by {
    compare_beginning(name, @stem, @low)
    compare_beginning(name, @stem, @high)
  }
}
