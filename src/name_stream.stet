// Names as they go through a pipe, each followed by a byte that ends it.
import ./prefix { Name }

// Linux's limit.
const max_name_size = 255

pub table Fault | message: LogLine {
  empty         | "is empty"
  dots          | "is . or .."
  too_long      | "is over 255 bytes"
  slash         | "has a slash"
  zero_byte     | "has a zero byte"
  no_ending     | "has no ending, so it may have been cut short"
}

// The first name's position is 1.
pub data BadName { position: Int, fault: Fault }

pub BadName is Shown {
  fn text(self) -> LogLine { "name {@position} of the input {@fault.message}" }
}

spec fn is_legal(name: [u8]) -> Bool {
  1 <= name.size <= 255
    and (every byte in name { byte != '/' and byte != 0 })
    and (name.size > 2 or any byte in name { byte != '.' })
}

pub spec fn ended(names: [Name], ending: u8) -> [u8] { names.flat_map(name => name + [ending]) }

fn fault_in(name: [u8]) -> Fault? {
  claim (result is none) == is_legal(name)

  if name.is_empty() { return :empty }
  if name == ".".bytes or name == "..".bytes { return :dots }
  if name.size > max_name_size { return :too_long }
  if name.has('/') { return :slash }
  if name.has(0) { return :zero_byte }

  none
}

// Returns all the names, or fails at the first that's bad. This doesn't read lines as text, since a
// carriage return or a byte-order mark is part of a name, and another result may lack it.
pub fn decode(input: [u8], ending: u8) -> List<Name> {
  claim if succeeds { input == ended(result, ending) }
  claim if succeeds {
    every name in result { is_legal(name) and not name.has(ending) }
  }

  var names = List<Name>(), rest = input
  while not rest.is_empty() {
    position = names.size + 1
    size = rest.find(ending) else fail BadName { position, fault: :no_ending }
    if fault_in(rest[..size]) is some(fault) { fail BadName { position, fault } }

    names.push(copy rest[..size])
    rest = rest[size + 1..]
  }

  names
}

// Leaves out each name that has the ending in it, since its parts would pass for other names.
pub fn encode(names: [Name], ending: u8) -> List<u8> {
  claim result == ended(names.filter(name => not name.has(ending)), ending)

  var output = List<u8>()
  for name in names {
    if name.has(ending) { continue }

    output.extend(name)
    output.push(ending)
  }

  output
}

// Wherever a writer is killed, the names that are accepted are among those that it was given.
pub proof fn cut_short_gives_no_other_name(names: [Name], ending: u8, size: Int) {
  require 0 <= size <= encode(names, ending).size
  claim every name in (decode(encode(names, ending)[..size], ending) catch _ { [] }) {
    names.has(name)
  }

  whole_names_come_first(
    decode(encode(names, ending)[..size], ending) catch _ { [] },
    names.filter(name => not name.has(ending)),
    ending,
  )
}

proof fn whole_names_come_first(accepted: [Name], sent: [Name], ending: u8) {
  require every name in accepted { not name.has(ending) }
  require every name in sent { not name.has(ending) }
  require ended(sent, ending).starts_with(ended(accepted, ending))
  claim every name in accepted { sent.has(name) }

  if accepted.size > 0 {
    prove ended(accepted, ending) == accepted[0] + [ending] + ended(accepted[1..], ending)
    prove ended(sent, ending) == sent[0] + [ending] + ended(sent[1..], ending)
    whole_names_come_first(accepted[1..], sent[1..], ending)
  }
}
