// Names as they go through a pipe, each followed by a byte that ends it.
import ./prefix { Name }

// Linux's limit.
const max_name_size = 255

pub table Fault | message: LogLine {
  empty         | "is empty"
  dots          | "is . or .."
  too_long      | "is over 255 bytes"
  slash         | "has a slash"
  zero_byte     | "has a zero byte"
  no_ending     | "has no ending, so it may have been cut short"
}

// The first name's position is 1.
pub data BadName { position: Int, fault: Fault }

pub BadName is Shown {
  fn text(self) -> LogLine { "name {@position} of the input {@fault.message}" }
}

fn fault_in(name: [u8]) -> Fault? {
  if name.is_empty() { return :empty }
  if name == ".".bytes or name == "..".bytes { return :dots }
  if name.size > max_name_size { return :too_long }
  if name.has('/') { return :slash }
  if name.has(0) { return :zero_byte }

  none
}

// Returns all the names, or fails at the first that's bad. This doesn't read lines as text, since a
// carriage return or a byte-order mark is part of a name, and another result may lack it.
pub fn decode(input: [u8], ending: u8) -> List<Name> {
  var names = List<Name>(), rest = input
  while not rest.is_empty() {
    position = names.size + 1
    size = rest.find(ending) else fail BadName { position, fault: :no_ending }
    if fault_in(rest[..size]) is some(fault) { fail BadName { position, fault } }

    names.push(copy rest[..size])
    rest = rest[size + 1..]
  }

  names
}

// Leaves out each name that has the ending in it, since its parts would pass for other names.
pub fn encode(names: [Name], ending: u8) -> List<u8> {
  var output = List<u8>()
  for name in names {
    if name.has(ending) { continue }

    output.extend(name)
    output.push(ending)
  }

  output
}
