// Lists of names in byte order.
import ./prefix { Name }

// Sorts names, and keeps each once.
pub fn in_order(take names: List<Name>) -> List<Name> {
  claim every name in result { (old names).has(name) }
  claim every name in old names { result.has(name) }
  claim every at in 1..result.size { result[at - 1] < result[at] }

  names.sort()
  names.dedup()
  names
}

pub fn has_in_order(names: [Name], name: Name) -> Bool {
  names.get(names.partition_point(other => other < name)) == name
}
