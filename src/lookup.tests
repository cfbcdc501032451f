import system { FakeDisk }
import ./balance
import ./record

with Fs, Disk, FileInfo, FileControl = FakeDisk.new()

// How many bytes have been read from any file so far.
fn bytes_read() -> Int {
  Disk.read_at_yielding.calls.sum(call => if call.result is :ok(count) { count } else { 0 })
    + Fs.read.calls.sum(call => if call.result is :ok(bytes) { bytes.size } else { 0 })
}

test "more lookups read only the record's head again, wherever balancing has stopped" {
  names = List.filled_by(16, i => i.to_radix(2, 4))
  for name in names { Fs.files["d/{name}"] = [] }
  top = io.Folder.open_to_edit("d")
  store.set_up(top, 3)
  _ = balance.step(top, 8)

  // The disk stops the next step at each of its changes in turn.
  changes = each(0..=200)
  Fs.failing_changes = [changes]
  _ = balance.step(top, none) catch _ {}
  if Fs.failing_changes != [] { return }
  expect changes < 200

  var view = View(top)

  // Telling which of a file's two names was replaced takes the step's marker.
  top.save(find(top, edit view, names[15]) else panic("it's missing"), "second")

  // Telling these from the step's links takes its records and its list.
  written = names.map(name => "{name}-job")
  for name in written { top.save(name, "") }

  for name in names + written { expect find(top, edit view, name) is not none }
  before = bytes_read()
  for name in names + written {
    expect find(top, edit view, name) is not none
    expect open(top, edit view, name) is not none
  }

  expect 0 < bytes_read() - before <= 2 * (names + written).size * record.head_size
}
