const sample = """
  prefold 1
  generation 7
  limit 100
  route a%20 a%20 @a%20@
  plan run- run- @run-@
  route run-0 run-4 @run-@/@0~4@
  route run-12 run-12 @run-@/@0~4@/@12@
  route run-7 run-7 @run-@/@7@
  end

  """

fn sample_routing() -> Routing { decode(sample) else panic("the sample is valid") }

expect encode(sample_routing()) == sample

expect sample_routing().folders()
  == ["@a%20@", "@run-@", "@run-@/@0~4@", "@run-@/@0~4@/@12@", "@run-@/@7@"]

test "a name's home is the deepest live route that covers it" {
  routing = sample_routing()
  expect routing.home_of("a b") == "@a%20@"
  expect routing.home_of(each("run-0", "run-1", "run-13", "run-4z")) == "@run-@/@0~4@"
  expect routing.home_of(each("run-12", "run-123")) == "@run-@/@0~4@/@12@"
  expect routing.home_of(each("a", "run-", "run-5", "run-8", "z")) == ""
}

test "a record that's cut short is refused" {
  expect decode(sample[..each(0..sample.size - 1)]) is none
}

test "a record that makes no sense is refused" {
  (good, bad) = each(
    ("prefold 1", "prefold 2"),
    ("limit 100", "limit 2"),
    ("generation 7", "generation -1"),
    ("plan ", "maybe "),
    ("@run-@/@7@", "@run-@/.."),
    ("run-7 run-7 @run-@/@7@", "run-4 run-4 @run-@/@4@"),
    ("run-7 run-7 @run-@/@7@", "sun-7 sun-7 @run-@/@7@"),
    ("run-7 run-7", "run-7 sun-7"),
    ("run-0 run-4", "run-4 run-0"),
    ("plan run- run- @run-@\n", ""),
    ("end\n", "end\nend\n"),
  )
  expect decode(sample.replace(good, bad)) is none
}

test "a changed byte is refused, or read for what it says" (position: u16, byte: u8) {
  var bytes = copy sample.bytes
  bytes[Int(position) % bytes.size] = byte
  if decode(bytes) is some(routing) { expect decode(encode(routing)) == routing }
}

test "a route of any bytes reads back" (prefix: Prefix) {
  routing = Routing { limit: 3, routes: [Route(prefix, "", 0)] }
  expect decode(encode(routing)) == routing
}
