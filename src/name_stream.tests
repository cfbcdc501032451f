expect decode("", each('\n', 0)) == []

expect decode("a\r\n\u{feff}b\n * \n...\n", '\n')
  == [copy "a\r".bytes, copy "\u{feff}b".bytes, copy " * ".bytes, copy "...".bytes]

expect decode("a\nb\0c\0", 0) == [copy "a\nb".bytes, copy "c".bytes]
expect decode("x".repeat(255) + "\n", '\n') == [List.filled(255, u8('x'))]

test "the first bad name is refused, with its position" {
  (name, fault) = each(
    (Text(""), Fault.empty),
    (".", :dots),
    ("..", :dots),
    ("é".repeat(128), Fault.too_long),
    ("a/b", :slash),
    ("a\0b", :zero_byte),
  )
  expect decode("a\nb\n{name}\n\nc", '\n') fails BadName { position: 3, fault }
}

test "input that's cut short anywhere gives only whole names" {
  input = "run-123\nrun-12\n"
  match each(0..=input.size) {
    0 => {}
    8 => expect decode(input[..8], '\n') == [copy "run-123".bytes]
    15 => expect decode(input, '\n').size == 2
    size => expect decode(input[..size], '\n') fails BadName {
      position: 1 + size / 8,
      fault: :no_ending,
    }
  }
}
