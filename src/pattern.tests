fn matches(text: [u8], name: [u8]) -> Bool { Pattern.parse(text).matches(name) }

// Those of the words in `names` that match.
fn matching(text: Str, names: Str) -> Text {
  pattern = Pattern.parse(text)
  names.words().filter(name => pattern.matches(name)).join(" ")
}

expect matching("run-12", "run-1 run-12 run-123 xrun-12 RUN-12") == "run-12"
expect matching("run-12*", "run-1 run-12 run-123 xrun-12") == "run-12 run-123"
expect matching("*.err", ".err a.err a.err.err a.errs") == ".err a.err a.err.err"
expect matching("a*b*c", "abc abbc acb aXbXc abcb") == "abc abbc aXbXc"
expect matching("??", "a ab é .a abc") == "ab é .a"
expect matching("[0-4x]", "0 4 5 x - 0x") == "0 4 x"
expect matching(each("[!0-4x]", "[^0-4x]"), "0 4 5 x - ! ^ 55") == "5 - ! ^"
expect matching(each("[-ac]", "[ac-]", `[a\-c]`), "a b c -") == "a c -"
expect matching("[!-a]", "a A - !") == "A !"
expect matching("[--0][+--][a-b-d]", ".,a 0-- -+d .,c 1,a ..a") == ".,a 0-- -+d"
expect matching("[a!^*?[]", "a ! ^ * ? [ b") == "a ! ^ * ? ["
expect matching("[!^]", "^ a") == "a"
expect matching(`[\!\]\\]`, `! ] \ a`) == `! ] \`
expect matching(`[\a-\c]`, `a b c \`) == "a b c"
expect matching(`\*\?\[a]\\\b`, `*?[a]\b x?[a]\b *x[a]\b *?a\b`) == `*?[a]\b`
expect matching("[[:digit:]]", "1 d] :]") == "d] :]"
expect matches(each("*", "?", "[!a]"), [each('\n', 0xff)])
expect matches(['[', 0x7f, '-', 0xff, ']'], [0x80])

// Trying every run for every star would never end.
expect not matches("*a".repeat(100) + "b", "a".repeat(255))

test "bad patterns are refused" {
  (text, fault) = each(
    ("", Fault.empty),
    (each("a/b", `\/`, "[/]"), :slash),
    (each("[]", "[!]", "a[^]", "[]a]"), :empty_bracket),
    (each("[", "[!", "[a", "[a-", "[a-b", `[a\]`), :unclosed_bracket),
    (each("[b-a]", "[!0-4z-x]", "[a--]", `[a-\]]`), :backward_range),
    (each(`\`, `a\\\`, `[a\`, `[a-\`), :lone_backslash),
  )
  expect Pattern.parse(text) fails BadPattern { text: text.bytes, fault }
}

test "any bytes are a pattern or are refused, and with backslashes they match just themselves" (
  text: List<u8>,
  other: List<u8>,
) {
  _ = matches(text, other) catch _ { false }
  if text.is_empty() or text.has('/') { return }

  escaped = text.flat_map(byte => ['\\', byte])
  expect matches(escaped, text) and matches(escaped, other) == (other == text)
}

fn prefix_range(stem: Str, low: u8, high: u8) -> Prefix { Prefix { stem: stem.bytes, low, high } }

test "a pattern may match under just the prefixes that a match could have" {
  (text, prefix, expected) = each(
    ("run-12*", Prefix.exactly(each("r", "run-12", "run-1234")), true),
    ("run-12*", Prefix.exactly(each("s", "run-13", "run-22")), false),
    ("run-12", Prefix.exactly("run-12"), true),
    (each("run-12", "run-1?"), Prefix.exactly("run-123"), false),
    ("run-[13]*", Prefix.exactly("run-2"), false),
    ("a[cx]", prefix_range("a", 'b', 'd'), true),
    ("a[!b-d]", prefix_range("a", 'b', 'd'), false),
    ("*z", prefix_range("a", 'b', 0xff), true),
  )
  expect Pattern.parse(text).may_match_under(prefix) == expected
}
