// Patterns for names. lib's glob won't do, since it goes by characters and accepts bad brackets.
part proofs/pattern

import system
import ./prefix { Prefix }

data Range { low: u8, high: u8 }

// A plain byte is a set of one, and `?` is the set that leaves none out.
data ByteSet { ranges: List<Range>, is_negated: Bool = false }

spec fn ByteSet.holds(self, byte: u8) -> Bool {
  is_listed = any range in @ranges { range.low <= byte and byte <= range.high }
  if @is_negated { not is_listed } else { is_listed }
}

fn ByteSet.has(self, byte: u8) -> Bool {
  claim result == @holds(byte)

  @ranges.any(range => range.low <= byte <= range.high) != @is_negated
}

fn ByteSet.has_any(self, low: u8, high: u8) -> Bool {
  claim result or every byte: u8 { byte < low or high < byte or not @holds(byte) }

  for byte in low..=high {
    if @has(byte) { return true }
  }

  false
}

type Token = any_run | one_of(ByteSet)

pub type Pattern { text: List<u8>, tokens: List<Token> }

// As it was typed, where quoting would escape its backslashes.
fn spelling(text: [u8]) -> LogLine { "'{system.unquoted_line(system.decode_file_name(text))}'" }

pub Pattern is Shown {
  fn text(self) -> LogLine { spelling(@text) }
}

pub table Fault    | message: LogLine {
  empty            | "is empty"
  slash            | "has a slash"
  empty_bracket    | "has an empty bracket"
  unclosed_bracket | "has an unclosed bracket"
  backward_range   | "has a backward range"
  lone_backslash   | "ends in a lone backslash"
}

pub data BadPattern { text: List<u8>, fault: Fault }

pub BadPattern is Shown {
  fn text(self) -> LogLine { "the pattern {spelling(@text)} {@fault.message}" }
}

pub fn Pattern.parse(text: [u8]) -> Pattern {
  tokens = read_tokens(text) catch fault { fail BadPattern { text, fault } }
  Pattern { text, tokens }
}

fn read_tokens(text: [u8]) -> List<Token> {
  if text.is_empty() { fail Fault.empty }
  if text.has('/') { fail Fault.slash }

  var tokens = List<Token>(), at: Size = 0
  while at < text.size {
    if skip(text, edit at, '*') {
      tokens.push(:any_run)
    } else if skip(text, edit at, '?') {
      tokens.push(:one_of(ByteSet { ranges: [], is_negated: true }))
    } else if skip(text, edit at, '[') {
      tokens.push(:one_of(read_bracket(text, edit at)))
    } else {
      byte = read_plain(text, edit at)
      tokens.push(:one_of(ByteSet { ranges: [Range { low: byte, high: byte }] }))
    }
  }

  tokens
}

// Reads what follows a `[`.
fn read_bracket(text: [u8], edit at: Size) -> ByteSet {
  is_negated = skip(text, edit at, '!') or skip(text, edit at, '^')
  var ranges = List<Range>()
  while not skip(text, edit at, ']') {
    if at == text.size { fail Fault.unclosed_bracket }

    low = read_plain(text, edit at)
    is_range = text.get(at + 1) is some(next) and next != ']' and skip(text, edit at, '-')
    high = if is_range { read_plain(text, edit at) } else { low }
    if high < low { fail Fault.backward_range }

    ranges.push(Range { low, high })
  }

  if ranges.is_empty() { fail Fault.empty_bracket }

  ByteSet { ranges, is_negated }
}

fn read_plain(text: [u8], edit at: Size) -> u8 {
  require at < text.size

  _ = skip(text, edit at, '\\')
  byte = text.get(at) else fail Fault.lone_backslash
  at += 1
  byte
}

// Moves past the next byte, if it's this one.
fn skip(text: [u8], edit at: Size, byte: u8) -> Bool {
  if text.get(at) != byte { return false }

  at += 1
  true
}

// README.md's rule: the pattern matches the whole name, and a `*` takes any run of bytes.
pub spec fn Pattern.fits(self, name: [u8]) -> Bool { fits_from(@tokens, 0, name, 0) }

spec fn fits_from(tokens: [Token], token: Int, name: [u8], at: Int) -> Bool {
  decreases max(tokens.size - token, 0) + max(name.size - at, 0)

  if not (0 <= token < tokens.size and 0 <= at <= name.size) {
    return token == tokens.size and at == name.size
  }

  match tokens[token] {
    :any_run => fits_from(tokens, token + 1, name, at)
      or (at < name.size and fits_from(tokens, token, name, at + 1))
    :one_of(set) =>
      at < name.size and set.holds(name[at]) and fits_from(tokens, token + 1, name, at + 1)
  }
}

// Only the latest `*` is ever given more bytes, so many of them can't make this slow.
pub fn Pattern.matches(self, name: [u8]) -> Bool {
  claim result == @fits(name)

  var token: Size = 0, at: Size = 0

  // The token after the latest `*`, or 0 if there's been none, and where that star's run ends.
  var after_star: Size = 0, run_end: Size = 0
  while at < name.size {
    invariant after_star <= token <= @tokens.size and run_end <= at <= name.size
    invariant after_star == 0 or is_after_star(@tokens, after_star, token)
    invariant @fits(name)
      == (fits_from(@tokens, token, name, at)
        or (after_star > 0 and fits_from(@tokens, after_star - 1, name, run_end + 1)))

    if @tokens.get(token) is some(:any_run) {
      proof earlier_star_adds_nothing(@tokens, after_star, token, name, run_end, at)
      token += 1
      (after_star, run_end) = (token, at)
    } else if @tokens.get(token) is some(:one_of(set)) and set.has(name[at]) {
      token += 1
      at += 1
    } else if after_star > 0 {
      run_end += 1
      (token, at) = (after_star, run_end)
    } else {
      return false
    }
  }

  proof earlier_star_adds_nothing(@tokens, after_star, token, name, run_end, at)
  proof only_stars_fit_nothing(@tokens, token, name)
  @tokens[token..].all(left => left is :any_run)
}

// Whether a name that the prefix covers could match.
pub fn Pattern.may_match_under(self, prefix: Prefix) -> Bool {
  claim result or every name: [u8] { not (prefix.place_of(name) == :inside and @fits(name)) }

  proof prefix.covered_names_begin_with_it()
  for at, token in @tokens {
    invariant at <= prefix.stem.size
    invariant every name: [u8] {
      if @fits(name) { fits_from(@tokens, at, name, at) }
    }

    :one_of(set) = token else return true
    byte = prefix.stem.get(at) else return set.has_any(prefix.low, prefix.high)
    if not set.has(byte) { return false }
  }

  false
}
