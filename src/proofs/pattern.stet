// Lemmas that show that a match never needs to give an earlier `*` more bytes.
part of pattern

// There's a `*` just before `start`, and none from there up to `end`.
spec fn is_after_star(tokens: [Token], start: Int, end: Int) -> Bool {
  0 < start <= end <= tokens.size
    and tokens[start - 1] is :any_run
    and every token in start..end { tokens[token] is :one_of(_) }
}

proof fn star_can_start_sooner(tokens: [Token], star: Int, name: [u8], sooner: Int, at: Int) {
  require 0 <= star < tokens.size, tokens[star] is :any_run, 0 <= sooner <= at
  claim if fits_from(tokens, star, name, at) { fits_from(tokens, star, name, sooner) }
  decreases at - sooner

  if sooner < at { star_can_start_sooner(tokens, star, name, sooner + 1, at) }
}

proof fn sets_take_one_byte_each(tokens: [Token], start: Int, end: Int, name: [u8], at: Int) {
  require 0 <= start <= end <= tokens.size
  require every token in start..end { tokens[token] is :one_of(_) }
  claim if fits_from(tokens, start, name, at) { fits_from(tokens, end, name, at + end - start) }
  decreases end - start

  if start < end {
    sets_take_one_byte_each(tokens, start + 1, end, name, at + 1)
  }
}

// What a longer run would allow, the next `*` allows too. At the name's end, it allows nothing.
proof fn earlier_star_adds_nothing(
  tokens: [Token],
  start: Int,
  end: Int,
  name: [u8],
  run_end: Int,
  at: Int,
) {
  require start == 0 or (is_after_star(tokens, start, end) and at <= run_end + end - start)
  require 0 <= at, 0 <= run_end, at == name.size or tokens.get(end) is some(:any_run)
  claim if start > 0 and fits_from(tokens, start - 1, name, run_end + 1) {
    fits_from(tokens, end, name, at)
  }

  decreases max(name.size - run_end, 0)

  if start > 0 and run_end < name.size {
    earlier_star_adds_nothing(tokens, start, end, name, run_end + 1, at)
    sets_take_one_byte_each(tokens, start, end, name, run_end + 1)
    if at != name.size {
      star_can_start_sooner(tokens, end, name, at, run_end + 1 + end - start)
    }
  }
}

proof fn only_stars_fit_nothing(tokens: [Token], token: Int, name: [u8]) {
  require 0 <= token <= tokens.size
  claim fits_from(tokens, token, name, name.size)
    == every later in token..tokens.size { tokens[later] is :any_run }
  decreases tokens.size - token

  if token < tokens.size { only_stars_fit_nothing(tokens, token + 1, name) }
}
