// What claims say about words. ASCII text is specified here, and the rest is only tested.
part of words

// The runs of letters and digits in `text` from `at` on, in lower case, as if the bytes that are
// skipped weren't there. `begun` goes before the first.
spec fn ascii_words(begun: [u8], text: [u8], at: Int) -> [[u8]] {
  decreases text.size - at

  ended = if begun.is_empty() { [] } else { [begun] }
  byte = text.get(at) else return ended
  if byte.is_letter() or byte.is_digit() {
    ascii_words(begun + [byte.lower_ascii()], text, at + 1)
  } else if is_skipped(text, at) {
    ascii_words(begun, text, at + 1)
  } else {
    ended + ascii_words([], text, at + 1)
  }
}

// It's a full stop between two one-letter words, or a comma between a digit and just three more.
spec fn is_skipped(text: [u8], at: Int) -> Bool {
  (text.get(at) == '.' and has_lone_letter(text, at - 1) and has_lone_letter(text, at + 1))
    or (text.get(at) == ',' and has_digit(text, at - 1) and has_three_digits(text, at + 1))
}

spec fn has_lone_letter(text: [u8], at: Int) -> Bool {
  has_letter(text, at)
    and not (has_letter(text, at - 1) or has_digit(text, at - 1))
    and not (has_letter(text, at + 1) or has_digit(text, at + 1))
}

spec fn has_three_digits(text: [u8], at: Int) -> Bool {
  has_digit(text, at)
    and has_digit(text, at + 1)
    and has_digit(text, at + 2)
    and not has_digit(text, at + 3)
}

spec fn has_letter(text: [u8], at: Int) -> Bool { text.get(at) is some(byte) and byte.is_letter() }
spec fn has_digit(text: [u8], at: Int) -> Bool { text.get(at) is some(byte) and byte.is_digit() }

// What `split` returns, for claims. They can only rely on a call that might run out of memory if
// its result is optional.
pub spec fn of(text: Str) -> [Text] {
  opaque

  split_if_it_fits(text) else []
}

fn split_if_it_fits(text: Str) -> List<Text>? { split(text) }
