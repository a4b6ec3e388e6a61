// Splits text into words. Cards and searches both go through here, so they always agree.
//
// A published index holds these words, so a change here needs a new `generation.format_mark`.
// commands/formats.tests fails if that's forgotten.
part proofs/words

import unicode

// The words of `text` in order, in lower case and in their plain spelling. A word is a run of
// letters and digits, in any script, or several that are joined as in U.S. and 1,000.
pub fn split(text: Str) -> List<Text> {
  claim if text.is_ascii() {
    result.map(word => word.bytes) == ascii_words([], text.bytes, 0)
  }

  var found = Found {}, run = ""
  for char in text.chars {
    invariant if text.is_ascii() {
      run.is_ascii()
        and _rest.bytes == text.bytes[text.size - _rest.size..]
        and has_reached(
          text.bytes,
          text.size - _rest.size,
          found.word_bytes(),
          found.joiner,
          run.bytes,
        )
    }

    proof if text.is_ascii() {
      takes_byte(
        text.bytes,
        text.size - _rest.size - 1,
        found.word_bytes(),
        found.joiner,
        run.bytes,
      )
    }

    if is_in_word(char) {
      run.push_char(char.lower_ascii())
    } else if not is_invisible(char) {
      found.move_run(edit run, char)
      if is_fraction(char) { found.words.append(fraction_words(char)) }
    }
  }

  proof if text.is_ascii() {
    run_ends(text.bytes, text.size, found.word_bytes(), found.joiner, run.bytes)
  }

  found.move_run(edit run, ' ')
  take found.words
}

// The runs of letters and digits in `text` from `at` on, in lower case, as if the bytes that are
// skipped weren't there. `begun` goes before the first.
spec fn ascii_words(begun: [u8], text: [u8], at: Int) -> [[u8]] {
  decreases text.size - at

  ended = if begun.is_empty() { [] } else { [begun] }
  byte = text.get(at) else return ended
  if byte.is_letter() or byte.is_digit() {
    ascii_words(begun + [byte.lower_ascii()], text, at + 1)
  } else if is_skipped(text, at) {
    ascii_words(begun, text, at + 1)
  } else {
    ended + ascii_words([], text, at + 1)
  }
}

// It's a full stop between two one-letter words, or a comma between a digit and just three more.
spec fn is_skipped(text: [u8], at: Int) -> Bool {
  (text.get(at) == '.' and has_lone_letter(text, at - 1) and has_lone_letter(text, at + 1))
    or (text.get(at) == ',' and has_digit(text, at - 1) and has_three_digits(text, at + 1))
}

spec fn has_lone_letter(text: [u8], at: Int) -> Bool {
  has_letter(text, at)
    and not (has_letter(text, at - 1) or has_digit(text, at - 1))
    and not (has_letter(text, at + 1) or has_digit(text, at + 1))
}

spec fn has_three_digits(text: [u8], at: Int) -> Bool {
  has_digit(text, at)
    and has_digit(text, at + 1)
    and has_digit(text, at + 2)
    and not has_digit(text, at + 3)
}

spec fn has_letter(text: [u8], at: Int) -> Bool { text.get(at) is some(byte) and byte.is_letter() }
spec fn has_digit(text: [u8], at: Int) -> Bool { text.get(at) is some(byte) and byte.is_digit() }

// What `split` returns, for claims. They can only rely on a call that might run out of memory if
// its result is optional.
pub spec fn of(text: Str) -> [Text] {
  opaque

  split_if_it_fits(text) else []
}

fn split_if_it_fits(text: Str) -> List<Text>? { split(text) }

// What came directly after the last word, if the right run would be joined to that word.
type Joiner = nothing | full_stop | comma

data Found { words: List<Text> = [], joiner: Joiner = :nothing }

// `next` is the character that ended the run, which may be empty. Without `inline` here and on
// `add`, a publish is about 5% slower.
inline fn Found.move_run(edit self, edit run: Text, next: Char) {
  if run.is_ascii() { @add(run, next) } else { @add_folded(run, next) }
  run.clear()
}

// `run` has to be in its plain spelling, since that's what decides whether it's joined.
inline fn Found.add(edit self, run: Str, next: Char) {
  claim if run.is_ascii() {
    @word_bytes() == with_run((old self).word_bytes(), old @joiner, run.bytes)
      and @joiner == joiner_after(run.bytes, Int(next))
  }

  is_joined = match @joiner {
    :nothing => false
    :full_stop => is_one_letter(run)
    :comma => starts_with_just_three_digits(run)
  }

  if is_joined { @words[@words.size - 1].add(run) } else if not run.is_empty() { @words.push(run) }

  @joiner = match next {
    '.' if is_one_letter(run) => :full_stop
    ',' if ends_with_digit(run) => :comma
    else => :nothing
  }
}

fn is_one_letter(run: Str) -> Bool {
  claim if run.is_ascii() { result == (run.size == 1 and has_letter(run.bytes, 0)) }

  run.bytes.decode_char(0) is some((char, size)) and size == run.size and unicode.is_letter(char)
}

fn starts_with_just_three_digits(run: Str) -> Bool {
  claim if run.is_ascii() { result == has_three_digits(run.bytes, 0) }

  var count = 0
  for char in run.chars {
    invariant if run.is_ascii() {
      0 <= count <= run.size
        and _rest.bytes == run.bytes[count..]
        and every at in 0..count { has_digit(run.bytes, at) }
    }

    if not unicode.is_digit(char) { break }
    count += 1
  }

  count == 3
}

fn ends_with_digit(run: Str) -> Bool {
  claim if run.is_ascii() { result == has_digit(run.bytes, run.size - 1) }

  var is_digit = false
  for char in run.chars {
    invariant if run.is_ascii() {
      _rest.bytes == run.bytes[run.size - _rest.size..]
        and is_digit == has_digit(run.bytes, run.size - _rest.size - 1)
    }

    is_digit = unicode.is_digit(char)
  }

  is_digit
}

// Without `inline`, a publish is about 5% slower.
inline fn is_in_word(char: Char) -> Bool {
  if Int(char) < 0x80 { return char is 'a'..='z' | 'A'..='Z' | '0'..='9' }
  if char == modifier_apostrophe or is_invisible(char) { return false }

  unicode.is_letter(char)
    or unicode.is_digit(char)
    or unicode.category(char) is :nonspacing_mark | :spacing_mark
    or char is '₀'..='₉'  // as in CO₂
    or char is 'Ⅰ'..='ⅿ'  // Roman numerals, which are folded into letters
}

fn is_fraction(char: Char) -> Bool { char is '¼'..='¾' | '⅐'..='⅞' }

// The numbers above and below the line.
fn fraction_words(fraction: Char) -> List<Text> {
  unicode.nfkd("{fraction}").split_text(fraction_slash).map(number => copy number)
}

const fraction_slash = "\u{2044}"

// Unicode calls this a letter, but it looks like any other apostrophe.
const modifier_apostrophe: Char = '\u{2bc}'
const zero_width_space: Char = '\u{200b}'

// Text that's pasted from a PDF or a web page often has soft hyphens and the like inside its words.
fn is_invisible(char: Char) -> Bool {
  Int(char) >= 0x80 and char != zero_width_space and unicode.is_default_ignorable(char)
}

// Takes ligatures and accented letters apart, and drops the case and the accents. That can leave
// several runs, since a letter such as ŀ has punctuation in it.
fn Found.add_folded(edit self, run: Str, next: Char) {
  var folded = ""
  for char in unicode.fold_full(unicode.nfkd(run)).chars {
    if char is '\u{300}'..='\u{36f}' { continue }

    if plain_spelling(char) is some(letters) {
      folded.add(letters)
    } else if is_in_word(char) {
      folded.push_char(char)
    } else {
      @add(folded, char)
      folded.clear()
    }
  }

  @add(folded, next)
}

// How an English keyboard spells the letters that Unicode doesn't take apart.
table plain_spelling(letter: Char) -> Str? {
  'ø'        => "o"
  'ł'        => "l"
  'đ' or 'ð' => "d"
  'ħ'        => "h"
  'ı'        => "i"
  'æ'        => "ae"
  'œ'        => "oe"
  'þ'        => "th"
  else       => none
}
