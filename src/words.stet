// Splits text into words. Cards and searches both go through here, so they always agree.
//
// A published index holds these words, so a change here needs a new `generation.format_mark`.
// formats.tests fails if that's forgotten.
import unicode

// The words of `text` in order, in lower case and in their plain spelling. A word is a run of
// letters and digits, in any script.
pub fn split(text: Str) -> List<Text> {
  claim if text.is_ascii() {
    result.map(word => word.bytes) == ascii_words([], text.bytes)
  }

  var words = List<Text>(), word = ""
  for char in text.chars {
    invariant if text.is_ascii() {
      word.is_ascii()
        and _rest.is_ascii()
        and words.map(each => each.bytes) + ascii_words(word.bytes, _rest.bytes)
          == ascii_words([], text.bytes)
    }

    if is_in_word(char) {
      word.push_char(char.lower_ascii())
    } else if not is_invisible(char) {
      move_word(edit word, edit words)
      if is_fraction(char) { words.append(fraction_words(char)) }
    }
  }

  move_word(edit word, edit words)
  words
}

// The runs of letters and digits in `rest`, in lower case. `begun` goes before the first.
spec fn ascii_words(begun: [u8], rest: [u8]) -> [[u8]] {
  decreases rest.size

  ended = if begun.is_empty() { [] } else { [begun] }
  byte = rest.first() else return ended
  if byte.is_letter() or byte.is_digit() {
    ascii_words(begun + [byte.lower_ascii()], rest[1..])
  } else {
    ended + ascii_words([], rest[1..])
  }
}

// What `split` returns, for claims. They can only rely on a call that might run out of memory if
// its result is optional.
pub spec fn of(text: Str) -> [Text] {
  opaque

  split_if_it_fits(text) else []
}

fn split_if_it_fits(text: Str) -> List<Text>? { split(text) }

fn move_word(edit word: Text, edit words: List<Text>) {
  if not word.is_ascii() {
    push_folded(word, edit words)
  } else if not word.is_empty() {
    words.push(word)
  }

  word.clear()
}

// Without `inline`, a publish is about 5% slower.
inline fn is_in_word(char: Char) -> Bool {
  if Int(char) < 0x80 { return char is 'a'..='z' | 'A'..='Z' | '0'..='9' }
  if char == modifier_apostrophe or is_invisible(char) { return false }

  unicode.is_letter(char)
    or unicode.is_digit(char)
    or unicode.category(char) is :nonspacing_mark | :spacing_mark
    or char is '₀'..='₉'  // as in CO₂
    or char is 'Ⅰ'..='ⅿ'  // Roman numerals, which are folded into letters
}

fn is_fraction(char: Char) -> Bool { char is '¼'..='¾' | '⅐'..='⅞' }

// The numbers above and below the line.
fn fraction_words(fraction: Char) -> List<Text> {
  unicode.nfkd("{fraction}").split_text(fraction_slash).map(number => copy number)
}

const fraction_slash = "\u{2044}"

// Unicode calls this a letter, but it looks like any other apostrophe.
const modifier_apostrophe: Char = '\u{2bc}'
const zero_width_space: Char = '\u{200b}'

// Text that's pasted from a PDF or a web page often has soft hyphens and the like inside its words.
fn is_invisible(char: Char) -> Bool {
  Int(char) >= 0x80 and char != zero_width_space and unicode.is_default_ignorable(char)
}

// Takes ligatures and accented letters apart, and drops the case and the accents. That can leave
// several words, since a letter such as ŀ has punctuation in it.
fn push_folded(word: Str, edit words: List<Text>) {
  var folded = ""
  for char in unicode.fold_full(unicode.nfkd(word)).chars {
    if char is '\u{300}'..='\u{36f}' { continue }

    if plain_spelling(char) is some(letters) {
      folded.add(letters)
    } else if is_in_word(char) {
      folded.push_char(char)
    } else if not folded.is_empty() {
      words.push(replace(edit folded, ""))
    }
  }

  if not folded.is_empty() { words.push(folded) }
}

// How an English keyboard spells the letters that Unicode doesn't take apart.
table plain_spelling(letter: Char) -> Str? {
  'ø'        => "o"
  'ł'        => "l"
  'đ' or 'ð' => "d"
  'ħ'        => "h"
  'ı'        => "i"
  'æ'        => "ae"
  'œ'        => "oe"
  'þ'        => "th"
  else       => none
}
