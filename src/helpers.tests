import unicode
import ./index { Fits, Index }
import ./terms { Pattern }

// All of Unicode, in order.
pub fn every_char() -> List<Char> {
  List.filled_by(0x110000, code => code).filter_map(code => Char.of(u32(code)))
}

// What a generation would read from its file for `phrase`, if it had saved `index`.
pub fn fits_in(index: Index, phrase: [Pattern]) -> Fits {
  Map.of(phrase, pattern => {
    lists = index.positions.filter_map((word, positions) => {
      is_fit = word == pattern.letters or (pattern.has_star and word.starts_with(pattern.letters))
      if is_fit { copy positions } else { none }
    })

    (copy pattern, lists.flatten().sorted())
  })
}

// A model of the rules for U.S. and 1,000. It drops the full stops and commas that are skipped,
// and makes spaces of the rest. `text` has only those, spaces, and words in their plain spelling.
pub fn without_stops_and_commas(text: Str) -> Text {
  chars = " {text} ".char_list()
  var joined = ""
  for at in 1..chars.size - 1 {
    char = chars[at]
    (before, after) = (first_word(chars[..at].reversed()), first_word(chars[at + 1..]))
    is_skipped = match char {
      '.' => [before[..], after[..]].all(word => word.size == 1 and unicode.is_letter(word[0]))
      ',' => digit_count(before) > 0 and digit_count(after) == 3
      else => false
    }

    if not is_skipped {
      joined.push_char(if char is '.' | ',' { ' ' } else { char })
    }
  }

  joined
}

fn first_word(chars: [Char]) -> List<Char> {
  copy chars[..chars.find_where(char => char is ' ' | '.' | ',') else chars.size]
}

fn digit_count(word: [Char]) -> Int {
  word.find_where(char => not unicode.is_digit(char)) else word.size
}
