// The plain spelling of what isn't ASCII, as it would be typed on an English keyboard.
part of words

// Takes ligatures and accented letters apart, and drops the case and the accents. That can leave
// several runs, since a letter such as ŀ has punctuation in it.
fn WordList.add_folded(edit self, run: Str, next: Char) {
  var folded = ""
  for char in unicode.fold_full(unicode.nfkd(run)).chars {
    if char is '\u{300}'..='\u{36f}' { continue }

    if plain_spelling(char) is some(letters) {
      folded.add(letters)
    } else if is_in_word(char) {
      folded.push_char(char)
    } else {
      @add(folded, char)
      folded.clear()
    }
  }

  @add(folded, next)
}

// How an English keyboard spells the letters that Unicode doesn't take apart.
table plain_spelling(letter: Char) -> Str? {
  'ø'        => "o"
  'ł'        => "l"
  'đ' or 'ð' => "d"
  'ħ'        => "h"
  'ı'        => "i"
  'æ'        => "ae"
  'œ'        => "oe"
  'þ'        => "th"
  else       => none
}

// The numbers above and below the line.
fn fraction_words(fraction: Char) -> List<Text> {
  unicode.nfkd("{fraction}").split_text(fraction_slash).map(number => copy number)
}

const fraction_slash = "\u{2044}"
