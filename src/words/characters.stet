// Which characters belong to a run, which are passed over, and which end one.
part of words

// Unicode calls this a letter, but it looks like any other apostrophe.
const modifier_apostrophe: Char = '\u{2bc}'
const zero_width_space: Char = '\u{200b}'

// Without `inline`, a publish is about 5% slower.
inline fn is_in_word(char: Char) -> Bool {
  if Int(char) < 0x80 { return char is 'a'..='z' | 'A'..='Z' | '0'..='9' }
  if char == modifier_apostrophe or is_invisible(char) { return false }

  unicode.is_letter(char)
    or unicode.is_digit(char)
    or unicode.category(char) is :nonspacing_mark | :spacing_mark
    or char is '₀'..='₉'  // as in CO₂
    or char is 'Ⅰ'..='ⅿ'  // Roman numerals, which are folded into letters
}

// Text that's pasted from a PDF or a web page often has soft hyphens and the like inside its words.
fn is_invisible(char: Char) -> Bool {
  Int(char) >= 0x80 and char != zero_width_space and unicode.is_default_ignorable(char)
}

fn is_fraction(char: Char) -> Bool { char is '¼'..='¾' | '⅐'..='⅞' }
