import ./helpers { every_char, without_stops_and_commas }

test "punctuation and spaces separate words, and case doesn't count" {
  expect split("Sea-level RISE, by 2100!") == ["sea", "level", "rise", "by", "2100"]
  expect split("one\ntwo\u{a0}three—four\u{200b}five") == ["one", "two", "three", "four", "five"]
  expect split(each("", " ", "?!", "\u{301}")).is_empty()
}

test "every kind of apostrophe splits a word in the same way" {
  expect split(each("China's", "China’s", "China\u{2bc}s")) == ["china", "s"]
}

test "accents don't count, however they were typed" {
  expect split(each("Žižek", "Z\u{30c}iz\u{30c}ek", "ZIZEK")) == ["zizek"]
}

test "text that's pasted from a PDF has its plain words" {
  expect split("ﬁnancial de\u{ad}terrence CO₂ crisis¹")
    == ["financial", "deterrence", "co2", "crisis"]
}

test "brackets and line breaks split a word, and the ʻ of Hawaiʻi is a letter" {
  expect split("[N]uclear deter[s]") == ["n", "uclear", "deter", "s"]
  expect split("prolif{each("", "-", "\u{ad}")}\neration") == ["prolif", "eration"]
  expect split("Hawaiʻi") == ["hawaiʻi"]
}

test "other scripts have words too" {
  expect split("МИР हिन्दी Straße") == ["мир", "हिन्दी", "strasse"]
}

fn spaced(text: Str) -> Text { split(text).join(" ") }

test "a full stop directly between two one-letter words joins them" {
  expect spaced("U.S.A. É.U. U.S.-China т.е. U.S.Army U.S.'s") == "usa eu us china те us army us s"
  expect spaced("U. S. Ph.D. U..S U.,S 3.5 A.1 B2.C a.b2") == "u s ph d u s u s 3 5 a 1 b2 c a b2"
}

test "a comma directly between a digit and just three more joins them" {
  expect spaced("1,000,000 $12,345.67 1,000km A1,000 ١,٠٠٠") == "1000000 12345 67 1000km a1000 ١٠٠٠"
  expect spaced("2015,2016 1,00 1, 000 1,,000 1a,000 ,000")
    == "2015 2016 1 00 1 000 1 000 1a 000 000"
}

test "both are judged after the other spellings and accents" {
  expect spaced("E\u{301}.Ø. U\u{ad}.\u{ad}S Ⅰ.Ⅴ a.ŀ ŉ.a ₁,₀₀₀") == "eo us iv al na 1000"
  expect spaced("Æ.U Ⅱ.a ß.a ŀ.a a.ŉ U².S ½,000 1,00½")
    == "ae u ii a ss a l a a n u s 1 2 000 1 00 1 2"
}

test "beside a full stop or a comma, every character counts as its plain spelling would" {
  for char in every_char() {
    if char is '.' | ',' or unicode.category(char).label is "Cn" | "Co" { continue }

    plain = spaced("qq{char}qq").trim_prefix("qq").trim_suffix("qq")
    for form in ["_.a._", "_a.b_", "a_.b._c", "_,00_", "1_,000_"] {
      expected = without_stops_and_commas(form.replace("_", plain)).words().list().join(" ")
      expect (char, form, spaced(form.replace("_", "{char}"))) == (char, form, expected)
    }
  }
}

test "a space between two texts keeps their words apart" (first: Text, second: Text) {
  expect split("{first} {second}") == split(first) + split(second)
}

test "of all the ASCII characters, only letters and digits join two words" {
  joining = "abcdefghijklmnopqrstuvwxyzABCDEFGHIJKLMNOPQRSTUVWXYZ0123456789"
  lowered = "abcdefghijklmnopqrstuvwxyzabcdefghijklmnopqrstuvwxyz0123456789"
  char = Char(u8(each(0..128)))
  expect split("and{char}or") == match joining.char_list().find(char) {
    some(at) => ["and{Char(lowered[at])}or"]
    none => ["and", "or"]
  }
}

// This goes by Unicode's two-letter categories, such as Lu for a capital and Pd for a dash.
fn should_separate(char: Char) -> Bool {
  if char is '\u{2bc}' | '\u{200b}' { return true }  // an apostrophe and a space, to a reader
  if char is '₀'..='₉' or unicode.is_default_ignorable(char) { return false }

  category = unicode.category(char).label
  not (category.starts_with("L") or category is "Nd" | "Mn" | "Mc")
}

// What a character counts as, if it stands for others and isn't simply a part of a word.
fn written_out(char: Char) -> Text? {
  if unicode.is_letter(char) and not should_separate(char) {
    typed_out = unicode.nfkd("{char}")
    if typed_out.char_list().any(typed => should_separate(typed)) { return typed_out }
  }

  // These are in Unicode's order.
  numerals = "I II III IV V VI VII VIII IX X XI XII L C D M"
  fractions = "1/7 1/9 1/10 1/3 2/3 1/5 2/5 3/5 4/5 1/6 5/6 1/8 3/8 5/8 7/8"
  match char {
    '\u{2160}'..='\u{217f}' => copy numerals.words().list()[(Int(char) - 0x2160) % 16]
    '\u{2150}'..='\u{215e}' => " {fractions.words().list()[Int(char) - 0x2150]} "
    '¼' => " 1/4 "
    '½' => " 1/2 "
    '¾' => " 3/4 "
    else => none
  }
}

test "in every script, a word ends at anything but a letter, an accent, a digit or a numeral" {
  for char in every_char() {
    found = split("a{char}b")
    if written_out(char) is some(text) {
      expect (char, found) == (char, split("a{text}b"))
    } else if char == '.' {
      expect found == ["ab"]
    } else if should_separate(char) {
      expect (char, found) == (char, ["a", "b"])
    } else {
      expect (char, found.size) == (char, 1)
    }
  }
}

test "a long text loses no word, and a long word loses no letter" {
  many = List.filled_by(70_000, n => "w{n}")
  expect split(many.join(" ")) == many
  expect split(each("A", "É").repeat(70_000)).map(word => word.size) == [70_000]
}

test "the letters of Europe's Latin alphabets can all be typed on an English keyboard" {
  letters = every_char().filter(char => char is 'À'..='ſ' and unicode.is_letter(char))
  untypable = letters.filter(char => not split("{char}").join("").is_ascii())

  // README.md says that ĸ, ŋ and ŧ are letters of their own.
  expect untypable.map(char => "{char}").join("") == "ĸŊŋŦŧ"
}

const plain_spellings: List<(Char, Text)> = [
  ('ø', "o"),
  ('ł', "l"),
  ('đ', "d"),
  ('ð', "d"),
  ('ħ', "h"),
  ('ı', "i"),
  ('æ', "ae"),
  ('œ', "oe"),
  ('þ', "th"),
]

// The plain spelling of one of those letters, in any case or style and with any accent.
fn expected_spelling(char: Char) -> Text? {
  base = try unicode.nfkd("{char}").char_list().first()
  plain_spellings.first_where(((letter, _)) => letter == unicode.lower_char(base))?.1
}

test "every form of a letter that has a plain spelling counts as that spelling" {
  for char in every_char() {
    plain = expected_spelling(char) else continue
    expect (char, split("{char} x{char}\u{301}y")) == (char, [plain, "x{plain}y"])
  }
}

test "a letter gives the same words as the characters that it stands for" {
  for char in every_char() {
    typed_out = unicode.nfkd("{char}")
    if not unicode.is_letter(char) or typed_out == "{char}" { continue }

    expect (char, split("{char} é{char}{char}\u{64e}b"))
      == (char, split("{typed_out} é{typed_out}{typed_out}\u{64e}b"))
  }
}

test "every word that a card can have is found by typing that word" {
  for char in every_char() {
    for word in split("a{char}b") { expect (char, split(word)) == (char, [word]) }
  }
}
