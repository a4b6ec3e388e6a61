// The term in its plainest spelling.
fn plain(text: Str) -> Text {
  parse(text).map(word => "{word.letters}{if word.has_star { "*" } else { "" }}").join(" ")
}

test "any words of a phrase may end in a star" {
  expect plain("Econom* DECLIN*") == "econom* declin*"
  expect plain("nuclear weapon*") == "nuclear weapon*"
  expect plain("(econom*)-growth, 201*.") == "econom* growth 201*"
}

test "a star goes by the spellings that its word does" {
  expect plain("BJØ*") == "bjo*" and plain("WWⅡ*") == "wwii*" and plain("coŀl*") == "col l*"
  expect plain(each("café*", "cafe\u{301}*", "cafe\u{ad}*", "cafe*\u{ad}")) == "cafe*"
  expect plain("1*½") == "1* 1 2"
}

test "a star anywhere else is refused" {
  text = each(
    "*",
    "*ism",
    "wom*n",
    "war *",
    "war.*",
    "war**",
    "*war*",
    "a*b*",
    "war* *",
    "wom*\u{ad}n",
    "wom*\u{301}n",
    "wom*é",
    "war \u{301}*",
    "war²*",
    "1½*",
    "ŀ*",
  )

  expect parse(text) fails BadTerm { text, problem: :stray_star }
}

test "a term needs a word" {
  text = each("", " ", "?", "\u{301}")
  expect parse(text) fails BadTerm { text, problem: :no_words }
}

test "a term with no star has just the words that a card would" (text: Text) {
  starless = "{text.replace("*", "")} war"
  expect parse(starless) == words.split(starless).map(letters => Pattern { letters })
}

test "beside any character, a star ends a word just where a letter would have gone on with it" {
  set_time_limit(120s)
  for code in 0..=0x10ffff {
    char = Char.of(u32(code)) else continue
    if char == '*' { continue }

    ends_word = words.split("a{char}q").last() != "q"
    expect (code, parse_phrase("a{char}*") is not none) == (code, ends_word)
    stays_apart = words.split("a{char}").first() == "a"
    expect (code, parse_phrase("a*{char}") is not none) == (code, stays_apart)
  }
}
