import ./helpers { every_char }

// The term in its plainest spelling.
fn plain(text: Str) -> Text {
  term = parse(text)
  "{term.scope.label}"
    + term.phrase.map(word => "{word.letters}{if word.has_star { "*" } else { "" }}").join(" ")
}

test "any words of a phrase may end in a star" {
  expect plain("Econom* DECLIN*") == "econom* declin*"
  expect plain("nuclear weapon*") == "nuclear weapon*"
  expect plain("(econom*)-growth, 201*.") == "econom* growth 201*"
}

test "a star goes by the spellings that its word does" {
  expect plain("BJØ*") == "bjo*" and plain("WWⅡ*") == "wwii*" and plain("coŀl*") == "col l*"
  expect plain(each("café*", "cafe\u{301}*", "cafe\u{ad}*", "cafe*\u{ad}")) == "cafe*"
  expect plain("1*½") == "1* 1 2"
}

test "a star may follow a word that's joined, and nothing is joined across one" {
  expect plain("U.S*") == "us*" and plain("citation:É.U*") == "citation:eu*"
  expect plain("1,000*") == "1000*" and plain("1,00*") == "1 00*"
  expect plain("U*.S.") == "u* s" and plain("U.S*.A") == "us* a" and plain("1*,000") == "1* 000"
}

test "a star anywhere else is refused" {
  text = each(
    "*",
    "*ism",
    "wom*n",
    "war *",
    "war.*",
    "U.*",
    "U.S.*",
    "U.S*A",
    "1,*000",
    "war**",
    "*war*",
    "a*b*",
    "war* *",
    "wom*\u{ad}n",
    "wom*\u{301}n",
    "wom*é",
    "war \u{301}*",
    "war²*",
    "1½*",
    "ŀ*",
  )

  expect parse(text) fails BadTerm { text, problem: :stray_star }
}

test "a label at the start names a part, in any case" {
  expect plain("Citation:2015") == "citation:2015"
  expect plain("SUMMARY: Nuclear war*") == "summary:nuclear war*"
  expect plain("passage:citation:x") == "passage:citation x"
  expect parse("summary:*") fails BadTerm { text: "summary:*", problem: :stray_star }
}

test "any other colon is punctuation" {
  expect plain(each("summary :war", " summary:war", "-summary:war")) == "summary war"
  expect plain("wrong: no") == "wrong no" and plain("whole_card:x") == "whole card x"
  expect plain(":war") == "war" and plain("summary") == "summary"
}

test "a term needs a word" {
  text = each("", " ", "?", "—", "&", "\u{301}", "summary:", "CITATION: ", "passage::")
  expect parse(text) fails BadTerm { text, problem: :no_words }
}

test "a term with no star or label has just the words that a card would" (text: Text) {
  starless = "{text.replace("*", "")} war"
  expect parse(" {starless}").phrase == words.split(starless).map(letters => Pattern { letters })
}

test "beside any character, a star ends a word just where a letter would have gone on with it" {
  set_time_limit(120s)
  for char in every_char() {
    if char == '*' { continue }

    // A full stop joins a.q, but it's still no part of a word.
    ends_word = char != '.' and words.split("a{char}q").last() != "q"
    expect (char, parse_phrase("a{char}*") is not none) == (char, ends_word)
    stays_apart = words.split("a{char}").first() == "a"
    expect (char, parse_phrase("a*{char}") is not none) == (char, stays_apart)
  }
}
