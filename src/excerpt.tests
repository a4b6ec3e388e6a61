// Each term comes with the number of cards that it matches.
fn excerpt(passage: Str, counts: [(Str, Size)]) -> Text {
  of(passage, counts.map(((text, card_count)) => Counted { term: terms.parse(text), card_count }))
}

// The pieces "from" to "to", each a number.
fn numbers(from: Int, to: Int) -> Text {
  List.filled_by(to - from + 1, at => "{from + at}").join(" ")
}

test "eight pieces are shown on each side, and dots only where some were cut" {
  expect excerpt(numbers(1, 17), [("9", 1)]) == "{numbers(1, 8)} **9** {numbers(10, 17)}"
  expect excerpt(numbers(0, 18), [("9", 1)]) == "... {numbers(1, 8)} **9** {numbers(10, 17)} ..."
  expect excerpt(numbers(0, 18), [("0", 1)]) == "**0** {numbers(1, 8)} ..."
  expect excerpt(numbers(0, 18), [("17 18", 1)]) == "... {numbers(9, 16)} **17 18**"
}

test "with no match in the passage, the first sixteen are shown" {
  term = each("war", "summary:3", "citation:3")
  expect excerpt(numbers(1, 16), [(term, 1)]) == numbers(1, 16)
  expect excerpt(numbers(1, 17), [(term, 1)]) == "{numbers(1, 16)} ..."
  expect excerpt("?", [(term, 1)]) == "?"
}

test "pieces are whole and as written, and only their spacing changes" {
  expect excerpt(" Bjørn's\t\t(cap-and-trade),\n\n  1½ — feet.*", [("and", 1), ("2 feet", 1)])
    == "Bjørn's **(cap-and-trade), 1½ — feet.***"
  expect excerpt("a\u{a0}war b", [("war", 1)]) == "**a\u{a0}war** b"
  expect excerpt("war — war", [("war", 1)]) == "**war** — **war**"
}

test "the rarest term in the passage chooses the stretch, by its first match" {
  passage = "war {numbers(1, 20)} ice {numbers(21, 40)} ice"
  expect excerpt(passage, [("war", 3), ("ice", 2), ("fog", 1), ("summary:war", 1)])
    == "... {numbers(13, 20)} **ice** {numbers(21, 28)} ..."
}

test "a tie goes to the earliest first word, and then to the most words" {
  passage = "a-b {numbers(1, 20)}"
  expect excerpt(passage, [("20", 2), ("a", 2)]) == "**a-b** {numbers(1, 8)} ..."
  expect excerpt(passage, [("b 1 2", 2), ("a", 2)]) == "**a-b 1 2** {numbers(3, 8)} ..."
  expect excerpt(passage, [("a", 2), ("a b 1", 2)]) == "**a-b 1** {numbers(2, 9)} ..."
}

test "a match that's only partly shown is marked as far as it's shown" {
  expect excerpt(numbers(0, 18), [("9", 1), ("0 1", 2), ("passage:16 17 18", 2)])
    == "... **1** {numbers(2, 8)} **9** {numbers(10, 15)} **16 17** ..."
}

test "any passage's excerpt, without its marks, is a stretch of it" (
  texts: List<Text>,
  term: Text,
) {
  pieces =
    "{texts.join(" ")} end".replace("*", "").replace(".", "").words().map(piece => copy piece)
  wanted = terms.parse(term) catch _ { terms.parse("end") }
  shown = of(pieces.join("\n"), [Counted { term: wanted, card_count: 1 }]).replace("**", "")

  // The passage between two dots that no piece has, so that an end with no "..." has to be an end.
  before = if shown.starts_with("... ") { "" } else { ". " }
  after = if shown.ends_with(" ...") { "" } else { " ." }
  expect ". {pieces.join(" ")} .".contains("{before}{shown.replace("...", "")}{after}")
}

// A model of the rules, for passages whose pieces have none, one or two words.
table Piece | written: Str | letters: Str {
  dash      | "—"          | ""
  padding   | "x"          | "x"
  a         | "A,"         | "a"
  ab        | "(ab)"       | "ab"
  b         | "b"          | "b"
  a_b       | "a-b"        | "a b"
}

table Typed | text: Str | stands_for: Str {
  a         | "a"       | "a"
  b         | "b"       | "b"
  a_star    | "a*"      | "a ab"
}

type Phrase = List<Typed> where 1 <= it.size <= 3
data Drawn { phrase: Phrase, is_rare: Bool }
type AllDrawn = List<Drawn> where it.size <= 3
type Pieces = List<Piece> where 1 <= it.size <= 20

fn words_in(pieces: [Piece]) -> List<Str> { pieces.flat_map(piece => piece.letters.words().list()) }

// The first and last piece of the match that starts at this word, if there is one.
fn covered(pieces: [Piece], phrase: [Typed], first_word: Int) -> (Int, Int)? {
  for at, typed in phrase {
    if not typed.stands_for.words().has(try words_in(pieces).get(first_word + at)) { return none }
  }

  (piece_of(pieces, first_word), piece_of(pieces, first_word + phrase.size - 1))
}

fn piece_of(pieces: [Piece], word: Int) -> Int {
  var count = 0
  while words_in(pieces[..count + 1]).size <= word { count += 1 }
  count
}

fn expected_excerpt(pieces: [Piece], all_drawn: [Drawn]) -> Text {
  var marked = Set<Int>(), chosen: (Int, Int)? = none
  for is_rare in [true, false] {
    for first_word in 0..words_in(pieces).size {
      for drawn in all_drawn.sorted_by(drawn => -drawn.phrase.size) {
        if drawn.is_rare != is_rare { continue }

        (first, last) = covered(pieces, drawn.phrase, first_word) else continue
        for at in first..=last { marked.add(at) }
        if chosen is none { chosen = (first - 8, last + 8) }
      }
    }
  }

  (first, last) = chosen else (0, 15)
  var shown = List<Text>()
  for at, piece in pieces {
    stars = if marked.has(at) { "**" } else { "" }
    shown.push(if first <= at <= last { "{stars}{piece.written}{stars}" } else { "..." })
  }

  shown.join(" ")
    .replace("** **", " ")
    .words()
    .list()
    .chunks_by(text => text == "...")
    .map(run => if run[0] == "..." { "..." } else { run.join(" ") })
    .join(" ")
}

test "an excerpt agrees with the model" (drawn_pieces: Pieces, all_drawn: AllDrawn) {
  // Each piece of padding is repeated, so that many passages are long enough to be cut.
  pieces = drawn_pieces.flat_map(piece => List.filled(if piece is :padding { 7 } else { 1 }, piece))
  counted = all_drawn.map(drawn => Counted {
    term: terms.parse(drawn.phrase.map(typed => typed.text).join(" ")),
    card_count: if drawn.is_rare { 1 } else { 2 },
  })

  expect of(pieces.map(piece => piece.written).join("\n\t"), counted)
    == expected_excerpt(pieces, all_drawn)
}
