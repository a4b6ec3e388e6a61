// Quotes the stretch of a passage that shows why its card matched.
//
// A passage's pieces are what lies between its spaces, tabs and line breaks. One may have no words,
// or several.
import ./search { Counted }
import ./terms { Pattern }
import ./words

const margin = 8         // how many pieces are shown on each side of the match
const opening_size = 16  // how many are shown if there's no match

data Word { letters: Text, piece: Size }

// It covers the pieces `from..to`. `card_count` is how many cards its term matches.
data Match { card_count: Size, first_word: Size, word_count: Size, from: Size, to: Size }
  where from < to

pub fn of(passage: Str, terms: [Counted]) -> Text {
  // It's one unbroken stretch of the passage, and says just where that was cut.
  claim any from: Size, to: Size, marked: List<Bool> {
    is_quotation(result, passage.words().list(), from, to, marked)
  }

  pieces = passage.words().list()
  matches = find_matches(words_of(pieces), terms)
  var marked = List.filled(pieces.size, false)
  for found in matches { marked[found.from..found.to].fill(true) }

  rarest = matches.min_by(found => (found.card_count, found.first_word, -found.word_count))
  (from, to) = match rarest {
    some(found) => (max(found.from - margin, 0), found.to + margin)
    none => (0, opening_size)
  }

  quote(pieces, from, min(to, pieces.size), marked)
}

fn words_of(pieces: [Str]) -> List<Word> {
  var all_words = List<Word>()
  for piece, text in pieces {
    for letters in take words.split(text) { all_words.push(Word { letters, piece }) }
  }

  all_words
}

fn find_matches(passage: [Word], terms: [Counted]) -> List<Match> {
  var matches = List<Match>()
  for Counted { term, card_count } in terms {
    if term.scope is :summary | :citation { continue }

    word_count = term.phrase.size
    for first_word in 0..=passage.size - word_count {
      stretch = passage[first_word..first_word + word_count]
      if not fits(stretch, term.phrase) { continue }

      (from, to) = (stretch[0].piece, stretch[word_count - 1].piece + 1)
      matches.push(Match { card_count, first_word, word_count, from, to })
    }
  }

  matches
}

fn fits(stretch: [Word], phrase: [Pattern]) -> Bool {
  require stretch.size == phrase.size

  claim result == every at, pattern in phrase { pattern.stands_for(stretch[at].letters) }

  for at, pattern in phrase {
    word = stretch[at].letters
    is_fit = if pattern.has_star {
      word.starts_with(pattern.letters)
    } else {
      word == pattern.letters
    }

    if not is_fit { return false }
  }

  true
}

// `text` is `pieces[from..to]`, with nothing added but single spaces, the marks around each run of
// `marked` pieces, and dots at each end that was cut.
spec fn is_quotation(text: [u8], pieces: [Str], from: Int, to: Int, marked: [Bool]) -> Bool {
  0 <= from <= to <= pieces.size
    and (from < to or pieces.is_empty())
    and marked.size == pieces.size
    and text
      == (if from > 0 { "... ".bytes } else { [] })
        + with_marks(pieces[from..to], marked[from..to], to - from)
        + (if to < pieces.size { " ...".bytes } else { [] })
}

// The first `count` of the pieces.
spec fn with_marks(pieces: [Str], marked: [Bool], count: Int) -> [u8] {
  at = count - 1
  piece = pieces.get(at) else return []
  with_marks(pieces, marked, at)
    + (if at > 0 { " ".bytes } else { [] })
    + (if marked.get(at) == true and marked.get(at - 1) != true { "**".bytes } else { [] })
    + piece.bytes
    + (if marked.get(at) == true and marked.get(at + 1) != true { "**".bytes } else { [] })
}

fn quote(pieces: [Str], from: Size, to: Size, marked: [Bool]) -> Text {
  require from <= to <= pieces.size, marked.size == pieces.size
  proved require from < to or pieces.is_empty()

  claim is_quotation(result, pieces, from, to, marked)

  shown = join_with_marks(pieces[from..to], marked[from..to])
  "{if from > 0 { "... " } else { "" }}{shown}{if to < pieces.size { " ..." } else { "" }}"
}

fn join_with_marks(pieces: [Str], marked: [Bool]) -> Text {
  require marked.size == pieces.size

  claim result == with_marks(pieces, marked, pieces.size)

  var text = ""
  for at, piece in pieces {
    if at > 0 { text.add(" ") }
    if marked[at] and (at == 0 or not marked[at - 1]) { text.add("**") }
    text.add(piece)
    if marked[at] and (at == pieces.size - 1 or not marked[at + 1]) { text.add("**") }
  }

  text
}
