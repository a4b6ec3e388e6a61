import ./helpers { fits_in }

const sample: List<Card> = [
  Card { id: "a", summary: "Ice melts", citation: "Ice Lab", passage: "Thin ice" },
  Card { id: "b", summary: "?", citation: "?", passage: "?" },
  Card { id: "c", summary: "Ice", citation: "Ng 2020", passage: "Seas rise" },
]

test "words are counted for each card, in all three of its parts" {
  spans = build(sample).spans
  expect [0, 1, 2].map(card => spans.words_in(card)) == [6, 0, 5]
  expect spans.word_count() == 11
  expect build([]).spans.word_count() == 0
}

fn find(text: Str) -> List<Matches> {
  corpus = build(sample)
  term = terms.parse(text)
  corpus.spans.find(fits_in(corpus.index, term.phrase), corpus.breaks, term)
}

test "matches are counted for the card that they're in" {
  expect find("ice") == [Matches { card: 0, count: 3 }, Matches { card: 2, count: 1 }]
}

test "a term for one part counts only the matches there" {
  expect find("summary:ice") == [Matches { card: 0, count: 1 }, Matches { card: 2, count: 1 }]
  expect find(each("citation:ice", "passage:ice")) == [Matches { card: 0, count: 1 }]
  expect find(each("summary:ng", "passage:2020", "citation:seas", "summary:melts ice")).is_empty()
}
