import ./helpers { fits_in }

const sample: List<Card> = [
  Card { id: "a", summary: "Ice melts", citation: "Ice Lab", passage: "Thin ice" },
  Card { id: "b", summary: "?", citation: "?", passage: "?" },
  Card { id: "c", summary: "Ice", citation: "Ng 2020", passage: "Seas rise" },
]

test "words are counted for each card, in all three of its fields" {
  spans = build(sample).spans
  expect [0, 1, 2].map(card => spans.words_in(card)) == [6, 0, 5]
  expect spans.word_count() == 11
  expect build([]).spans.word_count() == 0
}

test "matches are counted for the card that they're in" {
  corpus = build(sample)
  ice = terms.parse("ice")
  expect corpus.spans.find(fits_in(corpus.index, ice), ice)
    == [Matches { card: 0, count: 3 }, Matches { card: 2, count: 1 }]
}
