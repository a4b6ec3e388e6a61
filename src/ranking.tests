import ./helpers { fits_in }

fn search(passages: [Str], texts: [Str], needs: Needs = :any_term) -> List<Hit> {
  built =
    corpus.build(passages.map(passage => Card { id: "x", summary: "", citation: "", passage }))
  wanted = texts.map(text => terms.parse(text))
  matches =
    wanted.map(term => built.spans.find(fits_in(built.index, term.phrase), built.breaks, term))
  rank(built.spans, matches, needs)
}

fn order(hits: [Hit]) -> List<Size> { hits.map(hit => hit.card) }

test "a score that was worked out by hand" {
  // ln(1 + 1.5 / 1.5) * 2 * 2.2 / (2 + 1.2 * (0.25 + 0.75 * 3 / 2))
  expect search(["ice ice age", "sun"], ["ice"]).map(hit => hit.score.to_fixed(4)) == ["0.8356"]
}

test "a rare word counts for more" {
  expect order(search(["war x", "war y", "famine z"], ["war", "famine"])) == [2, 0, 1]
}

test "repeated matches count for more" {
  expect order(search(["war x y", "war war war", "war war x"], ["war"])) == [1, 2, 0]
}

test "a match counts for more in a short card" {
  expect order(search(["war x y z", "war"], ["war"])) == [1, 0]
}

test "a tie goes to the earlier card, whichever term found it" {
  expect order(search(["war", "peace"], ["peace", "war"])) == [0, 1]
}

test "cards that have the same counts of equally rare terms tie, whichever term has which" {
  counts = [(1, 2, 3), (1, 3, 2), (2, 1, 3), (2, 3, 1), (3, 1, 2), (3, 2, 1)]
  passages = counts.map(
    ((ice, sea, war)) => "ice ".repeat(ice) + "sea ".repeat(sea) + "war ".repeat(war)
  ) + ["other ".repeat(each(1..40))]
  expect order(search(passages.map(passage => passage[..]), ["ice", "sea", "war"]))
    == [0, 1, 2, 3, 4, 5]
}

test "a search can need every term" {
  passages = ["war", "war and peace", "peace", "neither"]
  expect order(search(passages, ["war", "peace"])) == [1, 0, 2]
  expect order(search(passages, ["war", "peace"], :every_term)) == [1]
}

test "no cards give no hits" { expect search([], ["war"]).is_empty() }

test "at any size, a match is worth something, and more if it's rarer" (fewer: u32, others: u32) {
  having = Int(fewer) + 1
  card_count = having + 1 + others
  expect rarity(having, card_count) > rarity(having + 1, card_count) > 0.0
}

test "one more match always adds to a score" (count: u16, length: u16, average: u8) {
  relative_length = F64(length) / (F64(average) + 1.0)
  expect strength(Int(count) + 2, relative_length) > strength(Int(count) + 1, relative_length) > 0.0
}
