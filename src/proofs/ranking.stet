// What the tallies hold partway through `rank`.
part of ranking

// Each card that has any of `phrases` has a tally for them, and no other card has one.
spec fn is_tallied(tallies: Map<Size, Tally>, cards: [Card], phrases: [Term]) -> Bool {
  every number: Size {
    match tallies.get(number) {
      some(tally) => number < cards.size
        and tally.terms_found == terms_in(cards[number], phrases) > 0
        and identical(tally.score, bm25(cards[number], cards, phrases))
      none => number >= cards.size
        or (terms_in(cards[number], phrases) == 0
          and identical(bm25(cards[number], cards, phrases), 0.0))
    }
  }
}

spec fn terms_in(card: Card, phrases: [Term]) -> Int {
  phrases.count(phrase => times_in(card, phrase) > 0)
}

// `now` is `before`, with the score for `phrase` added to each card in `term`.
spec fn is_added(
  now: Map<Size, Tally>,
  before: Map<Size, Tally>,
  term: [Matches],
  cards: [Card],
  phrase: Term,
) -> Bool {
  every number: Size {
    if corpus.has_card(term, number) {
      number < cards.size
        and now.get(number) is some(tally)
        and tally.terms_found == (before.get(number)?.terms_found else 0) + 1
        and identical(
          tally.score,
          (before.get(number)?.score else 0.0) + bm25_term(cards[number], cards, phrase),
        )
    } else {
      identical(now.get(number), before.get(number))
    }
  }
}
