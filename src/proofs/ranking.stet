// What the tallies hold partway through `rank`.
part of ranking

// Each card that has any of `terms` has a tally for them, and no other card has one.
spec fn is_tallied(tallies: Map<Size, Tally>, cards: [Card], terms: [Term]) -> Bool {
  every number: Size {
    match tallies.get(number) {
      some(tally) => number < cards.size
        and tally.terms_found == terms_in(cards[number], terms) > 0
        and identical(tally.score, bm25(cards[number], cards, terms))
      none => number >= cards.size
        or (terms_in(cards[number], terms) == 0
          and identical(bm25(cards[number], cards, terms), 0.0))
    }
  }
}

spec fn terms_in(card: Card, terms: [Term]) -> Int { terms.count(term => times_in(card, term) > 0) }

// `now` is `before`, with the score for `term` added to each card in `term_matches`.
spec fn is_added(
  now: Map<Size, Tally>,
  before: Map<Size, Tally>,
  term_matches: [Matches],
  cards: [Card],
  term: Term,
) -> Bool {
  every number: Size {
    if corpus.has_card(term_matches, number) {
      number < cards.size
        and now.get(number) is some(tally)
        and tally.terms_found == (before.get(number)?.terms_found else 0) + 1
        and identical(
          tally.score,
          (before.get(number)?.score else 0.0) + bm25_term(cards[number], cards, term),
        )
    } else {
      identical(now.get(number), before.get(number))
    }
  }
}
