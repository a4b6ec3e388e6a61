// Why the first hits of a ranking are a search's answer.
part of search

spec fn are_fetched(found: [Found], hits: [Hit], cards: [Card]) -> Bool {
  found.size == hits.size and every at in 0..hits.size {
    cards.get(hits[at].card) == found[at].card and identical(found[at].score, hits[at].score)
  }
}

proof fn best_hits_are_the_answer(
  results: Results,
  hits: [Hit],
  cards: [Card],
  terms: [Term],
  ruled_out: [Term],
  needs: Needs,
  limit: Int,
) {
  require cards.strictly_sorted((a, b) => a.id < b.id), limit >= 0
  require ranking.is_best_first(hits)
  require every hit in hits {
    hit.card < cards.size and identical(hit.score, bm25(cards[hit.card], cards, terms))
  }

  require every number, card in cards {
    hits.any(hit => hit.card == number) == is_wanted(card, terms, ruled_out, needs)
  }

  require results.match_count == hits.size
  require are_fetched(results.best, hits[..min(limit, hits.size)], cards)

  claim is_answer(results, cards, terms, ruled_out, needs, limit)

  count_hits(hits, cards, terms, ruled_out, needs, cards.size)
  prove every number, card in cards {
    if is_wanted(card, terms, ruled_out, needs) and results.best.all(found => found.card != card) {
      any at in results.best.size..hits.size { hits[at].card == number }
    }
  }
}

proof fn count_hits(
  hits: [Hit],
  cards: [Card],
  terms: [Term],
  ruled_out: [Term],
  needs: Needs,
  below: Int,
) {
  require ranking.is_best_first(hits), 0 <= below <= cards.size
  require every number, card in cards {
    hits.any(hit => hit.card == number) == is_wanted(card, terms, ruled_out, needs)
  }

  decreases below

  claim hits.count(hit => hit.card < below)
    == cards[..below].count(card => is_wanted(card, terms, ruled_out, needs))

  if below > 0 { count_hits(hits, cards, terms, ruled_out, needs, below - 1) }
}
