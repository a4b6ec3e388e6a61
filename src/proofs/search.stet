// Why the first hits of a ranking are a search's answer.
part of search

spec fn are_fetched(found: [Found], hits: [Hit], cards: [Card]) -> Bool {
  found.size == hits.size and every at in 0..hits.size {
    cards.get(hits[at].card) == found[at].card and identical(found[at].score, hits[at].score)
  }
}

proof fn best_hits_are_the_answer(
  results: Results,
  ranked: [Hit],
  hits: [Hit],
  cards: [Card],
  terms: [Term],
  distinct_terms: [Term],
  ruled_out: [Term],
  needs: Needs,
  limit: Int,
) {
  require cards.strictly_sorted((a, b) => a.id < b.id), limit >= 0
  require distinct_terms == each_once(terms)
  require every term in terms { distinct_terms.has(term) },
    every term in distinct_terms { terms.has(term) }
  require ranking.is_best_first(hits), ranking.has_every_match(ranked, cards, distinct_terms, needs)
  require every hit in hits { ranked.any(each => identical(each, hit)) }
  require every number, card in cards {
    hits.any(hit => hit.card == number)
      == (ranked.any(hit => hit.card == number)
        and ruled_out.all(term => corpus.times_in(card, term) == 0))
  }

  require results.match_count == hits.size
  require are_fetched(results.best, hits[..min(limit, hits.size)], cards)

  claim is_answer(results, cards, terms, ruled_out, needs, limit)

  prove every card in cards {
    is_match(card, terms, needs) == is_match(card, distinct_terms, needs)
  }

  count_hits(hits, cards, terms, ruled_out, needs, cards.size)
  prove every number, card in cards {
    if is_wanted(card, terms, ruled_out, needs) and results.best.all(found => found.card != card) {
      any at in results.best.size..hits.size { hits[at].card == number }
    }
  }
}

proof fn count_hits(
  hits: [Hit],
  cards: [Card],
  terms: [Term],
  ruled_out: [Term],
  needs: Needs,
  below: Int,
) {
  require ranking.is_best_first(hits), 0 <= below <= cards.size
  require every number, card in cards {
    hits.any(hit => hit.card == number) == is_wanted(card, terms, ruled_out, needs)
  }

  decreases below

  claim hits.count(hit => hit.card < below)
    == cards[..below].count(card => is_wanted(card, terms, ruled_out, needs))

  if below > 0 { count_hits(hits, cards, terms, ruled_out, needs, below - 1) }
}
