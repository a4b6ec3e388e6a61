// Answers a search from a generation.
part proofs/search

import ./cards { Card }
import ./corpus { Matches }
import ./generation { Encoding, Generation }
import ./ranking { Hit, Needs, bm25, is_match }
import ./terms { Term, each_once, is_each_once }

pub data Found { card: Card, score: F64 }

// A term, and how many cards it matches. That includes any that are ruled out.
pub data Counted { term: Term, card_count: Size }

// `best` is at most `limit` of the `match_count` cards that match, with the best first.
pub data Results { best: List<Found>, match_count: Size, terms: List<Counted> }

// Whether a search should find the card.
spec fn is_wanted(card: Card, terms: [Term], ruled_out: [Term], needs: Needs) -> Bool {
  is_match(card, terms, needs) and ruled_out.all(term => corpus.times_in(card, term) == 0)
}

// What a search of `cards` should give. It mentions no index, and no card that isn't in the list.
// A card's score, and so its place, doesn't depend on what's ruled out.
pub spec fn is_answer(
  results: Results,
  cards: [Card],
  terms: [Term],
  ruled_out: [Term],
  needs: Needs,
  limit: Int,
) -> Bool {
  best = results.best
  results.match_count == cards.count(card => is_wanted(card, terms, ruled_out, needs))
    and best.size == min(limit, results.match_count)
    and every found in best {
      cards.has(found.card)
        and is_wanted(found.card, terms, ruled_out, needs)
        and identical(found.score, bm25(found.card, cards, terms))
    }
    and every later in 0..best.size {
      every earlier in 0..later { is_above(best[earlier], best[later].card, best[later].score) }
    }
    // The limit only cuts off the worst.
    and every card in cards {
      if is_wanted(card, terms, ruled_out, needs) and best.all(found => found.card != card) {
        every found in best { is_above(found, card, bm25(card, cards, terms)) }
      }
    }
}

spec fn are_counted(counted: [Counted], cards: [Card], terms: [Term]) -> Bool {
  counted.size == terms.size and every at, term in terms {
    counted[at].term == term
      and counted[at].card_count == cards.count(card => corpus.times_in(card, term) > 0)
  }
}

spec fn is_above(found: Found, other: Card, other_score: F64) -> Bool {
  found.card.id != other.id
    and not (found.score < other_score)
    and if found.score == other_score { found.card.id < other.id }
}

pub fn run(
  generation: Generation,
  terms: [Term],
  ruled_out: [Term],
  needs: Needs,
  limit: Int,
) -> Results {
  proved require not generation.is_outdated

  claim never uses files except [files.read]
  claim if succeeds {
    any distinct: List<Term> {
      is_each_once(distinct, terms) and every encoding: Encoding {
        if generation.is_from(encoding) {
          is_answer(result, encoding.corpus.cards, distinct, ruled_out, needs, limit)
            and are_counted(result.terms, encoding.corpus.cards, distinct)
        }
      }
    }
  }

  // A term counts once, and the order that terms are given in can't change how a score is rounded.
  distinct_terms = each_once(terms)
  match_lists = find_each(generation, distinct_terms)
  all_hits = ranking.rank(generation.spans(), match_lists, needs)
  hits = without(all_hits, find_each(generation, ruled_out))
  results = Results {
    best: fetch(generation, hits.first_items(limit)),
    match_count: hits.size,
    terms: count_each(distinct_terms, match_lists),
  }

  prove every encoding: Encoding {
    if generation.is_from(encoding) {
      is_answer(results, encoding.corpus.cards, distinct_terms, ruled_out, needs, limit)
    }
  } by {
    prove every number, card in encoding.corpus.cards {
      hits.any(hit => hit.card == number) == is_wanted(card, distinct_terms, ruled_out, needs)
    }

    best_hits_are_the_answer(
      results, hits, encoding.corpus.cards, distinct_terms, ruled_out, needs, limit,
    )
  }

  results
}

fn count_each(terms: [Term], match_lists: [List<Matches>]) -> List<Counted> {
  claim every cards: List<Card> {
    if ranking.are_matches(match_lists, cards, terms) { are_counted(result, cards, terms) }
  }

  List.filled_by(terms.size, at => Counted { term: terms[at], card_count: match_lists[at].size })
}

fn find_each(generation: Generation, terms: [Term]) -> List<List<Matches>> {
  proved require not generation.is_outdated

  claim every encoding: Encoding {
    if succeeds and generation.is_from(encoding) {
      ranking.are_matches(result, encoding.corpus.cards, terms)
    }
  }

  breaks = if terms.all(term => term.scope is :whole_card) { [] } else { generation.breaks() }
  terms.map(term => generation.spans().find(generation.positions_of(term.phrase), breaks, term))
}

// The hits whose cards are in none of `match_lists`.
fn without(take hits: List<Hit>, match_lists: [List<Matches>]) -> List<Hit> {
  claim if ranking.is_best_first(old hits) { ranking.is_best_first(result) }
  claim every hit in result { (old hits).any(each => identical(each, hit)) }
  claim every card: Size {
    result.any(hit => hit.card == card)
      == ((old hits).any(hit => hit.card == card)
        and match_lists.all(list => not corpus.has_card(list, card)))
  }

  for list in match_lists {
    cards = Set.of(list.map(matches => matches.card))
    hits.retain(hit => not cards.has(hit.card))
  }

  hits
}

fn fetch(generation: Generation, hits: [Hit]) -> List<Found> {
  claim every encoding: Encoding {
    if succeeds and generation.is_from(encoding) {
      are_fetched(result, hits, encoding.corpus.cards)
    }
  }

  hits.map(hit => Found { card: generation.card_numbered(hit.card), score: hit.score })
}
