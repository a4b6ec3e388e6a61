// Ranks cards by BM25. A term is a word or a phrase, and a phrase counts as one term of its own.
part proofs/ranking

import ./cards { Card }
import ./corpus { Corpus, Matches, Spans, length, times_in }
import ./terms { Term }

const saturation = 1.2      // BM25's k1: the higher it is, the more each repeated match adds.
const length_effect = 0.75  // BM25's b: how much less a match counts in a long card, from 0 to 1.

pub type Needs = any_term | every_term
pub data Hit { card: Size, score: F64 }

// Whether a search for `terms` should find the card.
pub spec fn is_match(card: Card, terms: [Term], needs: Needs) -> Bool {
  terms.any(term => times_in(card, term) > 0)
    and (needs is :any_term or terms.all(term => times_in(card, term) > 0))
}

// The score of `card` among `cards`, worked out from their text alone.
pub spec fn bm25(card: Card, cards: [Card], terms: [Term]) -> F64 {
  term = terms.last() else return 0.0
  earlier = bm25(card, cards, terms[..terms.size - 1])
  if times_in(card, term) > 0 { earlier + bm25_term(card, cards, term) } else { earlier }
}

spec fn bm25_term(card: Card, cards: [Card], term: Term) -> F64 {
  having = cards.count(each => times_in(each, term) > 0)
  idf = (1.0 + (real(cards.size - having) + 0.5) / (real(having) + 0.5)).ln()
  average = real(cards.sum(each => length(each))) / real(cards.size)
  times = real(times_in(card, term))
  exact = idf
    * (times * (1.2 + 1.0) / (times + 1.2 * (1.0 - 0.75 + 0.75 * (real(length(card)) / average))))
  (exact * 1_099_511_627_776.0).round() / 1_099_511_627_776.0  // to the nearest 2^-40
}

// A claim's numbers have no limit, but every count in a real collection fits in an Int.
spec fn real(count: Int) -> F64 {
  if Int.min_value() <= count <= Int.max_value() { F64(count) } else { 0.0 }
}

// `hits` has just the cards that match, each with its score.
pub spec fn has_every_match(hits: [Hit], cards: [Card], terms: [Term], needs: Needs) -> Bool {
  every hit in hits {
    hit.card < cards.size and identical(hit.score, bm25(cards[hit.card], cards, terms))
  }
    and every number, card in cards {
      hits.any(hit => hit.card == number) == is_match(card, terms, needs)
    }
}

// No card comes twice or after a worse one, and a tie goes to the lower number.
pub spec fn is_best_first(hits: [Hit]) -> Bool {
  every later in 0..hits.size {
    every earlier in 0..later {
      hits[earlier].card != hits[later].card
        and not (hits[earlier].score < hits[later].score)
        and if hits[earlier].score == hits[later].score { hits[earlier].card < hits[later].card }
    }
  }
}

pub spec fn are_matches(match_lists: [List<Matches>], cards: [Card], terms: [Term]) -> Bool {
  match_lists.size == terms.size
    and every at in 0..match_lists.size { corpus.lists_matches(match_lists[at], cards, terms[at]) }
}

data Tally { score: F64 = 0.0, terms_found: Int = 0 }

// `match_lists` has each term's matches.
pub fn rank(spans: Spans, match_lists: [List<Matches>], needs: Needs) -> List<Hit> {
  claim is_best_first(result)
  claim every built: Corpus, terms: List<Term> {
    if spans == built.spans and are_matches(match_lists, built.cards, terms) {
      has_every_match(result, built.cards, terms, needs)
    }
  }

  var tallies = Map<Size, Tally>()
  for done, term_matches in match_lists {
    invariant every built: Corpus, terms: List<Term> {
      if spans == built.spans and are_matches(match_lists, built.cards, terms) {
        is_tallied(tallies, built.cards, terms[..done])
      }
    }

    add_term(edit tallies, spans, term_matches)
  }

  best_first(tallies, if needs is :every_term { match_lists.size } else { 1 })
}

fn add_term(edit tallies: Map<Size, Tally>, spans: Spans, term_matches: [Matches]) {
  claim every built: Corpus, term: Term {
    if spans == built.spans and corpus.lists_matches(term_matches, built.cards, term) {
      is_added(tallies, old tallies, term_matches, built.cards, term)
    }
  }

  spec before = tallies
  average_length = F64(spans.word_count()) / F64(spans.card_count())
  weight = rarity(term_matches.size, spans.card_count())
  for done, matches in term_matches {
    invariant every built: Corpus, term: Term {
      if spans == built.spans and corpus.lists_matches(term_matches, built.cards, term) {
        is_added(tallies, before, term_matches[..done], built.cards, term)
      }
    }

    relative_length = F64(spans.words_in(matches.card)) / average_length
    edit tally = tallies.get_or_insert(matches.card, Tally {})
    tally.score += in_whole_steps(weight * strength(matches.count, relative_length))
    tally.terms_found += 1
  }
}

fn best_first(tallies: Map<Size, Tally>, terms_needed: Int) -> List<Hit> {
  claim is_best_first(result)
  claim every hit in result {
    tallies.get(hit.card) is some(tally)
      and identical(hit.score, tally.score)
      and tally.terms_found >= terms_needed
  }

  claim every card, tally in tallies {
    if tally.terms_found >= terms_needed { result.any(hit => hit.card == card) }
  }

  var hits = List<Hit>()
  for card, tally in tallies {
    invariant every hit in hits {
      not _rest.has(hit.card)
        and tallies.get(hit.card) is some(its)
        and identical(hit.score, its.score)
        and its.terms_found >= terms_needed
    }

    invariant every later in 0..hits.size {
      every earlier in 0..later { hits[earlier].card != hits[later].card }
    }

    if tally.terms_found >= terms_needed { hits.push(Hit { card, score: tally.score }) }
  }

  hits.sort_by(hit => (-hit.score, hit.card))
  hits
}

// A sum of floats depends on their order, so two cards with the same scores for different terms
// might not tie. Multiples of 2^-40 add up exactly, as far as a score of 8,192.
fn in_whole_steps(score: F64) -> F64 { (score * steps_per_point).round() / steps_per_point }

const steps_per_point = F64(1 << 40)

// This stays above zero, even for a term that every card has.
fn rarity(cards_with_term: Int, card_count: Int) -> F64 {
  (1.0 + (F64(card_count - cards_with_term) + 0.5) / (F64(cards_with_term) + 0.5)).ln()
}

fn strength(match_count: Int, relative_length: F64) -> F64 {
  damping = saturation * (1.0 - length_effect + length_effect * relative_length)
  F64(match_count) * (saturation + 1.0) / (F64(match_count) + damping)
}
