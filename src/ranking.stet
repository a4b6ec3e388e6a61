// Ranks cards by BM25. A term is a word or a phrase, and a phrase counts as one term of its own.
import ./corpus { Matches, Spans }

const saturation = 1.2      // BM25's k1: the higher it is, the more each repeated match adds.
const length_effect = 0.75  // BM25's b: how much less a match counts in a long card, from 0 to 1.

pub type Needs = any_term | every_term
pub data Hit { card: Size, score: F64 }

data Tally { score: F64 = 0.0, terms_found: Int = 0 }

// `terms` has each term's matches. The best card comes first, and a tie goes to the lower number.
pub fn rank(spans: Spans, terms: [List<Matches>], needs: Needs) -> List<Hit> {
  average_length = F64(spans.word_count()) / F64(spans.card_count())
  var tallies = Map<Size, Tally>()
  for term in terms {
    weight = rarity(term.size, spans.card_count())
    for matches in term {
      relative_length = F64(spans.words_in(matches.card)) / average_length
      edit tally = tallies.get_or_insert(matches.card, Tally {})
      tally.score += weight * strength(matches.count, relative_length)
      tally.terms_found += 1
    }
  }

  var hits = List<Hit>()
  for card, tally in tallies {
    if needs is :any_term or tally.terms_found == terms.size {
      hits.push(Hit { card, score: tally.score })
    }
  }

  hits.sort_by(hit => (-hit.score, hit.card))
  hits
}

// This stays above zero, even for a term that every card has.
fn rarity(cards_with_term: Int, card_count: Int) -> F64 {
  (1.0 + (F64(card_count - cards_with_term) + 0.5) / (F64(cards_with_term) + 0.5)).ln()
}

fn strength(match_count: Int, relative_length: F64) -> F64 {
  damping = saturation * (1.0 - length_effect + length_effect * relative_length)
  F64(match_count) * (saturation + 1.0) / (F64(match_count) + damping)
}
