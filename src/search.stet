// Answers a search from a generation.
import ./cards { Card }
import ./generation { Generation }
import ./ranking { Needs }
import ./words

// The words of a phrase, or a single word.
pub type Term = List<Text> where not it.is_empty()

// Returns none if `text` has no words.
pub fn parse_term(text: Str) -> Term? { Term.of(words.split(text)) }

pub data Found { card: Card, score: F64 }

// `best` is at most `limit` of the `match_count` cards that match, with the best first.
pub data Results { best: List<Found>, match_count: Size }

pub fn run(generation: Generation, terms: [Term], needs: Needs, limit: Int) -> Results {
  // A term counts once, and the order that terms are given in can't change how a score is rounded.
  var distinct_terms = terms.sorted()
  distinct_terms.dedup()

  matches = distinct_terms.map(term => generation.spans().find(generation.positions_of(term), term))

  hits = ranking.rank(generation.spans(), matches, needs)
  best = hits.first_items(limit).map(hit => {
    Found { card: generation.card_numbered(hit.card), score: hit.score }
  })

  Results { best, match_count: hits.size }
}
