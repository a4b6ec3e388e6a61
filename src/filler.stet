// Drops words such as "the" from a search, so that a debater can type a claim as it was said.
import ./terms { Term }

const filler_words: List<Text> = [
  "a", "an", "and", "are", "as", "at", "be", "by", "for", "from", "in", "is", "of", "on", "or",
  "that", "the", "to", "was", "with",
]

// The terms to look for. If they're all filler, they all stay.
pub fn drop_from(typed: [Term]) -> List<Term> {
  if typed.all(is_filler) { typed } else { typed.filter(term => not is_filler(term)) }
}

// A star or a label shows that the word is meant, and a phrase needs every one of its words.
fn is_filler(term: Term) -> Bool {
  [word] = term.phrase else return false
  term.scope is :whole_card and not word.has_star and filler_words.has(word.letters)
}
