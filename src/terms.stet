// What a debater can search for, and how it's typed.
import ./words

// A word of a search. With a star, it stands for every word that begins with its letters.
pub data Pattern { letters: Text, has_star: Bool = false }
pub Pattern is Ordered

pub spec fn Pattern.stands_for(self, word: Str) -> Bool {
  if @has_star { word.starts_with(@letters) } else { word == @letters }
}

// Several words, or just one.
pub type Phrase = List<Pattern> where not it.is_empty()

// Where in a card a term may match.
pub table Scope | label: Str {
  whole_card    | ""
  summary       | "summary:"
  citation      | "citation:"
  passage       | "passage:"
}

pub data Term { phrase: Phrase, scope: Scope }

// `distinct` has each of `terms` once, in an order that doesn't depend on the one they were given
// in.
pub spec fn is_each_once(distinct: [Term], terms: [Term]) -> Bool {
  distinct.strictly_sorted((a, b) => a.is_before(b))
    and every term in terms { distinct.has(term) }
    and every term in distinct { terms.has(term) }
}

pub fn each_once(terms: [Term]) -> List<Term> {
  claim is_each_once(result, terms)

  var distinct = Set.of(terms).keys()
  prove is_strict_weak_order(distinct, (a, b) => a.is_before(b))
  distinct.sort_with((a, b) => a.is_before(b))
  distinct
}

fn Term.is_before(self, other: Term) -> Bool {
  if @phrase == other.phrase { Int(@scope) < Int(other.scope) } else { @phrase < other.phrase }
}

pub table Problem | message: Str {
  no_words        | "has no words in it"
  stray_star      | "has a * that isn't at the end of a word"
}

pub data BadTerm { text: Text, problem: Problem }

pub fn parse(text: Str) -> Term fails BadTerm {
  scope = scope_of(text)
  patterns = parse_phrase(text[scope.label.size..]) else fail BadTerm { text, problem: :stray_star }
  Term { phrase: Phrase.of(patterns) else fail BadTerm { text, problem: :no_words }, scope }
}

fn scope_of(text: Str) -> Scope {
  lowered = text.lower_ascii()
  for part in [Scope.summary, :citation, :passage] {
    if lowered.starts_with(part.label) { return part }
  }

  :whole_card
}

// Returns none if a star isn't at the end of a word.
fn parse_phrase(text: Str) -> List<Pattern>? {
  var phrase = List<Pattern>()
  stretches = text.split('*').list()
  for at, stretch in stretches {
    for letters in take words.split(stretch) { phrase.push(Pattern { letters }) }

    after_star = stretches.get(at + 1) else break
    if not ends_in_word(stretch) or starts_in_word(after_star) { return none }
    phrase[phrase.size - 1].has_star = true
  }

  phrase
}

// These ask whether more letters would join a word. That leaves it to the splitter to say what an
// accent, a soft hyphen or a letter such as ŀ does beside a star. They add two, since one alone
// could be joined across a full stop.
fn ends_in_word(text: Str) -> Bool { words.split("{text}xx").last() != "xx" }
fn starts_in_word(text: Str) -> Bool { words.split("xx{text}").first() != "xx" }
