// The index of a whole list of cards. A card's number is its place in that list.
part proofs/corpus

import ./cards { Card }
import ./index { Index }
import ./terms { Pattern, Scope, Term }
import ./words

// Each part ends with an empty slot.
const empty_slots_per_card = 3

// Which of the index's slots belong to which card. All the statistics on lengths come from this.
pub data Spans { ends: List<Size> }
  where every card in 0..ends.size {
    ends[card] >= (if card == 0 { 0 } else { ends[card - 1] }) + empty_slots_per_card
  }

// The slots where a card's citation and passage start.
pub data Breaks { citation: Size, passage: Size }

pub type Corpus {
  pub readonly index: Index,
  pub readonly spans: Spans,
  pub readonly breaks: List<Breaks>,
  pub readonly cards: ProofOnly<List<Card>>,
}
  claim lays_out(@cards, @index.slots, @spans.ends)
  claim are_breaks(@breaks, @cards, @spans.ends)

// Each card's span has all the words of its three parts, and there's nothing outside the spans.
spec fn lays_out(cards: [Card], slots: [Text?], ends: [Size]) -> Bool {
  ends.size == cards.size
    and slots.size == start_of(ends, ends.size)
    and every number, card in cards {
      start_of(ends, number) <= ends[number] <= slots.size
        and slots[start_of(ends, number)..ends[number]] == card_slots(card)
    }
}

spec fn are_breaks(breaks: [Breaks], cards: [Card], ends: [Size]) -> Bool {
  breaks.size == cards.size and every number, card in cards {
    breaks[number].citation == start_of(ends, number) + words.of(card.summary).size + 1
      and breaks[number].passage == breaks[number].citation + words.of(card.citation).size + 1
  }
}

spec fn start_of(ends: [Size], number: Int) -> Int { ends.get(number - 1) else 0 }

spec fn card_slots(card: Card) -> [Text?] {
  part_slots(words.of(card.summary))
    + part_slots(words.of(card.citation))
    + part_slots(words.of(card.passage))
}

spec fn part_slots(part: [Text]) -> [Text?] { part.map(word => some(word)) + [none] }

// A card's length in words.
pub spec fn length(card: Card) -> Int {
  words.of(card.summary).size + words.of(card.citation).size + words.of(card.passage).size
}

// This takes nothing from any earlier index, so a card that's gone can't affect it.
pub fn build(cards: [Card]) -> Corpus {
  claim result.cards == cards

  var index = Index.new(), ends = List<Size>(), breaks = List<Breaks>()
  for done, card in cards {
    invariant lays_out(cards[..done], index.slots, ends)
    invariant are_breaks(breaks, cards[..done], ends)

    index.add_part(words.split(card.summary))
    citation = index.slot_count
    index.add_part(words.split(card.citation))
    breaks.push(Breaks { citation, passage: index.slot_count })
    index.add_part(words.split(card.passage))
    ends.push(index.slot_count)
  }

  Corpus { index, spans: Spans { ends }, breaks, cards: proof_only(cards) }
}

pub fn Spans.card_count(self) -> Size {
  claim every corpus: Corpus {
    if self == corpus.spans { result == corpus.cards.size }
  }

  @ends.size
}

pub fn Spans.slot_count(self) -> Size { @ends.last() else 0 }

pub fn Spans.word_count(self) -> Int {
  claim every corpus: Corpus {
    if self == corpus.spans { result == corpus.cards.sum(card => length(card)) }
  } by {
    spans_add_up(corpus, corpus.cards.size)
  }

  @slot_count() - empty_slots_per_card * @card_count()
}

pub fn Spans.words_in(self, card: Size) -> Int {
  claim every corpus: Corpus {
    if self == corpus.spans { result == length(corpus.cards[card]) }
  }

  start = if card == 0 { 0 } else { @ends[card - 1] }
  @ends[card] - start - empty_slots_per_card
}

pub data Matches { card: Size, count: Int }

// How often the term's words are adjacent and in order within one of the card's parts, counting
// only the parts that the term is for.
pub spec fn times_in(card: Card, term: Term) -> Int {
  opaque

  summary = times_in_part(words.of(card.summary), term.phrase)
  citation = times_in_part(words.of(card.citation), term.phrase)
  passage = times_in_part(words.of(card.passage), term.phrase)
  match term.scope {
    :whole_card => summary + citation + passage
    :summary => summary
    :citation => citation
    :passage => passage
  }
}

spec fn times_in_part(part: [Text], phrase: [Pattern]) -> Int {
  range_list(0, part.size).count(start => is_at(part, start, phrase))
}

spec fn is_at(part: [Text], start: Int, phrase: [Pattern]) -> Bool {
  0 <= start <= part.size - phrase.size
    and every offset in 0..phrase.size { phrase[offset].stands_for(part[start + offset]) }
}

// `matches` has each card that has the term, once, with how often it does, and no other card.
pub spec fn lists_matches(matches: [Matches], cards: [Card], term: Term) -> Bool {
  is_by_card(matches)
    and matches.size == cards.count(card => times_in(card, term) > 0)
    and every each in matches {
      each.card < cards.size and each.count == times_in(cards[each.card], term)
    }
    and every number, card in cards { has_card(matches, number) == (times_in(card, term) > 0) }
}

pub spec fn is_by_card(matches: [Matches]) -> Bool {
  every later in 0..matches.size {
    every earlier in 0..later { matches[earlier].card < matches[later].card }
  }
}

pub spec fn has_card(matches: [Matches], card: Int) -> Bool {
  any each in matches { each.card == card }
}

// The cards that have `term`. `fits` only needs to have the term's own words, and `breaks` is only
// needed for a term that's for one part.
pub fn Spans.find(self, fits: index.Fits, breaks: [Breaks], term: Term) -> List<Matches> {
  claim every corpus: Corpus {
    if are_inputs_from(corpus, self, fits, breaks, term) {
      lists_matches(result, corpus.cards, term)
    }
  }

  starts = index.find_phrase(fits, term.phrase)
  matches = @count_by_card(starts, breaks, term.scope)
  prove every corpus: Corpus {
    if are_inputs_from(corpus, self, fits, breaks, term) {
      lists_matches(matches, corpus.cards, term)
    }
  } by {
    groups_are_matches(corpus, breaks, term, starts, matches)
  }

  matches
}

// All that `find` reads for the term is as the corpus has it.
spec fn are_inputs_from(
  corpus: Corpus,
  spans: Spans,
  fits: index.Fits,
  breaks: [Breaks],
  term: Term,
) -> Bool {
  spans == corpus.spans
    and index.are_fits_from(corpus.index, fits, term.phrase)
    and (term.scope is :whole_card or breaks == corpus.breaks)
}

// The part that has `position`, which is in this card.
fn Breaks.part_at(self, position: Size) -> Scope {
  if position < @citation { :summary } else if position < @passage { :citation } else { :passage }
}

spec fn is_in_scope(position: Size, card: Int, breaks: [Breaks], scope: Scope) -> Bool {
  scope is :whole_card or (breaks.get(card) is some(its) and its.part_at(position) == scope)
}

spec fn count_in(
  positions: [Size],
  ends: [Size],
  card: Int,
  breaks: [Breaks],
  scope: Scope,
) -> Int {
  positions.count(position => {
    start_of(ends, card) <= position < (ends.get(card) else 0)
      and is_in_scope(position, card, breaks, scope)
  })
}

// `matches` says how many of `positions` are in scope in each card, and leaves out a card with
// none.
spec fn groups(
  matches: [Matches],
  positions: [Size],
  ends: [Size],
  breaks: [Breaks],
  scope: Scope,
) -> Bool {
  is_by_card(matches)
    and every each in matches {
      each.card < ends.size
        and each.count == count_in(positions, ends, each.card, breaks, scope) > 0
    }
    and every card in 0..ends.size {
      has_card(matches, card) or count_in(positions, ends, card, breaks, scope) == 0
    }
}

// Groups rising positions by the card that they're in, and leaves out those in other parts.
fn Spans.count_by_card(self, positions: [Size], breaks: [Breaks], scope: Scope) -> List<Matches> {
  claim if index.is_rising(positions) { groups(result, positions, @ends, breaks, scope) }

  proof ends_rise(self)
  var matches = List<Matches>(), card = 0
  for done, position in positions {
    invariant if index.is_rising(positions) {
      groups(matches, positions[..done], @ends, breaks, scope)
        and every later in done..positions.size { start_of(@ends, card) <= positions[later] }
    }

    while @ends[card] <= position {
      invariant if index.is_rising(positions) { start_of(@ends, card) <= position }

      card += 1
    }

    if scope is not :whole_card and breaks[card].part_at(position) != scope { continue }

    if edit matches.last() is some(last) and last.card == card {
      last.count += 1
    } else {
      matches.push(Matches { card, count: 1 })
    }
  }

  matches
}
