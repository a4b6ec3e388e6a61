// The index of a whole list of cards. A card's number is its place in that list.
part proofs/corpus

import ./cards { Card }
import ./index { Index }
import ./terms { Pattern }
import ./words

// Each field ends with an empty slot.
const empty_slots_per_card = 3

// Which of the index's slots belong to which card. All the statistics on lengths come from this.
pub data Spans { ends: List<Size> }
  where every card in 0..ends.size {
    ends[card] >= (if card == 0 { 0 } else { ends[card - 1] }) + empty_slots_per_card
  }

// The slots where a card's second and third fields start.
pub data Breaks { citation: Size, passage: Size }

pub type Corpus {
  pub readonly index: Index,
  pub readonly spans: Spans,
  pub readonly breaks: List<Breaks>,
  pub readonly cards: ProofOnly<List<Card>>,
}
  claim lays_out(@cards, @index.slots, @spans.ends)
  claim are_breaks(@breaks, @cards, @spans.ends)

// Each card's span has all the words of its three fields, and there's nothing outside the spans.
spec fn lays_out(cards: [Card], slots: [Text?], ends: [Size]) -> Bool {
  ends.size == cards.size
    and slots.size == start_of(ends, ends.size)
    and every number, card in cards {
      start_of(ends, number) <= ends[number] <= slots.size
        and slots[start_of(ends, number)..ends[number]] == card_slots(card)
    }
}

spec fn are_breaks(breaks: [Breaks], cards: [Card], ends: [Size]) -> Bool {
  breaks.size == cards.size and every number, card in cards {
    breaks[number].citation == start_of(ends, number) + words.of(card.summary).size + 1
      and breaks[number].passage == breaks[number].citation + words.of(card.citation).size + 1
  }
}

spec fn start_of(ends: [Size], number: Int) -> Int { ends.get(number - 1) else 0 }

spec fn card_slots(card: Card) -> [Text?] {
  field_slots(words.of(card.summary))
    + field_slots(words.of(card.citation))
    + field_slots(words.of(card.passage))
}

spec fn field_slots(field: [Text]) -> [Text?] { field.map(word => some(word)) + [none] }

// A card's length in words.
pub spec fn length(card: Card) -> Int {
  words.of(card.summary).size + words.of(card.citation).size + words.of(card.passage).size
}

// This takes nothing from any earlier index, so a card that's gone can't affect it.
pub fn build(cards: [Card]) -> Corpus {
  claim result.cards == cards

  var index = Index.new(), ends = List<Size>(), breaks = List<Breaks>()
  for done, card in cards {
    invariant lays_out(cards[..done], index.slots, ends)
    invariant are_breaks(breaks, cards[..done], ends)

    index.add_field(words.split(card.summary))
    citation = index.slot_count
    index.add_field(words.split(card.citation))
    breaks.push(Breaks { citation, passage: index.slot_count })
    index.add_field(words.split(card.passage))
    ends.push(index.slot_count)
  }

  Corpus { index, spans: Spans { ends }, breaks, cards: proof_only(cards) }
}

pub fn Spans.card_count(self) -> Size {
  claim every corpus: Corpus {
    if self == corpus.spans { result == corpus.cards.size }
  }

  @ends.size
}

pub fn Spans.slot_count(self) -> Size { @ends.last() else 0 }

pub fn Spans.word_count(self) -> Int {
  claim every corpus: Corpus {
    if self == corpus.spans { result == corpus.cards.sum(card => length(card)) }
  } by {
    spans_add_up(corpus, corpus.cards.size)
  }

  @slot_count() - empty_slots_per_card * @card_count()
}

pub fn Spans.words_in(self, card: Size) -> Int {
  claim every corpus: Corpus {
    if self == corpus.spans { result == length(corpus.cards[card]) }
  }

  start = if card == 0 { 0 } else { @ends[card - 1] }
  @ends[card] - start - empty_slots_per_card
}

pub data Matches { card: Size, count: Int }

// How often the words of `phrase` are adjacent and in order within one of the card's fields.
pub spec fn times_in(card: Card, phrase: [Pattern]) -> Int {
  opaque

  times_in_field(words.of(card.summary), phrase)
    + times_in_field(words.of(card.citation), phrase)
    + times_in_field(words.of(card.passage), phrase)
}

spec fn times_in_field(field: [Text], phrase: [Pattern]) -> Int {
  range_list(0, field.size).count(start => is_at(field, start, phrase))
}

spec fn is_at(field: [Text], start: Int, phrase: [Pattern]) -> Bool {
  0 <= start <= field.size - phrase.size
    and every offset in 0..phrase.size { phrase[offset].stands_for(field[start + offset]) }
}

// `matches` has each card that has the phrase, once, with how often it does, and no other card.
pub spec fn lists_matches(matches: [Matches], cards: [Card], phrase: [Pattern]) -> Bool {
  is_by_card(matches)
    and matches.size == cards.count(card => times_in(card, phrase) > 0)
    and every each in matches {
      each.card < cards.size and each.count == times_in(cards[each.card], phrase)
    }
    and every number, card in cards { has_card(matches, number) == (times_in(card, phrase) > 0) }
}

pub spec fn is_by_card(matches: [Matches]) -> Bool {
  every later in 0..matches.size {
    every earlier in 0..later { matches[earlier].card < matches[later].card }
  }
}

pub spec fn has_card(matches: [Matches], card: Int) -> Bool {
  any each in matches { each.card == card }
}

// The cards that have `phrase`. `fits` only needs to have the phrase's own words.
pub fn Spans.find(self, fits: index.Fits, phrase: [Pattern]) -> List<Matches> {
  require not phrase.is_empty()

  claim every corpus: Corpus {
    if self == corpus.spans and index.is_taken_from(corpus.index, fits, phrase) {
      lists_matches(result, corpus.cards, phrase)
    }
  }

  starts = index.find_phrase(fits, phrase)
  matches = @count_by_card(starts)
  prove every corpus: Corpus {
    if self == corpus.spans and index.is_taken_from(corpus.index, fits, phrase) {
      lists_matches(matches, corpus.cards, phrase)
    }
  } by {
    groups_are_matches(corpus, phrase, starts, matches)
  }

  matches
}

spec fn count_in(positions: [Size], ends: [Size], card: Int) -> Int {
  positions.count(position => start_of(ends, card) <= position < (ends.get(card) else 0))
}

// `matches` says how many of `positions` are in each card's span, and leaves out a span with none.
spec fn groups(matches: [Matches], positions: [Size], ends: [Size]) -> Bool {
  is_by_card(matches)
    and every each in matches {
      each.card < ends.size and each.count == count_in(positions, ends, each.card) > 0
    }
    and every card in 0..ends.size {
      has_card(matches, card) or count_in(positions, ends, card) == 0
    }
}

// Groups rising positions by the card that they're in.
fn Spans.count_by_card(self, positions: [Size]) -> List<Matches> {
  claim if index.is_rising(positions) { groups(result, positions, @ends) }

  proof ends_rise(self)
  var matches = List<Matches>(), card = 0
  for done, position in positions {
    invariant if index.is_rising(positions) {
      groups(matches, positions[..done], @ends)
        and every later in done..positions.size { start_of(@ends, card) <= positions[later] }
    }

    while @ends[card] <= position {
      invariant if index.is_rising(positions) { start_of(@ends, card) <= position }

      card += 1
    }

    if edit matches.last() is some(last) and last.card == card {
      last.count += 1
    } else {
      matches.push(Matches { card, count: 1 })
    }
  }

  matches
}
