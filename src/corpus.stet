// The index of a whole list of cards. A card's number is its place in that list.
import ./cards { Card }
import ./index { Index }
import ./words

// Each field ends with an empty slot.
const empty_slots_per_card = 3

// Which of the index's slots belong to which card. All the statistics on lengths come from this.
pub data Spans { ends: List<Size> }
  where every card in 0..ends.size {
    ends[card] >= (if card == 0 { 0 } else { ends[card - 1] }) + empty_slots_per_card
  }

pub type Corpus {
  pub readonly index: Index,
  pub readonly spans: Spans,
  pub readonly cards: ProofOnly<List<Card>>,
}
  claim lays_out(@cards, @index.slots, @spans.ends)

// Each card's span has all the words of its three fields, and there's nothing outside the spans.
spec fn lays_out(cards: [Card], slots: [Text?], ends: [Size]) -> Bool {
  ends.size == cards.size
    and slots.size == start_of(ends, ends.size)
    and every number, card in cards {
      start_of(ends, number) <= ends[number] <= slots.size
        and slots[start_of(ends, number)..ends[number]] == card_slots(card)
    }
}

spec fn start_of(ends: [Size], number: Int) -> Int { ends.get(number - 1) else 0 }

spec fn card_slots(card: Card) -> [Text?] {
  field_slots(words.of(card.summary))
    + field_slots(words.of(card.citation))
    + field_slots(words.of(card.passage))
}

spec fn field_slots(field: [Text]) -> [Text?] { field.map(word => some(word)) + [none] }

// A card's length in words.
pub spec fn length(card: Card) -> Int {
  words.of(card.summary).size + words.of(card.citation).size + words.of(card.passage).size
}

// This takes nothing from any earlier index, so a card that's gone can't affect it.
pub fn build(cards: [Card]) -> Corpus {
  claim result.cards == cards

  var index = Index.new(), ends = List<Size>()
  for done, card in cards {
    invariant lays_out(cards[..done], index.slots, ends)

    index.add_field(words.split(card.summary))
    index.add_field(words.split(card.citation))
    index.add_field(words.split(card.passage))
    ends.push(index.slot_count)
  }

  Corpus { index, spans: Spans { ends }, cards: proof_only(cards) }
}

pub fn Spans.card_count(self) -> Size {
  claim every corpus: Corpus {
    if self == corpus.spans { result == corpus.cards.size }
  }

  @ends.size
}

pub fn Spans.slot_count(self) -> Size { @ends.last() else 0 }

pub fn Spans.word_count(self) -> Int {
  claim every corpus: Corpus {
    if self == corpus.spans { result == corpus.cards.sum(card => length(card)) }
  } by {
    spans_add_up(corpus, corpus.cards.size)
  }

  @slot_count() - empty_slots_per_card * @card_count()
}

proof fn spans_add_up(corpus: Corpus, count: Int) {
  require 0 <= count <= corpus.cards.size
  decreases count

  claim start_of(corpus.spans.ends, count)
    == corpus.cards[..count].sum(card => length(card)) + empty_slots_per_card * count

  if count > 0 { spans_add_up(corpus, count - 1) }
}

pub fn Spans.words_in(self, card: Size) -> Int {
  claim every corpus: Corpus {
    if self == corpus.spans { result == length(corpus.cards[card]) }
  }

  start = if card == 0 { 0 } else { @ends[card - 1] }
  @ends[card] - start - empty_slots_per_card
}

pub data Matches { card: Size, count: Int }

// Groups rising positions by the card that they're in.
pub fn Spans.count_by_card(self, positions: [Size]) -> List<Matches> {
  var matches = List<Matches>(), card = 0
  for position in positions {
    while @ends[card] <= position { card += 1 }
    if edit matches.last() is some(last) and last.card == card {
      last.count += 1
    } else {
      matches.push(Matches { card, count: 1 })
    }
  }

  matches
}
