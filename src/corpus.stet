// The index of a whole list of cards. A card's number is its place in that list.
import ./cards { Card }
import ./index { Index }
import ./words

// Each field ends with an empty slot.
const empty_slots_per_card = 3

// Which of the index's slots belong to which card. All the statistics on lengths come from this.
pub data Spans { ends: List<Size> }
  where every card in 0..ends.size {
    ends[card] >= (if card == 0 { 0 } else { ends[card - 1] }) + empty_slots_per_card
  }

pub data Corpus { index: Index, spans: Spans }

// This takes nothing from any earlier index, so a card that's gone can't affect it.
pub fn build(cards: [Card]) -> Corpus {
  var index = Index.new(), ends = List<Size>()
  for card in cards {
    index.add_field(words.split(card.summary))
    index.add_field(words.split(card.citation))
    index.add_field(words.split(card.passage))
    ends.push(index.slot_count)
  }

  Corpus { index, spans: Spans { ends } }
}

pub fn Spans.card_count(self) -> Size { @ends.size }
pub fn Spans.slot_count(self) -> Size { @ends.last() else 0 }
pub fn Spans.word_count(self) -> Int { @slot_count() - empty_slots_per_card * @card_count() }

pub fn Spans.words_in(self, card: Size) -> Int {
  start = if card == 0 { 0 } else { @ends[card - 1] }
  @ends[card] - start - empty_slots_per_card
}

pub data Matches { card: Size, count: Int }

// Groups rising positions by the card that they're in.
pub fn Spans.count_by_card(self, positions: [Size]) -> List<Matches> {
  var matches = List<Matches>(), card = 0
  for position in positions {
    while @ends[card] <= position { card += 1 }
    if edit matches.last() is some(last) and last.card == card {
      last.count += 1
    } else {
      matches.push(Matches { card, count: 1 })
    }
  }

  matches
}
