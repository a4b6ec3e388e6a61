// A generation is one file that holds every card and their whole index, and never changes.
//
// It has a block for each card, and one for each word's positions. Two directories lead to those,
// so a search reads only the words that it asks for and the cards that it shows.
import bytes { Bytes }
import io
import ./blocks { Damaged }
import ./cards { Card, Collection }
import ./corpus { Spans }
import ./directory { Directory, Entry }
import ./index

const format_mark = "evidence cards 1\n"

// The first generation is 1.
pub type Number = Int where it >= 1

data Root { number: Number, cards: Directory, words: Directory, spans: Spans }
Root is Bytes { is_saved = true }

data WordPositions { positions: List<Size> }
  where every at in 1..positions.size { positions[at - 1] < positions[at] }

WordPositions is Bytes { is_saved = true }

// The whole file, from nothing but the cards. They have to be in order of id.
pub fn encode(number: Number, sorted_cards: [Card]) -> List<u8> {
  var writer = blocks.Writer.new(format_mark)
  card_entries = sorted_cards.map(card => Entry { key: card.id, location: writer.put(card) })

  built = corpus.build(sorted_cards)
  word_entries = built.index.positions.keys().sorted().map(word => {
    Entry {
      key: word,
      location: writer.put(WordPositions { positions: built.index.positions[word] }),
    }
  })

  cards = directory.write(edit writer, card_entries)
  words = directory.write(edit writer, word_entries)
  writer.finish(Root { number, cards, words, spans: built.spans })
}

// It keeps its file open, so it stays the same even if another is published meanwhile.
pub type Generation { reader: blocks.Reader, root: Root }

pub fn Generation.open(take file: io.File) -> Generation {
  reader = blocks.Reader.open(file, format_mark)
  root = reader.get<Root>(reader.root)
  Generation { reader, root }
}

pub fn Generation.number(self) -> Number { @root.number }
pub fn Generation.spans(self) -> read Spans { @root.spans }

pub fn Generation.find_card(self, id: Str) -> Card? {
  @reader.get<Card>(try @root.cards.find(@reader, id))
}

pub fn Generation.card_numbered(self, number: Size) -> Card {
  @reader.get<Card>(@root.cards.numbered(@reader, number))
}

pub fn Generation.collection(self) -> Collection {
  var collection = Collection.new()
  for location in @root.cards.all(@reader) {
    collection.apply(:add(@reader.get<Card>(location))) catch cards.Refusal(_) { fail Damaged {} }
  }

  collection
}

// The part of the index that's about these words.
pub fn Generation.positions_of(self, words: [Text]) -> index.Positions {
  var found: index.Positions = Map()
  for word in Set.of(words) {
    location = @root.words.find(@reader, word) else continue
    saved = @reader.get<WordPositions>(location)
    if saved.positions.last() is some(last) and last >= @root.spans.slot_count() { fail Damaged {} }
    found[word] = take saved.positions
  }

  found
}

// Reads every byte, and fails unless the file is the one that its cards would make afresh.
pub fn Generation.check(self) {
  sorted_cards = @collection().sorted_cards()
  if not @reader.is_exactly(encode(@root.number, sorted_cards)) { fail Damaged {} }
}
