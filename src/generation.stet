// A generation is one file that holds every card and their whole index, and never changes.
//
// It has a block for each card, and one for each word's positions. Two directories lead to those,
// so a search reads only the words that it asks for and the cards that it shows. One more block
// says where each card's parts start, and only a search of one part reads that.
part rescue

import bytes { Bytes }
import io
import ./blocks { Damaged }
import ./cards { Card, Collection }
import ./corpus { Breaks, Corpus, Spans }
import ./directory { Directory, Entry }
import ./index
import ./terms { Pattern }

// No checksum covers a mark, so they differ in several bytes, and one damaged byte can't turn one
// into another. The earlier formats keep their cards as this one does, but their indexes have
// other words, and formats 1 and 2 don't have the cards' breaks.
const format_mark = "evidence cards: 4th format\n"
const format_3_mark = "evidence cards, format 3\n"
const format_2_mark = "evidence cards v2\n"
const format_1_mark = "evidence cards 1\n"

// The first generation is 1.
pub type Number = Int where it >= 1

data Root {
  number: Number,
  cards: Directory,
  words: Directory,
  spans: Spans,
  breaks: blocks.Location? = none,  // Only formats 1 and 2 have none.
}

Root is Bytes { is_saved = true }

data CardBreaks { breaks: List<Breaks> }
CardBreaks is Bytes { is_saved = true }

data WordPositions { positions: List<Size> }
  where every at in 1..positions.size { positions[at - 1] < positions[at] }

WordPositions is Bytes { is_saved = true }

// A file's bytes, and what `encode` made them from. Only claims use it: `encode` shows that its
// file has one, and each reader says what it returns for any that the file has.
pub type Encoding {
  pub contents: List<u8>,
  pub corpus: Corpus,
  root: Root,
  card_entries: List<Entry>,
  word_entries: List<Entry>,
}

pub spec fn Encoding.number(self) -> Int { @root.number }

// The file has the corpus's cards, in order of id. Its index may be outdated, or damaged.
pub spec fn Encoding.has_its_cards(self) -> Bool {
  blocks.has_root(@contents, @root)
    and @root.cards.lists(@card_entries, @contents)
    and has_cards(@contents, @card_entries, @corpus.cards)
}

// It has their whole index too.
pub spec fn Encoding.is_whole(self) -> Bool {
  @has_its_cards()
    and @root.spans == @corpus.spans
    and @root.breaks is some(location)
    and any saved: CardBreaks {
      blocks.has_block(@contents, location, saved) and saved.breaks == @corpus.breaks
    }
    and @root.words.lists(@word_entries, @contents)
    and has_positions(@contents, @word_entries, @corpus.index.positions)
    and every word, _ in @corpus.index.positions { @word_entries.any(entry => entry.key == word) }
}

spec fn has_cards(contents: [u8], entries: [Entry], cards: [Card]) -> Bool {
  entries.size == cards.size and every at in 0..cards.size {
    entries[at].key == cards[at].id and blocks.has_block(contents, entries[at].location, cards[at])
  }
}

spec fn has_positions(contents: [u8], entries: [Entry], positions: index.Positions) -> Bool {
  every entry in entries {
    any saved: WordPositions {
      blocks.has_block(contents, entry.location, saved)
        and positions.get(entry.key) == saved.positions
    }
  }
}

// `contents` is the file of generation `number`, which has just `cards`.
pub spec fn is_file_of(contents: [u8], number: Int, cards: [Card]) -> Bool {
  any encoding: Encoding {
    encoding.is_whole()
      and encoding.contents == contents
      and encoding.number() == number
      and encoding.corpus.cards == cards
  }
}

// The whole file, from nothing but the cards. They have to be in order of id.
pub fn encode(number: Number, sorted_cards: [Card]) -> List<u8> {
  claim is_file_of(result, number, sorted_cards)

  var writer = blocks.Writer.new(format_mark)
  card_entries = put_cards(edit writer, sorted_cards)
  built = corpus.build(sorted_cards)
  spec whole = built
  word_entries = put_positions(edit writer, built.index.positions)
  breaks = writer.put(CardBreaks { breaks: built.breaks })

  cards = directory.write(edit writer, card_entries)
  words = directory.write(edit writer, word_entries)
  root = Root { number, cards, words, spans: built.spans, breaks }
  contents = writer.finish(root)

  spec encoding = Encoding { contents, corpus: whole, root, card_entries, word_entries }
  prove encoding.is_whole()
  contents
}

fn put_cards(edit writer: blocks.Writer, cards: [Card]) -> List<Entry> {
  claim (old writer.contents).is_prefix_of(writer.contents)

  // The blocks are in the finished file, whatever is written after them.
  claim every file: List<u8> {
    if writer.contents.is_prefix_of(file) { has_cards(file, result, cards) }
  }

  cards.map(card => Entry { key: card.id, location: writer.put(card) })
}

fn put_positions(edit writer: blocks.Writer, positions: index.Positions) -> List<Entry> {
  claim (old writer.contents).is_prefix_of(writer.contents)
  claim every word, _ in positions { result.any(entry => entry.key == word) }
  claim every file: List<u8> {
    if writer.contents.is_prefix_of(file) { has_positions(file, result, positions) }
  }

  var entries = List<Entry>()
  words = positions.keys().sorted()
  for done, word in words {
    invariant entries.size == done and every at in 0..done { entries[at].key == words[at] }

    location = writer.put(WordPositions { positions: positions[word] })
    entries.push(Entry { key: word, location })
  }

  entries
}

// It keeps its file open, so it stays the same even if another is published meanwhile.
pub type Generation {
  reader: blocks.Reader,
  root: Root,
  pub readonly is_outdated: Bool,  // It's in an earlier format, so only its cards can be used.
}

// This generation was opened from the encoding's file, and every read so far has agreed with it.
pub spec fn Generation.has_cards_from(self, encoding: Encoding) -> Bool {
  encoding.has_its_cards() and encoding.root == @root and @reader.has_read(encoding.contents)
}

// The same, and that file's index is whole.
pub spec fn Generation.is_from(self, encoding: Encoding) -> Bool {
  @has_cards_from(encoding) and encoding.is_whole()
}

pub spec fn Generation.name(self) -> Str { @reader.name() }

pub fn Generation.open(take file: io.File) -> Generation {
  claim if succeeds { result.name() == (old file).name }
  claim every encoding: Encoding {
    if succeeds and encoding.has_its_cards() and io.holds((old file).name, encoding.contents) {
      result.has_cards_from(encoding)
    }
  }

  // A file with any other mark is refused.
  claim every contents: List<u8> {
    if succeeds and io.holds((old file).name, contents) {
      if result.is_outdated {
        contents.starts_with(format_1_mark)
          or contents.starts_with(format_2_mark)
          or contents.starts_with(format_3_mark)
      } else {
        contents.starts_with(format_mark)
      }
    }
  }

  earlier_mark = [format_1_mark, format_2_mark, format_3_mark].first_where(
    mark => file.read_exact(0, mark.size) == mark.bytes
  )
  reader = blocks.Reader.open(file, earlier_mark else format_mark)
  root = reader.get<Root>(reader.root)
  Generation { reader, root, is_outdated: earlier_mark is not none }
}

pub fn Generation.number(self) -> Number { @root.number }

pub fn Generation.spans(self) -> read Spans {
  proved require not @is_outdated

  @root.spans
}

pub fn Generation.breaks(self) -> List<Breaks> {
  proved require not @is_outdated

  claim every encoding: Encoding {
    if succeeds and @is_from(encoding) { result == encoding.corpus.breaks }
  }

  saved = @reader.get<CardBreaks>(@root.breaks else fail Damaged {})
  if saved.breaks.size != @root.spans.card_count() { fail Damaged {} }
  take saved.breaks
}

pub fn Generation.find_card(self, id: Str) -> Card? {
  claim every encoding: Encoding {
    if succeeds and @has_cards_from(encoding) {
      match result {
        some(card) => card.id == id and encoding.corpus.cards.has(card)
        none => encoding.corpus.cards.all(card => card.id != id)
      }
    }
  }

  @card_at(try @root.cards.find(@reader, id))
}

pub fn Generation.card_numbered(self, number: Size) -> Card {
  claim every encoding: Encoding {
    if succeeds and @has_cards_from(encoding) { encoding.corpus.cards.get(number) == result }
  }

  @card_at(@root.cards.numbered(@reader, number))
}

fn Generation.card_at(self, location: blocks.Location) -> Card {
  claim every encoding: Encoding {
    if succeeds and @has_cards_from(encoding) {
      every at, entry in encoding.card_entries {
        if entry.location == location {
          encoding.corpus.cards.get(at) == result and result.id == entry.key
        }
      }
    }
  }

  // For a rescue: in a damaged file, the card reads as it was written, or its own block is at
  // fault.
  claim every encoding: Encoding, contents: List<u8> {
    if @is_damaged_from(encoding, contents) {
      every at, entry in encoding.card_entries {
        if entry.location == location {
          if succeeds {
            encoding.corpus.cards.get(at) == result
          } else {
            blocks.is_unreadable(contents, location)
          }
        }
      }
    }
  }

  @reader.get<Card>(location)
}

pub fn Generation.collection(self) -> Collection {
  claim every encoding: Encoding {
    if succeeds and @has_cards_from(encoding) { result.is_of(encoding.corpus.cards) }
  }

  locations = @root.cards.all(@reader)
  var collection = Collection.new()
  spec var added: List<Card> = []
  for done, location in locations {
    invariant added.size == done and collection.is_of(added)
    invariant every encoding: Encoding {
      if @has_cards_from(encoding) {
        locations == encoding.card_entries.map(entry => entry.location)
          and added.is_prefix_of(encoding.corpus.cards)
      }
    }

    card = @card_at(location)
    spec added = added + [card]
    collection.apply(:add(card)) catch cards.Refusal(_) { fail Damaged {} }
  }

  collection
}

// What the index has for these words.
pub fn Generation.positions_of(self, phrase: [Pattern]) -> index.Fits {
  proved require not @is_outdated

  claim every encoding: Encoding {
    if succeeds and @is_from(encoding) {
      index.are_fits_from(encoding.corpus.index, result, phrase)
    }
  }

  var found: index.Fits = Map()
  for done, pattern in phrase {
    invariant every encoding: Encoding {
      if @is_from(encoding) {
        every each in phrase[..done] { found.has(each) } and every each, positions in found {
          index.lists_fits(positions, encoding.corpus.index.slots, each)
        }
      }
    }

    if found.has(pattern) { continue }

    found[pattern] = if pattern.has_star {
      @positions_of_prefix(pattern.letters)
    } else {
      @positions_of_word(pattern.letters) else []
    }
  }

  found
}

fn Generation.positions_of_word(self, word: Text) -> List<Size>? {
  claim every encoding: Encoding {
    if succeeds and @is_from(encoding) { result == encoding.corpus.index.positions.get(word) }
  }

  location = try @root.words.find(@reader, word)
  saved = @reader.get<WordPositions>(location)
  prove every encoding: Encoding {
    if @is_from(encoding) {
      any entry in encoding.word_entries { entry.key == word and entry.location == location }
    }
  }

  @check_positions(saved.positions)
  take saved.positions
}

fn Generation.positions_of_prefix(self, prefix: Text) -> List<Size> {
  claim every encoding: Encoding {
    if succeeds and @is_from(encoding) {
      index.lists_fits(result, encoding.corpus.index.slots, Pattern {
        letters: prefix,
        has_star: true,
      })
    }
  }

  entries = @root.words.starting_with(@reader, prefix)

  // Each word that starts this way has an entry.
  prove every encoding: Encoding, at: Size {
    if @is_from(encoding)
        and at < encoding.corpus.index.slots.size
        and encoding.corpus.index.slots[at] is some(word)
        and word.starts_with(prefix) {
      any entry in entries { entry.key == word }
    }
  }

  var positions = @positions_of_entries(entries)
  spec unsorted = positions
  positions.sort_by_int(position => position)
  positions.dedup()
  prove every at: Size { positions.has(at) == unsorted.has(at) }
  @check_positions(positions)
  positions
}

// All the positions of these words, in no order. They have to be neighbors in the list of words, so
// that their blocks lie together.
fn Generation.positions_of_entries(self, entries: [Entry]) -> List<Size> {
  claim every encoding: Encoding {
    if succeeds
        and @is_from(encoding)
        and every entry in entries { encoding.word_entries.has(entry) } {
      are_positions(result, entries, encoding.corpus.index.slots)
    }
  }

  if entries.is_empty() { return [] }

  run = @reader.read_run(entries[0].location, entries[entries.size - 1].location)
  var positions = List<Size>()
  for done, entry in entries {
    invariant every encoding: Encoding {
      if @is_from(encoding) and every each in entries { encoding.word_entries.has(each) } {
        are_positions(positions, entries[..done], encoding.corpus.index.slots)
      }
    }

    saved = run.get<WordPositions>(entry.location)
    prove every encoding: Encoding {
      if @is_from(encoding) and encoding.word_entries.has(entry) {
        encoding.corpus.index.positions.get(entry.key) == saved.positions
      }
    }

    positions.extend(saved.positions)
  }

  positions
}

spec fn are_positions(positions: [Size], entries: [Entry], slots: [Text?]) -> Bool {
  every at: Size {
    positions.has(at) == (at < slots.size and any entry in entries { slots[at] == entry.key })
  }
}

fn Generation.check_positions(self, rising: [Size]) {
  if rising.last() is some(last) and last >= @root.spans.slot_count() { fail Damaged {} }
}

// Reads every byte, and fails unless the file is the one that its cards would make afresh.
pub fn Generation.check(self) {
  proved require not @is_outdated

  sorted_cards = @collection().sorted_cards()
  if not @reader.is_exactly(encode(@root.number, sorted_cards)) { fail Damaged {} }
}
