// Reads the cards that are still whole in a damaged generation. It needs none of the words.
part of generation

pub type Loss =
  | card(id: Text)
  | page(first_id: Text)  // a page of the list of cards, and so every card on it

// Both lists are in order of id.
pub data Rescue { cards: List<Card>, losses: List<Loss>, published_count: Size }

// This generation was opened from `contents`, which is the encoding's file with any damage that
// spares the root and doesn't get past a checksum.
spec fn Generation.is_damaged_from(self, encoding: Encoding, contents: [u8]) -> Bool {
  encoding.has_its_cards()
    and encoding.root == @root
    and @reader.has_read(contents)
    and every page in @root.cards.pages {
      blocks.hides_no_damage(contents, encoding.contents, page.location)
    }
    and every entry in encoding.card_entries {
      blocks.hides_no_damage(contents, encoding.contents, entry.location)
    }
}

// The card with this place in order is rescued. Or else it's named as lost and its own block is at
// fault, or the same goes for its page of the list.
spec fn accounts_for(
  whole: [Card],
  losses: [Loss],
  place: Int,
  encoding: Encoding,
  contents: [u8],
) -> Bool {
  encoding.corpus.cards.get(place) is some(card)
    and encoding.card_entries.get(place) is some(entry)
    and encoding.root.cards.pages.get(directory.page_of(place)) is some(page)
    and (whole.has(card)
      or (losses.has(:card(card.id)) and blocks.is_unreadable(contents, entry.location))
      or (losses.has(:page(page.key)) and blocks.is_unreadable(contents, page.location)))
}

// A block that the disk won't read is lost too, since a bad sector shouldn't strand the rest.
pub fn Generation.rescue(self) -> Rescue {
  claim never uses files except [files.read]

  // No card is altered, none is left out in silence, and damage costs only what it touches.
  claim every encoding: Encoding, contents: List<u8> {
    if @is_damaged_from(encoding, contents) {
      every card in result.cards { encoding.corpus.cards.has(card) }
        and every place in 0..encoding.corpus.cards.size {
          accounts_for(result.cards, result.losses, place, encoding, contents)
        }
    }
  }

  var whole = List<Card>(), losses = List<Loss>()
  for number, page in @root.cards.pages {
    invariant every encoding: Encoding, contents: List<u8> {
      if @is_damaged_from(encoding, contents) {
        every card in whole { encoding.corpus.cards.has(card) }
          and every place in 0..encoding.corpus.cards.size {
            if directory.page_of(place) < number {
              accounts_for(whole, losses, place, encoding, contents)
            }
          }
      }
    }

    entries = @root.cards.page_entries(@reader, number) catch _ {
      losses.push(:page(page.key))
      continue
    }

    for done, entry in entries {
      invariant every encoding: Encoding, contents: List<u8> {
        if @is_damaged_from(encoding, contents) {
          every card in whole { encoding.corpus.cards.has(card) }
            and every place in 0..encoding.corpus.cards.size {
              if place < directory.first_on(number) + done {
                accounts_for(whole, losses, place, encoding, contents)
              }
            }
        }
      }

      prove every encoding: Encoding, contents: List<u8> {
        if @is_damaged_from(encoding, contents) {
          encoding.card_entries.get(directory.first_on(number) + done) == entry
        }
      }

      card = @card_at(entry.location) catch _ {
        losses.push(:card(entry.key))
        continue
      }

      whole.push(card)
    }
  }

  Rescue { cards: whole, losses, published_count: @root.spans.card_count() }
}
