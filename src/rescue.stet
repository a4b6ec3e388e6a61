// Reads the cards that are still whole in a damaged generation. It uses nothing of the index.
part of generation

pub type Loss =
  | card(id: Text)
  | page(first_id: Text)  // a page of the list of cards, and so every card on it

// Both lists are in order of id.
pub data Rescue { cards: List<Card>, losses: List<Loss>, published_count: Size }

// A block that the disk won't read is lost too, since a bad sector shouldn't strand the rest.
pub fn Generation.rescue(self) -> Rescue {
  var whole = List<Card>(), losses = List<Loss>()
  for number, page in @root.cards.pages {
    entries = @root.cards.page_entries(@reader, number) catch _ {
      losses.push(:page(page.key))
      continue
    }

    for entry in entries {
      card = @reader.get<Card>(entry.location) catch _ {
        losses.push(:card(entry.key))
        continue
      }

      whole.push(card)
    }
  }

  Rescue { cards: whole, losses, published_count: @root.spans.card_count() }
}
