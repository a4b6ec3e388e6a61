// Evidence cards, and the changes that a coach can make to a collection of them.
import bytes { Bytes }

// The name that the coach gives a card, such as hansen-2023.
pub type Id = Text where is_id(it)

fn is_id(text: Str) -> Bool {
  not text.is_empty() and not text.starts_with("-") and text.bytes.all(byte => is_id_byte(byte))
}

fn is_id_byte(byte: u8) -> Bool { byte is 'a'..='z' | 'A'..='Z' | '0'..='9' | '-' | '_' | '.' }

// The summary, the citation and the passage are the card's three parts.
pub data Card { id: Id, summary: Text, citation: Text, passage: Text }
pub Card is Bytes { is_saved = true }

pub type Change = add(Card) | replace(Card) | delete(Id)
pub type Refusal = already_exists(Id) | no_such_card(Id)

pub type Collection { pub readonly by_id: Map<Text, Card> = Map() }
  claim every id, card in @by_id { card.id == id }

pub fn Collection.new() -> Collection { Collection {} }

// The collection has each of `cards`, and no other.
pub spec fn Collection.is_of(self, cards: [Card]) -> Bool {
  every card: Card { cards.has(card) == (@by_id.get(card.id) == card) }
}

pub fn Collection.apply(edit self, take change: Change) fails Refusal {
  // An add never overwrites a card, and a mistyped id is never passed over.
  claim succeeds == match old change {
    :add(card) => not (old @by_id).has(card.id)
    :replace(card) => (old @by_id).has(card.id)
    :delete(id) => (old @by_id).has(id)
  }

  claim if fails { identical(self, old self) }

  // A change does what it says to its own card, and nothing to any other.
  claim if succeeds {
    every id: Text {
      @by_id.get(id) == match old change {
        :add(card) | :replace(card) if card.id == id => card
        :delete(deleted) if deleted == id => none
        else => (old @by_id).get(id)
      }
    }
  }

  match take change {
    :add(card) => {
      if @by_id.has(card.id) { fail Refusal.already_exists(card.id) }
      @by_id[copy card.id] = card
    }
    :replace(card) => {
      if not @by_id.has(card.id) { fail Refusal.no_such_card(card.id) }
      @by_id[copy card.id] = card
    }
    :delete(id) => _ = @by_id.swap_remove(id) else fail Refusal.no_such_card(id)
  }
}

// The cards in the order that a generation keeps them in.
pub fn Collection.sorted_cards(self) -> List<Card> {
  claim every card: Card { result.has(card) == (@by_id.get(card.id) == card) }
  claim result.strictly_sorted((a, b) => a.id < b.id)

  @by_id.keys().sorted().map(id => copy @by_id[id])
}

// A generation's index is built from `sorted_cards` alone, and that doesn't depend on which cards
// were once there, or on the order that they came in.
pub proof fn history_leaves_no_trace(edited: Collection, fresh: Collection) {
  require edited.by_id == fresh.by_id

  claim edited.sorted_cards() == fresh.sorted_cards()

  same_members_sorted(edited.sorted_cards(), fresh.sorted_cards(), (a, b) => a.id < b.id)
}
