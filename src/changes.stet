// What a list of changes does to a collection of cards. Nothing here touches a file.
import ./cards { Card, Collection, Refusal }
import ./script { Step }

pub data Refused { line_number: Int, refusal: Refusal }

// Every step is allowed, and `after` has just the cards that they leave of `before`.
pub spec fn is_changed(after: [Card], before: [Card], steps: [Step]) -> Bool {
  are_allowed(steps, before)
    and every card: Card { after.has(card) == is_there_after(card, before, steps) }
}

// Whether `card` is there once `steps` have been made to `before`. The last step on its id decides.
spec fn is_there_after(card: Card, before: [Card], steps: [Step]) -> Bool {
  step = steps.last() else return before.has(card)
  match step.change {
    :add(new) | :replace(new) if new.id == card.id => new == card
    :delete(id) if id == card.id => false
    else => is_there_after(card, before, steps[..steps.size - 1])
  }
}

// Each step adds an id that's free by then, or replaces or deletes one that's there.
spec fn are_allowed(steps: [Step], before: [Card]) -> Bool {
  every at, step in steps {
    match step.change {
      :add(card) => not is_taken_after(card.id, before, steps[..at])
      :replace(card) => is_taken_after(card.id, before, steps[..at])
      :delete(id) => is_taken_after(id, before, steps[..at])
    }
  }
}

spec fn is_taken_after(id: Text, before: [Card], steps: [Step]) -> Bool {
  any card: Card { card.id == id and is_there_after(card, before, steps) }
}

// Stops at the first step that's refused, with the earlier ones already made.
pub fn make(edit collection: Collection, take steps: List<Step>) {
  claim every before: List<Card> {
    if (old collection).is_of(before) { succeeds == are_allowed(old steps, before) }
  }

  claim every before: List<Card>, card: Card {
    if succeeds and (old collection).is_of(before) {
      (collection.by_id.get(card.id) == card) == is_there_after(card, before, old steps)
    }
  }

  for done, step in take steps {
    invariant every before: List<Card> {
      if (old collection).is_of(before) { are_allowed((old steps)[..done], before) }
    }

    invariant every before: List<Card>, card: Card {
      if (old collection).is_of(before) {
        (collection.by_id.get(card.id) == card) == is_there_after(card, before, (old steps)[..done])
      }
    }

    collection.apply(take step.change) catch refusal {
      fail Refused { line_number: step.line_number, refusal }
    }
  }
}
