// A store is a folder with one file, the last published generation.
//
// Publishing writes the next generation beside it and renames that into its place, so the rename is
// the only moment when anything changes. Readers take no lock. The system frees an old generation
// when its last reader closes it.
import file_changes
import io
import ./blocks { Damaged }
import ./cards { Card, Collection, Refusal }
import ./generation { Encoding, Generation }
import ./script { Step }

pub data NothingPublished {}
pub data Outdated {}
pub data Refused { line_number: Int, refusal: Refusal }

// The disk may have failed after the rename, so either generation may be the published one.
pub data NotConfirmed { number: generation.Number, cause: io.Error }

pub data Published { number: generation.Number, card_count: Size }

fn generation_path(folder: Path) -> Path { "{folder}/generation" }

// Every read of the store's file so far has agreed with a file that has the encoding's cards, in
// any format.
spec fn has_held(folder: Path, encoding: Encoding) -> Bool {
  encoding.has_its_cards() and io.holds(generation_path(folder).display(), encoding.contents)
}

// The system has said that there's no such file. No other failure means that a store is empty.
spec fn was_missing(folder: Path) -> Bool {
  any io.open(path) failed error { path == generation_path(folder) and error.reason is :missing }
}

pub fn open(folder: Path) -> Generation {
  claim (fails NothingPublished) == was_missing(folder)
  claim if succeeds { result.name() == generation_path(folder).display() }
  claim every encoding: Encoding {
    if succeeds and has_held(folder, encoding) { result.has_cards_from(encoding) }
  }

  remove_leftovers(folder)
  file = io.open(generation_path(folder)) catch io.Error { reason: :missing, .. } {
    fail NothingPublished {}
  }

  Generation.open(file)
}

// Opens a generation whose index can be used. Only a publish brings an older one up to date.
pub fn open_indexed(folder: Path) -> Generation {
  claim if succeeds { not result.is_outdated }
  claim every encoding: Encoding {
    if succeeds and has_held(folder, encoding) and encoding.is_whole() { result.is_from(encoding) }
  }

  latest = open(folder)
  if latest.is_outdated { fail Outdated {} }

  latest
}

// Opens a generation that a power cut can't take back. A publish that's stopped just after its
// rename leaves one that can be read, but isn't yet safe. Searches don't wait for the disk like
// this, and cards can still be exported from a disk that won't sync.
pub fn open_durable(folder: Path) -> Generation {
  // A sync that came first could miss a publish in between.
  claim after open(_) returned _ { fails or io.sync_parent(generation_path(folder)) returned _ }

  latest = open_indexed(folder)
  io.sync_parent(generation_path(folder))
  latest
}

// A publish that's killed can leave its half-written file behind, under a hidden name that nothing
// reads. This leaves alone one that's still being written. It may take one in the instant after
// it's created, and the save then starts again.
fn remove_leftovers(folder: Path) {
  _ = file_changes.remove_temps(folder) catch e {
    // The caller reports a wrong path, and someone who may only read the store can still search it.
    if e.reason is not :missing | :not_folder | :denied | :read_only {
      Log.line("cards: couldn't tidy up: {e}")
    }
  }
}

// Whether `card` is there once `steps` have been made to `before`. The last step on its id decides.
spec fn is_there_after(card: Card, before: [Card], steps: [Step]) -> Bool {
  step = steps.last() else return before.has(card)
  match step.change {
    :add(new) | :replace(new) if new.id == card.id => new == card
    :delete(id) if id == card.id => false
    else => is_there_after(card, before, steps[..steps.size - 1])
  }
}

spec fn is_changed(after: [Card], before: [Card], steps: [Step]) -> Bool {
  are_allowed(steps, before)
    and every card: Card { after.has(card) == is_there_after(card, before, steps) }
}

// Each step adds an id that's free by then, or replaces or deletes one that's there.
spec fn are_allowed(steps: [Step], before: [Card]) -> Bool {
  every at, step in steps {
    match step.change {
      :add(card) => not is_taken_after(card.id, before, steps[..at])
      :replace(card) => is_taken_after(card.id, before, steps[..at])
      :delete(id) => is_taken_after(id, before, steps[..at])
    }
  }
}

spec fn is_taken_after(id: Text, before: [Card], steps: [Step]) -> Bool {
  any card: Card { card.id == id and is_there_after(card, before, steps) }
}

// Generation `number`, with `cards`, is the one that was read with all of `steps` made to it.
spec fn follows_latest(number: Int, cards: [Card], folder: Path, steps: [Step]) -> Bool {
  if was_missing(folder) {
    number == 1 and is_changed(cards, [], steps)
  } else {
    every latest: Encoding {
      if has_held(folder, latest) {
        number == latest.number() + 1 and is_changed(cards, latest.corpus.cards, steps)
      }
    }
  }
}

// Makes all of the changes to the latest generation, or none of them.
pub fn publish(folder: Path, take steps: List<Step>) -> Published {
  // The store changes in one step, and only if every change was accepted.
  claim never uses files except [
    files.read,
    io.make_folders,
    io.lock,
    io.save,
    file_changes.remove_temps,
  ]
  claim io.save.calls.size <= 1
  claim before io.save(_, _, _) { Collection.apply never failed }

  // What's saved is the next generation, with every change made and no other card touched.
  claim before io.save(_, contents, _) {
    any number: Int, cards: List<Card> {
      generation.is_file_of(contents, number, cards)
        and follows_latest(number, cards, folder, old steps)
    }
  }

  claim before io.open(_) { io.lock returned _ }

  // It's only called published once a whole generation is safely on the disk.
  claim if succeeds {
    any io.save(path, contents, durable) returned _ {
      path == generation_path(folder) and durable and generation.encode returned contents
    }
  }

  io.make_folders(folder)
  _lock = io.lock("{folder}/")  // Without it, two coaches could each build on the same generation.

  (number, sorted_cards) = next_generation(folder, steps)
  io.save(generation_path(folder), generation.encode(number, sorted_cards)) catch cause {
    fail NotConfirmed { number, cause }
  }

  Published { number, card_count: sorted_cards.size }
}

fn next_generation(folder: Path, take steps: List<Step>) -> (generation.Number, List<Card>) {
  claim if succeeds { follows_latest(result.0, result.1, folder, old steps) }

  var number: generation.Number = 1, collection = Collection.new()
  if (some(open(folder)) catch NothingPublished {} { none }) is some(latest) {
    number = latest.number().checked_add(1) else fail Damaged {}
    collection = latest.collection()
  }

  make_changes(edit collection, steps)
  (number, collection.sorted_cards())
}

fn make_changes(edit collection: Collection, take steps: List<Step>) {
  claim every before: List<Card> {
    if (old collection).is_of(before) { succeeds == are_allowed(old steps, before) }
  }

  claim every before: List<Card>, card: Card {
    if succeeds and (old collection).is_of(before) {
      (collection.by_id.get(card.id) == card) == is_there_after(card, before, old steps)
    }
  }

  for done, step in take steps {
    invariant every before: List<Card> {
      if (old collection).is_of(before) { are_allowed((old steps)[..done], before) }
    }

    invariant every before: List<Card>, card: Card {
      if (old collection).is_of(before) {
        (collection.by_id.get(card.id) == card) == is_there_after(card, before, (old steps)[..done])
      }
    }

    collection.apply(take step.change) catch refusal {
      fail Refused { line_number: step.line_number, refusal }
    }
  }
}
