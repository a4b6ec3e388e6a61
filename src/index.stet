// Records where each word appears, and finds phrases from that.
//
// Think of all the parts of all the cards as one long row of slots, with a word in each, and an
// empty slot after every part. A position is a slot's number. The empty slots keep a phrase from
// running on from one part or card into the next.
import ./terms { Pattern }

// For each word, the positions that hold it, in rising order.
pub type Positions = Map<Text, List<Size>>

spec fn positions_of(positions: Positions, word: Text) -> [Size] { positions.get(word) else [] }

pub spec fn is_rising(positions: [Size]) -> Bool {
  every later in 0..positions.size {
    every earlier in 0..later { positions[earlier] < positions[later] }
  }
}

// The positions of `word` are the slots that hold it: no more and no fewer.
spec fn is_indexed(word: Text, positions: Positions, slots: [Text?]) -> Bool {
  is_rising(positions_of(positions, word)) and every at: Size {
    positions_of(positions, word).has(at) == (at < slots.size and slots[at] == word)
  }
}

pub type Index {
  pub readonly positions: Positions = Map(),
  pub readonly slot_count: Size = 0,
  pub readonly slots: ProofOnly<List<Text?>> = proof_only([]),
}
  claim @slot_count == @slots.size
  claim every word: Text { is_indexed(word, @positions, @slots) }
  claim every slot in @slots {
    if slot is some(word) { @positions.has(word) }
  }

pub fn Index.new() -> Index {
  claim result.slots.size == 0

  Index {}
}

pub fn Index.add_part(edit self, words: [Text]) {
  claim @slots == old @slots + words.map(word => some(word)) + [none]

  for word in words { @add_word(word) }

  @slots = proof_only(@slots + [none])
  @slot_count += 1
}

fn Index.add_word(edit self, word: Text) {
  claim @slots == old @slots + [some(word)]

  @positions.get_or_insert(word, []).push(@slot_count)
  @slots = proof_only(@slots + [some(word)])
  @slot_count += 1
}

// For each word of a search, the positions of all the words that it stands for, in rising order.
pub type Fits = Map<Pattern, List<Size>>

// Where `phrase` starts, in rising order. `fits` only needs to have the phrase's own words.
pub fn find_phrase(fits: Fits, phrase: [Pattern]) -> List<Size> {
  require not phrase.is_empty()

  // A phrase is found wherever its words are adjacent and in order, and nowhere else.
  claim every index: Index {
    if are_fits_from(index, fits, phrase) {
      is_rising(result)
        and every start: Size { result.has(start) == reads(index.slots, start, phrase) }
    }
  }

  var starts = copy fits.get(phrase[0]) else []
  for offset in 1..phrase.size {
    invariant every index: Index {
      if are_fits_from(index, fits, phrase) {
        is_rising(starts) and every start: Size {
          starts.has(start) == reads(index.slots, start, phrase[..offset])
        }
      }
    }

    starts = followed_by(starts, fits.get(phrase[offset]) else [], offset)
  }

  starts
}

// `fits` has what `index` has for each word of the phrase.
pub spec fn are_fits_from(index: Index, fits: Fits, phrase: [Pattern]) -> Bool {
  every pattern in phrase { lists_fits(fits.get(pattern) else [], index.slots, pattern) }
}

// `positions` are the slots whose word `pattern` stands for: no more and no fewer.
pub spec fn lists_fits(positions: [Size], slots: [Text?], pattern: Pattern) -> Bool {
  is_rising(positions) and every at: Size { positions.has(at) == is_fit(slots, at, pattern) }
}

pub spec fn is_fit(slots: [Text?], at: Int, pattern: Pattern) -> Bool {
  0 <= at < slots.size and slots[at] is some(word) and pattern.stands_for(word)
}

pub spec fn reads(slots: [Text?], start: Int, phrase: [Pattern]) -> Bool {
  0 <= start <= slots.size - phrase.size
    and every offset in 0..phrase.size { is_fit(slots, start + offset, phrase[offset]) }
}

// The `starts` that have one of `positions` exactly `offset` slots later.
fn followed_by(starts: [Size], positions: [Size], offset: Size) -> List<Size> {
  claim if is_rising(starts) and is_rising(positions) {
    is_rising(result) and every start: Size {
      result.has(start) == (starts.has(start) and positions.any(at => at == start + offset))
    }
  }

  var kept = List<Size>(), next = 0
  for done, start in starts {
    // `kept` is the answer for the starts so far. Both lists rise, so `next` never has to go back.
    invariant if is_rising(starts) and is_rising(positions) {
      is_rising(kept) and every each: Size {
        kept.has(each) == (starts[..done].has(each) and positions.any(at => at == each + offset))
      }
    }

    while next < positions.size and positions[next] < start + offset {
      invariant if is_rising(starts) {
        every passed in 0..next { positions[passed] < start + offset }
      }

      next += 1
    }

    if next < positions.size and positions[next] == start + offset { kept.push(start) }
  }

  kept
}
