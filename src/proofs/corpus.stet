// The lemmas behind corpus.stet's claims.
part of corpus

proof fn spans_add_up(corpus: Corpus, count: Int) {
  require 0 <= count <= corpus.cards.size
  decreases count

  claim start_of(corpus.spans.ends, count)
    == corpus.cards[..count].sum(card => length(card)) + empty_slots_per_card * count

  if count > 0 { spans_add_up(corpus, count - 1) }
}

proof fn ends_rise(spans: Spans) { claim index.is_rising(spans.ends) }

// Counting the index's matches in each span gives what reading each card would.
proof fn groups_are_matches(corpus: Corpus, phrase: [Pattern], starts: [Size], matches: [Matches]) {
  require phrase.size > 0, index.is_rising(starts), groups(matches, starts, corpus.spans.ends)
  require every start: Size {
    starts.has(start) == index.reads(corpus.index.slots, start, phrase)
  }

  claim lists_matches(matches, corpus.cards, phrase)

  prove every number in 0..corpus.cards.size {
    count_in(starts, corpus.spans.ends, number) == times_in(corpus.cards[number], phrase)
  } by {
    spec from = start_of(corpus.spans.ends, number)
    spec to = corpus.spans.ends[number]
    count_starts(starts, corpus.index.slots, phrase, from, to)
    card_matches(corpus.index.slots, from, to, corpus.cards[number], phrase)
  }

  count_cards(matches, corpus.cards, phrase)
}

spec fn times_between(slots: [Text?], phrase: [Pattern], from: Int, to: Int) -> Int {
  range_list(from, to).count(start => index.reads(slots, start, phrase))
}

proof fn count_starts(starts: [Size], slots: [Text?], phrase: [Pattern], from: Int, to: Int) {
  require 0 <= from <= to <= Size.largest(), index.is_rising(starts)
  require every start: Size { starts.has(start) == index.reads(slots, start, phrase) }
  decreases to - from

  claim starts.count(start => from <= start < to) == times_between(slots, phrase, from, to)

  if from < to { count_starts(starts, slots, phrase, from, to - 1) }
}

proof fn card_matches(slots: [Text?], from: Int, to: Int, card: Card, phrase: [Pattern]) {
  require phrase.size > 0, 0 <= from <= to <= slots.size, slots[from..to] == card_slots(card)

  claim times_between(slots, phrase, from, to) == times_in(card, phrase)

  spec citation_at = from + words.of(card.summary).size + 1
  spec passage_at = citation_at + words.of(card.citation).size + 1
  field_matches(slots, from, words.of(card.summary), phrase)
  field_matches(slots, citation_at, words.of(card.citation), phrase)
  field_matches(slots, passage_at, words.of(card.passage), phrase)
}

// The empty slot after a field stops a match that starts in it from going any further.
proof fn field_matches(slots: [Text?], from: Int, field: [Text], phrase: [Pattern]) {
  require phrase.size > 0, 0 <= from, from + field.size < slots.size
  require slots[from..from + field.size + 1] == field_slots(field)

  claim times_between(slots, phrase, from, from + field.size + 1) == times_in_field(field, phrase)

  prove every start in 0..=field.size {
    index.reads(slots, from + start, phrase) == is_at(field, start, phrase)
  }
}

proof fn count_cards(matches: [Matches], cards: [Card], phrase: [Pattern]) {
  require is_by_card(matches), every each in matches { each.card < cards.size }
  require every number, card in cards { has_card(matches, number) == (times_in(card, phrase) > 0) }
  decreases cards.size

  claim matches.size == cards.count(card => times_in(card, phrase) > 0)

  if cards.last() is some(card) {
    spec rest = if times_in(card, phrase) > 0 { matches[..matches.size - 1] } else { matches }
    count_cards(rest, cards[..cards.size - 1], phrase)
  }
}
