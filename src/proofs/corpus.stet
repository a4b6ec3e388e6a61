// The lemmas behind corpus.stet's claims.
part of corpus

proof fn spans_add_up(corpus: Corpus, count: Int) {
  require 0 <= count <= corpus.cards.size
  decreases count

  claim start_of(corpus.spans.ends, count)
    == corpus.cards[..count].sum(card => length(card)) + empty_slots_per_card * count

  if count > 0 { spans_add_up(corpus, count - 1) }
}

proof fn ends_rise(spans: Spans) { claim index.is_rising(spans.ends) }

// Counting the index's matches in each span gives what reading each card would.
proof fn groups_are_matches(
  corpus: Corpus,
  breaks: [Breaks],
  term: Term,
  starts: [Size],
  matches: [Matches],
) {
  require index.is_rising(starts), groups(matches, starts, corpus.spans.ends, breaks, term.scope)
  require term.scope is :whole_card or breaks == corpus.breaks
  require every start: Size {
    starts.has(start) == index.reads(corpus.index.slots, start, term.phrase)
  }

  claim lists_matches(matches, corpus.cards, term)

  prove every number in 0..corpus.cards.size {
    count_in(starts, corpus.spans.ends, number, breaks, term.scope)
      == times_in(corpus.cards[number], term)
  } by {
    card_matches(corpus, breaks, number, term, starts)
  }

  count_cards(matches, corpus.cards, term)
}

spec fn times_between(slots: [Text?], phrase: [Pattern], from: Int, to: Int) -> Int {
  range_list(from, to).count(start => index.reads(slots, start, phrase))
}

proof fn count_starts(starts: [Size], slots: [Text?], phrase: [Pattern], from: Int, to: Int) {
  require 0 <= from <= to <= Size.largest(), index.is_rising(starts)
  require every start: Size { starts.has(start) == index.reads(slots, start, phrase) }
  decreases to - from

  claim starts.count(start => from <= start < to) == times_between(slots, phrase, from, to)

  if from < to { count_starts(starts, slots, phrase, from, to - 1) }
}

proof fn card_matches(corpus: Corpus, breaks: [Breaks], number: Int, term: Term, starts: [Size]) {
  require 0 <= number < corpus.cards.size, index.is_rising(starts)
  require term.scope is :whole_card or breaks == corpus.breaks
  require every start: Size {
    starts.has(start) == index.reads(corpus.index.slots, start, term.phrase)
  }

  claim count_in(starts, corpus.spans.ends, number, breaks, term.scope)
    == times_in(corpus.cards[number], term)

  spec card = corpus.cards[number]
  spec from = start_of(corpus.spans.ends, number)
  spec citation_at = corpus.breaks[number].citation
  spec passage_at = corpus.breaks[number].passage
  spec to = corpus.spans.ends[number]
  count_starts(starts, corpus.index.slots, term.phrase, from, citation_at)
  count_starts(starts, corpus.index.slots, term.phrase, citation_at, passage_at)
  count_starts(starts, corpus.index.slots, term.phrase, passage_at, to)
  part_matches(corpus.index.slots, from, words.of(card.summary), term.phrase)
  part_matches(corpus.index.slots, citation_at, words.of(card.citation), term.phrase)
  part_matches(corpus.index.slots, passage_at, words.of(card.passage), term.phrase)
}

// The empty slot after a part stops a match that starts in it from going any further.
proof fn part_matches(slots: [Text?], from: Int, part: [Text], phrase: [Pattern]) {
  require phrase.size > 0, 0 <= from, from + part.size < slots.size
  require slots[from..from + part.size + 1] == part_slots(part)

  claim times_between(slots, phrase, from, from + part.size + 1) == times_in_part(part, phrase)

  prove every start in 0..=part.size {
    index.reads(slots, from + start, phrase) == is_at(part, start, phrase)
  }
}

proof fn count_cards(matches: [Matches], cards: [Card], term: Term) {
  require is_by_card(matches), every each in matches { each.card < cards.size }
  require every number, card in cards { has_card(matches, number) == (times_in(card, term) > 0) }
  decreases cards.size

  claim matches.size == cards.count(card => times_in(card, term) > 0)

  if cards.last() is some(card) {
    spec rest = if times_in(card, term) > 0 { matches[..matches.size - 1] } else { matches }
    count_cards(rest, cards[..cards.size - 1], term)
  }
}
