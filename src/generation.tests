import io
import system { FakeDisk }

with Fs, Disk, FileInfo, FileControl = FakeDisk.new()

const sample: List<Card> = [
  Card { id: "a", summary: "Ice melts", citation: "Ng 2020", passage: "Thin ice" },
  Card { id: "b", summary: "Seas rise", citation: "Ng 2021", passage: "Wet\nfeet" },
]

fn open_bytes(contents: [u8]) -> Generation {
  Fs.files["file"] = contents
  Generation.open(io.open("file"))
}

fn positions_by_word(opened: Generation, words: [Text]) -> index.Positions {
  fits = opened.positions_of(words.map(letters => Pattern { letters }))
  Map.of_pairs(fits.map((pattern, positions) => (copy pattern.letters, copy positions)))
}

test "cards and positions read back" {
  opened = open_bytes(encode(7, sample))
  expect opened.number() == 7
  expect opened.find_card("b") == sample[1] and opened.find_card("c") is none
  expect opened.card_numbered(0) == sample[0]
  expect opened.breaks()
    == [Breaks { citation: 3, passage: 6 }, Breaks { citation: 12, passage: 15 }]
  expect positions_by_word(opened, ["ice", "ng", "sun", "ice"])
    == Map.of_pairs<Text, List<Size>>([("ice", [0, 7]), ("ng", [3, 12]), ("sun", [])])
}

test "a star has the positions of every word that it stands for, in order" {
  opened = open_bytes(encode(1, sample))
  expect opened.positions_of(terms.parse("202* 2020* 202 20200* n*").phrase).values()
    == [[4, 13], [4], [], [], [3, 12]]
}

test "any cards, and their whole index, read back" (cards: List<Card>) {
  var collection = Collection.new()
  for card in cards {
    if not collection.by_id.has(card.id) { collection.apply(:add(card)) }
  }

  built = corpus.build(collection.sorted_cards())
  opened = open_bytes(encode(1, collection.sorted_cards()))
  expect opened.collection().by_id == collection.by_id
  expect opened.spans() == built.spans and opened.breaks() == built.breaks
  expect positions_by_word(opened, built.index.positions.keys()) == built.index.positions
}

fn read_everything(contents: [u8]) {
  opened = open_bytes(contents)
  _ = opened.collection()
  _ = opened.breaks()
  _ = positions_by_word(opened, corpus.build(sample).index.positions.keys())
}

test "damage to any byte is noticed by whatever reads it" {
  var contents = encode(1, sample)
  contents[each(0..contents.size)] ^= 1
  expect read_everything(contents) fails Damaged {}
}

test "damage to any byte gives a star its right positions, or none" {
  var contents = encode(1, sample)
  phrase = terms.parse("r* 2* t*").phrase
  expected = open_bytes(contents).positions_of(phrase)
  contents[each(0..contents.size)] ^= 1
  expect (open_bytes(contents).positions_of(phrase) == expected) catch Damaged {} { true }
}

test "a block that the disk won't read costs a rescue just that block" {
  opened = open_bytes(encode(1, sample))
  rescue = simulate(only: [:error], () => opened.rescue())
  expect rescue.cards == sample.filter(card => {
    not rescue.losses.has(:card(card.id)) and not rescue.losses.has(:page("a"))
  })

  expect rescue.losses.size == Disk.read_at.calls.count(call => call.result is :failed(_))
}
