import ./helpers { every_char }

const body = "summary: s\ncitation: c\n> p\n"

// Returns the changes of each `publish`.
fn read_all(text: [u8]) -> List<List<Change>> {
  var reader = Reader.new(), batches = List<List<Change>>()
  for line in text.split('\n') {
    if reader.read_line(line) is some(steps) { batches.push(steps.map(step => step.change)) }
  }

  reader.finish()
  batches
}

fn expect_mistake(text: [u8], line_number: Int, problem: Problem) {
  _ = read_all(text) catch mistake {
    expect mistake == Mistake { line_number, problem }
    return
  }

  panic("the text was accepted")
}

test "each publish hands over the changes since the last" {
  a = Card { id: "a", summary: "s", citation: "c", passage: "p" }
  expect read_all("# Week 1\nadd a\n{body}\ndelete b\npublish\nreplace a\n{body}publish\npublish")
    == [[:add(a), :delete("b")], [:replace(a)], []]
}

test "a passage keeps its lines, even those that look like commands" {
  passage = "publish\n\n  delete a\n> # quoted"
  expect read_all("add a\n>publish\n>\n>   delete a\n> > # quoted\ncitation: c\nsummary:s\npublish")
    == [[:add(Card { id: "a", summary: "s", citation: "c", passage })]]
}

test "no line of a long passage is lost, and no change of a long list" {
  lines = List.filled_by(2000, n => "line {n}")
  card = Card { id: "a", summary: "s", citation: "c", passage: lines.join("\n") }
  ids: List<Id> = List.filled_by(2000, n => Id.of("c{n}") else panic("it's a valid id"))
  text = "add a\nsummary: s\ncitation: c\n"
    + lines.map(line => "> {line}\n").join("")
    + ids.map(id => "delete {id}\n").join("")
  expect read_all("{text}publish") == [[Change.add(card)] + ids.map(id => Change.delete(id))]
  expect read_all("add a\n{card_lines(card)}publish") == [[:add(card)]]
}

test "a line loses its outer spaces, and may have a tab but no other control character" {
  expect read_all("  add a \n\tsummary:  s\tt \n citation: c\n > p \n publish ")
    == [[:add(Card { id: "a", summary: "s\tt", citation: "c", passage: "p" })]]

  for code in 0..0xa0 {
    if code is 0..=8 | 11..=31 | 0x7f..=0x9f {
      expect_mistake("add a\n> p{Char(u8(code))}q", 2, :control_character)
    }
  }
}

test "each mistake names its line" {
  expect_mistake(['\n', 0xff], 2, :not_utf8)
  expect_mistake("add a\n> \u{1b}[2J", 2, :control_character)
  expect_mistake(each("add", "remove a", "publish now", "a stray line"), 1, :unknown_line)
  expect_mistake("delete a b", 1, :bad_id)
  expect_mistake("add a\n{body}delete b\n> p", 6, :outside_card)
  expect_mistake("add a\n{body}{each("summary", "citation")}: again", 5, :repeated_part)
  expect_mistake("add a\nsummary:\ncitation: c\n> p\npublish", 1, :no_summary)
  expect_mistake("add a\nsummary: s\n> p\ndelete b", 1, :no_citation)
  expect_mistake("add a\nsummary: s\ncitation: c\n>\n>\npublish", 1, :no_passage)
  expect_mistake("publish\n{each("add a", "delete a\nadd b")}", 2, :never_published)
}

test "input that's cut short anywhere hands over nothing" {
  text = "add a\n{body}delete b\npublish"
  var reader = Reader.new()
  for line in text.bytes[..each(0..text.size)].split('\n') {
    expect (reader.read_line(line) catch _ { return }) is none
  }
}

test "a card that was accepted is printed as lines that read back the same" (
  summary: Text,
  lines: List<Text>,
) {
  passage = lines.map(line => ">{line}\n").join("")
  batches = read_all("add a\nsummary: s{summary}\ncitation: c\n> p\n{passage}publish") catch _ {
    return
  }

  [[:add(card)]] = batches else return
  expect read_all("add a\n{card_lines(card)}publish") == batches
}

test "a passage's line that has lost its > is refused, even if it starts with #" {
  text = "add a\nsummary: s\ncitation: c\n> Drought is the\n#1 cause of war\n> here.\npublish"
  expect read_all(text) fails Mistake { line_number: 5, .. }
}

// The lines of a script, and whether a line that's put in after each is inside a card.
const places: List<(Text, Bool)> = [
  ("", false),
  ("add a", true),
  ("summary: s", true),
  ("citation: c", true),
  ("> p", true),
  ("", true),
  ("delete b", false),
  ("replace c", true),
  ("> p", true),
  ("citation: c", true),
  ("summary: s", true),
  ("publish", false),
]

// It's `#` and then anything but a letter or a digit, by Unicode's two-letter categories.
fn is_comment_in_card(line: Str) -> Bool {
  ['#', ..] = line.trim().char_list() else return false
  next = line.trim().char_list().get(1) else return true
  category = unicode.category(next).label
  not (category.starts_with("L") or category == "Nd")
}

test "wherever a line is, it counts, or is refused, or is plainly blank or a comment" (rest: Text) {
  line = "{each("", "#", " \t#", "#1", "#É", "# ", "##")}{rest.replace("\n", "")}"
  lines = places.map(place => copy place.0)
  for at, (_, is_in_card) in places {
    with_line = (lines[..at + 1] + [copy line] + lines[at + 1..]).join("\n")
    is_skipped = (read_all(with_line) == read_all(lines.join("\n"))) catch _ { false }
    is_comment = if is_in_card { is_comment_in_card(line) } else { line.trim().starts_with("#") }
    expect is_skipped
      == (line.is_blank() or (is_comment and not has_control_character(line.trim())))
  }
}

test "in a card, a # before any letter or digit is refused, and before anything else is a comment" {
  for char in every_char() {
    line = "#{char} x"
    if has_control_character(line) { continue }

    var reader = Reader.new()
    _ = reader.read_line("add a")
    is_skipped = (reader.read_line(line) is none) catch _ { false }
    expect (char, is_skipped) == (char, is_comment_in_card(line))
  }
}
