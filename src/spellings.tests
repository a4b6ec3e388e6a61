// Runs cards and phrases in random spellings through the real main, and through a model that reads
// them as they'd be typed on an English keyboard.
import server/scenarios { run_command }
import ./main as program

// Pieces are joined with nothing between them, so they meet inside words too.
table Piece    | written: Str | plain: Str {
  space        | " "          | " "
  i            | "i"          | "i"
  l            | "L"          | "l"
  one          | "1"          | "1"
  two          | "2"          | "2"
  dotless_i    | "ı"          | "i"
  stroked_l    | "Ł"          | "l"
  accented_ash | "Ǽ"          | "ae"
  roman_two    | "Ⅱ"          | "ii"
  roman_fifty  | "ⅼ"          | "l"
  half         | "½"          | " 1 2 "
  dotted_l     | "ŀ"          | "l "
  middle_dot   | "·"          | " "
  apostrophe_n | "ŉ"          | " n"
  footnote     | "²"          | " "
  soft_hyphen  | "\u{ad}"     | ""
}

type Passage = List<Piece> where 1 <= it.size <= 12
type Passages = List<Passage> where 1 <= it.size <= 4

fn written(pieces: [Piece]) -> Text { pieces.map(piece => piece.written).join("") }
fn plain(pieces: [Piece]) -> Text { pieces.map(piece => piece.plain).join("") }

// The words of `pieces`, with one space before and after each.
fn spaced(pieces: [Piece]) -> Text { " {plain(pieces).words().list().join(" ")} " }

fn publish(store: Str, passages: [Text]) {
  var input = ""
  for number, passage in passages {
    input.add("add {number}\nsummary: s\ncitation: c\n> ({passage})\n")
  }

  expect run_command("edit {store}", input: "{input}publish").exit_code == 0
}

test "a phrase finds just the cards that have its words, however either is spelled" (
  passages: Passages,
  other: Passage,
) with scenarios {
  scenarios.run(program.main, autostart: false, () => {
    publish("s", passages.map(passage => written(passage)))
    publish("plain", passages.map(passage => plain(passage)))

    first = passages[0]
    for phrase in [first[..], first.first_items(3), first.last_items(2), other.first_items(3)] {
      if plain(phrase).is_blank() { continue }

      expected = run_command("search plain \"{plain(phrase)}\"")
      for number, passage in passages {
        expect expected.stdout.contains(". {number} (") == spaced(passage).contains(spaced(phrase))
      }

      for typed in [written(phrase), plain(phrase)] {
        expect run_command("search s \"{typed}\"") == expected
      }
    }
  })
}
