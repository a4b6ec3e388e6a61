// Runs cards and phrases in many spellings through the real main. Random ones also go through a
// model that reads them as they'd be typed on an English keyboard.
import server/scenarios { run_command }
import ../helpers { without_stops_and_commas }
import ./machine { cards, found, on_empty_machine, printed, publish, search, with_store }

test "an author is found from an English keyboard" with scenarios {
  adds = cards([("a", "Bjørn"), ("b", "Wałęsa"), ("c", "Bjorn")])
  with_store(adds, () => {
    expect found(each("bjorn", "BJØRN")) == ["a", "c"]
    expect found("walesa") == ["b"]
  })
}

test "a phrase doesn't skip a Roman numeral or a fraction" with scenarios {
  adds = cards([("a", "World War Ⅱ began"), ("b", "In WWⅡ seas rose 1½ feet")])
  with_store(adds, () => {
    expect found("war-began 1-feet").is_empty()
    expect found("war-ii") == ["a"]
    expect found(each("wwii", `"rose 1 1/2 feet"`)) == ["b"]
  })
}

test "a word is found whether its letter is one character or is typed out" with scenarios {
  adds = cards([("a", "la coŀlecció"), ("b", "la col·lecció")])
  with_store(adds, () => {
    expect found(each("col·lecció", "coŀlecció", `"la col leccio"`)) == ["a", "b"]
  })
}

// Pieces are joined with nothing between them, so they meet inside words too.
table Piece    | written: Str | plain: Str {
  space        | " "          | " "
  i            | "i"          | "i"
  l            | "L"          | "l"
  one          | "1"          | "1"
  two          | "2"          | "2"
  dotless_i    | "ı"          | "i"
  stroked_l    | "Ł"          | "l"
  accented_ash | "Ǽ"          | "ae"
  roman_two    | "Ⅱ"          | "ii"
  roman_fifty  | "ⅼ"          | "l"
  half         | "½"          | " 1 2 "
  dotted_l     | "ŀ"          | "l "
  middle_dot   | "·"          | " "
  apostrophe_n | "ŉ"          | " n"
  footnote     | "²"          | " "
  soft_hyphen  | "\u{ad}"     | ""
  full_stop    | "."          | "."
  initial      | " É."        | " e."
  comma        | ","          | ","
  thousand     | ",0₀0"       | ",000"
}

type Passage = List<Piece> where 1 <= it.size <= 12
type Passages = List<Passage> where 1 <= it.size <= 4

fn written(pieces: [Piece]) -> Text { pieces.map(piece => piece.written).join("") }

fn plain(pieces: [Piece]) -> Text {
  without_stops_and_commas(pieces.map(piece => piece.plain).join(""))
}

// The words of `pieces`, with one space before and after each.
fn spaced(pieces: [Piece]) -> Text { " {plain(pieces).words().list().join(" ")} " }

// A card for each passage, whose id is its place. No search here matches its other parts.
fn numbered_cards(passages: [Text]) -> Text {
  var adds = ""
  for number, passage in passages {
    adds.add("add {number}\nsummary: s\ncitation: c\n> ({passage})\n")
  }

  adds
}

test "a phrase finds just the cards that have its words, however either is spelled" (
  passages: Passages,
  other: Passage,
) with scenarios {
  on_empty_machine(() => {
    publish("s", numbered_cards(passages.map(passage => written(passage))))
    publish("plain", numbered_cards(passages.map(passage => plain(passage))))

    first = passages[0]
    for phrase in [first[..], first.first_items(3), first.last_items(2), other.first_items(3)] {
      if plain(phrase).is_blank() { continue }

      expected = run_command("search plain \"{plain(phrase)}\"")
      for number, passage in passages {
        expect expected.stdout.contains(". {number} (") == spaced(passage).contains(spaced(phrase))
      }

      for typed in [written(phrase), plain(phrase)] {
        expect run_command("search s \"{typed}\"") == expected
      }
    }
  })
}

const dikes = "   Adaptation is cheaper\n   Bjørn Sæther, 2020\n"
const names = "   Small states adapt\n   Yıldırım, Đặng, Guðni, Ħili, Þór, Lebœuf and BJORN, 2019\n"
const strike = "   Strikes work\n   Wałęsa, Łódź, 1981\n"

pub const names_cards = """
  add dikes
  summary: Adaptation is cheaper
  citation: Bjørn Sæther, 2020
  > Seas rose 1½ feet.² Dikes held.

  add names
  summary: Small states adapt
  citation: Yıldırım, Đặng, Guðni, Ħili, Þór, Lebœuf and BJORN, 2019
  > The war began, and prices rose 1 point.

  add strike
  summary: Strikes work
  citation: Wałęsa, Łódź, 1981
  > World War Ⅱ began, and the coŀlecció rose ½ point.

  """

// The store s has `names_cards`. formats.tests expects the same of it after an upgrade.
pub fn expect_names_answers() {
  expect search(`bjorn BJØRN saether "walesa lodz"`)
    == "1. dikes (score 1.5637)\n{dikes}2. strike (score 0.9808)\n{strike}"
      + "3. names (score 0.4384)\n{names}3 of 3 matches\n"

  for terms in [`"yildirim dang gudni hili thor leboeuf"`, `"war began" "rose point"`] {
    expect search(terms) == "1. names (score 0.9148)\n{names}1 of 1 match\n"
  }

  expect search(`"world war ii began" col·lecció --all`)
    == "1. strike (score 1.9617)\n{strike}1 of 1 match\n"

  expect search(`"rose 1 1/2 feet dikes held"`) == "1. dikes (score 1.0571)\n{dikes}1 of 1 match\n"

  expect run_command("export s") == printed("{names_cards}\npublish\n")
  expect run_command("export s --rescue") == printed("{names_cards}\npublish\n")
}

test "cards are found by their plain spellings, and print as they were written" with scenarios {
  with_store(names_cards, expect_names_answers)
}

pub const trade_cards = """
  #cards for the trade topic
  add aid
  summary: US aid saves lives
  citation: Ibarra, U.S.A. Review, 2021
  > The US sent 1000 doctors, and the EU sent more.

  #### Trade ####
  add jobs
  summary: Tariffs cost jobs
  # Check this citation.
  citation: Lindqvist, Ph.D., Trade Quarterly, 2015,2016
  > The U.S.-China trade war cost 1,000,000 jobs.

  add ports
  summary: Ports are closing
  citation: Okafor, Coastal Review, 2024
  > About 1,000 ships left the U.S. for the É.U. last year.

  add steel
  summary: Steel is in decline
  citation: Novak, U. S. Steel News, 2016
  > Output fell by 3.5 percent.

  """

// The store s has `trade_cards`, as generation 2. formats.tests expects the same after an upgrade.
pub fn expect_trade_answers() {
  expect search("US u.s. --context") == """
    1. aid (score 0.4865)
       US aid saves lives
       Ibarra, U.S.A. Review, 2021
       > The **US** sent 1000 doctors, and the EU sent more.
    2. jobs (score 0.3526)
       Tariffs cost jobs
       Lindqvist, Ph.D., Trade Quarterly, 2015,2016
       > The **U.S.-China** trade war cost 1,000,000 jobs.
    3. ports (score 0.3526)
       Ports are closing
       Okafor, Coastal Review, 2024
       > About 1,000 ships left the **U.S.** for the É.U. last year.
    3 of 3 matches

    """

  expect search("1,000 e.u. --all --context") == """
    1. aid (score 1.3703)
       US aid saves lives
       Ibarra, U.S.A. Review, 2021
       > The US sent **1000** doctors, and the **EU** sent more.
    2. ports (score 1.3703)
       Ports are closing
       Okafor, Coastal Review, 2024
       > About **1,000** ships left the U.S. for the **É.U.** last ...
    2 of 2 matches

    """

  expect search(`citation:U.S* "us china" 1000000 --context`) == """
    1. jobs (score 2.3801)
       Tariffs cost jobs
       Lindqvist, Ph.D., Trade Quarterly, 2015,2016
       > The **U.S.-China** trade war cost **1,000,000** jobs.
    2. aid (score 1.1901)
       US aid saves lives
       Ibarra, U.S.A. Review, 2021
       > The US sent 1000 doctors, and the EU sent more.
    2 of 2 matches

    """

  expect search(`2016 "ph d" "u s steel" "5 percent"`) == """
    1. steel (score 3.2138)
       Steel is in decline
       Novak, U. S. Steel News, 2016
    2. jobs (score 1.8752)
       Tariffs cost jobs
       Lindqvist, Ph.D., Trade Quarterly, 2015,2016
    2 of 2 matches

    """

  expect run_command("status s") == printed("generation 2: 4 cards, 70 words\n")
}

test "US finds U.S., and 1000 finds 1,000, which doesn't find 1,000,000" with scenarios {
  with_store(trade_cards, () => {
    expect run_command("edit s/.", input: "publish\n")
      == printed("published generation 2: 4 cards\n")
    expect_trade_answers()
  })
}

test "the cards and scores are the same whichever way a card or a search is written"
    with scenarios {
  (us, thousand) = (each("US", "U.S.", "u.s"), each("1000", "1,000"))
  on_empty_machine(() => {
    publish("s", numbered_cards([
      "The {us} sent {thousand} ships",
      "{us}-China",
      "1,000,000 ships",
    ]))
    publish("plain", numbered_cards(["The US sent 1000 ships", "US-China", "1000000 ships"]))
    for form in [
      "_ #",
      "_ # --all",
      `"the _ sent # ships"`,
      "passage:_-chin* #*",
      "ships --not _",
    ] {
      expected = run_command("search plain {form.replace("_", "US").replace("#", "1000")}")
      expect expected.stdout.starts_with("1. ")
      for typed in [form.replace("_", "US"), form.replace("_", "U.S.")] {
        expect run_command("search s {typed.replace("#", "1000")}") == expected
        expect run_command("search s {typed.replace("#", "1,000")}") == expected
      }
    }
  })
}
