// Runs cards and phrases in many spellings through the real main. Random ones also go through a
// model that reads them as they'd be typed on an English keyboard.
import server/scenarios { read_file_bytes, run_command }
import ../helpers { without_stops_and_commas }
import ./golden { golden_file }
import ./machine { on_empty_machine, printed, publish, with_generation_file, with_store }

// Pieces are joined with nothing between them, so they meet inside words too.
table Piece    | written: Str | plain: Str {
  space        | " "          | " "
  i            | "i"          | "i"
  l            | "L"          | "l"
  one          | "1"          | "1"
  two          | "2"          | "2"
  dotless_i    | "ı"          | "i"
  stroked_l    | "Ł"          | "l"
  accented_ash | "Ǽ"          | "ae"
  roman_two    | "Ⅱ"          | "ii"
  roman_fifty  | "ⅼ"          | "l"
  half         | "½"          | " 1 2 "
  dotted_l     | "ŀ"          | "l "
  middle_dot   | "·"          | " "
  apostrophe_n | "ŉ"          | " n"
  footnote     | "²"          | " "
  soft_hyphen  | "\u{ad}"     | ""
  full_stop    | "."          | "."
  initial      | " É."        | " e."
  comma        | ","          | ","
  thousand     | ",0₀0"       | ",000"
}

type Passage = List<Piece> where 1 <= it.size <= 12
type Passages = List<Passage> where 1 <= it.size <= 4

fn written(pieces: [Piece]) -> Text { pieces.map(piece => piece.written).join("") }

fn plain(pieces: [Piece]) -> Text {
  without_stops_and_commas(pieces.map(piece => piece.plain).join(""))
}

// The words of `pieces`, with one space before and after each.
fn spaced(pieces: [Piece]) -> Text { " {plain(pieces).words().list().join(" ")} " }

// A card for each passage, whose id is its place. No search here matches its other parts.
fn numbered_cards(passages: [Text]) -> Text {
  var adds = ""
  for number, passage in passages {
    adds.add("add {number}\nsummary: s\ncitation: c\n> ({passage})\n")
  }

  adds
}

test "a phrase finds just the cards that have its words, however either is spelled" (
  passages: Passages,
  other: Passage,
) with scenarios {
  on_empty_machine(() => {
    publish("s", numbered_cards(passages.map(passage => written(passage))))
    publish("plain", numbered_cards(passages.map(passage => plain(passage))))

    first = passages[0]
    for phrase in [first[..], first.first_items(3), first.last_items(2), other.first_items(3)] {
      if plain(phrase).is_blank() { continue }

      expected = run_command("search plain \"{plain(phrase)}\"")
      for number, passage in passages {
        expect expected.stdout.contains(". {number} (") == spaced(passage).contains(spaced(phrase))
      }

      for typed in [written(phrase), plain(phrase)] {
        expect run_command("search s \"{typed}\"") == expected
      }
    }
  })
}

const dikes = "   Adaptation is cheaper\n   Bjørn Sæther, 2020\n"
const names = "   Small states adapt\n   Yıldırım, Đặng, Guðni, Ħili, Þór, Lebœuf and BJORN, 2019\n"
const strike = "   Strikes work\n   Wałęsa, Łódź, 1981\n"

const sample = """
  add dikes
  summary: Adaptation is cheaper
  citation: Bjørn Sæther, 2020
  > Seas rose 1½ feet.² Dikes held.

  add names
  summary: Small states adapt
  citation: Yıldırım, Đặng, Guðni, Ħili, Þór, Lebœuf and BJORN, 2019
  > The war began, and prices rose 1 point.

  add strike
  summary: Strikes work
  citation: Wałęsa, Łódź, 1981
  > World War Ⅱ began, and the coŀlecció rose ½ point.

  """

// What a build that wrote format 1 made of `sample`. Its index has other words than today's.
const sample_in_format_1 = golden_file("format-1-names")

fn expect_output(command: Str, stdout: Str, input: Str = "") {
  expect run_command(command, input: input) == printed(stdout)
}

fn expect_sample_answers() {
  expect_output(
    `search s bjorn BJØRN saether "walesa lodz"`,
    "1. dikes (score 1.5637)\n{dikes}2. strike (score 0.9808)\n{strike}"
      + "3. names (score 0.4384)\n{names}3 of 3 matches\n",
  )

  for terms in [`"yildirim dang gudni hili thor leboeuf"`, `"war began" "rose point"`] {
    expect_output("search s {terms}", "1. names (score 0.9148)\n{names}1 of 1 match\n")
  }

  expect_output(
    `search s "world war ii began" col·lecció --all`,
    "1. strike (score 1.9617)\n{strike}1 of 1 match\n",
  )

  expect_output(
    `search s "rose 1 1/2 feet dikes held"`,
    "1. dikes (score 1.0571)\n{dikes}1 of 1 match\n",
  )

  expect_output("export s", "{sample}\npublish\n")
  expect_output("export s --rescue", "{sample}\npublish\n")
}

test "cards are found by their plain spellings, and print as they were written" with scenarios {
  with_store(sample, expect_sample_answers)
}

test "a publish with no changes makes an old store the same as a fresh one" with scenarios {
  with_generation_file(sample_in_format_1, () => {
    expect_output("export s", "{sample}\npublish\n")
    expect_output("edit s", "published generation 2: 3 cards\n", input: "publish")
    expect_sample_answers()

    publish("fresh", sample)
    publish("fresh")
    expect read_file_bytes("s/generation") == read_file_bytes("fresh/generation")
  })
}

const trade_sample = """
  #cards for the trade topic
  add aid
  summary: US aid saves lives
  citation: Ibarra, U.S.A. Review, 2021
  > The US sent 1000 doctors, and the EU sent more.

  #### Trade ####
  add jobs
  summary: Tariffs cost jobs
  # Check this citation.
  citation: Lindqvist, Ph.D., Trade Quarterly, 2015,2016
  > The U.S.-China trade war cost 1,000,000 jobs.

  add ports
  summary: Ports are closing
  citation: Okafor, Coastal Review, 2024
  > About 1,000 ships left the U.S. for the É.U. last year.

  add steel
  summary: Steel is in decline
  citation: Novak, U. S. Steel News, 2016
  > Output fell by 3.5 percent.

  """

// What a build that wrote format 3 made of `trade_sample`. Its index has u and s for "U.S.".
const trade_sample_in_format_3 = golden_file("format-3-trade")

fn expect_trade_answers() {
  expect_output(
    "search s US u.s. --context",
    """
      1. aid (score 0.4865)
         US aid saves lives
         Ibarra, U.S.A. Review, 2021
         > The **US** sent 1000 doctors, and the EU sent more.
      2. jobs (score 0.3526)
         Tariffs cost jobs
         Lindqvist, Ph.D., Trade Quarterly, 2015,2016
         > The **U.S.-China** trade war cost 1,000,000 jobs.
      3. ports (score 0.3526)
         Ports are closing
         Okafor, Coastal Review, 2024
         > About 1,000 ships left the **U.S.** for the É.U. last year.
      3 of 3 matches

      """,
  )

  expect_output(
    "search s 1,000 e.u. --all --context",
    """
      1. aid (score 1.3703)
         US aid saves lives
         Ibarra, U.S.A. Review, 2021
         > The US sent **1000** doctors, and the **EU** sent more.
      2. ports (score 1.3703)
         Ports are closing
         Okafor, Coastal Review, 2024
         > About **1,000** ships left the U.S. for the **É.U.** last ...
      2 of 2 matches

      """,
  )

  expect_output(
    `search s citation:U.S* "us china" 1000000 --context`,
    """
      1. jobs (score 2.3801)
         Tariffs cost jobs
         Lindqvist, Ph.D., Trade Quarterly, 2015,2016
         > The **U.S.-China** trade war cost **1,000,000** jobs.
      2. aid (score 1.1901)
         US aid saves lives
         Ibarra, U.S.A. Review, 2021
         > The US sent 1000 doctors, and the EU sent more.
      2 of 2 matches

      """,
  )

  expect_output(
    `search s 2016 "ph d" "u s steel" "5 percent"`,
    """
      1. steel (score 3.2138)
         Steel is in decline
         Novak, U. S. Steel News, 2016
      2. jobs (score 1.8752)
         Tariffs cost jobs
         Lindqvist, Ph.D., Trade Quarterly, 2015,2016
      2 of 2 matches

      """,
  )

  expect_output("status s", "generation 2: 4 cards, 70 words\n")
}

test "US finds U.S., and 1000 finds 1,000, which doesn't find 1,000,000" with scenarios {
  with_store(trade_sample, () => {
    expect_output("edit s/.", "published generation 2: 4 cards\n", input: "publish\n")
    expect_trade_answers()
  })
}

test "a store from before U.S. was one word answers no search until it's published again"
    with scenarios {
  with_generation_file(trade_sample_in_format_3, () => {
    expect run_command("search s US").exit_code == 1
    expect_output("edit s", "published generation 2: 4 cards\n", input: "publish")
    expect_trade_answers()

    publish("fresh", trade_sample)
    publish("fresh")
    expect read_file_bytes("s/generation") == read_file_bytes("fresh/generation")
  })
}

test "the cards and scores are the same whichever way a card or a search is written"
    with scenarios {
  (us, thousand) = (each("US", "U.S.", "u.s"), each("1000", "1,000"))
  on_empty_machine(() => {
    publish("s", numbered_cards([
      "The {us} sent {thousand} ships",
      "{us}-China",
      "1,000,000 ships",
    ]))
    publish("plain", numbered_cards(["The US sent 1000 ships", "US-China", "1000000 ships"]))
    for form in [
      "_ #",
      "_ # --all",
      `"the _ sent # ships"`,
      "passage:_-chin* #*",
      "ships --not _",
    ] {
      expected = run_command("search plain {form.replace("_", "US").replace("#", "1000")}")
      expect expected.stdout.starts_with("1. ")
      for typed in [form.replace("_", "US"), form.replace("_", "U.S.")] {
        expect run_command("search s {typed.replace("#", "1000")}") == expected
        expect run_command("search s {typed.replace("#", "1,000")}") == expected
      }
    }
  })
}
