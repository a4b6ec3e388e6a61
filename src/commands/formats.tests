// Opens and upgrades the stores in src/golden, which has a generation file in each format.
//
// If a test here fails, the change would misread the stores that coaches already have. Undo it, or
// choose a new `generation.format_mark` and go on reading the cards of the earlier formats. Then
// add a file that the new build has made from `golden_cards`, and raise `golden.latest_format`.
import crc
import unicode
import server/scenarios {
  check_all_or_nothing, check_concurrent, read_file_bytes, run_command, write_file,
}
import ./golden { each_earlier_format_file, each_format_file, golden_file, latest_format_file }
import ./machine { damaged, failed, printed, publish, with_generation_file }
import ./spellings { expect_names_answers, expect_trade_answers, names_cards, trade_cards }
import ../helpers { every_char }
import ../words

// There are enough cards and words to fill several pages of both directories.
const card_count = 300

fn golden_card(number: Int) -> Text {
  if number == 200 {
    return "summary: Žižek’s ﬁnancial and/or snake_case\ncitation: МИР, CO₂\n"
      + "> De\u{ad}terrence\n>\n> हिन्दी Straße\n"
  }

  passage = "only{number.zero_pad(3)}{" sea level".repeat(number % 3)}"
  "summary: Card {number}\ncitation: Ng\n> {passage}\n"
}

fn id_of(number: Int) -> Text { "c{number.zero_pad(3)}" }

fn golden_cards() -> Text {
  List.filled_by(card_count, number => "add {id_of(number)}\n{golden_card(number)}\n").join("")
}

// The store s has the golden cards, as they were saved in the latest format, or as a publish has
// brought them up to date from an earlier one.
fn with_searchable_store(scene: fn(Int)) {
  contents = each_format_file()
  is_upgraded = contents != latest_format_file()
  with_generation_file(contents, () => {
    if is_upgraded { publish("s") }

    scene(if is_upgraded { 3 } else { 2 })
  })
}

fn expect_only_match(term: Str, id: Str) {
  lines = run_command("search s {term}").stdout.lines().map(line => copy line)
  expect lines.size == 4 and lines[0].starts_with("1. {id} (") and lines[3] == "1 of 1 match"
}

test "an old store's cards are shown and exported, and that doesn't rewrite it" with scenarios {
  contents = each_format_file()
  with_generation_file(contents, () => {
    for number in 0..card_count {
      expect run_command("show s {id_of(number)}") == printed(golden_card(number))
    }

    expect run_command("export s") == printed("{golden_cards()}publish\n")
    expect read_file_bytes("s/generation") == contents
  })
}

test "each card of an old store is found by its own word" with scenarios {
  with_searchable_store(_ => {
    for number in 0..card_count {
      if number != 200 { expect_only_match("only{number.zero_pad(3)}", id_of(number)) }
    }
  })
}

test "an old store's words are the ones that a search looks for today" with scenarios {
  with_searchable_store(_ => {
    for term in golden_card(200).words() {
      if term is not "summary:" | "citation:" | ">" { expect_only_match(term, "c200") }
    }
  })
}

test "an old store has the statistics and the scores that it always had" with scenarios {
  with_searchable_store(number => {
    expect run_command("check s").stdout == "generation {number} is intact\n"
    expect run_command("status s").stdout == "generation {number}: 300 cards, 1,804 words\n"
    expect run_command("search s sea-level only299 -n 3").stdout == """
      1. c299 (score 5.1879)
         Card 299
         Ng
      2. c002 (score 0.5175)
         Card 2
         Ng
      3. c005 (score 0.5175)
         Card 5
         Ng
      3 of 199 matches

      """
  })
}

test "this build writes the same file, and can change an old one" with scenarios {
  with_generation_file(each_format_file(), () => {
    publish("t", "publish\n{golden_cards()}")
    expect read_file_bytes("t/generation") == latest_format_file()

    for store in ["s", "t"] {
      expect run_command("edit {store}", input: "delete c000\npublish").stdout
        == "published generation 3: 299 cards\n"
    }

    expect read_file_bytes("s/generation") == read_file_bytes("t/generation")
    expect_only_match("only100", "c100")
  })
}

const outdated = failed(
  1,
  "the store is from an earlier version. To bring it up to date, run: "
    + "echo publish | cards edit STORE",
)

test "an earlier format's index answers nothing, and only a publish rewrites the store"
    with scenarios {
  contents = each_earlier_format_file()
  with_generation_file(contents, () => {
    for input in ["", "delete c000\n", "delete fog\npublish\n"] {
      expect run_command("edit s", input: input).exit_code == Int(not input.is_empty())
    }

    for command in ["search s only100", "search s fog", "status s", "check s"] {
      expect run_command(command) == outdated
    }

    expect read_file_bytes("s/generation") == contents
  })
}

test "a publish with no changes makes an old store the same as a fresh one" with scenarios {
  // A build that wrote format 1 made this from `names_cards`. Its words aren't today's.
  with_generation_file(golden_file("format-1-names"), () => {
    expect run_command("export s") == printed("{names_cards}\npublish\n")
    expect run_command("edit s", input: "publish") == printed("published generation 2: 3 cards\n")
    expect_names_answers()

    publish("fresh", names_cards)
    publish("fresh")
    expect read_file_bytes("s/generation") == read_file_bytes("fresh/generation")
  })
}

test "a store from before U.S. was one word answers no search until it's published again"
    with scenarios {
  // A build that wrote format 3 made this from `trade_cards`. Its index has u and s for "U.S.".
  with_generation_file(golden_file("format-3-trade"), () => {
    expect run_command("search s US") == outdated
    expect run_command("edit s", input: "publish") == printed("published generation 2: 4 cards\n")
    expect_trade_answers()

    publish("fresh", trade_cards)
    publish("fresh")
    expect read_file_bytes("s/generation") == read_file_bytes("fresh/generation")
  })
}

test "whatever fails during an upgrade, the store is the old one or the new" with scenarios {
  set_time_limit(360s)
  reads: List<Text> = ["status s", "check s", "export s", "search s sea-level"]
  with_generation_file(
    each_earlier_format_file(),
    () => check_all_or_nothing("edit s", input: "publish", reads: reads),
  )
}

test "two coaches can upgrade a store at once" with scenarios {
  with_generation_file(each_earlier_format_file(), () => {
    check_concurrent(
      "edit s",
      "edit s",
      reads: ["status s", "export s"],
      first_input: "publish",
      second_input: "delete c000\npublish",
    )
  })
}

test "a store with another format's mark is refused, and left as it is" with scenarios {
  mark = each(
    "evidence cards 0\n",
    "evidence cards v3\n",
    "evidence cards 10\n",
    "evidence cards, format 4\n",
    "evidence cards: 5th format\n",
  )
  other = golden_file("format-1").replace("evidence cards 1\n", mark)
  with_generation_file(other, () => {
    command = each("search s only100", "export s", "export s --rescue", "edit s")
    expect run_command(command, input: "publish") == damaged
    expect read_file_bytes("s/generation") == other
  })
}

test "no damaged byte makes one format's mark into another's" with scenarios {
  intact = each_format_file()
  other = each_format_file()
  with_generation_file(intact, () => {
    for at in 0..=intact.find_or_end('\n') {
      if intact[at] == other[at] { continue }

      var contents = copy intact
      contents[at] = other[at]
      write_file("s/generation", contents)
      expect run_command("search s only100") == damaged
    }
  })
}

// One card can't have every character, so these checksums pin the words of a sample of each. They
// also notice a new version of Unicode's tables.
fn checksum_of_words(chars: [Char], sample_of: fn(Char) -> Text) -> u32 {
  var checksum: u32 = 0
  for char in chars {
    checksum = crc.crc32c(checksum, words.split(sample_of(char)).join("|") + "\n")
  }

  checksum
}

test "every character is joined at a full stop or a comma as it was for format 4" {
  expect checksum_of_words(every_char(), beside_stops_and_commas) == 17_870_083
}

fn beside_stops_and_commas(char: Char) -> Text {
  "a{char}b {char}.a.{char} {char},00{char} 1{char}000 1,000{char}"
}

fn alone_and_in_words(char: Char) -> Text { "{char} a{char}b {char}{char}é" }

// The full stop's sample has "a.b", which was two words until format 4. So it can't agree with an
// earlier format, and only format 4's checksum covers it.
fn all_but_full_stop() -> List<Char> { every_char().filter(char => char != '.') }

test "every character but the full stop is split and folded as it was for formats 2 and 3" {
  expect checksum_of_words(all_but_full_stop(), alone_and_in_words) == 493_349_435
}

// The characters that format 2 was made for.
fn is_respelled(char: Char) -> Bool {
  if char is '¼'..='¾' | '\u{2150}'..='\u{215e}' | '\u{2160}'..='\u{217f}' { return true }

  unicode.is_letter(char) and unicode.lower(unicode.nfkd("{char}")).char_list().any(typed => {
    "øłđðħıæœþ ·".char_list().has(typed) or (typed == '\u{2bc}' and typed != char)
  })
}

test "every other character is split and folded as it was for format 1" {
  unchanged = all_but_full_stop().filter(char => not is_respelled(char))
  expect checksum_of_words(unchanged, alone_and_in_words) == 411_619_169
}
