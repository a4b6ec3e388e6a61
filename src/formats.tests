// Opens stores that earlier builds published. golden/ has a generation file in each format.
//
// If a test here fails, the change would misread the stores that coaches already have. Undo it, or
// choose a new `generation.format_mark`, and add a file that the new build has made from
// `golden_cards`. Never replace a file.
import crc
import server/scenarios { CommandResult, read_file_bytes, run_command, write_file }
import ./main as program
import ./words

const format_1: [u8] = embed "golden/format-1"

// There are enough cards and words to fill several pages of both directories.
const card_count = 300

fn golden_card(number: Int) -> Text {
  if number == 200 {
    return "summary: Žižek’s ﬁnancial and/or snake_case\ncitation: МИР, CO₂\n"
      + "> De\u{ad}terrence\n>\n> हिन्दी Straße\n"
  }

  passage = "only{number.zero_pad(3)}{" sea level".repeat(number % 3)}"
  "summary: Card {number}\ncitation: Ng\n> {passage}\n"
}

fn id_of(number: Int) -> Text { "c{number.zero_pad(3)}" }

fn golden_cards() -> Text {
  List.filled_by(card_count, number => "add {id_of(number)}\n{golden_card(number)}\n").join("")
}

fn with_old_store(scene: fn()) {
  scenarios.run(program.main, autostart: false, () => {
    write_file("s/generation", format_1)
    scene()
  })
}

fn expect_only_match(term: Str, id: Str) {
  lines = run_command("search s {term}").stdout.lines().map(line => copy line)
  expect lines.size == 4 and lines[0].starts_with("1. {id} (") and lines[3] == "1 of 1 match"
}

test "each card of an old store is found by its id and by its own word" with scenarios {
  with_old_store(() => {
    for number in 0..card_count {
      expect run_command("show s {id_of(number)}") == CommandResult { stdout: golden_card(number) }
      if number != 200 { expect_only_match("only{number.zero_pad(3)}", id_of(number)) }
    }
  })
}

test "an old store's words are the ones that a search looks for today" with scenarios {
  with_old_store(() => {
    for term in golden_card(200).words() {
      if term is not "summary:" | "citation:" | ">" { expect_only_match(term, "c200") }
    }
  })
}

test "an old store has the statistics and the scores that it always had" with scenarios {
  with_old_store(() => {
    expect run_command("status s").stdout == "generation 2: 300 cards, 1,804 words\n"
    expect run_command("search s sea-level only299 -n 3").stdout == """
      1. c299 (score 5.1879)
         Card 299
         Ng
      2. c002 (score 0.5175)
         Card 2
         Ng
      3. c005 (score 0.5175)
         Card 5
         Ng
      3 of 199 matches

      """
  })
}

test "this build writes the same file, and can change the old one" with scenarios {
  with_old_store(() => {
    expect run_command("edit t", input: "publish\n{golden_cards()}publish").exit_code == 0
    expect read_file_bytes("t/generation") == format_1

    expect run_command("check s").stdout == "generation 2 is intact\n"
    expect run_command("export s").stdout == "{golden_cards()}publish\n"
    expect run_command("edit s", input: "delete c000\npublish").stdout
      == "published generation 3: 299 cards\n"
    expect_only_match("only100", "c100")
  })
}

test "a store with another format's mark is refused, and left as it is" with scenarios {
  other = format_1.replace("evidence cards 1\n", "evidence cards 0\n")
  with_old_store(() => {
    write_file("s/generation", other)
    expect run_command(each("search s only100", "export s", "edit s"), input: "publish")
      == CommandResult {
        exit_code: 3,
        stderr: "cards: the generation file is damaged, or is in another format\n",
      }

    expect read_file_bytes("s/generation") == other
  })
}

// One card can't have every character. This also notices a new version of Unicode's tables.
test "every character is split and folded as it was for format 1" {
  var checksum: u32 = 0
  for code in 0..=0x10ffff {
    char = Char.of(u32(code)) else continue
    checksum = crc.crc32c(checksum, words.split("{char} a{char}b {char}{char}é").join("|") + "\n")
  }

  expect checksum == 4_030_096_629
}
