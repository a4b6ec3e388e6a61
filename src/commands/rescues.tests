// Damages stores in every format, and runs `export --rescue` on them through the real main.
// A format's golden file has the cards c000 to c299, which are listed on three pages.
import server/scenarios { CommandResult, read_file_bytes, run_command, write_file }
import ./golden { each_format_file, golden_file }
import ./machine { damaged, on_empty_machine, printed, publish, with_generation_file, with_store }

fn run_on(contents: [u8], command: Str) -> CommandResult {
  write_file("s/generation", contents)
  result = run_command(command, input: "publish")
  expect read_file_bytes("s/generation") == contents
  result
}

fn rescue(contents: [u8]) -> CommandResult { run_on(contents, "export s --rescue") }

// What a plain export prints for each card, by id.
fn exported(contents: [u8]) -> Map<Text, Text> {
  cards = run_on(contents, "export s").stdout.split_text("\n\n").filter(each => each != "publish\n")
  Map.of(cards, card => (copy card.cut('\n').0.trim_prefix("add "), "{card}\n\n"))
}

// A rescue that prints all of `cards` but the `lost` ones.
fn rescued(cards: Map<Text, Text>, lost: [Text], warnings: Str) -> CommandResult {
  stdout = cards.filter_map((id, card) => if lost.has(id) { none } else { copy card }).join("")
  CommandResult {
    exit_code: if lost.is_empty() { 0 } else { 3 },
    stdout: "{stdout}publish\n",
    stderr: if lost.is_empty() {
      ""
    } else {
      "{warnings}cards: lost {lost.size} of {cards.size.with_noun("card", "cards")}\n"
    },
  }
}

fn lost_card(id: Str) -> Text {
  "cards: card {id} is damaged or can't be read, so it's lost\n"
}

fn lost_page(first_id: Str) -> Text {
  "cards: part of the list of cards is damaged or can't be read, so the cards there are lost, "
    + "starting with {first_id}\n"
}

// An id is in the file first in its card, and then on its page of the list.
fn damage_card(edit contents: List<u8>, id: Str) {
  contents[contents.find_all_bytes(id).list()[0]] ^= 1
}

fn damage_page(edit contents: List<u8>, id: Str) {
  contents[contents.find_all_bytes(id).list()[1]] ^= 1
}

test "a damaged card stops an export and a publish, and costs a rescue just that card"
    with scenarios {
  var contents = each_format_file()
  id = each("c000", "c127", "c128", "c299")
  on_empty_machine(() => {
    cards = exported(contents)
    damage_card(edit contents, id)
    expect run_on(contents, "export s") == damaged and run_on(contents, "edit s") == damaged

    result = rescue(contents)
    expect result == rescued(cards, [id], lost_card(id))
    expect run_command("edit t", input: result.stdout).stdout
      == "published generation 1: 299 cards\n"
  })
}

test "a damaged page of the list costs just the cards on it" with scenarios {
  var contents = each_format_file()
  (from, to) = each((0, 128), (128, 256), (256, 300))
  on_empty_machine(() => {
    cards = exported(contents)
    ids = cards.keys()
    damage_page(edit contents, ids[from + 5])
    expect rescue(contents) == rescued(cards, ids[from..to], lost_page(ids[from]))
  })
}

test "a rescue goes on past any number of losses, and names them all" with scenarios {
  var contents = each_format_file()
  on_empty_machine(() => {
    cards = exported(contents)
    ids = cards.keys()
    damage_page(edit contents, "c130")
    for id in ["c001", "c002", "c140", "c256"] { damage_card(edit contents, id) }
    expect rescue(contents) == rescued(
      cards,
      ids[1..3] + ids[128..257],
      lost_card("c001") + lost_card("c002") + lost_page("c128") + lost_card("c256"),
    )
  })
}

test "whichever byte is damaged, a rescue loses just what was there" with scenarios {
  is_upgraded = each(false, true)
  with_generation_file(golden_file("format-1-names"), () => {
    if is_upgraded { publish("s") }

    intact = read_file_bytes("s/generation") else panic("the store has no file")
    cards = exported(intact)

    var outcomes = List<CommandResult>()
    for at in 0..intact.size {
      var contents = copy intact
      contents[at] ^= u8(1 << (at % 8))
      outcomes.push(rescue(contents))
    }

    // There's one outcome for each stretch of the file, in order.
    outcomes.dedup()
    expect outcomes == [
      damaged,  // the format's mark
      rescued(cards, ["dikes"], lost_card("dikes")),
      rescued(cards, ["names"], lost_card("names")),
      rescued(cards, ["strike"], lost_card("strike")),
      rescued(cards, [], ""),  // the words' positions
      rescued(cards, cards.keys(), lost_page("dikes")),
      rescued(cards, [], ""),  // the list of words
      damaged,                 // the table of contents
    ]
  })
}

test "a file with no table of contents gives a rescue nothing" with scenarios {
  on_empty_machine(() => {
    expect rescue("evidence cards 1\nThe rest of this file was overwritten.\n") == damaged

    format_2 = golden_file("format-2")
    expect rescue(format_2[..each(0, 18, format_2.size / 2, format_2.size - 1)]) == damaged
  })
}

test "an empty store is rescued whole, and a missing one is refused" with scenarios {
  on_empty_machine(() => {
    expect run_command("export s --rescue") == run_command("export s")
    expect run_command("export s --rescue").exit_code == 1
    publish("s")
    expect run_command("export s --rescue") == printed("publish\n")
  })
}

test "a lost card is named in full, however long its id" with scenarios {
  id = "x".repeat(5000)
  with_store("add {id}\nsummary: s\ncitation: c\n> p\n", () => {
    var contents = read_file_bytes("s/generation") else panic("the store has no file")
    cards = exported(contents)
    damage_card(edit contents, id)
    expect rescue(contents) == rescued(cards, [id], lost_card(id))
  })
}
