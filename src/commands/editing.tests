// Publishes changes, has them refused, and reads the cards back. ../script.tests has the rules for
// each line.
import server/scenarios { CommandResult, read_file_bytes, run_command, write_file }
import ./machine { card, failed, file_names, found, on_empty_machine, printed, publish, with_store }
import ./samples { first_cards }

test "each publish makes the next generation" with scenarios {
  with_store(first_cards, () => {
    expect run_command("status s") == printed("generation 1: 3 cards, 28 words\n")

    write_file("changes", "delete ice\ndelete war\npublish\r\ndelete sea\r\npublish")
    expect run_command("edit s changes")
      == printed("published generation 2: 1 card\npublished generation 3: 0 cards\n")
    expect run_command("status s") == printed("generation 3: 0 cards, 0 words\n")
  })
}

test "one bad change stops those around it from being published" with scenarios {
  with_store(first_cards, () => {
    before = read_file_bytes("s/generation")
    for (bad_change, message) in [
      ("delete fog", "there's no card fog"),
      ("delete ice", "there's no card ice"),
      (card("replace", "fog", "x")[..], "there's no card fog"),
      (card("add", "sea", "x")[..], "there's already a card sea"),
      ("add fog", "the card has no summary"),
    ] {
      expect run_command("edit s", input: "delete ice\n{bad_change}\ndelete war\npublish\n")
        == failed(1, "line 2: {message}")
      expect read_file_bytes("s/generation") == before
    }
  })
}

test "a mistake stops an edit, and what it published before that stays" with scenarios {
  with_store(first_cards, () => {
    expect run_command(
      "edit s",
      input: "delete ice\npublish\ndelete fog\npublish\ndelete war\npublish",
    )
      == CommandResult {
        ..failed(1, "line 3: there's no card fog"),
        stdout: "published generation 2: 2 cards\n",
      }

    expect found("ng") == ["sea", "war"]
  })
}

test "a line in a card that may be a passage's or a comment is refused, with how to write each"
    with scenarios {
  with_store(first_cards, () => {
    before = read_file_bytes("s/generation")
    expect run_command("edit s", input: "{card("add", "dry", "Drought is the\n#1 cause")}publish")
      == failed(1, "line 5: start a passage's line with '> ', or a comment in a card with '# '")
    expect read_file_bytes("s/generation") == before
  })
}

test "an input with no changes doesn't even make a store" with scenarios {
  on_empty_machine(() => {
    expect run_command("edit s", input: each("", "\n# publish\n")) == printed("")
    expect file_names().is_empty()
  })
}

test "changes with no publish after them are dropped" with scenarios {
  with_store(first_cards, () => {
    expect run_command("edit s", input: "delete ice\n")
      == failed(1, "line 1: no publish follows this change, so it and any after it were dropped")
    expect run_command("edit s", input: "publish\n") == printed("published generation 2: 3 cards\n")
  })
}

test "show prints a card's latest text" with scenarios {
  with_store(first_cards, () => {
    publish("s", "{card("replace", "ice", "One\n>\n> Two")}delete war\n")
    expect run_command("show s ice")
      == printed("summary: About ice\ncitation: Ng 2020\n> One\n>\n> Two\n")
    expect run_command("show s war") == failed(1, "there's no card war")
  })
}

test "an export fills a new store with the same cards" with scenarios {
  with_store(first_cards, () => {
    exported = run_command("export s").stdout
    expect exported == "{first_cards.replace("\nadd", "\n\nadd")}\npublish\n"
    expect run_command("edit t", input: exported).exit_code == 0
    expect read_file_bytes("t/generation") == read_file_bytes("s/generation")
  })
}
