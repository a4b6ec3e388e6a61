// These tests run the real main on a simulated machine.
import file_details
import server/scenarios { CommandResult, read_file_bytes, run_command, write_file }
import ./commands/machine {
  card, cards, damaged, failed, file_names, found, on_empty_machine, printed, publish, with_store,
}
import ./commands/samples { first_cards, reads }

test "each publish makes the next generation" with scenarios {
  with_store(first_cards, () => {
    expect run_command("status s") == printed("generation 1: 3 cards, 28 words\n")

    write_file("changes", "delete ice\ndelete war\npublish\r\ndelete sea\r\npublish")
    expect run_command("edit s changes")
      == printed("published generation 2: 1 card\npublished generation 3: 0 cards\n")
    expect run_command("status s") == printed("generation 3: 0 cards, 0 words\n")
  })
}

test "one bad change stops those around it from being published" with scenarios {
  with_store(first_cards, () => {
    before = read_file_bytes("s/generation")
    for (bad_change, message) in [
      ("delete fog", "there's no card fog"),
      ("delete ice", "there's no card ice"),
      (card("replace", "fog", "x")[..], "there's no card fog"),
      (card("add", "sea", "x")[..], "there's already a card sea"),
      ("add fog", "the card has no summary"),
    ] {
      expect run_command("edit s", input: "delete ice\n{bad_change}\ndelete war\npublish\n")
        == failed(1, "line 2: {message}")
      expect read_file_bytes("s/generation") == before
    }
  })
}

test "a mistake stops an edit, and what it published before that stays" with scenarios {
  with_store(first_cards, () => {
    expect run_command(
      "edit s",
      input: "delete ice\npublish\ndelete fog\npublish\ndelete war\npublish",
    )
      == CommandResult {
        ..failed(1, "line 3: there's no card fog"),
        stdout: "published generation 2: 2 cards\n",
      }

    expect found("ng") == ["sea", "war"]
  })
}

test "a line in a card that may be a passage's or a comment is refused, with how to write each"
    with scenarios {
  with_store(first_cards, () => {
    before = read_file_bytes("s/generation")
    expect run_command("edit s", input: "{card("add", "dry", "Drought is the\n#1 cause")}publish")
      == failed(1, "line 5: start a passage's line with '> ', or a comment in a card with '# '")
    expect read_file_bytes("s/generation") == before
  })
}

test "an input with no changes doesn't even make a store" with scenarios {
  on_empty_machine(() => {
    expect run_command("edit s", input: each("", "\n# publish\n")) == printed("")
    expect file_names().is_empty()
  })
}

test "changes with no publish after them are dropped" with scenarios {
  with_store(first_cards, () => {
    expect run_command("edit s", input: "delete ice\n")
      == failed(1, "line 1: no publish follows this change, so it and any after it were dropped")
    expect run_command("edit s", input: "publish\n") == printed("published generation 2: 3 cards\n")
  })
}

test "a damaged store is reported, and is never taken for an empty one" with scenarios {
  with_store(first_cards, () => {
    write_file("s/generation", "")
    expect run_command("status s") == damaged
    expect run_command("edit s", input: "publish\n") == damaged
    expect scenarios.read_file("s/generation") == ""
  })
}

test "a missing store or file, and a wrong command line" with scenarios {
  on_empty_machine(() => {
    expect run_command("status s") == failed(1, "nothing has been published in that store")
    expect run_command("edit s changes") == failed(3, "changes: no such file or folder")
    expect run_command("status").exit_code == 2
    expect run_command("--help").stdout.contains("usage")
  })
}

test "show prints a card's latest text" with scenarios {
  with_store(first_cards, () => {
    publish("s", "{card("replace", "ice", "One\n>\n> Two")}delete war\n")
    expect run_command("show s ice")
      == printed("summary: About ice\ncitation: Ng 2020\n> One\n>\n> Two\n")
    expect run_command("show s war") == failed(1, "there's no card war")
  })
}

test "an export fills a new store with the same cards" with scenarios {
  with_store(first_cards, () => {
    exported = run_command("export s").stdout
    expect exported == "{first_cards.replace("\nadd", "\n\nadd")}\npublish\n"
    expect run_command("edit t", input: exported).exit_code == 0
    expect read_file_bytes("t/generation") == read_file_bytes("s/generation")
  })
}

test "with any byte damaged, check says so, and no command prints anything wrong" with scenarios {
  with_store(first_cards, () => {
    expect run_command("check s") == printed("generation 1 is intact\n")
    intact = read_file_bytes("s/generation") else panic("the store has no file")
    answers = reads.map(command => run_command(command))

    for at in 0..intact.size {
      var contents = copy intact
      contents[at] ^= 0x10
      write_file("s/generation", contents)
      expect run_command("check s") == damaged
      for place, command in reads { expect [answers[place], damaged].has(run_command(command)) }
    }
  })
}

test "with any byte damaged, a publish keeps every card as it was, or saves nothing"
    with scenarios {
  with_store(first_cards, () => {
    intact = read_file_bytes("s/generation") else panic("the store has no file")
    publish("s")
    next = read_file_bytes("s/generation")

    for at in 0..intact.size {
      var contents = copy intact
      contents[at] ^= 0x10
      write_file("s/generation", contents)
      result = run_command("edit s", input: "publish")
      if result.exit_code == 0 {
        expect read_file_bytes("s/generation") == next
      } else {
        expect result == damaged and read_file_bytes("s/generation") == contents
      }
    }
  })
}

test "a store that can't be written to can be read by every command" with scenarios {
  with_store(first_cards, () => {
    answers = reads.map(command => run_command(command))
    scenarios.main_host().run_function(() => {
      file_details.chmod("s/generation", 0o444)
      file_details.chmod("s", 0o555)
    })

    expect reads.map(command => run_command(command)) == answers
    expect run_command("edit s", input: "publish").exit_code == 3
  })
}

test "a publish repairs damage to a word in the index" with scenarios {
  with_store(first_cards, () => {
    var contents = read_file_bytes("s/generation") else panic("the store has no file")
    contents[contents.find_all_bytes("trade").last() else panic("the word isn't there")] = 'x'
    write_file("s/generation", contents)
    expect run_command("search s trade") == damaged

    publish("s")
    expect found("trade") == ["war"]
  })
}

test "a store that isn't a folder is reported once" with scenarios {
  on_empty_machine(() => {
    write_file("s", "notes")
    expect run_command("status s") == failed(3, "s/generation: it isn't a folder")
  })
}

test "an author is found from an English keyboard" with scenarios {
  adds = cards([("a", "Bjørn"), ("b", "Wałęsa"), ("c", "Bjorn")])
  with_store(adds, () => {
    expect found(each("bjorn", "BJØRN")) == ["a", "c"]
    expect found("walesa") == ["b"]
  })
}

test "a phrase doesn't skip a Roman numeral or a fraction" with scenarios {
  adds = cards([("a", "World War Ⅱ began"), ("b", "In WWⅡ seas rose 1½ feet")])
  with_store(adds, () => {
    expect found("war-began 1-feet").is_empty()
    expect found("war-ii") == ["a"]
    expect found(each("wwii", `"rose 1 1/2 feet"`)) == ["b"]
  })
}

test "a word is found whether its letter is one character or is typed out" with scenarios {
  adds = cards([("a", "la coŀlecció"), ("b", "la col·lecció")])
  with_store(adds, () => {
    expect found(each("col·lecció", "coŀlecció", `"la col leccio"`)) == ["a", "b"]
  })
}

test "the help shows the forms of a term, quoted for a shell" with scenarios {
  on_empty_machine(() => {
    help = run_command(each("--help", "search --help")).stdout
    for form in [
      "'econom* declin*'",
      "'citation:kroenig'",
      "--not 'citation:waltz*'",
      "--context",
    ] {
      expect help.contains(form)
    }
  })
}

const week_one = """
  add ice
  summary: Ice sheets are melting
  citation: Sato, Climate Letters, 2022
  > Sea ice melts, and the sea rises.

  add seas
  summary: Warming floods the coast
  citation: Okafor, Coastal Review, 2024
  > Sea level is rising.

  add a-trade
  summary: Tariffs raise prices
  citation: Lindqvist, Trade Quarterly, 2023
  > Goods that go by sea cost more.

  add Z-trade
  summary: Tariffs cost jobs
  citation: Ibarra, Trade Quarterly, 2021
  > Ports that trade by sea are closing.

  publish

  """

const new_seas = """
  summary: Coastal cities will flood
  citation: Okafor, Coastal Review, 2025
  > Sea level is rising faster.
  >
  >   The sea will not wait.

  """

test "a coach edits a store, makes two mistakes, and then reads it with each command"
    with scenarios {
  on_empty_machine(() => {
    write_file("week1.txt", week_one)
    expect run_command("edit s week1.txt") == printed("published generation 1: 4 cards\n")

    week_two = "delete ice\nreplace seas\n{new_seas}publish\ndelete a-trade\ndelete ice\npublish\n"
    expect run_command("edit s", input: week_two) == CommandResult {
      ..failed(1, "line 10: there's no card ice"),
      stdout: "published generation 2: 3 cards\n",
    }

    expect run_command("edit s", input: "delete Z-trade\n")
      == failed(1, "line 1: no publish follows this change, so it and any after it were dropped")

    expect run_command("search s sea melts tariffs") == printed("""
      1. Z-trade (score 0.6258)
         Tariffs cost jobs
         Ibarra, Trade Quarterly, 2021
      2. a-trade (score 0.6258)
         Tariffs raise prices
         Lindqvist, Trade Quarterly, 2023
      3. seas (score 0.1750)
         Coastal cities will flood
         Okafor, Coastal Review, 2025
      3 of 3 matches

      """)

    phrases = `"level sea" "flood okafor" "2025 sea" "faster the sea"`
    expect run_command("search s {phrases} --context") == printed("""
      1. seas (score 0.9157)
         Coastal cities will flood
         Okafor, Coastal Review, 2025
         > Sea level is rising **faster. The sea** will not wait.
      1 of 1 match

      """)

    expect run_command("show s seas") == printed(new_seas)
    expect run_command("check s") == printed("generation 2 is intact\n")
    expect run_command("export s") == printed("""
      add Z-trade
      summary: Tariffs cost jobs
      citation: Ibarra, Trade Quarterly, 2021
      > Ports that trade by sea are closing.

      add a-trade
      summary: Tariffs raise prices
      citation: Lindqvist, Trade Quarterly, 2023
      > Goods that go by sea cost more.

      add seas
      {new_seas}
      publish

      """)
  })
}
