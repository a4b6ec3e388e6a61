// The command line, the help and one tour of every command. commands/ has the other tests of whole
// commands, in a file for each subject.
import server/scenarios { CommandResult, run_command, write_file }
import ./commands/machine { failed, on_empty_machine, printed }

test "a missing store or file, and a wrong command line" with scenarios {
  on_empty_machine(() => {
    expect run_command("status s") == failed(1, "nothing has been published in that store")
    expect run_command("edit s changes") == failed(3, "changes: no such file or folder")
    expect run_command("status").exit_code == 2
    expect run_command("--help").stdout.contains("usage")
  })
}

test "the help shows the forms of a term, quoted for a shell" with scenarios {
  on_empty_machine(() => {
    help = run_command(each("--help", "search --help")).stdout
    for form in [
      "'econom* declin*'",
      "'citation:kroenig'",
      "--not 'citation:waltz*'",
      "--context",
    ] {
      expect help.contains(form)
    }
  })
}

test "the help says that filler is ignored" with scenarios {
  on_empty_machine(() => {
    help = run_command(each("--help", "search --help")).stdout
    expect help.contains("filler such as the, of and a is ignored")
  })
}

const week_one = """
  add ice
  summary: Ice sheets are melting
  citation: Sato, Climate Letters, 2022
  > Sea ice melts, and the sea rises.

  add seas
  summary: Warming floods the coast
  citation: Okafor, Coastal Review, 2024
  > Sea level is rising.

  add a-trade
  summary: Tariffs raise prices
  citation: Lindqvist, Trade Quarterly, 2023
  > Goods that go by sea cost more.

  add Z-trade
  summary: Tariffs cost jobs
  citation: Ibarra, Trade Quarterly, 2021
  > Ports that trade by sea are closing.

  publish

  """

const new_seas = """
  summary: Coastal cities will flood
  citation: Okafor, Coastal Review, 2025
  > Sea level is rising faster.
  >
  >   The sea will not wait.

  """

test "a coach edits a store, makes two mistakes, and then reads it with each command"
    with scenarios {
  on_empty_machine(() => {
    write_file("week1.txt", week_one)
    expect run_command("edit s week1.txt") == printed("published generation 1: 4 cards\n")

    week_two = "delete ice\nreplace seas\n{new_seas}publish\ndelete a-trade\ndelete ice\npublish\n"
    expect run_command("edit s", input: week_two) == CommandResult {
      ..failed(1, "line 10: there's no card ice"),
      stdout: "published generation 2: 3 cards\n",
    }

    expect run_command("edit s", input: "delete Z-trade\n")
      == failed(1, "line 1: no publish follows this change, so it and any after it were dropped")

    expect run_command("search s sea melts tariffs") == printed("""
      1. Z-trade (score 0.6258)
         Tariffs cost jobs
         Ibarra, Trade Quarterly, 2021
      2. a-trade (score 0.6258)
         Tariffs raise prices
         Lindqvist, Trade Quarterly, 2023
      3. seas (score 0.1750)
         Coastal cities will flood
         Okafor, Coastal Review, 2025
      3 of 3 matches

      """)

    phrases = `"level sea" "flood okafor" "2025 sea" "faster the sea"`
    expect run_command("search s {phrases} --context") == printed("""
      1. seas (score 0.9157)
         Coastal cities will flood
         Okafor, Coastal Review, 2025
         > Sea level is rising **faster. The sea** will not wait.
      1 of 1 match

      """)

    expect run_command("show s seas") == printed(new_seas)
    expect run_command("check s") == printed("generation 2 is intact\n")
    expect run_command("export s") == printed("""
      add Z-trade
      summary: Tariffs cost jobs
      citation: Ibarra, Trade Quarterly, 2021
      > Ports that trade by sea are closing.

      add a-trade
      summary: Tariffs raise prices
      citation: Lindqvist, Trade Quarterly, 2023
      > Goods that go by sea cost more.

      add seas
      {new_seas}
      publish

      """)
  })
}
