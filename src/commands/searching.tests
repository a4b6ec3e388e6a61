// Searches for words and phrases: what matches, in what order, and how it's printed.
import server/scenarios { run_command }
import ./machine { failed, found, printed, publish, with_store }
import ./samples { first_cards }

test "a search prints the best cards first, and how many match" with scenarios {
  with_store(first_cards, () => {
    expect run_command("search s melts trade") == printed("""
      1. ice (score 1.3221)
         About ice
         Ng 2020
      2. war (score 0.9530)
         About war
         Ng 2020
      2 of 2 matches

      """)
    expect run_command("search s melts trade -n 1").stdout.ends_with("Ng 2020\n1 of 2 matches\n")
    expect run_command("search s fog") == printed("0 of 0 matches\n")
  })
}

test "the best ten are shown, and a tie goes by id and not by when a card was added"
    with scenarios {
  ids = ["A", "B", "a", "a-1", "a.1", "a1", "a10", "a2", "a_1", "b", "c"]
  adds = ids.reversed().map(id => "add {id}\nsummary: s\ncitation: c\n> fog\n").join("")
  with_store(first_cards, () => {
    best = "add z\nsummary: fog\ncitation: c\n> fog\n"
    publish("s", adds + best)
    expect found("fog").join(" ") == "z A B a a-1 a.1 a1 a10 a2 a_1"
    expect run_command("search s fog").stdout.ends_with("\n10 of 12 matches\n")
    expect found("a10").is_empty()  // An id isn't searched.
  })
}

test "an argument with several words is a phrase" with scenarios {
  with_store(first_cards, () => {
    expect found("sea level") == ["sea", "war", "ice"]
    expect found(each(`"sea level"`, "SEA-LEVEL")) == ["sea", "war"]
    expect found(each(`"level sea"`, `"sea rises"`)).is_empty()
  })
}

test "a phrase is found in any part, but doesn't cross parts or cards" with scenarios {
  with_store(first_cards, () => {
    expect found("about-war") == ["war"]
    expect found("ng-2020").size == 3
    expect found("war-ng 2020-sea fast-about").is_empty()
  })
}

test "the end of a very long part is found and counted, in each part" with scenarios {
  long = List.filled_by(5000, n => "w{n}").join(" ")
  lines = "add long\nsummary: {long} one\ncitation: {long} two\n> {long}\n> three\n"
  with_store(first_cards, () => {
    publish("s", lines)
    expect run_command("status s") == printed("generation 2: 4 cards, 15,031 words\n")
    expect found("--all w4999-one w4999-two w4999-three") == ["long"]
    expect found("melts") == ["ice"] and found("trade") == ["war"]
  })
}

test "--all needs every term, and a repeated term counts once" with scenarios {
  with_store(first_cards, () => {
    expect found("--all sea-level war") == ["war"]
    expect found("--all sea fog").is_empty()
    expect run_command("search s war sea War") == run_command("search s sea war")
  })
}

test "a search needs words, and room for a result" with scenarios {
  with_store(first_cards, () => {
    expect run_command("search s sea ?") == failed(2, "the term '?' has no words in it")
    expect run_command(each("search s", "search s sea -n 0")).exit_code == 2
  })
}
