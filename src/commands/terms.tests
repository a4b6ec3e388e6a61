// Searches with stars, labels and --not. ../terms.tests has the rules for typing one term.
import server/scenarios { run_command }
import ./machine { card, cards, failed, found, printed, search, with_store }
import ./samples { first_cards, war_cards }

test "a star stands for every word that begins that way, and for no other" with scenarios {
  adds = cards([("a", "war"), ("b", "warm wars"), ("c", "wa postwar was"), ("d", "wom*n")])
  with_store(adds, () => {
    expect found("war*") == ["b", "a"]
    expect found("war") == ["a"]
    expect found(each("wom-n", "wom*-n*")) == ["d"]  // In a card, a star is punctuation.
    expect found("2020*-about* a*-n*").is_empty()    // It doesn't stand for the gap between parts.
  })
}

test "however many words fit a star, none is dropped" with scenarios {
  numbered = List.filled_by(700, n => card("add", "c{n}", "v{n} w{n} x{n}"))
  with_store(numbered.join(""), () => {
    expect found(each("w*", "v*-w*-x*") + " -n 999").size == 700
    expect found("w1* -n 999").size == 111
  })
}

test "a star that doesn't end a word is refused" with scenarios {
  term = each("*ism", "wom*n", "war *", "*")
  with_store(first_cards, () => {
    expect run_command("search s war \"{term}\"")
      == failed(2, "the term '{term}' has a * that isn't at the end of a word")
  })
}

test "stars count as one term each, however they're typed" with scenarios {
  with_store(war_cards, () => {
    expect search(`econom* ECONOM* "nuclear weapon*"`) == """
      1. waltz (score 1.4680)
         The bomb keeps the peace
         Waltz, Foreign Affairs, 2016
      2. econ (score 1.0017)
         Economic decline causes war
         Royal, Economics of War and Peace, 2010
      3. prolif (score 0.7886)
         Proliferation causes nuclear war
         Kroenig, Journal of Strategic Studies, 2015
      3 of 3 matches

      """
  })
}

test "a label keeps a term to one part" with scenarios {
  with_store(first_cards, () => {
    expect found(each("summary:sea", `"Summary:about se*"`)) == ["sea"]
    expect found("passage:sea").size == 3 and found("CITATION:ng-2020").size == 3
    expect found("citation:sea passage:ng summary:level").is_empty()
    expect run_command("search s sea summary:")
      == failed(2, "the term 'summary:' has no words in it")
  })
}

test "a label finds an author's own card" with scenarios {
  with_store(war_cards, () => {
    expect search(`citation:kroenig Citation:2015 --all`) == """
      1. prolif (score 2.1585)
         Proliferation causes nuclear war
         Kroenig, Journal of Strategic Studies, 2015
      1 of 1 match

      """
  })
}

test "terms count once only if they have the same part, words and stars" with scenarios {
  with_store(first_cards, () => {
    expect run_command("search s summary:war* SUMMARY:(War*)")
      == run_command("search s summary:war*")
    expect run_command("search s trade").stdout.starts_with("1. war (score 0.9530)")
    expect run_command("search s trade trade* passage:trade").stdout
      .starts_with("1. war (score 2.8589)")
  })
}

test "--not leaves out a card that has any of its terms, before the limit and the count"
    with scenarios {
  with_store(first_cards, () => {
    expect found("sea --not trade --not summary:ic*") == ["sea"]
    expect found("sea --not level-sea --not citation:sea") == found("sea")
    expect found("--not=-trade --all sea level") == ["sea"]
    expect run_command("search s sea --not sea") == printed("0 of 0 matches\n")

    // This is the second card's score without --not.
    expect run_command("search s melts trade sea-ice --not melts -n 1")
      == printed("1. war (score 0.9530)\n   About war\n   Ng 2020\n1 of 1 match\n")
  })
}

test "cards are ruled out before the limit, and scores stay as they were" with scenarios {
  arguments = `war summary:war --not passage:divers* --not "citation:royal economics"`
    + " --not summary:kroenig --limit 1"
  with_store(war_cards, () => {
    expect search(arguments) == """
      1. prolif (score 1.3236)
         Proliferation causes nuclear war
         Kroenig, Journal of Strategic Studies, 2015
      1 of 2 matches

      """
  })
}

test "--not needs a proper term, and another to search for" with scenarios {
  with_store(first_cards, () => {
    expect run_command("search s sea --not *ism")
      == failed(2, "the term '*ism' has a * that isn't at the end of a word")
    expect run_command("search s sea --not passage:")
      == failed(2, "the term 'passage:' has no words in it")
    result =
      run_command(each("search s --not sea", "search s --not sea --not war", "search s sea --not"))
    expect result.exit_code == 2 and result.stdout == ""
  })
}
