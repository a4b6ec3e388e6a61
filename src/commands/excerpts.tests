// What `search --context` prints. ../excerpt.tests has the rules for one passage.
import server/scenarios { run_command }
import ./machine { cards, search, with_store }
import ./samples { war_cards }

test "an excerpt is around the rarest term, and marks the others" with scenarios {
  with_store(war_cards, () => {
    expect search(`war "econom* declin*" --context`) == """
      1. econ (score 2.0488)
         Economic decline causes war
         Royal, Economics of War and Peace, 2010
         > ... have little need to distract anyone. But as **economies decline,** the likelihood of a diversionary **war** rises sharply, ...
      2. prolif (score 0.5350)
         Proliferation causes nuclear war
         Kroenig, Journal of Strategic Studies, 2015
         > ... states have nuclear weapons, the likelier a nuclear **war** becomes.
      3. waltz (score 0.3777)
         The bomb keeps the peace
         Waltz, Foreign Affairs, 2016
         > ... wrong: no nuclear weapon has been used in **war** since 1945, and the economy gains.
      3 of 3 matches

      """
  })
}

test "a card that matches outside its passage shows the passage's start" with scenarios {
  arguments = `citation:BJØ* "wrong: no" 2015 --not summary:nuclear --context`
  with_store(war_cards, () => {
    expect search(arguments) == """
      1. waltz (score 1.6526)
         The bomb keeps the peace
         Waltz, Foreign Affairs, 2016
         > Kroenig **(2015)** is **wrong: no** nuclear weapon has been used in war since ...
      2. dikes (score 1.5455)
         Adaptation is cheaper
         Bjørn Sæther, Coastal Review, 2015
         > Seas rose 1½ feet — and the dikes held.* Towns that built early paid far less ...
      2 of 2 matches

      """
  })
}

test "a match covers the pieces between its words" with scenarios {
  with_store(war_cards, () => {
    expect search(`"2 feet and" "dikes held" passage:sea* --all --context`) == """
      1. dikes (score 3.5768)
         Adaptation is cheaper
         Bjørn Sæther, Coastal Review, 2015
         > **Seas** rose **1½ feet — and** the **dikes held.*** ...
      1 of 1 match

      """
  })
}

test "a term's rarity for an excerpt counts the cards that are ruled out, and every part"
    with scenarios {
  far = " x".repeat(9)
  adds = cards([("a", "war{far} ice"), ("war", "fog"), ("b", "fog war"), ("c", "ice")])
  with_store(adds, () => {
    expect run_command("search s war ice --all --not fog --context").stdout.lines()[3]
      == "   > ...{" x".repeat(8)} **ice**"
  })
}
