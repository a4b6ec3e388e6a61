// Runs a debater's searches, with stars, parts, --not and --context, through the real main.
import server/scenarios
import ./machine { search, with_store }

const sample = """
  add dikes
  summary: Adaptation is cheaper
  citation: Bjørn Sæther, Coastal Review, 2015
  > Seas rose 1½ feet — and the dikes held.* Towns that built early paid far less than those that waited for the flood.

  add econ
  summary: Economic decline causes war
  citation: Royal, Economics of War and Peace, 2010
  > War is rare in good times, when leaders have little need to distract anyone. But as economies
  > decline,  the likelihood of a diversionary war rises sharply, and trade no longer holds rivals back.

  add prolif
  summary: Proliferation causes nuclear war
  citation: Kroenig, Journal of Strategic Studies, 2015
  > The more states have nuclear weapons, the likelier a nuclear war becomes.

  add waltz
  summary: The bomb keeps the peace
  citation: Waltz, Foreign Affairs, 2016
  > Kroenig (2015) is wrong: no nuclear weapon has been used in war since 1945, and the economy gains.

  """

test "stars count as one term each, however they're typed" with scenarios {
  with_store(sample, () => {
    expect search(`econom* ECONOM* "nuclear weapon*"`) == """
      1. waltz (score 1.4680)
         The bomb keeps the peace
         Waltz, Foreign Affairs, 2016
      2. econ (score 1.0017)
         Economic decline causes war
         Royal, Economics of War and Peace, 2010
      3. prolif (score 0.7886)
         Proliferation causes nuclear war
         Kroenig, Journal of Strategic Studies, 2015
      3 of 3 matches

      """
  })
}

test "a label finds an author's own card" with scenarios {
  with_store(sample, () => {
    expect search(`citation:kroenig Citation:2015 --all`) == """
      1. prolif (score 2.1585)
         Proliferation causes nuclear war
         Kroenig, Journal of Strategic Studies, 2015
      1 of 1 match

      """
  })
}

test "cards are ruled out before the limit, and scores stay as they were" with scenarios {
  arguments = `war summary:war --not passage:divers* --not "citation:royal economics"`
    + " --not summary:kroenig --limit 1"
  with_store(sample, () => {
    expect search(arguments) == """
      1. prolif (score 1.3236)
         Proliferation causes nuclear war
         Kroenig, Journal of Strategic Studies, 2015
      1 of 2 matches

      """
  })
}

test "an excerpt is around the rarest term, and marks the others" with scenarios {
  with_store(sample, () => {
    expect search(`war "econom* declin*" --context`) == """
      1. econ (score 2.0488)
         Economic decline causes war
         Royal, Economics of War and Peace, 2010
         > ... have little need to distract anyone. But as **economies decline,** the likelihood of a diversionary **war** rises sharply, ...
      2. prolif (score 0.5350)
         Proliferation causes nuclear war
         Kroenig, Journal of Strategic Studies, 2015
         > ... states have nuclear weapons, the likelier a nuclear **war** becomes.
      3. waltz (score 0.3777)
         The bomb keeps the peace
         Waltz, Foreign Affairs, 2016
         > ... wrong: no nuclear weapon has been used in **war** since 1945, and the economy gains.
      3 of 3 matches

      """
  })
}

test "a card that matches outside its passage shows the passage's start" with scenarios {
  arguments = `citation:BJØ* "wrong: no" 2015 --not summary:nuclear --context`
  with_store(sample, () => {
    expect search(arguments) == """
      1. waltz (score 1.6526)
         The bomb keeps the peace
         Waltz, Foreign Affairs, 2016
         > Kroenig **(2015)** is **wrong: no** nuclear weapon has been used in war since ...
      2. dikes (score 1.5455)
         Adaptation is cheaper
         Bjørn Sæther, Coastal Review, 2015
         > Seas rose 1½ feet — and the dikes held.* Towns that built early paid far less ...
      2 of 2 matches

      """
  })
}

test "a match covers the pieces between its words" with scenarios {
  with_store(sample, () => {
    expect search(`"2 feet and" "dikes held" passage:sea* --all --context`) == """
      1. dikes (score 3.5768)
         Adaptation is cheaper
         Bjørn Sæther, Coastal Review, 2015
         > **Seas** rose **1½ feet — and** the **dikes held.*** ...
      1 of 1 match

      """
  })
}
