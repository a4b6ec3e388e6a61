// Searches that have filler words. ../filler.tests says which words those are.
import server/scenarios { run_command }
import ./machine { printed, search, with_store }

const sample = """
  add arms
  summary: Arms races raise war risk
  citation: Ibarra, Security Review, 2021
  > Rivals who arm quickly risk war within ten years.

  add deter
  summary: The bomb keeps the peace
  citation: Novak, Journal of Strategy, 2016
  > It was the calm of a long standoff, and leaders on both sides came to see that there is no real risk of a great power war.

  add seas
  summary: Warming floods the coast
  citation: Okafor, Coastal Review, 2024
  > The level of the sea is rising, and a city cannot move.

  add trade
  summary: Tariffs do not work
  citation: Lindqvist, Trade Quarterly, 2023
  > The US paid for a trade war with higher prices.

  """

test "a sentence prints what it would without its filler" with scenarios {
  with_store(sample, () => {
    expect search("the risk of a war") == search("risk war")
    expect search("the risk of a war") == """
      1. arms (score 1.5414)
         Arms races raise war risk
         Ibarra, Security Review, 2021
      2. deter (score 0.8453)
         The bomb keeps the peace
         Novak, Journal of Strategy, 2016
      3. trade (score 0.3930)
         Tariffs do not work
         Lindqvist, Trade Quarterly, 2023
      3 of 3 matches

      """
  })
}

test "filler isn't needed by --all, and isn't marked" with scenarios {
  with_store(sample, () => {
    expect search("Was THE risk of, à war --all --context") == """
      1. arms (score 1.5414)
         Arms races raise war risk
         Ibarra, Security Review, 2021
         > Rivals who arm quickly **risk war** within ten years.
      2. deter (score 0.8453)
         The bomb keeps the peace
         Novak, Journal of Strategy, 2016
         > ... came to see that there is no real **risk** of a great power **war.**
      2 of 2 matches

      """
  })
}

test "filler doesn't choose the excerpt, even as the rarest term" with scenarios {
  with_store(sample, () => {
    expect search("was war --context") == search("war --context")
    expect search("was* war --context").contains("> It **was** the calm")
  })
}

test "small words that matter in a debate are looked for" with scenarios {
  with_store(sample, () => {
    expect search("who is not with us") == """
      1. trade (score 2.6530)
         Tariffs do not work
         Lindqvist, Trade Quarterly, 2023
      2. arms (score 1.3265)
         Arms races raise war risk
         Ibarra, Security Review, 2021
      2 of 2 matches

      """
  })
}

test "a star or a label shows that the word is meant" with scenarios {
  with_store(sample, () => {
    expect search("summary:the the* of --limit 2") == """
      1. deter (score 1.3647)
         The bomb keeps the peace
         Novak, Journal of Strategy, 2016
      2. seas (score 1.3130)
         Warming floods the coast
         Okafor, Coastal Review, 2024
      2 of 3 matches

      """
  })
}

test "--not rules out a filler word like any other" with scenarios {
  with_store(sample, () => {
    expect search("war --not the --not fog") == search("war --not the")
    expect search("a war --not the") == """
      1. arms (score 0.5237)
         Arms races raise war risk
         Ibarra, Security Review, 2021
      1 of 1 match

      """
  })
}

test "a search of nothing but filler looks for all of it" with scenarios {
  with_store(sample, () => {
    expect search("was of --context").contains("> It **was** the calm **of** a long")
    expect search("of the --all --not sea") == """
      1. deter (score 1.4642)
         The bomb keeps the peace
         Novak, Journal of Strategy, 2016
      1 of 1 match

      """
  })
}

test "filler is ignored even if the other terms match nothing" with scenarios {
  with_store(sample, () => { expect search("the fog") == "0 of 0 matches\n" })
}

test "a phrase keeps its filler" with scenarios {
  with_store(sample, () => {
    expect search(each(`"risk of war"`, `"level in the sea"`, "war-the")) == "0 of 0 matches\n"
    expect search(`the "level of the sea" --context`).contains("> The **level of the sea** is")
    expect search(`"of a" war --all --context`).ends_with(
      "> It was the calm **of a** long standoff, and leaders on both sides came ...\n1 of 1 match\n"
    )
  })
}

test "cards keep all of their words" with scenarios {
  with_store(sample, () => {
    expect run_command("status s") == printed("generation 1: 4 cards, 93 words\n")
  })
}
