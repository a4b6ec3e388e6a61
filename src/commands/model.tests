// Runs random changes and searches through the real main, and through a slow model of the spec that
// has no index: it keeps the published cards in a Map, and reads them all for every search.
import server/scenarios { CommandResult, read_file_bytes, run_command }
import ./machine { on_empty_machine, printed, publish }

// With so few, changes often name the same card, and phrases often match.
type Id = a | b | c | d
type Word = ice | sea | seas | war | the
type Words = List<Word> where 1 <= it.size <= 6
type Phrase = List<Typed> where 1 <= it.size <= 3

// A word of a search, and the words that it stands for.
table Typed | text: Str | words: List<Word> {
  ice       | "ice"     | [:ice]
  sea       | "sea"     | [:sea]
  seas      | "seas"    | [:seas]
  war       | "war"     | [:war]
  the       | "the"     | [:the]
  of        | "of"      | []
  the_star  | "the*"    | [:the]
  sea_star  | "sea*"    | [:sea, :seas]
  s_star    | "s*"      | [:sea, :seas]
  seas_star | "seas*"   | [:seas]
  war_star  | "war*"    | [:war]
  ea_star   | "ea*"     | []
}

type Part = summary | citation | passage
data Term { phrase: Phrase, part: Part? }

data Card { summary: Words, citation: Words, passage: Words }
type Change = put(Id, Card) | delete(Id)
type Ending = publish | abandon
data Session { changes: List<Change>, ending: Ending }
type Sessions = List<Session> where it.size <= 6
type Limit = Int where 1 <= it <= 4
type Terms = List<Term> where 1 <= it.size <= 3
type RuledOut = List<Term> where it.size <= 2
data Query { terms: Terms, ruled_out: RuledOut }

fn spell(words: [Word], separator: Str) -> Text { words.map(word => word.name).join(separator) }

fn card_text(verb: Str, id: Id, card: Card) -> Text {
  "{verb} {id}\nsummary: {spell(card.summary, " ")}\ncitation: {spell(card.citation, ", ")}\n"
    + "> {spell(card.passage, "\n> ")}\n"
}

fn Card.length(self) -> Int { @summary.size + @citation.size + @passage.size }

fn Card.count(self, term: Term) -> Int {
  var count = 0
  for at, words in [@summary, @citation, @passage] {
    if term.part is some(part) and Int(part) != at { continue }

    for start in 0..words.size { count += Int(starts_with(words[start..], term.phrase)) }
  }

  count
}

fn starts_with(words: [Word], phrase: [Typed]) -> Bool {
  first = phrase.first() else return true
  words.first() is some(word) and first.words.has(word) and starts_with(words[1..], phrase[1..])
}

fn Term.typed(self) -> Text {
  label = if @part is some(part) { "{part}:" } else { "" }
  label + @phrase.map(word => word.text).join("-")
}

// Filler is ignored, unless that would leave nothing to look for.
fn Query.without_filler(self) -> Query {
  meant = @terms.filter(term => term.typed() is not "the" | "of")
  Query { ..self, terms: Terms.of(meant) else @terms }
}

fn score(card: Card, all_cards: [Card], term: Term) -> F64 {
  total = F64(all_cards.size)
  having = F64(all_cards.count(other => other.count(term) > 0))
  average = F64(all_cards.sum(other => other.length())) / total
  count = F64(card.count(term))
  ((total + 1.0) / (having + 0.5)).ln() * count * 2.2
    / (count + 0.3 + 0.9 * F64(card.length()) / average)
}

// The line that a search should print for each card, without its place.
fn expected_lines(cards: Map<Id, Card>, query: Query, needs_all: Bool) -> Map<Text, F64> {
  terms = Set.of(query.without_filler().terms).keys()
  var lines = Map<Text, F64>()
  for id, card in cards {
    matched = terms.count(term => card.count(term) > 0)
    if matched == 0 or (needs_all and matched < terms.size) { continue }
    if query.ruled_out.any(term => card.count(term) > 0) { continue }

    // In sorted order, the same scores give the same sum, whichever terms they're for.
    var sum = 0.0
    for share in terms.map(term => score(card, cards.values(), term)).sorted_by(share => share) {
      sum += share
    }

    lines["{id} (score {sum.to_fixed(4)})"] = sum
  }

  lines
}

fn search(store: Str, query: Query, needs_all: Bool, options: Str = "") -> CommandResult {
  terms = query.terms.map(term => term.typed()).join(" ")
    + query.ruled_out.map(term => " --not {term.typed()}").join("")
  run_command("search {store} {terms}{if needs_all { " --all" } else { "" }}{options}")
}

fn expect_model_results(cards: Map<Id, Card>, query: Query, needs_all: Bool, limit: Limit) {
  expected = expected_lines(cards, query, needs_all)
  result = search("s", query, needs_all)
  lines = result.stdout.lines().filter(line => line.contains("(score")).map(line => copy line[3..])
  expect result.exit_code == 0 and lines.sorted() == expected.keys().sorted()

  // The model rounds differently, so it can't say which of two nearly equal scores comes first.
  for at in 1..lines.size {
    expect expected[lines[at - 1]] > expected[lines[at]] - 1e-12
    if expected[lines[at - 1]] == expected[lines[at]] { expect lines[at - 1] < lines[at] }
  }

  with_context = search("s", query, needs_all, " --context").stdout.lines().map(line => copy line)
  expect with_context.count(line => line.starts_with("   > ")) == lines.size
  expect with_context.filter(line => not line.starts_with("   > ")).join("\n") + "\n"
    == result.stdout

  expect search("s", query.without_filler(), needs_all, " --context").stdout
    == with_context.join("\n") + "\n"

  shown = min(limit, lines.size)
  best = result.stdout.lines()[..3 * shown].map(line => "{line}\n").join("")
  expect search("s", query, needs_all, " --limit {limit}")
    == printed("{best}{shown} of {lines.size.with_noun("match", "matches")}\n")
}

// Makes the changes in `cards`, and returns the lines that ask the program for them.
fn make_changes(edit cards: Map<Id, Card>, changes: [Change]) -> Text {
  var input = ""
  for change in changes {
    match change {
      :put(id, card) => {
        input.add(card_text(if cards.has(id) { "replace" } else { "add" }, id, card))
        cards[id] = card
      }
      :delete(id) => if cards.swap_remove(id) is not none { input.add("delete {id}\n") }
    }
  }

  input
}

test "after any history, a search agrees with the model and with a fresh store" (
  sessions: Sessions,
  query: Query,
  needs_all: Bool,
  limit: Limit,
) with scenarios {
  on_empty_machine(() => {
    var published = Map<Id, Card>(), publish_count = 1
    publish("s")

    for session in sessions {
      var cards = copy published
      input = make_changes(edit cards, session.changes)
      match session.ending {
        :publish => {
          publish("s", input)
          published = cards
          publish_count += 1
        }
        :abandon =>
          expect run_command("edit s", input: input).exit_code == Int(not input.is_empty())
      }

      expect_model_results(published, query, needs_all, limit)
      expect_model_results(published, Query { ..query, ruled_out: [] }, needs_all, limit)
    }

    // Empty publishes bring the fresh store to the same number, so that even the bytes have to
    // agree.
    adds = published.map((id, card) => card_text("add", id, card)).join("")
    expect run_command("edit fresh", input: adds + "publish\n".repeat(publish_count)).exit_code == 0
    expect search("s", query, needs_all) == search("fresh", query, needs_all)
    expect read_file_bytes("s/generation") == read_file_bytes("fresh/generation")
  })
}
