// The `cards` command. It exits with 1 if it refuses a request, with 2 for a wrong command line,
// and with 3 if a file is damaged or can't be read or written.
import cli
import file_changes
import io
import system
import ./blocks
import ./cards
import ./changes
import ./excerpt
import ./filler
import ./generation
import ./ranking
import ./script
import ./search
import ./store
import ./terms

// Only a publish changes a store, or any other file, apart from tidying up.
claim never uses files except [files.read, store.publish, file_changes.remove_temps, io.sync_parent]

// Nothing is published but the changes that a `publish` line has just handed over.
claim before store.publish(_, steps) {
  last script.Reader.read_line returned some(asked_for) and steps == asked_for
}

// Keeps debate evidence cards in the folder STORE, and searches them.
type Command =
  | change(store: cli.File, file: cli.File?)  // make and publish the changes in FILE or the input
  // rank the cards that have a word or a phrase, as in:
  // 'nuclear war' 'econom* declin*'  (a word that ends in * has any ending)
  // 'summary:nuclear war*' 'citation:kroenig' 'passage:bomb'  (in one part)
  // war --not 'citation:waltz*' --context  (rule out, and show why)
  // the risk of a war  (filler such as the, of and a is ignored, but not in a phrase)
  | search(store: cli.File, terms: Terms, Search)
  | show(store: cli.File, id: Text)  // print a card
  | export(store: cli.File, Export)  // print every card, as changes that fill a new store
  | status(store: cli.File)  // describe the published generation
  | check(store: cli.File)  // compare the published generation with a fresh index of its cards

data Search {
  all: Bool,              // only cards that have every term
  ruled_out: List<Text>,  // leave out the cards that have TERM
  context: Bool,          // quote the passage where it matches
  limit: Limit = 10,      // show at most N cards
}

data Export {
  rescue: Bool,  // leave out damaged cards, and name them
}

type Terms = List<Text> where not it.is_empty()
type Limit = Int where it >= 1

Command is cli.Cli { change as "edit" }
Search is cli.Cli { ruled_out as "--not TERM", limit as "-n --limit" }
Export is cli.Cli

data NoSuchCard { id: Text }
data CardsLost { count: Int, out_of: Size }

fn edit_store(path: Path, input: Path?) {
  claim before store.publish(published_to, _) { published_to == path }

  var reader = script.Reader.new()
  io.reader_or_stdin(input).each_line(line => {
    if reader.read_line(line) is some(steps) {
      published = store.publish(path, steps)
      Console.print(
        "published generation {published.number}: {published.card_count.with_noun("card", "cards")}"
      )
    }
  })

  reader.finish()
}

fn print_search(path: Path, texts: [Text], options: Search) {
  claim before search.run(_, looked_for, _, _, _) { last filler.drop_from returned looked_for }

  wanted = filler.drop_from(texts.map(text => terms.parse(text)))
  ruled_out = options.ruled_out.map(text => terms.parse(text))
  needs: ranking.Needs = if options.all { :every_term } else { :any_term }
  results = search.run(store.open_indexed(path), wanted, ruled_out, needs, options.limit)

  for place, found in results.best {
    Console.print("{place + 1}. {found.card.id} (score {found.score.to_fixed(4)})")
    Console.print("   {found.card.summary}")
    Console.print("   {found.card.citation}")
    if options.context {
      Console.print("   > {excerpt.of(found.card.passage, results.terms)}")
    }
  }

  Console.print("{results.best.size} of {results.match_count.with_noun("match", "matches")}")
}

fn print_card(path: Path, id: Str) {
  card = store.open(path).find_card(id) else fail NoSuchCard { id }
  io.with_stdout(print => print(script.card_lines(card)))
}

fn print_export(path: Path) {
  print_as_changes(store.open(path).collection().sorted_cards())
}

fn print_rescue(path: Path) {
  // It only succeeds if it has printed what was rescued, and nothing was lost.
  claim if succeeds {
    any generation.Generation.rescue(_) returned found {
      found.losses.is_empty() and print_as_changes(found.cards) returned _
    }
  }

  rescue = store.open(path).rescue()

  // These come first, so that a kill or a closed pipe can't leave a `publish` with no warning.
  for loss in rescue.losses { io.print_error("cards: {describe_loss(loss)}") }

  print_as_changes(rescue.cards)
  if not rescue.losses.is_empty() {
    fail CardsLost {
      count: rescue.published_count - rescue.cards.size,
      out_of: rescue.published_count,
    }
  }
}

fn describe_loss(loss: generation.Loss) -> Text {
  match loss {
    :card(id) => "card {id} is damaged or can't be read, so it's lost"
    :page(first_id) =>
      "part of the list of cards is damaged or can't be read, so the cards there are lost, "
        + "starting with {first_id}"
  }
}

fn print_as_changes(all_cards: [cards.Card]) {
  io.with_stdout(print => {
    for card in all_cards { print("add {card.id}\n{script.card_lines(card)}\n") }
    print("publish\n")
  })
}

fn print_status(path: Path) {
  latest = store.open_durable(path)
  card_count = latest.spans().card_count().with_noun("card", "cards")
  word_count = latest.spans().word_count().with_noun("word", "words")
  Console.print("generation {latest.number()}: {card_count}, {word_count}")
}

fn check_store(path: Path) {
  latest = store.open_durable(path)
  latest.check()
  Console.print("generation {latest.number()} is intact")
}

fn run(command: Command) {
  match command {
    :change(named, file) => edit_store(named.path(), file?.path())
    :search(named, texts, options) => print_search(named.path(), texts, options)
    :show(named, id) => print_card(named.path(), id)
    :export(named, options) if options.rescue => print_rescue(named.path())
    :export(named, _) => print_export(named.path())
    :status(named) => print_status(named.path())
    :check(named) => check_store(named.path())
  }
}

fn report(exit_code: u8, message: Str) -> u8 {
  io.report(exit_code, "cards: {system.unquoted_line(message)}")
}

fn describe(refusal: cards.Refusal) -> Text {
  match refusal {
    :already_exists(id) => "there's already a card {id}"
    :no_such_card(id) => "there's no card {id}"
  }
}

fn run_and_report() -> u8 {
  // If `read` printed the help, it would end the program before main could check the output.
  command = cli.read<Command>("cards", prints_help: false) catch e { return cli.report(e) }
  run(command) catch failure {
    return match failure {
      terms.BadTerm(e) => report(2, "the term '{e.text}' {e.problem.message}")
      NoSuchCard(e) => report(1, "there's no card {e.id}")
      script.Mistake(e) => report(1, "line {e.line_number}: {e.problem.message}")
      changes.Refused(e) => report(1, "line {e.line_number}: {describe(e.refusal)}")
      store.NothingPublished(_) => report(1, "nothing has been published in that store")
      store.Outdated(_) => {
        how = "echo publish | cards edit STORE"
        report(1, "the store is from an earlier version. To bring it up to date, run: {how}")
      }
      store.FileChanged(_) =>
        report(3, "nothing was published, since the generation file was moved or changed meanwhile")
      store.NotConfirmed(e) => {
        report(3, "generation {e.number} may not have been published: {e.cause.unquoted()}")
      }
      CardsLost(e) =>
        report(3, "lost {e.count.with_commas()} of {e.out_of.with_noun("card", "cards")}")
      blocks.Damaged(_) => report(3, "the generation file is damaged, or is in another format")
      io.Error(e) => report(3, e.unquoted())
    }
  }

  0
}

fn main() -> u8 {
  // Prints can't fail, and the runtime would turn a 0 into 101 if any had been lost.
  claim if result == 0 { last Stdout.flush returned :done }

  exit_code = run_and_report()
  if exit_code == 0 and Stdout.flush() is not :done {
    return report(3, "the command finished, but its output couldn't be written")
  }

  exit_code
}
