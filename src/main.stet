// The `cards` command. It exits with 1 if it refuses a request, with 2 for a wrong command line,
// and with 3 if a file is damaged or can't be read or written.
import cli
import io
import system
import ./blocks
import ./cards
import ./script
import ./store

// Keeps debate evidence cards in the folder STORE, and searches them.
type Command =
  // add, replace, delete and publish, as FILE or standard input says
  | change(store: cli.File, file: cli.File?)
  | status(store: cli.File)  // describe the published generation

Command is cli.Cli { change as "edit" }

fn edit_store(folder: Path, input: Path?) {
  var reader = script.Reader.new()
  io.reader_or_stdin(input).each_line(line => {
    if reader.read_line(line) is some(steps) {
      published = store.publish(folder, steps)
      Console.print(
        "published generation {published.number}: {published.card_count.with_noun("card", "cards")}"
      )
    }
  })

  reader.finish()
}

fn print_status(folder: Path) {
  latest = store.open(folder)
  card_count = latest.spans().card_count().with_noun("card", "cards")
  word_count = latest.spans().word_count().with_noun("word", "words")
  Console.print("generation {latest.number()}: {card_count}, {word_count}")
}

fn run(command: Command) {
  match command {
    :change(folder, file) => edit_store(folder.path(), file?.path())
    :status(folder) => print_status(folder.path())
  }
}

fn report(exit_code: u8, message: Str) -> u8 {
  io.report(exit_code, "cards: {system.unquoted_line(message)}")
}

fn describe(refusal: cards.Refusal) -> Text {
  match refusal {
    :already_exists(id) => "there's already a card {id}"
    :no_such_card(id) => "there's no card {id}"
  }
}

fn main() -> u8 {
  command = cli.read<Command>("cards") catch e { return cli.report(e) }
  run(command) catch failure {
    return match failure {
      script.Mistake(e) => report(1, "line {e.line_number}: {e.problem.message}")
      store.Refused(e) => report(1, "line {e.line_number}: {describe(e.refusal)}")
      store.NothingPublished(_) => report(1, "nothing has been published in that store")
      store.NotConfirmed(e) => {
        report(3, "generation {e.number} may not have been published: {e.cause.unquoted()}")
      }
      blocks.Damaged(_) => report(3, "the generation file is damaged, or is in another format")
      io.Error(e) => report(3, e.unquoted())
    }
  }

  0
}
