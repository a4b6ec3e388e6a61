// Publishes through odd paths and links, and while they change, with the real main.
import file_details
import io
import sim
import server/scenarios { CommandResult, run_command }
import ./main as program

fn on_empty_machine(scene: fn()) { scenarios.run(program.main, autostart: false, scene) }

// Does what a coach might in a shell.
fn by_hand(work: fn() fails io.Error) {
  scenarios.main_host().run_function(() => work() catch e { panic("{e}") })
}

fn add_card(store: Str, id: Str) -> CommandResult {
  run_command("edit {store}", input: "add {id}\nsummary: s\ncitation: c\n> p\npublish\n")
}

fn make_store(store: Str, id: Str) { expect add_card(store, id).exit_code == 0 }

fn ids_in(store: Str) -> List<Text> {
  run_command("export {store}").stdout
    .lines()
    .filter_map(line => { line.strip_prefix("add ").map(id => copy id) })
}

// More than a publish makes.
const many_operations = 40

// Adds the card late to `store`. `meanwhile` runs just before that publish's `operation`th file
// operation. Returns none if there weren't that many.
fn publish_late(store: Str, operation: Int, meanwhile: concurrent fn()) -> CommandResult? {
  (late, ran) =
    sim.pause_at_file_operation(operation, 1m, () => add_card(store, "late"), _ => meanwhile())
  if operation == many_operations { expect ran is none }
  ran.map(_ => copy late)
}

test "a new store survives a publish to the one that it took the place of" with scenarios {
  on_empty_machine(() => {
    make_store("s", "old")
    _ = publish_late("s", each(1..=many_operations), () => {
      by_hand(() => io.rename("s", "archive"))
      make_store("s", "new")
    }) else return

    expect ids_in("s").has("new") and not ids_in("s").has("old")
  })
}
