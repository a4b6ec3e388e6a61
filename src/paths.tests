// Publishes through odd paths and links, and while they change, with the real main.
import file_details
import io
import sim
import server/scenarios { CommandResult, run_command }
import ./main as program

fn on_empty_machine(scene: fn()) { scenarios.run(program.main, autostart: false, scene) }

// Does what a coach might in a shell.
fn by_hand(work: fn() fails io.Error) {
  scenarios.main_host().run_function(() => work() catch e { panic("{e}") })
}

fn add_card(store: Str, id: Str) -> CommandResult {
  run_command("edit {store}", input: "add {id}\nsummary: s\ncitation: c\n> p\npublish\n")
}

fn make_store(store: Str, id: Str) { expect add_card(store, id).exit_code == 0 }

fn ids_in(store: Str) -> List<Text> {
  run_command("export {store}").stdout
    .lines()
    .filter_map(line => { line.strip_prefix("add ").map(id => copy id) })
}

fn all_files() -> Map<Text, List<u8>> { scenarios.main_host().edit_disk(disk => copy disk.files) }

// More than a publish makes.
const many_operations = 40

// Adds the card late to `store`. `meanwhile` runs just before that publish's `operation`th file
// operation. Returns none if there weren't that many.
fn publish_late(store: Str, operation: Int, meanwhile: concurrent fn()) -> CommandResult? {
  (late, ran) =
    sim.pause_at_file_operation(operation, 1m, () => add_card(store, "late"), _ => meanwhile())
  if operation == many_operations { expect ran is none }
  ran.map(_ => copy late)
}

test "a new store survives a publish to the one that it took the place of" with scenarios {
  on_empty_machine(() => {
    make_store("s", "old")
    _ = publish_late("s", each(1..=many_operations), () => {
      by_hand(() => io.rename("s", "archive"))
      make_store("s", "new")
    }) else return

    expect ids_in("s").has("new") and not ids_in("s").has("old")
  })
}

test "a publish is refused, and changes nothing, if the store's file is a link" with scenarios {
  target = each<Path>("2027/generation", "2027", "missing", "../outside/generation")
  on_empty_machine(() => {
    make_store("team/2027", "a")
    make_store("outside", "b")
    by_hand(() => file_details.make_symlink(target, "team/generation"))
    before = all_files()

    expect add_card("team", "late") == CommandResult {
      exit_code: 3,
      stderr: "cards: team/generation: it's a symbolic link, which isn't followed\n",
    }

    expect all_files() == before
  })
}

test "a link to a whole store takes a publish, and a link to its file can be read" with scenarios {
  on_empty_machine(() => {
    make_store("team/2027", "a")
    by_hand(() => {
      file_details.make_symlink("team/2027", "current")
      file_details.make_symlink("2027/generation", "team/generation")
    })

    make_store("current", "b")
    expect ids_in(each("team/2027", "current", "team")) == ["a", "b"]
  })
}
