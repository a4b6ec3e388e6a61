// Stores at odd paths or behind links, and paths that change during a publish. test/moves.py also
// moves stores under the built program.
import file_details
import io
import sim
import server/scenarios { CommandResult, run_command, write_file }
import ./machine { card, failed, on_empty_machine, printed, publish, with_store }
import ./samples { first_cards, reads }

// Does what a coach might in a shell.
fn by_hand(work: fn() fails io.Error) {
  scenarios.main_host().run_function(() => work() catch e { panic("{e}") })
}

fn add_card(store: Str, id: Str) -> CommandResult {
  run_command("edit {store}", input: "{card("add", id, "p")}publish\n")
}

fn ids_in(store: Str) -> List<Text> {
  run_command("export {store}").stdout
    .lines()
    .filter_map(line => { line.strip_prefix("add ").map(id => copy id) })
}

fn all_files() -> Map<Text, List<u8>> { scenarios.main_host().edit_disk(disk => copy disk.files) }

// More than a publish makes.
const many_operations = 40

// Adds the card late to `store`. `meanwhile` runs just before that publish's `operation`th file
// operation. Returns none if there weren't that many.
fn publish_late<T: Owned>(
  store: Str,
  operation: Int,
  meanwhile: concurrent fn() -> T,
) -> (CommandResult, T)? {
  (late, ran) =
    sim.pause_at_file_operation(operation, 1m, () => add_card(store, "late"), _ => meanwhile())
  if operation == many_operations { expect ran is none }
  (late, try ran)
}

test "a new store survives a publish to the one that it took the place of" with scenarios {
  on_empty_machine(() => {
    publish("s", card("add", "old", "p"))
    _ = publish_late("s", each(1..=many_operations), () => {
      by_hand(() => io.rename("s", "archive"))
      publish("s", card("add", "new", "p"))
    }) else return

    expect ids_in("s").has("new") and not ids_in("s").has("old")
  })
}

test "a publish is refused, and changes nothing, if the store's file is a link" with scenarios {
  target = each<Path>("2027/generation", "2027", "missing", "../outside/generation")
  on_empty_machine(() => {
    publish("team/2027", card("add", "a", "p"))
    publish("outside", card("add", "b", "p"))
    by_hand(() => file_details.make_symlink(target, "team/generation"))
    before = all_files()

    expect add_card("team", "late")
      == failed(3, "team/generation: it's a symbolic link, which isn't followed")
    expect all_files() == before
  })
}

test "a link to a whole store takes a publish, and a link to its file can be read" with scenarios {
  on_empty_machine(() => {
    publish("team/2027", card("add", "a", "p"))
    by_hand(() => {
      file_details.make_symlink("team/2027", "current")
      file_details.make_symlink("2027/generation", "team/generation")
    })

    publish("current", card("add", "b", "p"))
    expect ids_in(each("team/2027", "current", "team")) == ["a", "b"]
  })
}

test "a publish takes any spelling of a store's path" with scenarios {
  store = each("s/.", "s/", "s/./", "s/./.", "s//", "./s", "s/../s")
  on_empty_machine(() => {
    publish("s", card("add", "a", "p"))
    expect add_card(store, "b") == printed("published generation 2: 2 cards\n")
    expect ids_in("s") == ["a", "b"]
  })
}

test "a first publish takes a path that ends in a dot" with scenarios {
  on_empty_machine(() => {
    publish("s/.", card("add", "a", "p"))
    expect ids_in("s") == ["a"]
  })
}

test "a store that isn't a folder is reported once" with scenarios {
  on_empty_machine(() => {
    write_file("s", "notes")
    expect run_command("status s") == failed(3, "s/generation: it isn't a folder")
  })
}

test "a store that can't be written to can be read by every command" with scenarios {
  with_store(first_cards, () => {
    answers = reads.map(command => run_command(command))
    scenarios.main_host().run_function(() => {
      file_details.chmod("s/generation", 0o444)
      file_details.chmod("s", 0o555)
    })

    expect reads.map(command => run_command(command)) == answers
    expect run_command("edit s", input: "publish").exit_code == 3
  })
}

// Of folders and links too.
fn all_names() -> List<Text> {
  scenarios.main_host().run_function(() => {
    entries = io.walk(".", _ => true) catch e { panic("{e}") }
    entries.map(entry => copy entry.name)
  })
}

test "a refused first publish leaves no folder" with scenarios {
  on_empty_machine(() => {
    before = all_names()
    expect run_command("edit new", input: "delete x\npublish\n")
      == failed(1, "line 1: there's no card x")
    expect all_names() == before
  })
}

table Change  | lines: Str {
  add_a       | "add a\nsummary: s\ncitation: c\n> p\n"
  add_b       | "add b\nsummary: s\ncitation: c\n> p\n"
  replace_a   | "replace a\nsummary: s\ncitation: c\n> q\n"
  delete_a    | "delete a\n"
  delete_b    | "delete b\n"
  half_a_card | "add c\nsummary: s\n"
}

type Changes = List<Change> where it.size <= 4

test "wherever a store is, an edit either publishes or leaves every file and folder as it was" (
  changes: Changes,
) with scenarios {
  input = changes.map(change => change.lines).join("") + "publish\n"
  on_empty_machine(() => {
    publish("s", card("add", "a", "p"))
    by_hand(() => io.make_folders("empty"))
    for store in ["s", "s/new", "new/.", "several/new/folders", "empty/new", "empty"] {
      before = (all_names(), all_files())
      result = run_command("edit {store}", input: input)
      if result.exit_code == 0 {
        expect run_command("check {store}").exit_code == 0
      } else {
        expect result.exit_code == 1 and (all_names(), all_files()) == before
      }
    }
  })
}

// What a coach might do to the stores team/s and team/other, and to the link team/current.
type Move =
  | archive
  | archive_and_start_again
  | archive_and_publish_there
  | remove_and_start_again
  | swap_stores
  | archive_team
  | switch_link
  | link_in_its_place
  | archive_file
  | swap_files
  | link_file

fn Move.make(self) {
  by_hand(() => match self {
    :archive | :archive_and_start_again | :archive_and_publish_there =>
      io.rename("team/s", "archive/s")
    :remove_and_start_again => io.remove_tree("team/s")
    :swap_stores => expect io.swap("team/s", "team/other")
    :archive_team => io.rename("team", "archive")
    :switch_link => {
      io.remove("team/current")
      file_details.make_symlink("other", "team/current")
    }
    :link_in_its_place => {
      io.rename("team/s", "archive/s")
      file_details.make_symlink("other", "team/s")
    }
    :archive_file => io.rename("team/s/generation", "archive/generation")
    :swap_files => expect io.swap("team/s/generation", "team/other/generation")
    :link_file => {
      io.rename("team/s/generation", "archive/generation")
      io.rename("team/other", "team/s/other")
      file_details.make_symlink("other/generation", "team/s/generation")
    }
  })

  match self {
    :archive_and_start_again | :remove_and_start_again | :archive_team =>
      publish("team/s", card("add", "new", "p"))
    :archive_and_publish_there => publish("archive/s", card("add", "new", "p"))
    else => {}
  }
}

// The cards of each store on the machine, by its folder.
fn all_stores() -> Map<Text, List<Text>> {
  folders = all_files().keys().filter_map(name => name.strip_suffix("/generation").map(f => copy f))
  Map.of(folders, folder => (copy folder, ids_in(folder)))
}

fn without_late(stores: Map<Text, List<Text>>) -> Map<Text, List<Text>> {
  var rest = copy stores
  for _, edit ids in rest { ids.retain(id => id != "late") }
  rest.retain((_, ids) => not ids.is_empty())
  rest
}

// A publish has written its new file. No rename checks what it replaces, so it can't notice if the
// store's file itself is moved at the last instant. A claim on `store.save` keeps that instant
// short.
fn is_about_to_rename() -> Bool {
  all_files().any((name, contents) => name.contains("/.") and not contents.is_empty())
}

test "whatever is moved during a publish, its card joins one store or none, and no other moves"
    with scenarios {
  move = each(Move.all)
  on_empty_machine(() => {
    publish("team/s", card("add", "a", "p"))
    publish("team/other", card("add", "b", "p"))
    by_hand(() => {
      io.make_folders("archive")
      file_details.make_symlink("s", "team/current")
    })

    store = each("team/s", "team/current")
    (late, some(moved)) = publish_late(store, each(1..=many_operations), () => {
      if move is :archive_file | :swap_files | :link_file and is_about_to_rename() { return none }

      move.make()
      some(all_stores())
    }) else return

    expect without_late(all_stores()) == without_late(moved)
    expect late.exit_code is 0 | 3
    if move is not :remove_and_start_again {
      expect all_stores().count((_, ids) => ids.has("late")) == Int(late.exit_code == 0)
    }
  })
}
