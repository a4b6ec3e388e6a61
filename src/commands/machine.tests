// What the tests of whole commands share. They run the real main on a simulated machine.
import server/scenarios { CommandResult, run_command, write_file }
import ../main as program

pub fn on_empty_machine(scene: fn()) { scenarios.run(program.main, autostart: false, scene) }

// The store s starts as generation 1, with the cards that `adds` adds.
pub fn with_store(adds: Str, scene: fn()) {
  card_count = adds.lines().count(line => line.starts_with("add "))
  on_empty_machine(() => {
    expect run_command("edit s", input: "{adds}publish\n")
      == printed("published generation 1: {card_count.with_noun("card", "cards")}\n")
    scene()
  })
}

// The store s starts with this file, which may be old or damaged.
pub fn with_generation_file(contents: [u8], scene: fn()) {
  on_empty_machine(() => {
    write_file("s/generation", contents)
    scene()
  })
}

// It has to succeed. A test of what a publish prints calls `run_command` itself.
pub fn publish(store: Str, changes: Str = "") {
  expect run_command("edit {store}", input: "{changes}publish\n").exit_code == 0
}

// The lines that add or replace a card.
pub fn card(verb: Str, id: Str, passage: Str) -> Text {
  "{verb} {id}\nsummary: About {id}\ncitation: Ng 2020\n> {passage}\n"
}

// The lines that add a card for each id and passage.
pub fn cards(passages: [(Str, Str)]) -> Text {
  passages.map(((id, passage)) => card("add", id, passage)).join("")
}

// What a search of the store s prints. It has to succeed, with no warning.
pub fn search(arguments: Str) -> Text {
  result = run_command("search s {arguments}")
  expect result.exit_code == 0 and result.stderr == ""
  result.stdout
}

// The ids that it prints, in order.
pub fn found(arguments: Str) -> List<Text> {
  search(arguments).lines().filter_map(line => if line.contains("(score") {
    line.words().get(1).map(id => copy id)
  } else {
    none
  })
}

pub fn printed(stdout: Str) -> CommandResult { CommandResult { stdout } }

pub fn failed(exit_code: Int, message: Str) -> CommandResult {
  CommandResult { exit_code, stderr: "cards: {message}\n" }
}

pub const damaged = failed(3, "the generation file is damaged, or is in another format")

// Every file on the machine.
pub fn file_names() -> List<Text> { scenarios.main_host().edit_disk(disk => disk.files.keys()) }
