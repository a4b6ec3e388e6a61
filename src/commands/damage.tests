// What commands do with a damaged file. rescues.tests has what `export --rescue` saves from one.
import server/scenarios { read_file_bytes, run_command, write_file }
import ./machine { damaged, found, printed, publish, with_store }
import ./samples { first_cards, reads }

test "a damaged store is reported, and is never taken for an empty one" with scenarios {
  with_store(first_cards, () => {
    write_file("s/generation", "")
    expect run_command("status s") == damaged
    expect run_command("edit s", input: "publish\n") == damaged
    expect scenarios.read_file("s/generation") == ""
  })
}

test "with any byte damaged, check says so, and no command prints anything wrong" with scenarios {
  with_store(first_cards, () => {
    expect run_command("check s") == printed("generation 1 is intact\n")
    intact = read_file_bytes("s/generation") else panic("the store has no file")
    answers = reads.map(command => run_command(command))

    for at in 0..intact.size {
      var contents = copy intact
      contents[at] ^= 0x10
      write_file("s/generation", contents)
      expect run_command("check s") == damaged
      for place, command in reads { expect [answers[place], damaged].has(run_command(command)) }
    }
  })
}

test "with any byte damaged, a publish keeps every card as it was, or saves nothing"
    with scenarios {
  with_store(first_cards, () => {
    intact = read_file_bytes("s/generation") else panic("the store has no file")
    publish("s")
    next = read_file_bytes("s/generation")

    for at in 0..intact.size {
      var contents = copy intact
      contents[at] ^= 0x10
      write_file("s/generation", contents)
      result = run_command("edit s", input: "publish")
      if result.exit_code == 0 {
        expect read_file_bytes("s/generation") == next
      } else {
        expect result == damaged and read_file_bytes("s/generation") == contents
      }
    }
  })
}

test "a publish repairs damage to a word in the index" with scenarios {
  with_store(first_cards, () => {
    var contents = read_file_bytes("s/generation") else panic("the store has no file")
    contents[contents.find_all_bytes("trade").last() else panic("the word isn't there")] = 'x'
    write_file("s/generation", contents)
    expect run_command("search s trade") == damaged

    publish("s")
    expect found("trade") == ["war"]
  })
}
