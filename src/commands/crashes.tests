// Kills, power cuts and disks that fail. test/kill.py also kills the built program.
import server/scenarios { check_all_or_nothing, run_command, start_command, wait_for }
import ./machine { card, failed, file_names, found, on_empty_machine, printed, with_store }
import ./samples { first_cards, reads, second_changes }

test "whatever fails during a publish, the store has the old generation or the new" with scenarios {
  with_store(first_cards, () => check_all_or_nothing("edit s", input: second_changes, reads: reads))
}

test "whatever fails during the first publish, the store is empty or whole" with scenarios {
  on_empty_machine(
    () => check_all_or_nothing("edit s", input: "{first_cards}publish\n", reads: reads)
  )
}

test "a kill drops the changes since the last publish" with scenarios {
  with_store(first_cards, () => {
    session = start_command("edit s")
    session.type_text("delete ice\npublish\n")
    wait_for(1m, () => session.stdout() == "published generation 2: 2 cards\n")
    before = reads.map(command => run_command(command))

    session.type_text("{card("add", "fog", "Fog.")}delete sea\n")
    scenarios.wait(1s)
    expect session.exit_code() is none
    expect reads.map(command => run_command(command)) == before

    session.signal(:kill)
    expect session.wait_for_exit(1m) is not none
    expect reads.map(command => run_command(command)) == before
    expect run_command("edit s", input: "publish") == printed("published generation 3: 2 cards\n")
    expect found("fog").is_empty() and found("sea") == ["sea", "war"]
  })
}

test "the next command removes the file that a killed publish was writing" with scenarios {
  with_store(first_cards, () => {
    scenarios.set_disk_fault(:slow(1s))
    session = start_command("edit s", piped_input: second_changes.bytes)
    wait_for(1m, () => file_names().size == 2)
    session.signal(:kill)
    expect session.wait_for_exit(1m) is not none
    scenarios.set_disk_fault(:ok)
    expect file_names().size == 2

    expect run_command("status s") == printed("generation 1: 3 cards, 28 words\n")
    expect file_names() == ["s/generation"]
  })
}

test "a publish on a full disk isn't called published" with scenarios {
  with_store(first_cards, () => {
    scenarios.set_disk_fault(:full)
    expect run_command("edit s", input: second_changes)
      == failed(3, "generation 2 may not have been published: s/generation: the disk is full")
    scenarios.set_disk_fault(:ok)
    expect run_command("status s") == printed("generation 1: 3 cards, 28 words\n")
  })
}

test "a generation that status shows after a failed publish survives a power cut" with scenarios {
  with_store(first_cards, () => {
    scenarios.set_disk_fault(:error_after(2))  // The last sync fails, just after the rename.
    expect run_command("edit s", input: second_changes).stderr.contains("may not have been")
    scenarios.set_disk_fault(:ok)
    expect run_command("status s") == printed("generation 2: 3 cards, 26 words\n")

    scenarios.main_host().edit_disk(disk => disk.restart(each(0..9)))
    expect run_command("status s") == printed("generation 2: 3 cards, 26 words\n")
  })
}

test "however a publish ends, the generation that status or check then names is there to stay"
    with scenarios {
  command = each("status s", "check s")
  with_store(first_cards, () => {
    _ = simulate(only: [:crash, :error], () => run_command("edit s", input: second_changes))
    confirmed = run_command(command)
    expect confirmed.exit_code == 0

    scenarios.main_host().edit_disk(disk => disk.restart(0))  // All that wasn't synced is lost.
    expect run_command(command) == confirmed
  })
}

test "a disk that won't sync confirms nothing, but its cards can still be read" with scenarios {
  with_store(first_cards, () => {
    readers = ["export s", "show s ice", "search s sea"]
    answers = readers.map(command => run_command(command))
    scenarios.set_disk_fault(:error_after(0))
    expect run_command(each("status s", "check s"))
      == failed(3, "s/generation: the system reported an error")
    expect readers.map(command => run_command(command)) == answers
  })
}
