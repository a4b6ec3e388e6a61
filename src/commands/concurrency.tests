// Coaches and readers who use one store at the same time.
import server/scenarios { check_concurrent, run_command, start_command, wait_for }
import ./machine { card, on_empty_machine, publish, with_store }
import ./samples { first_cards, reads, second_changes }

test "two coaches who publish at once act as if they took turns" with scenarios {
  other_changes = each("delete war\npublish\n", "delete sea\npublish\n")
  with_store(first_cards, () => {
    check_concurrent(
      "edit s",
      "edit s",
      reads: reads,
      first_input: second_changes,
      second_input: other_changes,
    )
  })
}

test "a session's changes are made to the newest generation, and not the one that it saw"
    with scenarios {
  with_store(first_cards, () => {
    session = start_command("edit s")
    session.type_text("publish\n{card("replace", "sea", "Later.")}")
    wait_for(1m, () => session.stdout() == "published generation 2: 3 cards\n")
    publish("s", "{card("replace", "sea", "Earlier.")}{card("add", "fog", "Fog.")}delete war\n")

    session.type_text("publish\ndelete war\npublish\n")
    expect session.wait_for_exit(1m) == 1
    expect run_command("export s").stdout
      == "{card("add", "fog", "Fog.")}\n{card("add", "ice", "Sea ice melts, and melts fast.")}\n{card("add", "sea", "Later.")}\npublish\n"
  })
}

test "two coaches can start the same store at once" with scenarios {
  on_empty_machine(() => {
    check_concurrent(
      "edit s",
      "edit s",
      reads: reads,
      first_input: "{first_cards}publish",
      second_input: "{card("add", "fog", "Fog.")}publish",
    )
  })
}

test "a refused first publish doesn't get in the way of another coach's" with scenarios {
  (refused, accepted) = ("delete b\npublish\n", "{card("add", "a", "p")}publish\n")
  (first, second) = each((refused[..], accepted[..]), (accepted[..], refused[..]))
  on_empty_machine(() => {
    check_concurrent(
      "edit s",
      "edit s",
      reads: ["export s"],
      first_input: first,
      second_input: second,
    )
  })
}

test "a reader beside a publish sees one whole generation" with scenarios {
  reader = reads.get(each(0..=reads.size)) else "export s --rescue"
  with_store(first_cards, () => {
    if each(true, false) {
      check_concurrent(reader, "edit s", reads: reads, second_input: second_changes)
    } else {
      check_concurrent("edit s", reader, reads: reads, first_input: second_changes)
    }
  })
}
