#!/usr/bin/env python3
"""Kills the built program while it publishes to a real disk, and checks what the store then has."""
import os
import subprocess
import time

from program import PROGRAM, run

CARDS = 4000


def write_changes(verb, number):
    """Gives every card the word editionN, where N is the number that its generation will have."""
    passage = " ".join(f"word{n}" for n in range(200))
    with open("changes", "w") as file:
        for card in range(CARDS):
            file.write(f"{verb} c{card}\nsummary: edition{number}\ncitation: Ng\n> {passage}\n")
        file.write("publish\n")


def whole_generation():
    """Returns the published generation's number, having checked that it's whole and alone."""
    number = int(run("check", "store").split()[1])
    assert os.listdir("store") == ["generation"]
    assert run("search", "store", f"edition{number}").endswith(f"10 of {CARDS:,} matches\n")
    assert run("search", "store", f"edition{number - 1}", f"edition{number + 1}") == "0 of 0 matches\n"
    return number


def kill_publish(wait):
    before = whole_generation()
    write_changes("replace", before + 1)
    process = subprocess.Popen([PROGRAM, "edit", "store", "changes"], stdout=subprocess.PIPE)
    wait(process)
    process.kill()
    was_reported = process.communicate()[0] != b""
    assert whole_generation() in ([before + 1] if was_reported else [before, before + 1])


def until_it_writes(process):
    while process.poll() is None and len(os.listdir("store")) == 1:
        pass


write_changes("add", 1)
started = time.monotonic()
run("edit", "store", "changes")
duration = time.monotonic() - started

for tenths in range(15):
    kill_publish(lambda _: time.sleep(duration * tenths / 10))
for _ in range(5):
    kill_publish(until_it_writes)
