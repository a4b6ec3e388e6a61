#!/usr/bin/env python3
"""Moves stores on a real disk while the built program publishes to one with 30,000 cards."""
import fcntl
import os
import shutil
import signal
import subprocess

from program import PROGRAM, run


def adds(prefix, count):
    passage = " ".join(f"word{n}" for n in range(200))
    cards = (f"add {prefix}{n}\nsummary: s\ncitation: c\n> {passage}\n" for n in range(count))
    return "".join(cards) + "publish\n"


def card_count(store):
    return int(run("status", store).split()[2].replace(",", ""))


def is_locked(store):
    folder = os.open(store, os.O_RDONLY)
    try:
        fcntl.flock(folder, fcntl.LOCK_EX | fcntl.LOCK_NB)
        return False
    except BlockingIOError:
        return True
    finally:
        os.close(folder)


def publish_late(store, meanwhile):
    """Publishes one card, and stops the program for `meanwhile` once it has the store's lock."""
    shutil.copytree("large", "s")
    late = subprocess.Popen([PROGRAM, "edit", store, "late"], stdout=subprocess.DEVNULL)
    while not is_locked("s"):
        assert late.poll() is None
    late.send_signal(signal.SIGSTOP)
    try:
        meanwhile()
    finally:
        late.send_signal(signal.SIGCONT)
    assert late.wait() == 0


def start_again():
    os.rename("s", "archive")
    run("edit", "s", input=adds("new", 500))


def switch_link():
    os.remove("current")
    os.symlink("other", "current")


run("edit", "large", input=adds("old", 30_000))
with open("late", "w") as file:
    file.write(adds("late", 1))

publish_late("s", start_again)
assert (card_count("archive"), card_count("s")) == (30_001, 500)

os.rename("s", "other")
os.symlink("s", "current")
publish_late("current", switch_link)
assert (card_count("s"), card_count("other")) == (30_001, 500)
