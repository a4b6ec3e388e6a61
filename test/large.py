#!/usr/bin/env python3
"""Runs every command of the built program on 100,000 cards of 200 words each."""
import filecmp
import itertools
import random
import subprocess

from program import PROGRAM, run

CARDS = 100_000


def found(*terms):
    lines = run("search", "store", *terms, "--limit", str(CARDS)).splitlines()
    return {line.split()[1] for line in lines if "(score" in line}


# As in real text, a few words are very common and most are rare.
random.seed(1)
vocabulary = [f"w{rank}" for rank in range(1, 100_001)]
weights = list(itertools.accumulate(1 / rank for rank in range(1, 100_001)))
sentences = [" ".join(random.choices(vocabulary, cum_weights=weights, k=18)) for _ in range(50_000)]
passages = {f"c{card}": " ".join(random.choices(sentences, k=11)) for card in range(CARDS)}


def lines_of(card):
    return f"summary: Summary\ncitation: Citation\n> {passages[card]}\n"


adds = "".join(f"add {card}\n{lines_of(card)}" for card in passages)
assert run("edit", "store", input=adds + "publish\n") == "published generation 1: 100,000 cards\n"

deleted = random.sample(sorted(passages), 10_000)
run("edit", "store", input="".join(f"delete {card}\n" for card in deleted) + "publish\n")
for card in deleted:
    del passages[card]

assert run("status", "store") == "generation 2: 90,000 cards, 18,000,000 words\n"
assert run("check", "store") == "generation 2 is intact\n"
for card in min(passages), max(passages):
    assert run("show", "store", card) == lines_of(card)
for phrase in "w1", "w5000", "w1 w2 w1", passages[min(passages)]:
    expected = {card for card, passage in passages.items() if f" {phrase} " in f" {passage} "}
    assert expected and found(phrase) == expected, phrase

# The first publish is empty, so that both stores end at generation 2.
run("edit", "fresh", input="publish\n" + run("export", "store"))
assert filecmp.cmp("store/generation", "fresh/generation", shallow=False)

# One flipped bit in one card costs a rescue just that card.
exported = run("export", "store")
assert run("export", "store", "--rescue") == exported
lost = sorted(passages)[45_000]
with open("store/generation", "r+b") as file:
    contents = file.read()
    at = contents.index(passages[lost].encode())
    file.seek(at)
    file.write(bytes([contents[at] ^ 1]))

rescue = subprocess.run([PROGRAM, "export", "store", "--rescue"], capture_output=True, text=True)
assert rescue.returncode == 3
assert rescue.stdout == exported.replace(f"add {lost}\n{lines_of(lost)}\n", "")
assert rescue.stderr.splitlines() == [
    f"cards: card {lost} is damaged or can't be read, so it's lost",
    "cards: lost 1 of 90,000 cards",
]
