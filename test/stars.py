#!/usr/bin/env python3
"""Searches 30,000 cards of 600 words each for a star that fits a tenth of the text."""
import resource

from program import run

CARDS = 30_000


# This counts time on the processor, which a busy machine changes less than time on the clock.
def seconds_used():
    usage = resource.getrusage(resource.RUSAGE_CHILDREN)
    return usage.ru_utime + usage.ru_stime


def search(*arguments):
    before = seconds_used()
    lines = run("search", "store", *arguments).splitlines()
    seconds = seconds_used() - before
    assert seconds < 1, (arguments, seconds)
    return lines


# Every tenth word starts with s. There are 300,000 of those, and each is in six cards.
def words_of(card):
    return [f"s{(card * 60 + at // 10) % 300_000}" if at % 10 == 0 else f"w{at}" for at in range(600)]


def lines_of(card):
    words = words_of(card)
    summary, citation, passage = (" ".join(part) for part in (words[:10], words[10:20], words[20:]))
    return f"add c{card:05}\nsummary: {summary}\ncitation: {citation}\n> {passage}\n"


run("edit", "store", input="".join(map(lines_of, range(CARDS))) + "publish\n")

# The cards tie only if no word is dropped. A score is ln(1 + 0.5 / 30,000.5) times about 2.
lines = search("s*", "--limit", str(CARDS))
assert lines[0:-1:3] == [f"{card + 1}. c{card:05} (score 0.0000)" for card in range(CARDS)]
assert lines[-1] == "30000 of 30,000 matches"

assert search("summary:s* w1")[-1] == "10 of 30,000 matches"
assert search("s* s*") == ["0 of 0 matches"]

kept = [card for card in range(CARDS) if not words_of(card)[10].startswith("s1")]
lines = search("passage:s*", "--not", "citation:s1*", "--context")
assert lines[-1] == f"10 of {len(kept):,} matches"
first = words_of(kept[0])
assert lines[3] == f"   > **{first[20]}** {' '.join(first[21:29])} ..."
