# cards

A crash-safe search engine for debate evidence cards, with exact phrases and ranked results. Build it
with `stet build -o tmp/cards`, and put `tmp/cards` on your PATH.

## Adding cards

A collection lives in a folder, called a store, which the first publish creates. `cards edit` reads
changes from a file or from standard input:

    cards edit evidence <<'END'
    add seas
    summary: Warming floods coastal cities
    citation: Okafor, Coastal Review, 2024
    > Sea level is rising faster than
    > at any time on record.

    add trade
    summary: Tariffs raise prices
    citation: Lindqvist, Trade Quarterly, 2023
    > Tariffs on goods shipped by sea raise the level of prices.

    publish
    END

| Line | What it does |
|-|-|
| `add ID` | Starts a new card. A `summary:`, a `citation:` and the passage's `>` lines follow. |
| `replace ID` | The same, in place of the card that has this id. |
| `delete ID` | Deletes a card. |
| `publish` | Publishes the changes since the last `publish` together, as the next generation. |

Blank lines and lines that start with `#` are skipped. Changes are kept only in memory until their
`publish`, so a mistake, a kill or the end of the input drops them all.

## Searching

    $ cards search evidence "sea level" tariffs
    1. trade (score 0.9604)
       Tariffs raise prices
       Lindqvist, Trade Quarterly, 2023
    2. seas (score 0.6856)
       Warming floods coastal cities
       Okafor, Coastal Review, 2024
    2 of 2 matches

Each argument is a term, and one with several words is a phrase. Case, punctuation and accents such
as é's don't count, but ø and ł are letters of their own (NOTES.md has the other exceptions). A card
matches if its summary, citation or passage has any of the terms, or with `--all`, if the card has
every one. The ten best are shown, or `--limit N`. Scores are BM25 (k1 = 1.2, b = 0.75).

    cards show evidence seas                   # print a card
    cards status evidence                      # the generation's number and size
    cards check evidence                       # read every byte, and compare with a fresh index
    cards export evidence | cards edit backup  # print every card, in the form that edit reads

The exit code is 1 if a request is refused, 2 for a wrong command line, and 3 if a file is damaged or
can't be read or written. That includes the output.

## How it's stored

A store has one file, `generation`, with the cards and each word's positions in checksummed blocks. A
publish takes a lock, indexes the remaining cards afresh, writes and syncs a new file, and renames it
over the old one. A search takes no lock, and reads only the blocks that it needs.

So a publish costs as much as the whole collection, however small the change. With 100,000 cards of
200 words, it takes about 3 s and 600 MB of memory, and the file is 200 MB. A search of those takes
3 ms for a rare word, and 50 ms for the commonest ones.

## What's proved

- **A search** gives just the cards that match: those with any term, or with `--all`, every term. A
  card has a term if its words are adjacent and in order anywhere in one field, however long. The
  number of matches is exact, no card comes twice or after one with a lower score, equal scores are
  in order of id, and the limit cuts off only the worst.
- **A score** is BM25 of the published cards' text alone, so a deleted or replaced card is in no count
  or length. The sorted list of cards is the same for the same cards, whatever came before.
- **A change** does what it says to its own card, and nothing to any other. It's refused just when it
  adds an id that's taken, or replaces or deletes one that isn't there.
- **A publish** saves the generation that it read, with all of its changes made in order, and the next
  number. It starts from no cards only if the system says that the file is missing. It saves at most
  one file, and none if a change was refused, and succeeds only after a durable save. Nothing else
  changes a file, apart from removing a killed publish's leftovers.
- **Only a `publish` line** leads to a publish, which gets just the changes that the reader handed over
  for that line. That those are the ones that the coach wrote is only tested.
- **The file** has every card and the whole index. Reading gives back the card with an id, all the
  cards, and each word's positions, as they were written.
- **ASCII text** splits into its runs of letters and digits, in lower case.

Where those proofs stop:
- They run from a list of changes to the bytes that are saved, and from a file and a list of terms to
  the results. Reading cards and the command line, and what's printed, are outside them.
- What's said of reading, searching and the generation that a publish builds on supposes that the file
  reads as this format's writer left it. It says nothing of a damaged file.
- They're about commands that succeed, and don't show that a fair one does.
- For text that isn't all ASCII, "its words" are whatever the splitter returns.
- A score is what the formula gives in floats, with each term's part rounded to a multiple of 2^-40.
  They don't show that it's a positive number, or that it grows with rarity and repeats. Two
  scores that are equal on paper may round apart, and then they aren't a tie.

## What's only tested

- Recovery: simulated kills, power cuts and disk failures at each file operation of a publish, and
  real kills of the built program.
- That a power cut can't undo a generation that `status` or `check` has named.
- Two coaches who publish at once, and a search during a publish. That includes holding the lock until
  the save is done.
- Whole commands, from the input to what's printed. After random histories, results, ties and limits
  are compared with a model that has no index, and the file is compared with a fresh store's.
- That rare words and repeated matches count for more.
- That a store from an earlier build gives the same answers. src/golden has one of 300 cards, and a
  checksum pins how each Unicode character is split and folded.
- Splitting text that isn't ASCII: which characters end a word, for all of Unicode, and samples of
  case and accents.
- Reading changes, and `export`, `status` and `check`.
- Damage. Tests damage each byte of a file in turn, and then read it, check it and publish on it.

## What's checked at run time

A block's checksum is checked each time that it's read, and the format's mark when the file is opened.
