# cards

A crash-safe search engine for debate evidence cards, with exact phrases and ranked results. Build it
with `stet build -o tmp/cards`, and put `tmp/cards` on your PATH.

## Adding cards

A collection lives in a folder, called a store, which the first publish creates, unless it's
refused. `cards edit` reads changes from a file or from standard input:

    cards edit evidence <<'END'
    add seas
    summary: Warming floods coastal cities
    citation: Okafor, Coastal Review, 2024
    > Sea level is rising faster than
    > at any time on record.

    add trade
    summary: Tariffs raise prices
    citation: Lindqvist, Trade Quarterly, 2023
    > Tariffs on goods shipped by sea raise the level of prices.

    publish
    END

| Line | What it does |
|-|-|
| `add ID` | Starts a new card. A `summary:`, a `citation:` and the passage's `>` lines follow. |
| `replace ID` | The same, in place of the card that has this id. |
| `delete ID` | Deletes a card. |
| `publish` | Publishes the changes since the last `publish` together, as the next generation. |

Changes are kept only in memory until their `publish`, so a mistake, a kill or the end of the input
drops them all.

Blank lines and comments, which start with `#`, are skipped. But inside a card, from its `add` or
`replace` until the next change or `publish`, a `#` directly before a letter or digit is refused, since
`#1 cause of war` may be a passage's line that has lost its `>`. Write `> #1 cause of war`, or put a
space after a comment's `#`. The limit is that every other `#` line is still a comment, so a passage's
`# of deaths` that has lost its `>` is skipped with no warning.

## Searching

    $ cards search evidence "sea level" tariffs
    1. trade (score 0.9604)
       Tariffs raise prices
       Lindqvist, Trade Quarterly, 2023
    2. seas (score 0.6856)
       Warming floods coastal cities
       Okafor, Coastal Review, 2024
    2 of 2 matches

Each argument is a term, and one with several words is a phrase. A card matches if its summary,
citation or passage has any of the terms, or with `--all`, if the card has every one. The ten best
are shown, or `--limit N`. Scores are BM25 (k1 = 1.2, b = 0.75).

These forms combine freely. Quote a term that has a `*` or a space, so that the shell leaves it alone.

    cards search evidence 'tariff*' 'coast* cit*'           # any word that begins that way
    cards search evidence 'citation:okafor' 'summary:warm*' # only in that part of a card
    cards search evidence sea --not 'passage:tariff*'       # leave out the cards that have a term

- A `*` goes at the end of a word, and anywhere else it's refused. In a card, it's punctuation.
- The labels are `summary:`, `citation:` and `passage:`, in any case, at the start of a term. Other
  colons are punctuation.
- Each term is scored as one, by its matches in the card and by how many cards it matches. A card's
  length is the whole card's. Terms with the same part, words and stars count once, so `war`, `war*`
  and `summary:war` are three.
- `--not` may be repeated, and needs another term to search for. The cards that it leaves out aren't in
  the limit or the number of matches, but they still count in the statistics, so no score changes.

`--context` shows why each card matched:

    $ cards search evidence 'ris*' 'citation:okafor' --context
    1. seas (score 1.3711)
       Warming floods coastal cities
       Okafor, Coastal Review, 2024
       > Sea level is **rising** faster than at any time on record.
    1 of 1 match

The excerpt is whole pieces of the passage, which are what lies between its spaces, tabs and line
breaks. Of the terms that match in the passage, it takes the one that matches the fewest cards, and
shows its first match with up to 8 pieces on each side. A tie goes to the earliest match, and then to
the one with most words. With no match in the passage, it's the first 16 pieces. `**` marks the pieces
that any match covers, and `...` shows where the passage was cut.

## Filler words

A search ignores these twenty words, so `cards search evidence the risk of a war` prints just what
`risk war` does:

    a an and are as at be by for from in is of on or that the to was with

An ignored word doesn't make a card match, adds nothing to a score, isn't needed by `--all`, and is
neither marked nor used to choose an excerpt. Case, spellings and punctuation work as ever, so `The`
and `of,` are filler too. Cards keep all of their words, and a search still looks for one of these:
- in a phrase, so `"risk of war"` in quotes finds just those three words in a row
- with a star or a label, as in `'the*'` and `summary:the`
- after `--not`
- if every term is filler, apart from any `--not` terms

## Other commands

    cards show evidence seas                   # print a card
    cards status evidence                      # the generation's number and size
    cards check evidence                       # read every byte, and compare with a fresh index
    cards export evidence | cards edit backup  # print every card, in the form that edit reads

The exit code is 1 if a request is refused, 2 for a wrong command line, and 3 if a file is damaged or
can't be read or written. That includes the output.

## Spellings

Case, punctuation and accents such as é's don't count. These spellings find each other too, in cards
and searches alike. Cards still print as they were written.

| Written | Counts as |
|-|-|
| ø, ł, đ, ð, ħ, ı, æ, œ, þ, with their capitals and accented forms | o, l, d, d, h, i, ae, oe, th |
| The Roman numerals Ⅰ to ⅿ (U+2160 to U+217F) | Their letters, so `wwii` finds WWⅡ |
| ¼, ½, ¾ and ⅐ to ⅞ (U+2150 to U+215E) | The fraction with a space on either side, so 1½ is `1 1/2` |
| A letter that stands for several characters, such as ﬁ or ŀ | Those characters typed out: `fi`, `l·` |

Two more are judged after those, and after accents:
- A full stop directly between two one-letter words is skipped, joining them. So "U.S.A." is `usa`,
  "É.U." is `eu` and "U.S.-China" is `us china`. "U. S." and "Ph.D." stay two words.
- A comma directly between a digit and a run of exactly three digits is skipped too. So "1,000,000" is
  `1000000`, and "2015,2016" stays two words.

A star may follow, so `U.S*` is `us*`.

The limits:
- `U.S.` also finds the word "us".
- A decimal point still splits a number, so the phrase "5 percent" finds "3.5 percent".
- Superscript digits are footnote marks and not words, so a phrase skips them. It skips other numbers
  that aren't digits too, such as ① and ↀ.
- Arabic and Hebrew vowel marks count, so a word with them and one without don't find each other.
- Other letters that Unicode doesn't take apart, such as ĸ, ŋ and ŧ, are letters of their own.

## A store from an earlier version

That's any store that was last published before `US` could find "U.S.". There's no need to export
before you upgrade. `show`, `export`, a rescue and `edit` work on an old store, and its next publish
brings it up to date, even one with no changes:

    echo publish | cards edit evidence

Until then, `search`, `status` and `check` say so and exit with 1. Afterwards, earlier versions
can't read it.

## Rescuing a damaged store

A damaged card stops every `export` and publish. To move the other cards to a new store:

    $ cards export evidence --rescue > rescued.txt
    cards: card seas is damaged or can't be read, so it's lost
    cards: lost 1 of 2 cards
    $ cards edit new-evidence rescued.txt

A rescue prints every card that its checksum shows to be whole, and never changes the generation. It
exits with 3 if any card was lost, and else with 0, even if the words' positions are damaged.

- The list of cards is kept in parts of up to 128, in order of id. If a part is damaged, all of its
  cards are lost, and only the first can be named.
- The list is reached through the format's mark at the start of the file, and the table of contents
  at its end. If either is damaged, as when the file is cut short, nothing can be rescued. A rescue
  then prints nothing, says that the file is damaged and exits with 3.

## How it's stored

A store has one file, `generation`, with the cards, where their parts start and each word's positions
in checksummed blocks. A publish takes a lock, indexes the remaining cards afresh, writes and syncs a
new file, and renames it over the old one. A search takes no lock, and reads only the blocks that it
needs.

A publish stays with the folder that it opened, even if that's moved or a link to it is switched
meanwhile. It exits with 3 and changes nothing if `generation` is a symbolic link, or if that file is
moved or changed while it runs. It looks just before its rename, so a file that's moved into place
by hand in the instant between the two is still overwritten. A link to a whole store works.

A publish costs as much as the whole collection, however small the change. With 100,000 cards of
200 words, it takes about 3 s and 600 MB of memory, and the file is 200 MB. A search of those takes
3 ms for a rare word, and 50 ms for the commonest ones. With 30,000 cards of 600 words, a star that
fits a tenth of the text takes under 0.1 s, or 0.3 s if no two of its words are the same.

## What's proved

- **A search** gives just the cards that match: those with any term, or with `--all`, every term, and
  with no `--not` term. A card has a term if its words are adjacent and in order anywhere in one part,
  however long, and in the named part if there's a label. A star stands for every word that begins
  that way. The number of matches is exact, no card comes twice or after one with a lower score, equal
  scores are in order of id, and the limit cuts off only the worst.
- **Filler** makes no difference to what a search looks for, unless every term is filler, and then all
  of them are kept. Nothing else is dropped: never a phrase, or a word with a star or a label. Which
  twenty words are filler, and that `--not` terms are left alone, is only tested.
- **A score** is BM25 of the published cards' text alone, so a deleted or replaced card has no effect
  on it. Nor does the order in which cards were added. Each term counts once, and `--not` has no part
  in a score or in the order of results.
- **An excerpt** is one unbroken stretch of its passage's pieces, as written. Nothing is added but
  single spaces, `**` around runs of pieces, and `...` at just the ends that were cut. Which stretch
  it is, and which pieces are marked, is only tested.
- **A change** does what it says to its own card, and nothing to any other. It's refused just when it
  adds an id that's taken, or replaces or deletes one that isn't there.
- **A publish** makes all of its changes, in order, to the generation that it read, and saves the
  result as one file with the next number. If a change is refused, it saves nothing. It starts from no
  cards only if the store's file is missing, and succeeds only once the system says that the new file
  is safely on the disk. It reads and saves through one open folder, and only renames once it has seen
  that the store's file is still the one that it read.
- **Only a `publish` line** starts a publish, and nothing else changes a file, apart from removing what
  a killed publish left behind.
- **An upgrade** is a publish like any other. It keeps the old store's cards and indexes them afresh.
  `search`, `status` and `check` never use an earlier version's index.
- **A rescue** finds only cards that were published, unaltered. It records each card that it leaves out
  as lost, by id or by its part of the list of cards. Unless the disk fails a read, a card is lost only
  if it or that part fails its checksum. A rescue succeeds only if nothing is lost.
- **The file** has every card and the whole index, and both read back as they were written.
- **ASCII text** splits into its runs of letters and digits, in lower case. They're joined at just the
  full stops and commas that the spellings above skip.

Where those proofs stop:
- Surviving a kill or a power cut is only tested, and so are two coaches who publish at once. Both also
  depend on the disk. On FAT or exFAT, a power cut during a publish can lose the store. On a network
  drive, the lock may not keep out a coach on another machine.
- Reading what you type and printing the answer are only tested. That includes a term's label and
  stars, the options, and that a publish gets the changes as you wrote them. It also includes printing
  an excerpt under its own card, and printing a rescue's cards and losses.
- Apart from a rescue's, the proofs assume that what's read from the file is undamaged. That earlier
  versions stored their cards as this one does is only tested.
- A rescue's proof assumes that the table of contents is whole and was read correctly, and that no
  damage gets past a checksum (CRC-32C). That undamaged data passes its checksum is only tested.
- They say what a command does if it succeeds. That a valid command does succeed is only tested.
- If a term or a part of a card has any character outside ASCII, even one curly quote, how it splits
  into words is only tested. The rules above hold for the words that it's split into.
- Scores are worked out in floating point, and each term's share is rounded to about 12 decimal places.
  So two scores that are equal on paper may differ slightly, and then they aren't a tie. It isn't proved
  that a score is positive, or that it grows with rarity and repeats.

## What's only tested

- Recovery: simulated kills, power cuts and disk failures at each file operation of a publish, and
  real kills of the built program.
- That a power cut can't undo a generation that `status` or `check` has named.
- Two coaches who publish at once, and a search during a publish. That includes holding the lock until
  the save is done.
- Folders, links and files that are moved at each file operation of a publish, and that a `generation`
  that's a link is refused.
- Whole commands, from the input to what's printed. After random histories, results, ties and limits
  are compared with a model that has no index, and the file is compared with a fresh store's.
- That a search prints the same with its filler as without, excerpts included.
- That `--context` only adds its lines. Excerpts of random passages are compared with a model.
- Which terms are refused, with a star beside each Unicode character.
- That rare words and repeated matches count for more.
- Stores from earlier builds, which are in src/golden: what each command does with them, that an
  upgrade gives a fresh store's file, and failures at each file operation of one. A checksum pins how
  each Unicode character is split and folded.
- Splitting text that isn't ASCII: which characters end a word and the spellings above, for all of
  Unicode, and samples of case and accents. Phrases in random spellings are compared with a model.
- That whole searches print the same for "U.S." as for "US", and for "1,000" as for "1000".
- That a refused publish leaves no new folder.
- Reading changes, and `export`, `status` and `check`.
- Damage. Tests damage each byte of a file in turn, and then read it, check it, publish on it and
  rescue it.

## What's checked at run time

A block's checksum is checked each time that it's read, and the format's mark when the file is opened.
