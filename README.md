# cards

`cards` is a command that keeps a debate team's evidence and searches it. An *evidence card* is a
quotation that a debater can read out in a round. It has three *parts*: the quoted *passage*, a
*citation* that says where it's from, and a one-line *summary* of what it shows. A coach adds, replaces
and deletes cards, and debaters search them by words and exact phrases, and get the best cards first.

The cards live in a folder, which is called a *store*. The coach's changes take effect together, when
they're *published*. Each publish makes the next *generation*, which is a complete, numbered version
of the cards and their index, and takes the place of the last one. If the program is killed at any
moment, the store still has its last published generation, whole.

To build the command and put it on your PATH, run this in the project's folder:

    stet build -o tmp/cards
    export PATH="$PWD/tmp:$PATH"

Then go to an empty folder, and try the examples below in order.

## Adding cards

`cards edit` reads changes from standard input, or from a file that you name after the store. This
makes a store called `evidence`, with two cards whose ids are `seas` and `trade`:

```sh
cards edit evidence <<'END'
add seas
summary: Warming floods coastal cities
citation: Okafor, Coastal Review, 2024
> Sea level is rising faster than
> at any time on record.

add trade
summary: Tariffs raise prices
citation: Lindqvist, Trade Quarterly, 2023
> Tariffs on goods shipped by sea raise the level of prices.

publish
END
```
```text
published generation 1: 2 cards
```

| Line | What it does |
|-|-|
| `add ID` | It starts a new card. A `summary:`, a `citation:` and the passage's `>` lines follow. |
| `replace ID` | It does the same, in place of the card that has this id. |
| `delete ID` | It deletes a card. |
| `publish` | It publishes the changes since the last `publish` together, as the next generation. |

Changes are kept only in memory until their `publish`, so a mistake, a kill or the end of the input
drops them all. `edit` stops at its first mistake, and what it published before that stays published.

The first publish creates the store's folder, unless that publish is refused. So adding cards under a
mistyped store's name starts a new store, and the only sign is that `edit` says "generation 1".

Blank lines and comments, which start with `#`, are skipped. But inside a card, from its `add` or
`replace` until the next change or `publish`, a `#` directly before a letter or digit is refused, since
`#1 cause of war` may be a passage's line that has lost its `>`. Write `> #1 cause of war`, or put a
space after a comment's `#`. The limit is that every other `#` line is still a comment, so a passage's
`# of deaths` that has lost its `>` is skipped with no warning.

## Searching

Each argument after the store is a *term*, and a term with several words is a *phrase*:

```sh
cards search evidence "sea level" tariffs
```
```text
1. trade (score 0.9604)
   Tariffs raise prices
   Lindqvist, Trade Quarterly, 2023
2. seas (score 0.6856)
   Warming floods coastal cities
   Okafor, Coastal Review, 2024
2 of 2 matches
```

A card matches if it has any of the terms, or with `--all`, if it has every one. A phrase's words have
to be adjacent and in order, within one part of the card. The ten best cards are shown, unless you ask
for another number with `--limit N`. Rare words and repeated matches count for more, by the usual
formula, BM25 (k1 = 1.2, b = 0.75).

### Stars, labels and `--not`

These forms combine freely. Quote a term that has a `*` or a space, so that the shell leaves it alone.

```sh
cards search evidence 'tariff*' 'coast* cit*'           # any word that begins that way
cards search evidence 'citation:okafor' 'summary:warm*' # only in that part of a card
cards search evidence sea --not 'passage:tariff*'       # leave out the cards that have a term
```

- A `*` goes at the end of a word, and anywhere else it's refused. In a card, it's punctuation.
- The labels are `summary:`, `citation:` and `passage:`, in any case, at the start of a term. Other
  colons are punctuation.
- Each term is scored as one, by its matches in the card and by how many cards it matches. A card's
  length is the whole card's. Terms with the same part, words and stars count once, so `war`, `war*`
  and `summary:war` are three.
- `--not` may be repeated, and needs another term to search for. The cards that it leaves out aren't in
  the limit or the number of matches, but they still count in the statistics, so no score changes.

### Excerpts

`--context` adds an excerpt of each passage, which shows why the card matched:

```sh
cards search evidence 'ris*' 'citation:okafor' --context
```
```text
1. seas (score 1.3711)
   Warming floods coastal cities
   Okafor, Coastal Review, 2024
   > Sea level is **rising** faster than at any time on record.
1 of 1 match
```

The excerpt is whole pieces of the passage, which are what lies between its spaces, tabs and line
breaks. Of the terms that match in the passage, it takes the one that matches the fewest cards, and
shows its first match with up to 8 pieces on each side. A tie goes to the earliest match, and then to
the one with most words. With no match in the passage, it's the first 16 pieces. `**` marks the pieces
that any match covers, and `...` shows where the passage was cut.

### Filler words

A search ignores these twenty words, so `cards search evidence the risk of a war` prints just what
`risk war` does:

    a an and are as at be by for from in is of on or that the to was with

An ignored word doesn't make a card match, adds nothing to a score, isn't needed by `--all`, and is
neither marked nor used to choose an excerpt. Case, spellings and punctuation don't count, so `The`
and `of,` are filler too.

Cards keep all of their words, so a search can still look for one of these. It does so in a phrase such
as `"risk of war"`, with a star or a label as in `'the*'` and `summary:the`, and after `--not`. It also
does if every term is filler, apart from any `--not` terms.

### Words and their spellings

A word is a run of letters and digits. So "China's" is `china` and `s`, and `cap-and-trade` is a phrase.
Endings count, so `tariff` misses "tariffs". Case, punctuation and accents such as é's don't count. These
spellings find each other too, in cards and searches alike, and cards still print as they were written.

| Written | Counts as |
|-|-|
| ø, ł, đ, ð, ħ, ı, æ, œ, þ, with their capitals and accented forms | o, l, d, d, h, i, ae, oe, th |
| The Roman numerals Ⅰ to ⅿ (U+2160 to U+217F) | Their letters, so `wwii` finds WWⅡ |
| ¼, ½, ¾ and ⅐ to ⅞ (U+2150 to U+215E) | The fraction with a space on either side, so 1½ is `1 1/2` |
| A letter that stands for several characters, such as ﬁ or ŀ | Those characters typed out: `fi`, `l·` |

Two more rules apply after those, and after accents are dropped:
- A full stop directly between two one-letter words is skipped, joining them. So "U.S.A." is `usa`,
  "É.U." is `eu` and "U.S.-China" is `us china`. "U. S." and "Ph.D." stay two words.
- A comma directly between a digit and a run of exactly three digits is skipped too. So "1,000,000" is
  `1000000`, and "2015,2016" stays two words.

A star may follow, so `U.S*` is `us*`.

### What a search can miss

- Brackets split a word, so `nuclear` misses "[N]uclear", and `deters` misses "deter[s]".
- A word that's broken over two lines is two words, whatever hyphen it has.
- The ʻ in "Hawaiʻi" is a letter, so neither `hawaii` nor `hawai'i` finds it.
- A term needs a word. So a lone `—` or `&` is refused, even in a sentence that you type as separate terms.
- A term that isn't UTF-8, such as "Muñoz" in Latin-1, may silently find nothing.
- Text without spaces, such as Chinese, splits only at punctuation.
- Arabic and Hebrew vowel marks count, so a word with them and one without don't find each other.
- Other letters that Unicode doesn't take apart, such as ĸ, ŋ and ŧ, are letters of their own.

A search can also find too much:
- `U.S.` also finds the word "us".
- A decimal point splits a number, so the phrase "5 percent" finds "3.5 percent".
- Superscript digits are footnote marks and not words, so a phrase skips them. It skips other numbers
  that aren't digits too, such as ① and ↀ.

## Looking after a store

```sh
cards show evidence seas  # print a card
cards status evidence     # print the generation's number and size
cards check evidence      # read every byte, and compare with a fresh index
cards export evidence     # print every card, in the form that edit reads
```

The exit code is 1 if a request is refused, 2 for a wrong command line, and 3 if a file is damaged or
can't be read or written. That includes the output.

### Making a backup

This copies the cards to a new store called `backup`, and fails if either step does:

```sh
cards export evidence > exported.txt && cards edit backup exported.txt
```
```text
published generation 1: 2 cards
```

Don't join the two with a pipe. If its input has no changes and no `publish`, `edit` does nothing and
succeeds, so after a failed export the pipe would exit with 0 and make no backup.

### Upgrading a store from an earlier version

If a store was last published before `US` could find "U.S.", then `search`, `status` and `check` say
that it's from an earlier version, and exit with 1. There's no need to export it before you upgrade.
`show`, `export`, a rescue and `edit` all work on it, and its next publish brings it up to date, even
one with no changes:

```sh
echo publish | cards edit evidence
```
```text
published generation 2: 2 cards
```

After that, earlier versions can't read it.

### Rescuing a damaged store

A damaged card stops every `export` and publish. A *rescue* moves the other cards to a new store. If the
card `seas` were damaged, it would go like this:

    $ cards export evidence --rescue > rescued.txt
    cards: card seas is damaged or can't be read, so it's lost
    cards: lost 1 of 2 cards
    $ cards edit new-evidence rescued.txt
    published generation 1: 1 card

A rescue prints every card that its checksum shows to be whole, and never changes the generation. It
exits with 3 if any card was lost, and else with 0, even if the words' positions are damaged.

- The list of cards is kept in pages of up to 128, in order of id. If a page is damaged, all of its
  cards are lost, and only the first can be named.
- The list is reached through the format's mark at the start of the file, and the table of contents
  at its end. If either is damaged, as when the file is cut short, nothing can be rescued. A rescue
  then prints nothing, says that the file is damaged and exits with 3.

## How it's stored

A store has one file, `generation`, with the cards, where their parts start and each word's positions
in checksummed blocks. A publish takes a lock, indexes the remaining cards afresh, writes and syncs a
new file, and renames it over the old one. A search takes no lock, and reads only the blocks that it
needs. No old generation is kept.

A publish stays with the folder that it opened, even if that's moved or a link to it is switched
meanwhile. It exits with 3 and changes nothing if `generation` is a symbolic link, or if that file is
moved or changed while it runs. It looks just before its rename, so a file that's moved into place
by hand in the instant between the two is still overwritten. A link to a whole store works, and a
`generation` that's a link can be read if it leads to a file inside the store's folder.

A publish costs as much as the whole collection, however small the change. With 100,000 cards of
200 words, it takes about 3 s and 600 MB of memory, and the file is 200 MB. A search of those takes
3 ms for a rare word, and 50 ms for the commonest ones. With 30,000 cards of 600 words, a star that
fits a tenth of the text takes under 0.1 s, or 0.3 s if no two of its words are the same.

## What's proved, and what's only tested

A rule that's *proved* holds for every input, and `stet prove` checks that. One that's *only tested*
has been tried on examples, on random inputs or with simulated failures.

**Searching.** It's proved that a search gives just the cards that match, with phrases, stars, labels,
`--all` and `--not`, however long a part is. The number of matches is exact, no card comes twice or after
one with a lower score, equal scores are in order of id, and the limit cuts off only the worst. It's also
proved that filler makes no difference to what a search looks for, unless every term is filler and all
of them are kept, and that no phrase, star or label is dropped. Which twenty words are filler, and that
`--not` terms are left alone, is only tested.

**Scores.** It's proved that a score is BM25 of the published cards' text alone, with each term counted
once. So it doesn't depend on a deleted or replaced card, on the order in which cards were added, or on
`--not`. That a score is positive, and grows with rarity and repeats, is only tested. Scores are worked
out in floating point, and each term's share is rounded to about 12 decimal places, so two that are equal
on paper may differ slightly, and then they aren't a tie.

**Words.** It's proved that ASCII text splits into its runs of letters and digits, in lower case, joined
at just the full stops and commas that are described above. If a term or a part of a card has any other
character, even one curly quote, how it splits is only tested, though with every character of Unicode.
The proofs about searching hold for whatever words it's split into.

**Excerpts.** It's proved that an excerpt is one unbroken stretch of its passage's pieces, as written.
Nothing is added but single spaces, `**` around runs of pieces, and `...` at just the ends that were cut.
Which stretch it is, which pieces are marked, and that it's printed under its own card, is only tested.

**Publishing.** It's proved that only a `publish` line starts a publish, and that nothing else changes a
file, apart from removing what a killed publish left behind. A publish opens the store that you named,
once, and locks, reads and saves through that folder. It makes all of its changes, in order, to the
generation that it read, and starts from no cards only if the store's file is missing. Each change
affects only its own card, and is refused just when it adds an id that's taken, or replaces or deletes
one that isn't there. After a refusal, nothing is saved. Otherwise one file is saved, with the next
number, every card and the whole index, and those read back as they were written. That a refused first
publish leaves no folder is only tested.

**Crashes and other coaches.** It's proved that a publish renames its file only once it has seen that
the store's file is still the one that it read, and succeeds only once the system says that the new file
is safely on the disk. That the store survives is only tested, with a kill, a power cut or a failing
disk at each file operation, and with real kills. So is that a power cut can't undo a generation that
`status` or `check` has named. It's also only tested that the lock is held until the save is done, that
two coaches can publish at once, that a search can run during a publish, that a linked `generation` is
refused, and that folders, links and files can be moved meanwhile. All of this depends on the disk. On
FAT or exFAT, a power cut during a publish can lose the store, and on a network drive, the lock may not
keep out a coach on another machine.

**Upgrades.** It's proved that an upgrade keeps the old store's cards and indexes them afresh, and that
`search`, `status` and `check` never use an earlier version's index. That earlier versions stored their
cards as this one does is only tested, on files that they wrote.

**Damage.** The proofs above assume that the file is undamaged. The format's mark is checked whenever the
file is opened, and a block's checksum (CRC-32C) whenever it's read. That this catches damage, and passes
what's whole, is only tested, by damaging each byte of a file in turn. It's proved that a rescue finds
only cards that were published, unaltered, that it records each card that it leaves out, by its id or by
its page, and that it succeeds only if nothing is lost. Unless the disk fails a read, a card is lost only
if it or its page fails its checksum. That proof assumes that the table of contents is whole and was read
correctly, and that no damage gets past a checksum.

**What you type and see.** Reading the command line, the terms and the lines of changes is only tested,
and so is printing any answer, and the rest of `export`, `status` and `check`. The proofs say what a
command does if it succeeds, and that a valid command does succeed is only tested. Whole commands are
compared, after random histories, with a model that has no index.

## Working on the code

src/main.stet is the command, and each other file in src/ begins by saying what it's for. NOTES.md has
the rules that must always hold, and the smaller ones that this page leaves out.

A test of one module is in the .tests file beside it. A test of whole commands goes in src/commands, in
the file for its subject, and machine.tests there has the helpers that they share. The scripts in test/
run the built program, and one of them runs this page's examples. Before a change lands, run:

    stet prove --thorough
    stet test --thorough --scripts
