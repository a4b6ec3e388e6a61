# Reviews

## 2027-01-06, at 3856880

One minor bug. Outside the gaps below, I saw no wrong result, lost card or panic.

### What I tried, on the built program
- 5,000 random searches over 100 generations, against a model written for this review. They mixed
  filler, phrases, stars, labels, spellings, `--not`, `--all`, limits and duplicate cards. Every card,
  score, place and excerpt agreed, and each generation's export made a store with the same cards.
- At each byte of a small store: a flipped bit, a cut, and zeros from there on. `search`, `status`,
  `export` and a rescue each gave the right answer or exited with 3, and `check` always noticed.
- Six coaches at once, 12 kills during a save, an export during a publish, a store inside another,
  links, an export piped into its own store, closed output, and upgrades of formats 1 and 2.
- Passages that look like commands, CRLF, a byte-order mark, and odd terms and paths.
- 100,000 cards of 200 words, a search of 2,000 terms, a passage of a million lines, and a word of three
  million letters. No such command took over 6 s.

### Bugs
1. **Minor: `edit` can't publish to a store whose path ends in `/.`.**
   - Input: with a store in `s`, `echo publish | cards edit s/.`
   - Right answer: the next generation. `s/.` is the same folder as `s`, and `status s/.`, `edit s/./`
     and `edit .` from inside it all work.
   - What it did: it published nothing, exited with 3, and said "(an invalid path, such as one with a
     name that's empty, . or .., or contains a slash): the path or the operation is invalid".

### Gaps for the owner to decide
README.md or NOTES.md allows each of these. I saw each one, and each could hurt a user.
1. **A little damage can cost a rescue many whole cards.** With the file's last byte cut off, a rescue
   gets nothing, though every card's text is still there. One flipped bit in the list of cards lost 128
   of 300, and named only the first. No old generation is kept to fall back on.
2. **Some words aren't found as a debater would type them,** and the search just says "0 of 0 matches".
   - "Hawaiʻi" (U+02BB) isn't found by `hawaii`, `hawai'i` or `hawai‘i`.
   - `proliferation` misses a word that a PDF broke over two lines with a soft hyphen.
   - `co2` misses "CO²", `核武器` misses "中国核武器政策", and `محمد` misses the name with its vowel marks.
3. **A sentence in quotes keeps its filler** (the open question in NOTES.md). On the ticket's four cards,
   `the risk of a war` finds three, and `"the risk of a war"` finds none.
4. **`IS` is filler.** `IS mosul --all` puts "Mosul fell" above "IS seized Mosul". `passage:IS` keeps the
   word, but finds "Mosul is calm" too.
5. **A phrase can match what a card doesn't say.** `war-crimes` finds "We avoided war. Crimes fell", and
   the phrase "10 tons" finds "10⁶ tons".
6. **A passage's own `...` and `**` look like an excerpt's.** For `works`, the whole passage
   `... the **bomb** works ...` prints as `... the **bomb** **works** ...`.
7. **A `publish` after each card is slow.** 1,000 cards of 200 words took 45 s that way, where 100,000
   with one `publish` took 6 s.
8. **Scores that are equal on paper may not be in order of id.** Take 12 cards of one length, with `p`
   in 1 of them, `q` in 7, `r` in 2 and `t` in 4. `p q r t` puts c01 ("r t") above c00 ("p q").

Neither page mentions these:

9. **A lone dash stops a typed sentence.** `the risk of a war — or peace` is refused with 2, as "the
   term '—' has no words in it". The same goes for `-`, `&` and `...`.
10. **A `generation` file that's a link out of its folder is refused** with 3, and with advice to change
    package.stet, which means nothing to a coach. A link to the whole folder works.
11. **Rules 1 and 2 depend on the disk.** I couldn't try this here. `stet doc io.save io.lock` says that
    on FAT or exFAT, as on many USB sticks, a power cut during the rename can lose both files. On NFS or
    SMB, a folder's lock may keep out only this machine, so one coach could undo another's publish.

## 2027-01-07, at 1d874d7

Two bugs, and both lose published cards without a word. Each needs something to happen while a publish
is running, which is about 1 s with 30,000 cards and 4 s with 100,000. I looked where the review above
didn't, and didn't try its bug or its gaps again.

### What I tried, on the built program
- A store that's renamed, swapped, or reached through a link that changes, during a publish or while one
  waits for the lock. Also dangling links, hard-linked copies, file modes, and a user's own hidden files
  in the folder.
- 2,928 runs with a real error or signal injected at a system call, across every command. The store was
  always the old or the new generation, byte for byte, and no run that exited with 0 printed a wrong answer.
- A card for each Unicode character that's allowed, which exported unchanged. 20,000 cards with awkward
  spacing, whose export made the same file again.
- About 65 pairs of a passage and a search, in other scripts and as debaters edit quotations, and
  mistyped options.
- A store of 2.3 GB, which took 16 s and 5 GB of memory to publish. On 100,000 cards: a whole passage as
  a phrase, 26 stars, 500 `--not` terms, and deleting them all, each in under 4 s. 200 terms with
  `--context` on every card took 14 s.

### Bugs
Both use this, where `many old 30000` prints 30,000 cards and a `publish`. Each happened 5 times out of 5.

    many() { awk -v p=$1 -v n=$2 'BEGIN { while (n--) { printf "add %s%d\nsummary: s\ncitation: c\n>", p, n
      for (i = 0; i < 200; i++) printf " w%d", rand() * 50000; print "" }; print "publish" }'; }

1. **If a store's path comes to mean another store during a publish, that other store is overwritten.**
   - Input: one coach adds a card, while another archives the season and starts the next.

         many old 30000 | cards edit s
         many late 1 | cards edit s &
         sleep 0.3; mv s archive; many new 500 | cards edit s
         wait; cards show s new1

   - Right answer: `new1` is shown. The late card goes into one of the two stores, or its publish fails.
     Rule 2 says that a publish touches no other card, and doesn't undo another coach's.
   - What it did: it printed "published generation 1: 500 cards" and then "published generation 2:
     30,001 cards", and both exited with 0. `show` said "there's no card new1". All 500 new cards were
     gone for good, and `s` had the archived cards and the late one. `check s` called it intact.
   - It takes no second `edit`. With stores `a` and `b` and a link `cur` to `a`, run `ln -sfn b cur`
     during `cards edit cur`. Every card of `b` is lost, and `a` doesn't get the change. Moving another
     store into place with `mv` does the same.
2. **Two coaches undo each other if one reaches the file through a link.** This layout is rarer.
   - Input:

         many old 30000 | cards edit team/2027
         ln -s 2027/generation team/generation
         many x 1 | cards edit team & many y 1 | cards edit team/2027
         wait; cards status team

   - Right answer: generation 3 with 30,002 cards, by rule 2. Or else the link is refused, as one that
     leads out of its folder is.
   - What it did: both printed "published generation 2: 30,001 cards". The store had 30,001 cards, so one
     coach's card was lost.

### Gaps for the owner to decide
README.md or NOTES.md allows each of these. I saw each one, and each could hurt a user.
1. **README.md's backup command can succeed and back up nothing.** If a card is damaged,
   `cards export s | cards edit backup` prints the export's error, but the pipeline exits with 0 and
   there's no `backup`, since an empty input succeeds. A script that goes by the exit code won't notice.
2. **A word that a debater has edited in brackets isn't found.** `nuclear` misses "[N]uclear", and
   `deters` misses "deter[s]". Both are usual in quoted evidence.
3. **Abbreviations and numbers split at their punctuation.** `US` misses "U.S.", and the other way round.
   `1000` misses "1,000". Worse, `1,000` finds "1,000,000", and the phrase "5 percent" finds "3.5 percent".
4. **A passage's line that has lost its `>` is dropped in silence if it starts with `#`,** as
   "#1 cause of war" does. The card is published without that line. Other stray text is refused.
5. **A mistyped store's name starts a new store.** `cards edit evidnce` with only adds succeeds, and the
   only sign is "generation 1" with a low count of cards.

Neither page mentions this:

6. **A term that isn't UTF-8 is searched for anyway.** `Muñoz` in Latin-1 gives "0 of 0 matches" though a
   card cites Muñoz. `edit` refuses a line that isn't UTF-8.
