# Reviews

## 2027-01-06, at 3856880

One minor bug. Outside the gaps below, I saw no wrong result, lost card or panic.

### What I tried, on the built program
- 5,000 random searches over 100 generations, against a model written for this review. They mixed
  filler, phrases, stars, labels, spellings, `--not`, `--all`, limits and duplicate cards. Every card,
  score, place and excerpt agreed, and each generation's export made a store with the same cards.
- At each byte of a small store: a flipped bit, a cut, and zeros from there on. `search`, `status`,
  `export` and a rescue each gave the right answer or exited with 3, and `check` always noticed.
- Six coaches at once, 12 kills during a save, an export during a publish, a store inside another,
  links, an export piped into its own store, closed output, and upgrades of formats 1 and 2.
- Passages that look like commands, CRLF, a byte-order mark, and odd terms and paths.
- 100,000 cards of 200 words, a search of 2,000 terms, a passage of a million lines, and a word of three
  million letters. No such command took over 6 s.

### Bugs
1. **Minor: `edit` can't publish to a store whose path ends in `/.`.**
   - Input: with a store in `s`, `echo publish | cards edit s/.`
   - Right answer: the next generation. `s/.` is the same folder as `s`, and `status s/.`, `edit s/./`
     and `edit .` from inside it all work.
   - What it did: it published nothing, exited with 3, and said "(an invalid path, such as one with a
     name that's empty, . or .., or contains a slash): the path or the operation is invalid".

### Gaps for the owner to decide
README.md or NOTES.md allows each of these. I saw each one, and each could hurt a user.
1. **A little damage can cost a rescue many whole cards.** With the file's last byte cut off, a rescue
   gets nothing, though every card's text is still there. One flipped bit in the list of cards lost 128
   of 300, and named only the first. No old generation is kept to fall back on.
2. **Some words aren't found as a debater would type them,** and the search just says "0 of 0 matches".
   - "Hawaiʻi" (U+02BB) isn't found by `hawaii`, `hawai'i` or `hawai‘i`.
   - `proliferation` misses a word that a PDF broke over two lines with a soft hyphen.
   - `co2` misses "CO²", `核武器` misses "中国核武器政策", and `محمد` misses the name with its vowel marks.
3. **A sentence in quotes keeps its filler** (the open question in NOTES.md). On the ticket's four cards,
   `the risk of a war` finds three, and `"the risk of a war"` finds none.
4. **`IS` is filler.** `IS mosul --all` puts "Mosul fell" above "IS seized Mosul". `passage:IS` keeps the
   word, but finds "Mosul is calm" too.
5. **A phrase can match what a card doesn't say.** `war-crimes` finds "We avoided war. Crimes fell", and
   the phrase "10 tons" finds "10⁶ tons".
6. **A passage's own `...` and `**` look like an excerpt's.** For `works`, the whole passage
   `... the **bomb** works ...` prints as `... the **bomb** **works** ...`.
7. **A `publish` after each card is slow.** 1,000 cards of 200 words took 45 s that way, where 100,000
   with one `publish` took 6 s.
8. **Scores that are equal on paper may not be in order of id.** Take 12 cards of one length, with `p`
   in 1 of them, `q` in 7, `r` in 2 and `t` in 4. `p q r t` puts c01 ("r t") above c00 ("p q").

Neither page mentions these:

9. **A lone dash stops a typed sentence.** `the risk of a war — or peace` is refused with 2, as "the
   term '—' has no words in it". The same goes for `-`, `&` and `...`.
10. **A `generation` file that's a link out of its folder is refused** with 3, and with advice to change
    package.stet, which means nothing to a coach. A link to the whole folder works.
11. **Rules 1 and 2 depend on the disk.** I couldn't try this here. `stet doc io.save io.lock` says that
    on FAT or exFAT, as on many USB sticks, a power cut during the rename can lose both files. On NFS or
    SMB, a folder's lock may keep out only this machine, so one coach could undo another's publish.
