# Notes

## Rules that must always hold
1. After a kill or a power cut at any moment, I get the last published generation, whole, with no
   trace of unpublished changes.
2. My changes are published together or not at all, to the store that I named, and they touch no other
   card. A publish never undoes another, or replaces one store's cards with another's, even if coaches
   publish at the same time, or paths and links change while it runs.

   The limit is that no rename checks what it replaces. So if a coach moves another store's `generation`
   file itself into place, in the instant between a publish's last look and its rename, that file is
   overwritten. Moving folders and switching links to them is safe at any moment.
3. My results and scores are those of a fresh index of the published cards. A deleted or replaced card
   leaves nothing behind, and nor does an earlier version's index.
4. I get every card that fits my search and no other, with stars, labels and `--not` too. A phrase's
   words are adjacent and in order, within one part. The cards and scores are the same whichever of the
   spellings in README.md a card or my search uses, such as "U.S." or "US", and "1,000" or "1000".
5. Rare words and repeated matches count for more, and the best card comes first. `--context` and
   `--not` never change a score, or the order of the remaining cards.
6. When I type a sentence as separate terms, I get the same cards, scores, order and excerpts as if I
   had left its filler out, unless it's all filler. No other term is ever ignored.
7. An excerpt never misquotes. Apart from its marks and spacing, it's one unbroken stretch of that
   card's passage as written, and it shows where it was cut.
8. If the files are damaged, I'm told so, and I never get a wrong result or an altered card from them.
   A rescue never leaves out a card without saying so, and damage to one card costs me only that card.
9. After I upgrade and publish, I have every card as I wrote it. Until then, nothing rewrites my store,
   and its old index answers nothing.

## Other rules that a user would notice
- An id is made of ASCII letters, digits, `.`, `_` and `-`, and doesn't start with `-`. Its case counts,
  and it isn't searched.
- A card needs all three of its parts. A line's spaces at either end are dropped, and a control
  character other than a tab is refused.
- Whether an id is taken is checked at the `publish`, against the newest generation. If two coaches
  replace one card, the later wins.
- A `publish` with no changes still makes a generation, which repairs damage to the words and their
  positions. It can't repair a card, the list of cards, or the table of contents at the file's end.
- If the disk fails during a publish, `edit` says that the generation may not have been published.
  After that or a kill, `status` shows whether it was. `status` and `check` first make sure that a
  power cut can't undo the generation that they name, and fail if the disk won't sync. Other commands
  may see a generation just before it's safe.
- A file that a killed publish left is removed by the next command that reads the store or publishes
  to it.
- Only the ASCII full stop and comma are ever skipped, but between letters or digits of any script. A
  one-letter word is one character once it's respelled, so `Æ.U.` is `ae u`, and a Korean syllable or a
  letter with a vowel mark isn't one. Letters may follow a comma's three digits: `1,000km` is `1000km`.
- A phrase may span punctuation and a passage's lines. Matches that overlap each count.
- A `*` is judged after the spellings are applied. So `½*` and `ŀ*` are refused, as `1/2 *` and `l·*`
  are. So are `war**` and `U.S.*`, whose last full stop isn't skipped. Punctuation may follow a star, as
  in `econom*-growth`.
- A term has only one label, with nothing before it, not even a space. So `summary:citation:x` looks
  for the phrase "citation x" in summaries.
- Scores are compared before they're rounded for printing, and in a tie, ids are compared by ASCII code.
- A `--not` term that starts with a dash has to be joined to it, as in `--not=-ism`.
- In an excerpt, a no-break space, or any other outside ASCII, stays inside its piece as written. A `**`
  or `...` in a passage isn't escaped.
- A store in a format that the program doesn't know is refused by every command, even a rescue. One
  from an earlier version is called damaged, like any other, if its table of contents is.
- A rescue treats a card that the disk won't read as a damaged one. It names what's lost before it
  prints the first card, and says how many were lost after the last.
- A search that finds nothing succeeds.
- If its output can't be written, `edit` still makes every publish, and then exits with 3. A closed
  pipe, as with `| head`, ends any command as a kill would.
