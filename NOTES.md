# Notes

## Open questions about the spec
None.

## Rules that must always hold
1. After a kill or a power cut at any moment, I get the last published generation, whole, with no
   trace of unpublished changes.
2. My changes are published together or not at all, they touch no other card, and another coach who
   publishes at the same time doesn't undo them.
3. A deleted or replaced card leaves nothing behind: results and scores are those of a fresh index of
   the remaining cards.
4. A phrase finds every card that has its words adjacent and in order, and no other card, whichever
   of the spellings in README.md either of them uses.
5. Rare words and repeated matches count for more, and the best card comes first.
6. If the files are damaged, I'm told so. I never get wrong results from them.
7. After I upgrade and publish, I have every card as I wrote it, and my results and scores are those
   of a fresh store. Until then, nothing rewrites my store, and its old index answers nothing.
8. A rescue never gives me an altered card, and never leaves one out without saying so. Damage to one
   card costs me only that card.

## Other rules that a user would notice
- An id is made of ASCII letters, digits, `.`, `_` and `-`, and doesn't start with `-`. Its case counts,
  and it isn't searched.
- A card needs all three of its parts. A line's spaces at either end are dropped, and a control
  character other than a tab is refused.
- Adding an id that's taken, or replacing or deleting one that isn't there, is refused. Ids are checked
  at the `publish`, against the newest generation. If two coaches replace one card, the later wins.
- `edit` stops at its first mistake. What it published before that stays published.
- A `publish` with no changes still makes a generation, which repairs damage to the words and their
  positions. It can't repair a card, the list of cards, or the table of contents at the file's end.
- An input with no changes and no `publish` does nothing, and succeeds.
- If the disk fails during a publish, `edit` says that the generation may not have been published.
  After that or a kill, `status` shows whether it was. `status` and `check` first make sure that a
  power cut can't undo the generation that they name, and fail if the disk won't sync. Other commands
  may see a generation just before it's safe.
- No old generation is kept. A file that a killed publish left is removed by the next command that
  reads the store or publishes to it.
- A word is a run of letters and digits, so `China's` is `china` and `s`, and `cap-and-trade` is a
  phrase. Nothing is stemmed or left out. Text without spaces, such as Chinese, splits only at
  punctuation.
- A phrase may span punctuation and a passage's lines, but not two parts of a card. Matches that
  overlap each count.
- A phrase is scored as one term, by how many cards have the whole phrase. A term that's repeated in a
  search counts once. Equal scores are in order of id, by ASCII code. Scores are compared before
  they're rounded for printing.
- A store in a format that the program doesn't know is refused by every command, even a rescue. One
  from the earlier version is called damaged, like any other, if its table of contents is.
- A rescue treats a card that the disk won't read as a damaged one. It names what's lost before it
  prints the first card, and says how many were lost after the last.
- A search that finds nothing succeeds.
- If its output can't be written, `edit` still makes every publish, and then exits with 3. A closed
  pipe, as with `| head`, ends any command as a kill would.
