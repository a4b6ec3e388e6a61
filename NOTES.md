# Notes

## Open questions about the spec
- **Should unpublished changes outlive the command that made them?** The spec says that a kill leaves
  "no trace of unpublished changes", so they don't. A coach makes changes and publishes them in one
  run of the command, and keeps a longer draft in a file of their own.
- **Does a search for several terms need all of them?** The spec doesn't say. A card needs just one,
  and ranks higher for having more, unless the search asks for all of them.
- **Should more spellings find each other?** Today `bjorn` doesn't find `Bjørn`, nor `lodz` `Łódź`, and
  Arabic and Hebrew vowel marks count. Twenty rare letters, such as `ŀ`, aren't found by their spelling
  with punctuation (`l·`). `Ⅱ`, `½` and `²` aren't words, so "war began" finds `War Ⅱ began`. Changing
  any of this needs a new format, and so an answer to the next question.
- **Should a new format still read the old one's cards?** Today it wouldn't, so coaches would have to
  `export` before they upgrade. The alternative is that `export` and `publish` accept both formats.
- **Should the whole cards in a damaged store be rescued?** Today one damaged card stops every `export`
  and `publish`, even one that deletes it, so the way back is a backup. The alternative is an export
  that skips what's damaged and says so.
- **Should scores that print the same count as a tie?** Today they don't, so two cards that match
  different terms can, rarely, be out of id order though BM25 gives them exactly the same score. The
  alternative loses the order of matches for very common words, whose scores all print as 0.0000.

## Rules that must always hold
1. After a kill or a power cut at any moment, I get the last published generation, whole, with no
   trace of unpublished changes.
2. My changes are published together or not at all, they touch no other card, and another coach who
   publishes at the same time doesn't undo them.
3. A deleted or replaced card leaves nothing behind: results and scores are those of a fresh index of
   the remaining cards.
4. A phrase finds every card that has its words adjacent and in order, and no other card.
5. Rare words and repeated matches count for more, and the best card comes first.
6. If the files are damaged, I'm told so. I never get wrong results from them.
7. A store that an earlier build published gives the same answers, or is refused as another format.

## Other rules that a user would notice
- An id is made of ASCII letters, digits, `.`, `_` and `-`, and doesn't start with `-`. Its case counts,
  and it isn't searched.
- A card needs all three of its parts. A line's spaces at either end are dropped, and a control
  character other than a tab is refused.
- Adding an id that's taken, or replacing or deleting one that isn't there, is refused. Ids are checked
  at the `publish`, against the newest generation. If two coaches replace one card, the later wins.
- `edit` stops at its first mistake. What it published before that stays published.
- A `publish` with no changes still makes a generation, which repairs damage to the words and their
  positions. It can't repair a card, the list of cards, or the table of contents at the file's end.
- An input with no changes and no `publish` does nothing, and succeeds.
- If the disk fails during a publish, `edit` says that the generation may not have been published.
  After that or a kill, `status` shows whether it was. `status` and `check` first make sure that a
  power cut can't undo the generation that they name, and fail if the disk won't sync. Other commands
  may see a generation just before it's safe.
- No old generation is kept. A file that a killed publish left is removed by the next command that
  reads the store or publishes to it.
- A word is a run of letters and digits, so `China's` is `china` and `s`, and `cap-and-trade` is a
  phrase. Nothing is stemmed or left out. Text without spaces, such as Chinese, splits only at
  punctuation.
- A phrase may span punctuation and a passage's lines, but not two parts of a card. Matches that
  overlap each count.
- A phrase is scored as one term, by how many cards have the whole phrase. A term that's repeated in a
  search counts once. Equal scores are in order of id, by ASCII code. Scores are compared before
  they're rounded for printing.
- A store in another format is refused by every command, even `export`.
- A search that finds nothing succeeds.
- If its output can't be written, `edit` still makes every publish, and then exits with 3. A closed
  pipe, as with `| head`, ends any command as a kill would.
