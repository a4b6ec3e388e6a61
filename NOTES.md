# Notes

## Open questions about the spec
- **Should unpublished changes outlive the command that made them?** The spec says that a kill leaves
  "no trace of unpublished changes", so they don't. A coach makes changes and publishes them in one
  run of the command, and keeps a longer draft in a file of their own.
- **Does a search for several terms need all of them?** The spec doesn't say. A card needs just one,
  and ranks higher for having more, unless the search asks for all of them.

## Rules that must always hold
1. After a kill or a power cut at any moment, I get the last published generation, whole, with no
   trace of unpublished changes.
2. My changes are published together or not at all, they touch no other card, and another coach who
   publishes at the same time doesn't undo them.
3. A deleted or replaced card leaves nothing behind: results and scores are those of a fresh index of
   the remaining cards.
4. A phrase finds every card that has its words adjacent and in order, and no other card.
5. Rare words and repeated matches count for more, and the best card comes first.
6. If the files are damaged, I'm told so. I never get wrong results from them.
