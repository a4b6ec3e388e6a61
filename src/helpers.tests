import ./index { Fits, Index }
import ./terms { Pattern }

// What a generation would read from its file for `phrase`, if it had saved `index`.
pub fn fits_in(index: Index, phrase: [Pattern]) -> Fits {
  Map.of(phrase, pattern => {
    lists = index.positions.filter_map((word, positions) => {
      is_fit = word == pattern.letters or (pattern.has_star and word.starts_with(pattern.letters))
      if is_fit { copy positions } else { none }
    })

    (copy pattern, lists.flatten().sorted())
  })
}
