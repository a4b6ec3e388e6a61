// Splits text into words. Cards and searches both go through here, so they always agree.
//
// There are three stages. words/characters.stet finds the runs of letters and digits,
// words/folding.stet gives each its plain spelling, and words/joining.stet makes words of them.
//
// A published index holds these words, so a change here needs a new `generation.format_mark`.
// commands/formats.tests fails if that's forgotten.
part words/characters, words/folding, words/joining, words/spec, proofs/words

import unicode

// The words of `text` in order, in lower case and in their plain spelling. A word is a run of
// letters and digits, in any script, or several that are joined as in U.S. and 1,000.
pub fn split(text: Str) -> List<Text> {
  claim if text.is_ascii() {
    result.map(word => word.bytes) == ascii_words([], text.bytes, 0)
  }

  var list = WordList {}, run = ""
  for char in text.chars {
    invariant is_partway(text, _rest, list, run)

    proof takes_char(text, _rest, list, run)

    if is_in_word(char) {
      run.push_char(char.lower_ascii())
    } else if not is_invisible(char) {
      list.move_run(edit run, char)
      if is_fraction(char) { list.words.append(fraction_words(char)) }
    }
  }

  list.move_run(edit run, end_of_text)
  take list.words
}

// No character follows the last run, so it's ended as a space would end it, which joins nothing.
const end_of_text: Char = ' '

// `next` is the character that ended the run, which may be empty. Without `inline` here and on
// `add`, a publish is about 5% slower.
inline fn WordList.move_run(edit self, edit run: Text, next: Char) {
  if run.is_ascii() { @add(run, next) } else { @add_folded(run, next) }
  run.clear()
}
