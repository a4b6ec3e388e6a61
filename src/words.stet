// Splits text into words. Cards and searches both go through here, so they always agree.
//
// There are three stages. words/characters.stet finds the runs of letters and digits,
// words/folding.stet gives each its plain spelling, and words/joining.stet makes words of them.
//
// A published index holds these words, so a change here needs a new `generation.format_mark`.
// commands/formats.tests fails if that's forgotten.
part words/characters, words/folding, words/joining, words/spec, proofs/words

import unicode

// The words of `text` in order, in lower case and in their plain spelling. A word is a run of
// letters and digits, in any script, or several that are joined as in U.S. and 1,000.
pub fn split(text: Str) -> List<Text> {
  claim if text.is_ascii() {
    result.map(word => word.bytes) == ascii_words([], text.bytes, 0)
  }

  var found = Found {}, run = ""
  for char in text.chars {
    invariant if text.is_ascii() {
      run.is_ascii()
        and _rest.bytes == text.bytes[text.size - _rest.size..]
        and has_reached(
          text.bytes,
          text.size - _rest.size,
          found.word_bytes(),
          found.joiner,
          run.bytes,
        )
    }

    proof if text.is_ascii() {
      takes_byte(
        text.bytes,
        text.size - _rest.size - 1,
        found.word_bytes(),
        found.joiner,
        run.bytes,
      )
    }

    if is_in_word(char) {
      run.push_char(char.lower_ascii())
    } else if not is_invisible(char) {
      found.move_run(edit run, char)
      if is_fraction(char) { found.words.append(fraction_words(char)) }
    }
  }

  proof if text.is_ascii() {
    run_ends(text.bytes, text.size, found.word_bytes(), found.joiner, run.bytes)
  }

  found.move_run(edit run, ' ')
  take found.words
}

// `next` is the character that ended the run, which may be empty. Without `inline` here and on
// `add`, a publish is about 5% slower.
inline fn Found.move_run(edit self, edit run: Text, next: Char) {
  if run.is_ascii() { @add(run, next) } else { @add_folded(run, next) }
  run.clear()
}
