// What has been found partway through splitting ASCII text. The code only learns whether a full
// stop or a comma is skipped once the run after it has ended, whereas `ascii_words` looks ahead.
part of words

spec fn Found.word_bytes(self) -> [[u8]] { @words.map(word => word.bytes) }

spec fn has_word_byte(text: [u8], at: Int) -> Bool { has_letter(text, at) or has_digit(text, at) }

// `text[..at]` has been read. It ends with `run`, and has `words` and `joiner` before that.
spec fn has_reached(text: [u8], at: Int, words: [[u8]], joiner: Joiner, run: [u8]) -> Bool {
  before = at - run.size - 1
  is_run_up_to(text, at, run)
    and joiner == joiner_at(text, before)
    and (joiner is :nothing or not words.is_empty())
    and ascii_words([], text, 0)
      == if is_skipped(text, before) and words.last() is some(last) {
        words[..words.size - 1] + ascii_words(last + run, text, at)
      } else {
        words + ascii_words(run, text, at)
      }
}

spec fn is_run_up_to(text: [u8], at: Int, run: [u8]) -> Bool {
  start = at - run.size
  0 <= start <= at <= text.size
    and not has_word_byte(text, start - 1)
    and every offset in 0..run.size {
      has_word_byte(text, start + offset) and run[offset] == text[start + offset].lower_ascii()
    }
}

spec fn joiner_at(text: [u8], at: Int) -> Joiner {
  if text.get(at) == '.' and has_lone_letter(text, at - 1) { return :full_stop }
  if text.get(at) == ',' and has_digit(text, at - 1) { :comma } else { :nothing }
}

spec fn is_joined_by(joiner: Joiner, run: [u8]) -> Bool {
  (joiner is :full_stop and run.size == 1 and has_letter(run, 0))
    or (joiner is :comma and has_three_digits(run, 0))
}

spec fn with_run(words: [[u8]], joiner: Joiner, run: [u8]) -> [[u8]] {
  if is_joined_by(joiner, run) and words.last() is some(last) {
    return words[..words.size - 1] + [last + run]
  }

  if run.is_empty() { words } else { words + [run] }
}

spec fn joiner_after(run: [u8], next: Int) -> Joiner {
  if next == Int(u8('.')) and run.size == 1 and has_letter(run, 0) { return :full_stop }
  if next == Int(u8(',')) and has_digit(run, run.size - 1) { :comma } else { :nothing }
}

proof fn takes_byte(text: [u8], at: Int, words: [[u8]], joiner: Joiner, run: [u8]) {
  require 0 <= at < text.size, has_reached(text, at, words, joiner, run)

  claim if has_word_byte(text, at) {
    has_reached(text, at + 1, words, joiner, run + [text[at].lower_ascii()])
  } else {
    has_reached(text, at + 1, with_run(words, joiner, run), joiner_after(run, Int(text[at])), [])
  }
}

proof fn run_ends(text: [u8], at: Int, words: [[u8]], joiner: Joiner, run: [u8]) {
  require has_reached(text, at, words, joiner, run), not has_word_byte(text, at)

  claim is_joined_by(joiner, run) == is_skipped(text, at - run.size - 1)
  claim if text.get(at) is some(next) { joiner_after(run, Int(next)) == joiner_at(text, at) }
  claim if at == text.size { with_run(words, joiner, run) == ascii_words([], text, 0) }
}
