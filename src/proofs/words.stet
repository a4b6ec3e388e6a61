// What has been found partway through splitting ASCII text. The code only learns whether a full
// stop or a comma is skipped once the run after it has ended, whereas `ascii_words` looks ahead.
part of words

spec fn WordList.word_bytes(self) -> [[u8]] { @words.map(word => word.bytes) }

spec fn has_word_byte(text: [u8], at: Int) -> Bool { has_letter(text, at) or has_digit(text, at) }

// All of `text` but `rest` has been read into `list` and `run`.
spec fn is_partway(text: Str, rest: Str, list: WordList, run: Str) -> Bool {
  if text.is_ascii() {
    run.is_ascii()
      and rest.size <= text.size
      and rest.bytes == text.bytes[text.size - rest.size..]
      and has_reached(text.bytes, text.size - rest.size, list.word_bytes(), list.joiner, run.bytes)
  }
}

// `text[..at]` has been read. It ends with `run`, and has `words` and `joiner` before that.
spec fn has_reached(text: [u8], at: Int, words: [[u8]], joiner: Joiner, run: [u8]) -> Bool {
  before = at - run.size - 1
  is_run_up_to(text, at, run)
    and joiner == joiner_at(text, before)
    and (joiner is :nothing or not words.is_empty())
    and ascii_words([], text, 0)
      == if is_skipped(text, before) and words.last() is some(last) {
        words[..words.size - 1] + ascii_words(last + run, text, at)
      } else {
        words + ascii_words(run, text, at)
      }
}

spec fn is_run_up_to(text: [u8], at: Int, run: [u8]) -> Bool {
  start = at - run.size
  0 <= start <= at <= text.size
    and not has_word_byte(text, start - 1)
    and every offset in 0..run.size {
      has_word_byte(text, start + offset) and run[offset] == text[start + offset].lower_ascii()
    }
}

spec fn joiner_at(text: [u8], at: Int) -> Joiner {
  if text.get(at) == '.' and has_lone_letter(text, at - 1) { return :full_stop }
  if text.get(at) == ',' and has_digit(text, at - 1) { :comma } else { :nothing }
}

spec fn is_joined_by(joiner: Joiner, run: [u8]) -> Bool {
  (joiner is :full_stop and run.size == 1 and has_letter(run, 0))
    or (joiner is :comma and has_three_digits(run, 0))
}

spec fn with_run(words: [[u8]], joiner: Joiner, run: [u8]) -> [[u8]] {
  if is_joined_by(joiner, run) and words.last() is some(last) {
    return words[..words.size - 1] + [last + run]
  }

  if run.is_empty() { words } else { words + [run] }
}

spec fn joiner_after(run: [u8], next: Int) -> Joiner {
  if next == Int(u8('.')) and run.size == 1 and has_letter(run, 0) { return :full_stop }
  if next == Int(u8(',')) and has_digit(run, run.size - 1) { :comma } else { :nothing }
}

// The character that's being read is the one just before `rest`.
proof fn takes_char(text: Str, rest: Str, list: WordList, run: Str) {
  spec at = text.size - rest.size - 1
  spec words = list.word_bytes()

  require if text.is_ascii() { 0 <= at and has_reached(text, at, words, list.joiner, run) }

  claim if text.is_ascii() {
    if has_word_byte(text, at) {
      has_reached(text, at + 1, words, list.joiner, run.bytes + [text[at].lower_ascii()])
    } else {
      has_reached(
        text,
        at + 1,
        with_run(words, list.joiner, run),
        joiner_after(run, Int(text[at])),
        [],
      )
    }
  }
}
