// Makes words of runs. Two runs are joined across a full stop as in U.S., or a comma as in 1,000.
part of words

// Whether a full stop or a comma is skipped depends on the runs on both sides of it. A Joiner is
// what the run before it allows, and is kept until the run after it has been read.
type Joiner =
  | nothing    // The next run starts a new word.
  | full_stop  // One letter and a full stop were read, so another lone letter is joined on.
  | comma      // A digit and a comma were read, so a run that starts with just three is joined on.

// The words so far. The last one may still grow.
data WordList { words: List<Text> = [], joiner: Joiner = :nothing }

// `run` has to be in its plain spelling, since that's what decides whether it's joined.
inline fn WordList.add(edit self, run: Str, next: Char) {
  claim if run.is_ascii() {
    @word_bytes() == with_run((old self).word_bytes(), old @joiner, run.bytes)
      and @joiner == joiner_after(run.bytes, Int(next))
  }

  is_joined = match @joiner {
    :nothing => false
    :full_stop => is_one_letter(run)
    :comma => starts_with_just_three_digits(run)
  }

  if is_joined { @words[@words.size - 1].add(run) } else if not run.is_empty() { @words.push(run) }

  @joiner = match next {
    '.' if is_one_letter(run) => :full_stop
    ',' if ends_with_digit(run) => :comma
    else => :nothing
  }
}

fn is_one_letter(run: Str) -> Bool {
  claim if run.is_ascii() { result == (run.size == 1 and has_letter(run.bytes, 0)) }

  run.bytes.decode_char(0) is some((char, size)) and size == run.size and unicode.is_letter(char)
}

fn starts_with_just_three_digits(run: Str) -> Bool {
  claim if run.is_ascii() { result == has_three_digits(run.bytes, 0) }

  var count = 0
  for char in run.chars {
    invariant if run.is_ascii() {
      0 <= count <= run.size
        and _rest.bytes == run.bytes[count..]
        and every at in 0..count { has_digit(run.bytes, at) }
    }

    if not unicode.is_digit(char) { break }
    count += 1
  }

  count == 3
}

fn ends_with_digit(run: Str) -> Bool {
  claim if run.is_ascii() { result == has_digit(run.bytes, run.size - 1) }

  var is_digit = false
  for char in run.chars {
    invariant if run.is_ascii() {
      _rest.bytes == run.bytes[run.size - _rest.size..]
        and is_digit == has_digit(run.bytes, run.size - _rest.size - 1)
    }

    is_digit = unicode.is_digit(char)
  }

  is_digit
}
