// Why a search for a prefix can skip pages.
part of directory

// In sorted order, the keys that start with `prefix` come straight after it, with no other between.
proof fn keys_lie_together(prefix: [u8], earlier: [u8], key: [u8]) {
  claim if key.starts_with(prefix) {
    not key.less(prefix)
      and (not prefix.less(earlier) or key.less(earlier) or earlier.starts_with(prefix))
  }
}

proof fn skipped_page_has_none(directory: Directory, number: Int, prefix: Str) {
  require 0 <= number < directory.pages.size

  spec first = directory.pages[number].key
  claim every contents: List<u8>, written: List<Entry>, at: Size {
    if directory.lists(written, contents)
        and at < written.size
        and number * page_size <= at < (number + 1) * page_size
        and written[at].key.starts_with(prefix) {
      not (directory.pages.get(number + 1) is some(next) and next.key <= prefix)
        and (first <= prefix or first.starts_with(prefix))
    }
  } by {
    keys_lie_together(prefix, first, written[at].key)
  }
}
