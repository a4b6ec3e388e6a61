// Why a search for a prefix can skip pages.
part of directory

// In sorted order, the keys that start with `prefix` come straight after it, with no other between.
proof fn keys_lie_together(prefix: [u8], earlier: [u8], key: [u8]) {
  claim if key.starts_with(prefix) {
    not key.less(prefix)
      and (not prefix.less(earlier) or key.less(earlier) or earlier.starts_with(prefix))
  }

  if key.starts_with(prefix) {
    less_past(key, prefix, prefix.size)
    spec shared = min(prefix.size, earlier.size)
    if earlier[..shared] == prefix[..shared] {
      less_past(prefix, earlier, shared)
    } else {
      less_before(prefix, earlier, shared)
      less_before(key, earlier, shared)
    }
  }
}
