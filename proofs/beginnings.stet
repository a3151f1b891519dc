// Lemmas about where a name's beginnings come in the order of names.

import sorted { SortedMap }

pub spec fn begins_with_key(keys: SortedMap<[u8], ()>, name: [u8]) -> Bool {
  any entry in keys.entries() { entry.key.is_prefix_of(name) }
}

pub spec fn is_prefix_free(keys: SortedMap<[u8], ()>) -> Bool {
  every a in keys.entries() {
    every b in keys.entries() { a.key == b.key or not a.key.is_prefix_of(b.key) }
  }
}

// Whatever lies between a prefix and a name that begins with it, begins with it too.
pub proof fn lies_between(prefix: [u8], middle: [u8], name: [u8]) {
  decreases prefix.size
  claim if prefix.is_prefix_of(name) and not middle.less(prefix) and not name.less(middle) {
    prefix.is_prefix_of(middle)
  }

  if prefix.size > 0
      and prefix.is_prefix_of(name)
      and not middle.less(prefix)
      and not name.less(middle) {
    lies_between(prefix[1..], middle[1..], name[1..])
  }
}
