// A set of prefixes, which says whether a name begins with any of them without trying each. They're
// only borrowed from the caller.

import sorted { SortedMap }
import ./proofs/beginnings { begins_with_key, is_prefix_free }
import ./sieve { Sieve }

// It's quickest to look up a name's own beginnings, but that reads the name again for each size of
// prefix. So only this many sizes are hashed, and prefixes of any other size are kept in order.
const most_sizes = 64

pub type Prefixes {
  hashed: Set<[u8]> = Set(),
  sizes: Set<Int> = Set(),
  longest: Size = 0,

  // None of these begins with another, so a name can only begin with the last that isn't after it.
  others: SortedMap<[u8], ()>,
}
  claim every prefix in @hashed { @sizes.has(prefix.size) and prefix.size <= @longest }
  claim @others.is_valid() and is_prefix_free(@others)

pub spec fn Prefixes.is_matched(self, name: [u8]) -> Bool {
  opaque

  (any prefix in @hashed { prefix.is_prefix_of(name) }) or begins_with_key(@others, name)
}

pub fn Prefixes.new() -> Prefixes {
  claim every name: List<u8> { not result.is_matched(name) }

  Prefixes { others: SortedMap.new() }
}

// Their order only decides which sizes are hashed. This goes from last to first, as a batch does.
pub fn Prefixes.of(list: [[u8]]) -> Prefixes {
  claim every name: List<u8> {
    result.is_matched(name) == any prefix in list { prefix.is_prefix_of(name) }
  }

  var prefixes = Prefixes.new()
  for prefix in reverse list { prefixes.add(prefix) }

  prefixes
}

pub fn Prefixes.is_empty(self) -> Bool {
  claim if result {
    every name: List<u8> { not @is_matched(name) }
  }

  @hashed.is_empty() and @others.is_empty()
}

pub fn Prefixes.add(edit self, prefix: [u8]) {
  from prefix

  claim every name: List<u8> {
    @is_matched(name) == ((old self).is_matched(name) or prefix.is_prefix_of(name))
  }

  if @sizes.size < most_sizes or @sizes.has(prefix.size) {
    @hashed.add(prefix)
    @sizes.add(prefix.size)
    @longest = max(@longest, prefix.size)
  } else {
    add_in_order(edit @others, prefix)
  }
}

pub fn Prefixes.matches(self, name: [u8]) -> Bool {
  claim result == @is_matched(name)

  for size in 0..min(name.size, @longest) + 1 {
    if @sizes.has(size) and @hashed.has(name[..size]) { return true }
  }

  not @others.is_empty() and matches_in_order(@others, name)
}

pub Prefixes is Sieve {
  spec fn is_dropped(self, name: [u8]) -> Bool { @is_matched(name) }
  fn drops(self, name: [u8]) -> Bool { @matches(name) }
}

// Of two prefixes that begin alike, only the shorter is kept.
fn add_in_order(edit others: SortedMap<[u8], ()>, prefix: [u8]) {
  from prefix

  spec before = old others
  proved require others.is_valid() and is_prefix_free(others)
  claim others.is_valid() and is_prefix_free(others)
  claim every name: List<u8> {
    begins_with_key(others, name) == (begins_with_key(before, name) or prefix.is_prefix_of(name))
  }

  if matches_in_order(others, prefix) { return }
  while others.iter().at_least(prefix).first()?.key is some(next) and next.starts_with(prefix) {
    invariant others.is_valid() and is_prefix_free(others) and not begins_with_key(others, prefix)
    invariant every name: List<u8> {
      prefix.is_prefix_of(name) or begins_with_key(others, name) == begins_with_key(before, name)
    }

    _ = others.remove(next)
  }

  prove every entry in others.entries() { not prefix.is_prefix_of(entry.key) }

  _ = others.put(prefix, ())
}

fn matches_in_order(others: SortedMap<[u8], ()>, name: [u8]) -> Bool {
  proved require others.is_valid() and is_prefix_free(others)
  claim result == begins_with_key(others, name)
  claim never panics
  claim terminates

  nearest = others.iter().at_most(name).descending().first() else return false

  // A key that the name began with would be the beginning of the nearest one too.
  prove every entry in others.entries() {
    if entry.key.is_prefix_of(name) { entry.key.is_prefix_of(nearest.key) }
  } by {
    beginnings.lies_between(entry.key, nearest.key, name)
  }

  name.starts_with(nearest.key)
}
