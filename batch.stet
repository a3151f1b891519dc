// Works out what a list of changes comes to, whatever heap it's for. Names and contents are only
// borrowed from the caller, so that no copy of one is left when this memory is freed.

import ./definition { is_touched }
import ./prefixes { Prefixes }
import ./proofs/changes as change_lemmas { last_stored }
import ./sieve { Sieve }

pub type Change =
  | store([u8], [u8])    // Stores contents under a name.
  | remove([u8])         // Removes a name, if it's there.
  | remove_prefix([u8])  // Removes every name that begins with these bytes.

pub type Batch {
  // What each name ends up with, which is none if it's removed. These win over the prefixes, since
  // a name that a later prefix matches is left out.
  pub readonly named: Map<[u8], [u8]?> = Map(),

  prefixes: Prefixes,
}

pub spec fn Batch.is_matched(self, name: [u8]) -> Bool {
  opaque

  @prefixes.is_matched(name)
}

pub spec fn Batch.is_touched(self, name: [u8]) -> Bool { @named.has(name) or @is_matched(name) }
pub spec fn Batch.is_swept(self, name: [u8]) -> Bool { @is_matched(name) and not @named.has(name) }

// What the batch leaves under a name that it touches.
pub spec fn Batch.stored(self, name: [u8]) -> List<u8>? {
  if @named.get(name) is some(some(contents)) { contents } else { none }
}

pub spec fn Batch.means(self, changes: [Change]) -> Bool {
  every name: List<u8> {
    @is_touched(name) == is_touched(changes, name) and @stored(name) == last_stored(changes, name)
  }
}

// This goes from the last change to the first, and drops each that a later one overrides.
pub fn Batch.of(changes: [Change]) -> Batch {
  claim result.means(changes)

  var batch = Batch { prefixes: Prefixes.new() }
  for at, change in reverse changes {
    invariant batch.means(changes[at..])

    spec later = batch
    match change {
      :store(name, contents) => if not batch.touches(name) { batch.named[name] = contents }
      :remove(name) => if not batch.touches(name) { batch.named[name] = none }
      :remove_prefix(prefix) => batch.prefixes.add(prefix)
    }

    prove every name: List<u8> {
      batch.is_matched(name)
        == (later.is_matched(name)
          or (change is :remove_prefix(prefix) and prefix.is_prefix_of(name)))
    }

    prove every name: List<u8> {
      batch.is_touched(name) == is_touched(changes[at..], name)
        and batch.stored(name) == last_stored(changes[at..], name)
    } by {
      change_lemmas.first_change(changes[at..], name)
    }
  }

  batch
}

pub fn Batch.has_prefix(self) -> Bool {
  claim result or every name: List<u8> { not @is_matched(name) }

  not @prefixes.is_empty()
}

pub fn Batch.touches(self, name: [u8]) -> Bool {
  claim result == @is_touched(name)

  @named.has(name) or @prefixes.matches(name)
}

// Whether a prefix has the last word on this name.
pub fn Batch.sweeps(self, name: [u8]) -> Bool {
  claim result == @is_swept(name)

  @prefixes.matches(name) and not @named.has(name)
}

pub Batch is Sieve {
  spec fn is_dropped(self, name: [u8]) -> Bool { @is_swept(name) }
  fn drops(self, name: [u8]) -> Bool { @sweeps(name) }
}
