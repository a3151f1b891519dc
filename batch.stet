// Works out what a list of changes comes to, whatever heap it's for. Names and contents are only
// borrowed from the caller, so that no copy of one is left when this memory is freed.

pub type Change =
  | store([u8], [u8])    // Stores contents under a name.
  | remove([u8])         // Removes a name, if it's there.
  | remove_prefix([u8])  // Removes every name that begins with these bytes.

pub type Batch {
  // What each name ends up with, which is none if it's removed. These win over the prefixes, since
  // a name that a later prefix matches is left out.
  pub readonly named: Map<[u8], [u8]?> = Map(),

  prefixes: Set<[u8]> = Set(),
  prefix_sizes: Set<Int> = Set(),
  longest_prefix: Size = 0,
}

// This goes from the last change to the first, and drops each that a later one overrides.
pub fn Batch.of(changes: [Change]) -> Batch {
  var batch = Batch {}
  for change in reverse changes {
    match change {
      :store(name, contents) => if not batch.touches(name) { batch.named[name] = contents }
      :remove(name) => if not batch.touches(name) { batch.named[name] = none }
      :remove_prefix(prefix) => {
        batch.prefixes.add(prefix)
        batch.prefix_sizes.add(prefix.size)
        batch.longest_prefix = max(batch.longest_prefix, prefix.size)
      }
    }
  }

  batch
}

pub fn Batch.has_prefix(self) -> Bool { not @prefixes.is_empty() }

pub fn Batch.touches(self, name: [u8]) -> Bool { @named.has(name) or @matches_prefix(name) }

// Whether a prefix has the last word on this name.
pub fn Batch.sweeps(self, name: [u8]) -> Bool { @matches_prefix(name) and not @named.has(name) }

// Looks up the name's own beginnings, since trying each prefix would be slow in a long batch.
fn Batch.matches_prefix(self, name: [u8]) -> Bool {
  for size in 0..min(name.size, @longest_prefix) + 1 {
    if @prefix_sizes.has(size) and @prefixes.has(name[..size]) { return true }
  }

  false
}
