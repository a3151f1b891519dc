// Works out what a list of changes comes to, whatever heap it's for. Names and contents are only
// borrowed from the caller, so that no copy of one is left when this memory is freed.

pub type Change =
  | store([u8], [u8])  // Stores contents under a name.
  | remove([u8])       // Removes a name, if it's there.

pub type Batch {
  // What each name ends up with, which is none if it's removed.
  pub readonly named: Map<[u8], [u8]?>,
}

// This goes from the last change to the first, and drops each that a later one overrides.
pub fn Batch.of(changes: [Change]) -> Batch {
  var batch = Batch { named: Map() }
  for change in reverse changes {
    match change {
      :store(name, contents) => if not batch.touches(name) { batch.named[name] = contents }
      :remove(name) => if not batch.touches(name) { batch.named[name] = none }
    }
  }

  batch
}

pub fn Batch.touches(self, name: [u8]) -> Bool { @named.has(name) }
