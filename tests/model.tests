// A plain version of the heap, which lays out a set of blocks from nothing. It can't depend on a
// history, since it's never given one, and it calls none of the package's code.
import xxh

pub type Held = Map<List<u8>, List<u8>>

pub data Placed { name: List<u8>, contents: List<u8>, bucket: Int, at: Int = 0 }

pub fn Placed.size(self) -> Int { 8 + @name.size + @contents.size }

pub fn buckets(size: Int) -> Int { max(1, (size - 16) / 136) }
pub fn capacity(size: Int) -> Int { size - 16 - 8 * buckets(size) }

pub fn used(held: Held) -> Int {
  held.map((name, contents) => 8 + name.size + contents.size).sum()
}

fn home(size: Int, bucket: Int) -> Int { 16 + 8 * buckets(size) + 128 * bucket }

pub fn bucket_of(size: Int, name: [u8]) -> Int {
  Int(i128(xxh.xxh64(name)) * buckets(size) / (i128(1) << 64))
}

// In order of priority, each block goes at its home, or after the block before if that's further
// on. But it has to leave room for all the blocks that come after it.
pub fn place(size: Int, held: Held) -> List<Placed> {
  var blocks =
    held.map((name, contents) => Placed { name, contents, bucket: bucket_of(size, name) })
  blocks.sort_by(block => (block.bucket, block.name[..]))
  var end = 0, to_come = used(held)
  for edit block in blocks {
    block.at = min(max(home(size, block.bucket), end), size - to_come)
    end = block.at + block.size()
    to_come -= block.size()
  }

  blocks
}

// The blocks as they're listed. Each step has a bucket's number in the low bits of its product with
// the size's odd number, backward.
pub fn list(size: Int, held: Held) -> List<Placed> {
  odd = Int(xxh.xxh64(u32(buckets(size)).le_bytes()) % (1 << 32)) / 2 * 2 + 1
  var bits = 0
  while 1 << bits < buckets(size) { bits += 1 }

  var step_of = List.filled(1 << bits, 0)
  for step in 0..1 << bits {
    var bucket = 0
    for bit in 0..bits { bucket = 2 * bucket + ((step * odd) >> bit) % 2 }
    step_of[bucket] = step
  }

  place(size, held).sorted_by(block => step_of[block.bucket])
}

pub fn image(size: Int, held: Held) -> List<u8> {
  blocks = place(size, held)
  var out = copy "HNP1".bytes
  for number in [size, used(held), held.size] { out.put_le32(u32(number)) }

  // A bucket is placed by the same rule as a block, even if it's empty.
  var totals = List.filled(buckets(size), 0), end = 0, to_come = used(held)
  for block in blocks { totals[block.bucket] += block.size() }
  for bucket, total in totals {
    start = min(max(home(size, bucket), end), size - to_come)
    out.put_le32(u32(start))
    out.put_le32(u32(total))
    end = start + total
    to_come -= total
  }

  for block in blocks {
    out.grow_to(block.at, 0)
    out.put_le32(u32(block.name.size))
    out.put_le32(u32(block.contents.size))
    out.extend(block.name)
    out.extend(block.contents)
  }

  out.grow_to(size, 0)
  out
}

// A change in a batch, with its own copy of the bytes.
pub type Change = store(List<u8>, List<u8>) | remove(List<u8>) | remove_prefix(List<u8>)

pub fn is_untouched(changes: [Change], name: [u8]) -> Bool {
  changes.all(change => match change {
    :store(named, _) | :remove(named) => named != name
    :remove_prefix(prefix) => not name.starts_with(prefix)
  })
}

// Makes the changes in order, with unlimited room.
pub fn after(before: Held, changes: [Change]) -> Held {
  var held = copy before
  for change in changes {
    match change {
      :store(name, contents) => held[name] = contents
      :remove(name) => _ = held.swap_remove(name)
      :remove_prefix(prefix) => held.retain((name, _) => not name.starts_with(prefix))
    }
  }

  held
}

// The total size of the untouched blocks that are in a different place after these changes.
pub fn moved_by(size: Int, before: Held, changes: [Change]) -> Int {
  was_at = Map.of(place(size, before), block => (block.name, block.at))
  place(size, after(before, changes))
    .filter(block => is_untouched(changes, block.name) and was_at.get(block.name) != block.at)
    .sum(block => block.size())
}

// The blocks whose names begin with none of the prefixes.
pub fn public(held: Held, prefixes: [List<u8>]) -> Held {
  held.filter((name, _) => not prefixes.any(prefix => name.starts_with(prefix)))
}

// The blocks in stretches that lie end to end, with free bytes between one stretch and the next.
pub fn stretches(size: Int, held: Held) -> List<List<Placed>> {
  var all = List<List<Placed>>(), end = 0
  for block in place(size, held) {
    if block.at != end { all.push([]) }
    all[all.size - 1].push(block)
    end = block.at + block.size()
  }

  all
}
