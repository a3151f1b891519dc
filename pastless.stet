// A heap of named blocks whose bytes depend only on what it holds now. Its image shows neither the
// order in which the blocks were stored, nor anything that was removed or overwritten.

pub module

part listing

import ./apply
import ./batch as batches { Batch }
import ./definition {
  Stored, blocks_of, bytes_moved, count_added, count_changed, count_removed, displaced,
  is_canonical, is_private, left_by, lookup, named, total_footprint, untouched,
}
import ./export
import ./forecast
import ./format { Extent, Image }
import ./plan { Plan }
import ./prefixes { Prefixes }
import ./proofs/applying
import ./proofs/exports
import ./proofs/forecasts
import ./proofs/requests { is_update }
import ./proofs/totals
import ./proofs/words { same_outside }
import ./request
import ./verify

// From 24 bytes to 4 GiB less one, which are the limits of the format.
pub type ImageSize = format.ImageSize

pub type BadImage = verify.BadImage

pub type Heap { memory: Image }
  // Every heap's image is the only one that its blocks allow, even after an edit through `get`.
  claim is_canonical(@memory.bytes)

// A block needed more bytes than the rest of the blocks leave.
pub data NoRoom { needed: Int, available: Int }

NoRoom is Shown {
  fn text(self) -> Text {
    "the block needs {@needed} bytes, and there's room for {@available}"
  }
}

// The part of a heap's capacity that a block takes up.
pub fn footprint(name: [u8], contents: [u8]) -> Int {
  claim result == 8 + name.size + contents.size

  format.block_header_size + name.size + contents.size
}

// Makes an empty heap whose image has exactly this many bytes. It never grows.
pub fn Heap.new(size: ImageSize) -> Heap {
  claim never panics
  claim result.image().size == size and every name: List<u8> { result.get(name) is none }

  Heap { memory: Image.new(size) }
}

// Takes over an image that was saved or exported. It has to be exactly what a heap with those
// blocks would be, or it could carry hidden data. There's no checksum, so a damaged or torn save
// may load: README.md shows how to keep one. An image that's refused is wiped before it's freed.
pub fn Heap.open(take image: List<u8>) -> Heap fails BadImage {
  claim never allocates
  claim never panics
  claim terminates
  claim succeeds == is_canonical(image)
  claim if succeeds { result.image() == old image }
  claim if fails fault { fault.is_true_of(old image) }
  claim if fails { verify.discard(bytes: old image) called }

  Heap { memory: verify.admit(image) }
}

// The heap's whole state, private blocks and all. For support, use `export_without`.
pub fn Heap.image(self) -> [u8] { @memory.bytes }

// Hands over the image itself, so that no copy of it is left behind.
pub fn Heap.into_image(take self) -> List<u8> {
  claim never allocates
  claim result == @image()

  @memory.into_bytes()
}

// The blocks that the heap holds, for claims. proved.stet shows that `get` finds just these.
spec fn Heap.held(self) -> List<Stored> { blocks_of(@memory.bytes) }

// The number of blocks.
pub fn Heap.count(self) -> Size {
  claim never panics
  claim result == @held().size by { totals.header_adds_up(@memory.bytes) }

  @memory.count()
}

// The bytes that blocks can take up, which is about 94% of the image.
pub fn Heap.capacity(self) -> Size {
  claim never panics
  claim result == @memory.bytes.size - 16 - 8 * definition.buckets_for(@memory.bytes.size)

  @memory.capacity()
}

// The part of the capacity that's free. All of it can go to a single block.
pub fn Heap.room(self) -> Size {
  claim never panics
  claim result == @capacity() - total_footprint(@held())

  proof totals.header_adds_up(@memory.bytes)
  @capacity() - @memory.used()
}

// Returns a block's contents without copying them. A function that returns a place can't have
// claims, so proved.stet has the one that this never panics.
pub fn Heap.get(self, name: [u8]) -> edit [u8]? {
  block = @find(name)
  if block.size() > 0 { @memory.contents(block) } else { none }
}

pub fn Heap.has(self, name: [u8]) -> Bool {
  claim never panics
  claim result == (@get(name) is not none)

  @find(name).size() > 0
}

fn Heap.find(self, name: [u8]) -> Extent {
  spec image = @memory.bytes
  claim never panics
  claim terminates
  claim 0 <= result.start <= result.end <= image.size
  claim if result.start == result.end {
    lookup(image, name) is none
  } else {
    result.start < result.contents <= result.end
      and lookup(image, name) == image[result.contents..result.end]
  }

  // This is why `get` can lend the contents for editing.
  claim every edited: List<u8> {
    if result.start < result.end and same_outside(image, edited, result.contents, result.end) {
      is_update(image, edited, name, edited[result.contents..result.end])
    }
  } by {
    if result.start < result.end and same_outside(image, edited, result.contents, result.end) {
      requests.edited(image, edited, name, result.start, result.end)
    }
  }

  @memory.search(@memory.bucket_of(name), name)
}

// The capacity that the block with this name takes up, or 0 if there's none.
spec fn Heap.taken_by(self, name: [u8]) -> Int {
  if lookup(@memory.bytes, name) is some(contents) { 8 + name.size + contents.size } else { 0 }
}

// Stores a block, in place of any with the same name. Returns how many bytes of other blocks had
// to move.
pub fn Heap.put(edit self, name: [u8], contents: [u8]) -> Size fails NoRoom {
  // Only sizes decide whether it fits, and the block that it replaces counts as free space.
  spec growth = 8 + name.size + contents.size - (old self).taken_by(name)
  spec others = (old self).held().filter(block => block.name != name)

  claim fails == (total_footprint(others) + 8 + name.size + contents.size > @capacity())
  claim fails == (growth > (old self).room())
  claim if succeeds { @room() == (old self).room() - growth }
  claim if fails { identical(self, old self) }
  claim @image().size == (old self).image().size

  // A refusal says what the block needs, and exactly what the others leave for it.
  claim if fails refusal {
    refusal.needed == 8 + name.size + contents.size
      and refusal.available == @capacity() - total_footprint(others)
  }

  // The block reads back, and no other is changed, lost or added.
  claim if succeeds { @get(name) == contents }
  claim every other: List<u8> { other == name or @get(other) == (old self).get(other) }

  // The count is of the other blocks that changed place.
  claim if succeeds {
    result == bytes_moved((old self).held(), (old self).image(), @image(), name)
  }

  // So no copy of a block is left anywhere else in memory.
  claim never allocates
  claim never panics
  claim terminates

  bucket = @memory.bucket_of(name)
  place = @memory.search(bucket, name)
  proof totals.others_add_up(@memory.bytes, name)
  needed = footprint(name, contents)
  available = @room() + place.size()
  if needed > available { fail NoRoom { needed, available } }
  request.store(edit @memory, bucket, place, name, contents)
}

// Removes a block and wipes it. Returns how many bytes of other blocks moved back, or none if
// there's no such block.
pub fn Heap.remove(edit self, name: [u8]) -> Size? {
  claim (result is none) == ((old self).taken_by(name) == 0)
  claim (result is none) == ((old self).get(name) is none)
  claim @room() == (old self).room() + (old self).taken_by(name)
  claim if result is none { identical(self, old self) }
  claim @image().size == (old self).image().size

  // The block is gone, and no other is changed, lost or added.
  claim @get(name) is none
  claim every other: List<u8> { other == name or @get(other) == (old self).get(other) }

  // The count is of the other blocks that changed place.
  claim if result is some(moved) {
    moved == bytes_moved((old self).held(), (old self).image(), @image(), name)
  }

  claim never allocates
  claim never panics
  claim terminates

  bucket = @memory.bucket_of(name)
  place = @memory.search(bucket, name)
  if place.size() == 0 { return none }
  request.remove(edit @memory, bucket, place, proof_only(name))
}

// One change in a batch: `:store(name, contents)`, `:remove(name)` or `:remove_prefix(prefix)`. It
// only borrows its bytes.
pub type Change = batches.Change

// The blocks that a batch would store need more bytes than those that it doesn't touch leave.
pub data NoRoomForBatch { needed: Int, available: Int }

NoRoomForBatch is Shown {
  fn text(self) -> Text {
    "the batch needs {@needed} bytes, and there's room for {@available}"
  }
}

fn check_fit(plan: Plan) fails NoRoomForBatch {
  Plan { needed, available, .. } = plan
  if needed > available { fail NoRoomForBatch { needed, available } }
}

// How many names would be held only after a batch, with different contents, or only before it.
pub data Preview { added: Int, changed: Int, removed: Int }

// Says what a batch would do, without doing it.
pub fn Heap.preview(self, changes: [Change]) -> Preview fails NoRoomForBatch {
  spec before = @held()
  spec after = left_by(changes, before)
  spec kept = total_footprint(untouched(before, changes))

  claim fails == (total_footprint(after) > @capacity())
  claim if fails refusal {
    refusal.needed == total_footprint(after) - kept and refusal.available == @capacity() - kept
  }

  claim if succeeds {
    result.added == count_added(before, after)
      and result.changed == count_changed(before, after)
      and result.removed == count_removed(before, after)
  }

  plan = Plan.new(@memory, Batch.of(changes), proof_only(changes))
  check_fit(plan)
  Preview { added: plan.added, changed: plan.changed, removed: plan.removed }
}

// How many names are held only after a batch, with different contents, or only before it. If all
// three are zero, the image is as it was. `moved` is the total footprint of the blocks that no
// change touched, and that now start somewhere else.
pub data Applied { added: Int, changed: Int, removed: Int, moved: Int }

// Makes several changes as one request. It leaves the blocks that they'd leave if they were made in
// order with unlimited room, or else changes nothing, because those blocks don't fit.
pub fn Heap.apply(edit self, changes: [Change]) -> Applied fails NoRoomForBatch {
  spec before = (old self).held()
  spec after = left_by(changes, before)
  spec kept = total_footprint(untouched(before, changes))

  // Only the blocks that it would leave decide whether it fits.
  claim fails == (total_footprint(after) > @capacity())
  claim if fails { identical(self, old self) }
  claim if fails refusal {
    refusal.needed == total_footprint(after) - kept and refusal.available == @capacity() - kept
  }

  // It leaves just those blocks.
  claim if succeeds { is_permutation(@held(), after) }
  claim if succeeds {
    every name: List<u8> { @get(name) == named(after, name) }
  }

  claim @image().size == (old self).image().size

  claim if succeeds {
    result.added == count_added(before, after)
      and result.changed == count_changed(before, after)
      and result.removed == count_removed(before, after)
  }

  claim if succeeds {
    result.moved
      == total_footprint(displaced(untouched(before, changes), (old self).image(), @image()))
  }

  batch = Batch.of(changes)
  plan = Plan.new(@memory, batch, proof_only(changes))
  check_fit(plan)
  Plan { added, changed, removed, .. } = plan
  moved = forecast.bytes_to_move(@memory, batch, plan)
  spec image = @memory.bytes
  apply.carry_out(edit @memory, batch, plan)
  proof applying.leaves_those_blocks(image, @memory.bytes, batch, changes)
  proof forecasts.by_changes(image, @memory.bytes, batch, changes)
  Applied { added, changed, removed, moved }
}

// An image for support, and the number of private blocks that aren't in it.
pub data Export { image: List<u8>, left_out: Int }

// Makes the image that this heap would have without its private blocks, which are those whose names
// begin with any of the prefixes. The others keep their offsets, unless a private block had
// displaced them, directly or by way of other blocks.
pub fn Heap.export_without(self, prefixes: [[u8]]) -> Export {
  // It loads, and has every block that isn't private, and no other.
  claim is_canonical(result.image) and result.image.size == @image().size
  claim every name: List<u8> {
    lookup(result.image, name)
      == if is_private(prefixes, name) { none } else { lookup(@image(), name) }
  }

  claim result.left_out == @held().count(block => is_private(prefixes, block.name))

  private = Prefixes.of(prefixes)
  var out = Image.new(@memory.bytes.size)
  export.copy_public(@memory, private, edit out)
  proof exports.by_prefixes(@memory.bytes, private, out.bytes, prefixes)
  proof totals.header_adds_up(out.bytes)
  left_out = @count() - out.count()
  Export { image: out.into_bytes(), left_out }
}

// A block's name and contents, borrowed from its heap.
pub data Block { name: [u8], contents: [u8] }

// Goes through the blocks in a scattered order, which depends only on their names and the heap's
// size. Finding the first can take as long as listing them all.
pub fn Heap.blocks(self) -> Blocks {
  claim never panics
  claim never allocates
  claim is_permutation(result.to_come(), @held())

  begin_listing(@memory)
}
