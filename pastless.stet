// A heap of named blocks whose bytes depend only on what it holds now. Its image shows neither the
// order in which the blocks were stored, nor anything that was removed or overwritten.

pub module

import ./definition { is_canonical }
import ./format { Extent, Image }
import ./layout
import ./verify

// From 24 bytes to 4 GiB less one, which are the limits of the format.
pub type ImageSize = format.ImageSize

pub type BadImage = verify.BadImage

pub type Heap { memory: Image }

// A block needed more bytes than the rest of the blocks leave.
pub data NoRoom { needed: Int, available: Int }

NoRoom is Shown {
  fn text(self) -> Text {
    "the block needs {@needed} bytes, and there's room for {@available}"
  }
}

// The part of a heap's capacity that a block takes up.
pub fn footprint(name: [u8], contents: [u8]) -> Int {
  format.block_header_size + name.size + contents.size
}

// Makes an empty heap whose image has exactly this many bytes. It never grows.
pub fn Heap.new(size: ImageSize) -> Heap { Heap { memory: Image.new(size) } }

// Takes over an image that was saved or exported. It has to be exactly what a heap with those
// blocks would be, or it could carry hidden data. There's no checksum, so changed contents aren't
// noticed.
pub fn Heap.open(take image: List<u8>) -> Heap fails BadImage {
  claim never panics
  claim terminates
  claim succeeds == is_canonical(image)
  claim if succeeds { result.image() == old image }

  memory = Image.unverified(image) else fail :bad_header
  verify.check(memory)
  Heap { memory }
}

// The heap's whole state, to save or export.
pub fn Heap.image(self) -> [u8] { @memory.bytes }

// Hands over the image itself, so that no copy of it is left behind.
pub fn Heap.into_image(take self) -> List<u8> { @memory.into_bytes() }

// The number of blocks.
pub fn Heap.count(self) -> Size { @memory.count() }

// The bytes that blocks can take up, which is about 94% of the image.
pub fn Heap.capacity(self) -> Size { @memory.capacity() }

// The part of the capacity that's free. All of it can go to a single block.
pub fn Heap.room(self) -> Size { @capacity() - @memory.used() }

// Returns a block's contents without copying them.
pub fn Heap.get(self, name: [u8]) -> edit [u8]? {
  block = @find(name)
  if block.size() > 0 { @memory.contents(block) } else { none }
}

pub fn Heap.has(self, name: [u8]) -> Bool { @find(name).size() > 0 }

fn Heap.find(self, name: [u8]) -> Extent { @memory.search(@memory.bucket_of(name), name) }

// Whether the image is the only one that its blocks allow. A caller can only get such a heap.
fn Heap.is_sound(self) -> Bool {
  if not @memory.has_right_header() { return false }
  verify.check(@memory) catch _ { return false }
  true
}

// The capacity that the block with this name takes up, or 0 if there's none.
spec fn Heap.taken_by(self, name: [u8]) -> Int { @find(name).size() }

// Stores a block, in place of any with the same name. Returns how many bytes of other blocks had
// to move.
pub fn Heap.put(edit self, name: [u8], contents: [u8]) -> Size fails NoRoom {
  // Only sizes decide whether it fits, and the block that it replaces counts as free space.
  spec growth = 8 + name.size + contents.size - (old self).taken_by(name)

  claim fails == (growth > (old self).room())
  claim if succeeds { @room() == (old self).room() - growth }
  claim if fails { identical(self, old self) }
  claim @image().size == (old self).image().size

  // So no copy of a block is left anywhere else in memory.
  claim never allocates
  claim terminates
  tested claim if succeeds and (old self).is_sound() { @is_sound() and @get(name) == contents }

  bucket = @memory.bucket_of(name)
  place = @memory.search(bucket, name)
  needed = footprint(name, contents)
  available = @room() + place.size()
  if needed > available { fail NoRoom { needed, available } }

  used = @memory.used() - place.size() + needed
  count = @count() + Int(place.size() == 0)
  (start, moved) = layout.resize(edit @memory, bucket, place, needed)
  @memory.write_block(start, name, contents)
  @memory.set_totals(used, count)
  moved
}

// Removes a block and wipes it. Returns how many bytes of other blocks moved back, or none if
// there's no such block.
pub fn Heap.remove(edit self, name: [u8]) -> Size? {
  claim (result is none) == ((old self).taken_by(name) == 0)
  claim @room() == (old self).room() + (old self).taken_by(name)
  claim if result is none { identical(self, old self) }
  claim @image().size == (old self).image().size
  claim never allocates
  claim terminates
  tested claim if (old self).is_sound() { @is_sound() and @get(name) is none }

  bucket = @memory.bucket_of(name)
  place = @memory.search(bucket, name)
  if place.size() == 0 { return none }

  used = @memory.used() - place.size()
  count = @count() - 1
  (_, moved) = layout.resize(edit @memory, bucket, place, 0)
  @memory.set_totals(used, count)
  moved
}

// A block's name and contents, borrowed from its heap.
pub data Block { name: [u8], contents: [u8] }

pub type Blocks { memory: read Image, bucket: Int, at: Int }

// Goes through the blocks in order of priority, which depends only on their names and the heap's
// size.
pub fn Heap.blocks(self) -> Blocks { Blocks { memory: @memory, bucket: 0, at: @memory.start(0) } }

pub Blocks is Iterator {
  fn next(edit self) -> Block? {
    while @at == @memory.end(@bucket) {
      if @bucket + 1 == @memory.buckets { return none }
      @bucket += 1
      @at = @memory.start(@bucket)
    }

    block = @memory.block_at(@at)
    @at = block.end
    Block { name: @memory.name(block), contents: @memory.contents(block) }
  }
}
