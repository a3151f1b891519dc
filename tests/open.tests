// Images that were damaged, or made to hide something.
import pastless { Heap }
import ./model

// It has gaps, buckets that were displaced, an empty one, and a last one that's backed up.
fn sample() -> Heap {
  var heap = Heap.new(700)
  for i in 0..12 { _ = heap.put("n{i}", List.filled(i * 5, u8(i))) }
  _ = heap.remove("n3")
  _ = heap.put("n0", List.filled(90, u8(0xff)))
  heap
}

// An image with one bucket, which holds these one-letter names in this order.
fn with_names(names: Str) -> List<u8> {
  var out = copy "HNP1".bytes
  for number in [60, 9 * names.size, names.size, 24, 9 * names.size] { out.put_le32(u32(number)) }
  for name in names.bytes { out.extend([1, 0, 0, 0, 0, 0, 0, 0, name]) }
  out.grow_to(60, 0)
  out
}

fn held_by(heap: Heap) -> model.Held {
  Map.of(heap.blocks().list(), block => (copy block.name, copy block.contents))
}

test "an opened heap carries on as the original would" {
  var original = sample(), opened = Heap.open(original.image())
  expect opened.remove("n7") == original.remove("n7")
  expect opened.put("new", "block") == original.put("new", "block")
  expect opened.image() == original.image()
}

test "an image that's cut short or extended is refused" {
  image = copy sample().image()
  for size in 0..image.size { expect Heap.open(image[..size]) fails :bad_header }
  expect Heap.open(image + [0]) fails :bad_header
}

test "an image's blocks have to be in order, with no name twice" {
  expect Heap.open(with_names("ab")).count() == 2
  expect Heap.open(with_names("ba")) fails :bad_block(33)
  expect Heap.open(with_names("aa")) fails :bad_block(33)
}

test "a block that overruns its bucket is named by where it starts" {
  var image = with_names("ab")
  image[each(33, 37)] += 1
  expect Heap.open(image) fails :bad_block(33)
}

test "bytes at a bucket's end that are too few for a block are named by where they start" {
  var image = with_names("ab")
  for at in [8, 20] { image[at] += 7 }
  expect Heap.open(image) fails :bad_block(42)
}

test "a misplaced bucket is named by its own entry" {
  var image = copy sample().image()
  entry = 16 + 8 * each(0..5)
  image[entry] ^= 1
  expect Heap.open(image) fails :bad_entry(found) and found == entry
}

test "data can't hide in the slack" {
  var image = with_names("ab")
  image[59] = 1
  expect Heap.open(image) fails :not_wiped(59)
}

// An empty bucket still has its place, so no gap is longer than 128 bytes, apart from the last. In
// a heap of this size, that one has the most that it can, which is 263.
test "data can't hide in any byte of the longest gaps" {
  size = 16 + 20 * 136 + 135
  var heap = Heap.new(size)
  for i in 0..each(0, 10) { _ = heap.put("n{i}", List.filled(i * 20, u8(1))) }
  blocks = model.place(size, held_by(heap))
  for at in size - heap.capacity()..size {
    if blocks.any(block => block.at <= at < block.at + block.size()) { continue }
    var image = copy heap.image()
    image[at] = 1
    expect Heap.open(image) fails :not_wiped(found) and found == at
  }
}

test "data can't hide in a block's position" {
  var image = with_names("ab")
  image[24..].rotate_right(1)
  image[16] = 25
  expect Heap.open(image) fails :bad_entry(16)
}

test "data can't hide in the header's totals" {
  var image = with_names("ab")
  image[each(8, 12)] += 1
  expect Heap.open(image) fails :bad_header
}

test "a wrong total isn't blamed on a directory that's right" {
  heap = each(sample(), Heap.new(700))
  for used in 0..=700 {
    if used == heap.capacity() - heap.room() { continue }
    var image = copy heap.image()
    image.store_le32(8, u32(used))
    expect Heap.open(image) fails :bad_header
  }
}

test "a bucket's size that's damaged doesn't add up to the header's total" {
  var image = copy sample().image()
  image[20 + 8 * each(0..5)] ^= 1
  expect Heap.open(image) fails :bad_header
}

// An image that's accepted has to be the one that the model makes from its blocks.
fn is_accepted(image: [u8]) -> Bool {
  heap = Heap.open(image) catch _ { return false }
  expect image == model.image(image.size, held_by(heap))
  true
}

test "no flipped bit gives a second image of the same blocks" {
  var image = copy sample().image(), accepted = 0
  for bit in 0..8 * image.size {
    image[bit / 8] ^= u8(1) << (bit % 8)
    accepted += Int(is_accepted(image))
    image[bit / 8] ^= u8(1) << (bit % 8)
  }

  // A flip in the contents just makes another heap, and so do some in the names.
  expect accepted >= 8 * sample().blocks().map(block => block.contents.size).sum()
}

type Offset = Int where 0 <= it <= 696

test "no overwritten numbers give a second image of the same blocks" (
  changes: List<(Offset, u32)>,
) {
  var image = copy sample().image()
  for (at, number) in changes {
    image.store_le32(at, number)
    _ = is_accepted(image)
  }
}

test "each of an image's faults has a message" {
  faults: List<pastless.BadImage> = [:bad_header, :bad_entry(16), :bad_block(33), :not_wiped(59)]
  expect faults.map(fault => "{fault}") == [
    "the header doesn't match the image",
    "the directory's entry at byte 16 is wrong",
    "the block at byte 33 is damaged or out of place",
    "byte 59 is in no block, but isn't zero",
  ]
}
