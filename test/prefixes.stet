// Times removing by prefixes in the built code. That should go by the heap's size, whatever it
// holds.
import pastless { Applied, Change, Heap }
import random
import xxh
import ./helpers/checks { check }

// A block whose contents are `length` bytes that aren't zero.
data Wanted { name: Text, length: Int }

fn Wanted.size(self) -> Int { 8 + @name.size + @length }

fn numbered(count: Int) -> List<Wanted> {
  List.filled_by(count, i => Wanted { name: "{i % 2}/{i}", length: 30 })
}

// This writes the image itself, since filling a large heap to the brim by requests takes a minute.
fn heap_of(size: Int, blocks: [Wanted]) -> Heap {
  var buckets = List.filled((size - 16) / 136, List<Wanted>())
  for block in blocks {
    buckets[Int(xxh.xxh64(block.name).mul_high(u64(buckets.size)))].push(block)
  }

  var image = copy "HNP1".bytes, to_come = blocks.sum(block => block.size())
  for number in [size, to_come, blocks.size] { image.put_le32(u32(number)) }
  image.grow_to(size, 0)
  region = 16 + 8 * buckets.size
  var at = region
  for i, bucket in buckets {
    total = bucket.sum(block => block.size())
    at = min(max(region + 128 * i, at), size - to_come)
    to_come -= total
    image.store_le32(16 + 8 * i, u32(at))
    image.store_le32(20 + 8 * i, u32(total))
    for block in bucket.sorted_by(each => each.name[..]) {
      image.store_le32(at, u32(block.name.size))
      image.store_le32(at + 4, u32(block.length))
      image[at + 8..at + block.size()].fill(7)
      image[at + 8..at + 8 + block.name.size].copy_from(block.name)
      at += block.size()
    }
  }

  Heap.open(image)
}

// The image has to end up as the export without those prefixes.
fn remove(what: Str, edit heap: Heap, prefixes: [[u8]], limit: Duration) -> Applied {
  expected = heap.export_without(prefixes)
  start = Clock.monotonic()
  answer = heap.apply(prefixes.map(prefix => Change.remove_prefix(prefix)))
  time = Clock.monotonic() - start
  Console.print("{what}: {time.ms()} ms")
  check(time < limit, "{what} was slow")
  check(heap.image() == expected.image, "{what} left the wrong image")
  check(answer.removed == expected.left_out, "{what} removed the wrong number")
  answer
}

fn check_beside_large_block() {
  var heap = heap_of(64 << 20, numbered(360_000))
  _ = heap.put("firmware", List.filled(15_000_000, u8(9)))
  answer = remove("beside a very large block", edit heap, ["1/"], 2s)
  check(answer == Applied { added: 0, changed: 0, removed: 180_000, moved: 17_850_684 }, "{answer}")
  check(heap.room() == 39_936_811, "the prefix left the wrong room")
}

fn check_full_heap() {
  var heap = heap_of(256 << 20, numbered(5_399_068))
  check(heap.room() == 34, "the heap isn't full")
  answer = remove("clearing a full heap", edit heap, [""], 2s)
  check(answer == Applied { added: 0, changed: 0, removed: 5_399_068, moved: 0 }, "{answer}")
  check(heap.image() == Heap.new(256 << 20).image(), "a cleared heap isn't like a new one")
}

// Each prefix has its own size, and nearly matches every name.
fn check_long_names() {
  stem = "k".repeat(4000)
  var heap = heap_of(16 << 20, List.filled_by(2000, i => Wanted { name: "{stem}{i}", length: 0 }))
  prefixes = List.filled_by(4001, i => "{stem[..i]}1")
  answer = remove("long names", edit heap, prefixes.map(prefix => prefix.bytes), 2s)
  check(answer.removed == 1111, "long names were matched wrongly")
}

// Large blocks take up to 90% of what's used, and the others may all have their homes in a small
// part of the region.
fn draw_blocks(capacity: Int, edit rng: random.Rng) -> List<Wanted> {
  var blocks = List<Wanted>(), room = capacity * [25, 50, 90, 100, 100][rng.below(5)] / 100
  (large, share) = ([0, 1, 3, 100][rng.below(4)], room * rng.below(91) / 100)
  for i in 0..large {
    blocks.push(Wanted { name: "{rng.below(10)}/large {i}", length: share / large })
  }

  room -= blocks.sum(block => block.size())

  (longest, crowding) = ([1, 60, 2000][rng.below(3)], [1, 1, 8][rng.below(3)])
  part = rng.below(crowding)
  var i = 0
  while room > longest + 30 {
    i += 1
    block = Wanted { name: "{i % 10}/{i}", length: rng.below(longest) }
    if xxh.xxh64(block.name).mul_high(u64(crowding)) != part { continue }
    room -= block.size()
    blocks.push(block)
  }

  blocks
}

// Each takes a tenth of the limit or less, which leaves room for a slow or busy machine.
fn check_drawn_heaps() {
  size = 16 << 20
  capacity = Heap.new(size).capacity()
  for seed in 0..30 {
    var rng = random.new(seed), digits = List.filled_by(10, digit => "{digit}/")
    var heap = heap_of(size, draw_blocks(capacity, edit rng))
    rng.shuffle(edit digits)
    prefixes = digits[..1 + rng.below(10)].map(prefix => prefix.bytes)
    _ = remove("drawn heap {seed}", edit heap, prefixes, 2s)
  }
}

fn main() {
  check_drawn_heaps()
  check_long_names()
  check_full_heap()
  check_beside_large_block()
}
