// The order in which blocks are listed. Picking blocks by their place in the list shouldn't crowd a
// heap much more than picking them by name.
import pastless { Heap }
import random
import ./device { device }

fn listed(heap: Heap) -> List<Text> { heap.blocks().map(block => block.name.utf8_lossy()) }

test "each size of heap lists the device's blocks in its own order" {
  expect listed(device(4096)) == ["host", "vpn", "wifi/pass", "tz", "vpn/key"]
  expect listed(device(1376)) == ["wifi/pass", "tz", "vpn/key", "vpn", "host"]
}

// These blocks take up about 43 bytes each.
const contents = "twenty-four bytes of it."

// Stores new blocks until the heap is this full.
fn fill(edit heap: Heap, percent: Int, family: Int) {
  while heap.room() * 100 > heap.capacity() * (100 - percent) {
    _ = heap.put("{family}/{heap.count().zero_pad(9)}", contents)
  }
}

// The names in some stretch of the list, which has this percentage of them.
fn stretch(heap: Heap, percent: Int, edit rng: random.Rng) -> List<List<u8>> {
  names = heap.blocks().map(block => copy block.name)
  length = names.size * percent / 100
  first = match rng.below(3) {
    0 => 0
    1 => names.size - length
    else => rng.below(names.size - length + 1)
  }

  copy names[first..first + length]
}

fn heap_with(size: Int, names: [List<u8>]) -> Heap {
  var heap = Heap.new(size)
  for name in names { _ = heap.put(name, contents) }
  heap
}

// The size of a heap that these blocks fill about half of.
fn size_for(names: [List<u8>]) -> Int { names.size * 91 }

fn expect_uncrowded(edit heap: Heap) {
  var moved = 0
  for i in 0..500 {
    moved += heap.put("new/{i}", contents)
    moved += heap.remove("new/{i}") else panic("a block was lost")
  }

  expect moved / 1000 < 200
}

test "any stretch of the listed blocks can half fill another heap without crowding it" {
  var rng = random.new(each(0..12)), heap = Heap.new((1 << 19) + rng.below(1 << 19))
  fill(edit heap, 25 + rng.below(66), 0)
  names = stretch(heap, 5 + rng.below(70), edit rng)
  heap = heap_with(size_for(names), names)
  expect_uncrowded(edit heap)
}

test "removing any stretch of the listed blocks, and refilling to half, doesn't crowd a heap" {
  var rng = random.new(each(0..12)), heap = Heap.new((1 << 18) + rng.below(1 << 19))
  fill(edit heap, 50 + rng.below(26), 0)
  for name in stretch(heap, 35 + rng.below(60), edit rng) { _ = heap.remove(name) }
  fill(edit heap, 50, 1)
  expect_uncrowded(edit heap)
}

// If two sizes had orders that were in step, the second stretch would pick from one end of the
// region. That's likeliest where one size is nearly a multiple of the other.
test "keeping a stretch of a stretch of the listed blocks doesn't crowd a heap" {
  var rng = random.new(each(0..12)), heap = Heap.new(1 << 20)
  fill(edit heap, 50, 0)
  heap = heap_with((1 << 19) + 136 * (rng.below(3) - 1), stretch(heap, 25, edit rng))
  names = stretch(heap, 50, edit rng)
  heap = heap_with(size_for(names), names)
  expect_uncrowded(edit heap)
}
