// At moderate fullness a request moves only a few blocks' worth of bytes, however large the heap
// is.
import pastless { Heap }
import random

// Fills a heap, and then keeps removing an old block and storing a new one. Returns the mean number
// of bytes that those requests moved.
fn mean_moved(size: Int, percent: Int, longest: Int) -> Int {
  var heap = Heap.new(size), rng = random.new(1), oldest = 0, next = 0, moved = 0
  filler = List.filled(longest, u8(1))
  while heap.room() * 100 > heap.capacity() * (100 - percent) {
    _ = heap.put("setting/{next}", filler[..rng.below(longest)])
    next += 1
  }

  for _ in 0..2000 {
    moved += heap.remove("setting/{oldest}") else panic("a block was lost")
    moved += heap.put("setting/{next}", filler[..rng.below(longest)])
    oldest += 1
    next += 1
  }

  moved / 4000
}

// These blocks take up about 44 bytes each.
test "a half-full heap of small blocks moves about two of them" {
  expect mean_moved(each(1 << 12, 1 << 16, 1 << 20), 50, 48) <= 100
}

test "at three quarters full, it moves about ten" {
  expect mean_moved(each(1 << 12, 1 << 16, 1 << 20), 75, 48) <= 500
}

// These take up about 1,020 bytes each.
test "a half-full heap of larger blocks also moves about two" {
  expect mean_moved(each(1 << 18, 1 << 22), 50, 2000) <= 2300
}

// Picking blocks by their place in the list shouldn't be much worse than picking them by name.
// These blocks take up about 43 bytes each.
const contents = "twenty-four bytes of it."

// Stores new blocks until the heap is this full.
fn fill(edit heap: Heap, percent: Int, family: Int) {
  while heap.room() * 100 > heap.capacity() * (100 - percent) {
    _ = heap.put("{family}/{heap.count().zero_pad(9)}", contents)
  }
}

// The names in some stretch of the list, which has this percentage of them.
fn stretch(heap: Heap, percent: Int, edit rng: random.Rng) -> List<List<u8>> {
  names = heap.blocks().map(block => copy block.name)
  length = names.size * percent / 100
  first = match rng.below(3) {
    0 => 0
    1 => names.size - length
    else => rng.below(names.size - length + 1)
  }

  copy names[first..first + length]
}

fn heap_with(size: Int, names: [List<u8>]) -> Heap {
  var heap = Heap.new(size)
  for name in names { _ = heap.put(name, contents) }
  heap
}

// The size of a heap that these blocks fill about half of.
fn size_for(names: [List<u8>]) -> Int { names.size * 91 }

fn expect_uncrowded(edit heap: Heap) {
  var moved = 0
  for i in 0..500 {
    moved += heap.put("new/{i}", contents)
    moved += heap.remove("new/{i}") else panic("a block was lost")
  }

  expect moved / 1000 < 200
}

test "any stretch of the listed blocks can half fill another heap without crowding it" {
  var rng = random.new(each(0..12)), heap = Heap.new((1 << 19) + rng.below(1 << 19))
  fill(edit heap, 25 + rng.below(66), 0)
  names = stretch(heap, 5 + rng.below(70), edit rng)
  heap = heap_with(size_for(names), names)
  expect_uncrowded(edit heap)
}

test "nor does removing any stretch, and refilling the heap to half, crowd it" {
  var rng = random.new(each(0..12)), heap = Heap.new((1 << 18) + rng.below(1 << 19))
  fill(edit heap, 50 + rng.below(26), 0)
  for name in stretch(heap, 35 + rng.below(60), edit rng) { _ = heap.remove(name) }
  fill(edit heap, 50, 1)
  expect_uncrowded(edit heap)
}

// If two sizes had orders that were in step, the second stretch would pick from one end of the
// region. That's likeliest where one size is nearly a multiple of the other.
test "nor does keeping a stretch of a stretch" {
  var rng = random.new(each(0..12)), heap = Heap.new(1 << 20)
  fill(edit heap, 50, 0)
  heap = heap_with((1 << 19) + 136 * (rng.below(3) - 1), stretch(heap, 25, edit rng))
  names = stretch(heap, 50, edit rng)
  heap = heap_with(size_for(names), names)
  expect_uncrowded(edit heap)
}
