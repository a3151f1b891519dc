// At moderate fullness a request moves only a few blocks' worth of bytes, however large the heap
// is.
import pastless { Heap }
import random

// Fills a heap, and then keeps removing an old block and storing a new one. Returns the mean number
// of bytes that those requests moved.
fn mean_moved(size: Int, percent: Int, longest: Int) -> Int {
  var heap = Heap.new(size), rng = random.new(1), oldest = 0, next = 0, moved = 0
  filler = List.filled(longest, u8(1))
  while heap.room() * 100 > heap.capacity() * (100 - percent) {
    _ = heap.put("setting/{next}", filler[..rng.below(longest)])
    next += 1
  }

  for _ in 0..2000 {
    moved += heap.remove("setting/{oldest}") else panic("a block was lost")
    moved += heap.put("setting/{next}", filler[..rng.below(longest)])
    oldest += 1
    next += 1
  }

  moved / 4000
}

// These blocks take up about 44 bytes each.
test "a request in a half-full heap of small blocks moves about two of them" {
  expect mean_moved(each(1 << 12, 1 << 16, 1 << 20), 50, 48) <= 100
}

test "a request in a heap of small blocks that's three quarters full moves about ten of them" {
  expect mean_moved(each(1 << 12, 1 << 16, 1 << 20), 75, 48) <= 500
}

// These take up about 1,020 bytes each.
test "a request in a half-full heap of larger blocks moves about two of them" {
  expect mean_moved(each(1 << 18, 1 << 22), 50, 2000) <= 2300
}
