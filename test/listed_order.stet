// Picks blocks in the order that a heap lists them, in the built code. That mustn't crowd a heap.
import pastless { Change, Heap }
import random
import ./helpers/checks { check }

const contents = "twenty-four bytes of it."

fn listed_names(heap: Heap) -> List<List<u8>> { heap.blocks().map(block => copy block.name) }

// The names fill half of this heap.
fn check_smaller_heap(what: Str, names: [List<u8>]) {
  var heap = Heap.new(16 << 20), moved = 0
  start = Clock.monotonic()
  _ = heap.apply(names.map(name => Change.store(name, contents)))
  time = Clock.monotonic() - start
  for i in 0..1000 {
    moved += heap.put("new/{i}", contents)
    moved += heap.remove("new/{i}") else panic("a block was lost")
  }

  Console.print("{what}: {time.ms()} ms, and then {moved / 2000} bytes a request")
  check(time < 2s and moved < 200 * 2000, "{what} crowded a smaller heap")
}

fn check_quarters() {
  var heap = Heap.new(64 << 20)
  for i in 0..720_000 { _ = heap.put("key/{i}", contents) }
  names = listed_names(heap)
  check_smaller_heap("the first quarter", names[..180_000])
  check_smaller_heap("the last quarter", names[540_000..])
}

fn check_cache() {
  var cache = Heap.new(1 << 20), moved = 0
  for i in 0..48_000 {
    if i == 36_000 { moved = 0 }
    moved += cache.put("key/{i}", contents)
    if i >= 12_000 {
      first = copy (cache.blocks().first() else panic("the cache is empty")).name
      moved += cache.remove(first) else panic("a listed block wasn't there")
    }
  }

  Console.print("evicting the first: {moved / 24_000} bytes a request")
  check(moved < 200 * 24_000, "evicting the first block crowded a cache")

  var fresh = Heap.new(1 << 20), names = listed_names(cache), rng = random.new(1)
  rng.shuffle(edit names)
  for name in names { _ = fresh.put(name, contents) }
  check(fresh.count() == 12_000 and fresh.image() == cache.image(), "a cache's image has a past")
  check(listed_names(fresh) == listed_names(cache), "a cache's order has a past")
}

fn main() {
  check_cache()
  check_quarters()
}
