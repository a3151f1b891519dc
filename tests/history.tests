// Tries the promises that matter most directly, with no model of the layout.
import pastless { Heap }
import random

type Key = Int where 0 <= it < 24
type Length = Int where 0 <= it <= 250

test "a heap with a past equals one that was given its blocks in any order" (
  past: List<(Key, Length?)>,
  seed: u16,
) {
  var heap = Heap.new(1200), held = Map<Key, List<u8>>()
  for (key, length) in past {
    if length is some(size) {
      contents = List.filled(size, u8(size))
      _ = heap.put("key {key}", contents) catch _ { continue }
      held[key] = contents
    } else {
      _ = heap.remove("key {key}")
      _ = held.swap_remove(key)
    }
  }

  var fresh = Heap.new(1200), keys = held.keys(), rng = random.new(seed)
  rng.shuffle(edit keys)
  for key in keys { _ = fresh.put("key {key}", try held.get(key)) }
  expect fresh.image() == heap.image()
}

test "no byte of a secret outlives it, however far it was pushed around" {
  var heap = Heap.new(2000), rng = random.new(each(0..20))
  name = "hidden {rng.below(1000)}"
  _ = heap.put(name, List.filled(150, u8('~')))
  for _ in 0..200 {
    _ = heap.put("{rng.below(40)}", List.filled(rng.below(90), u8('.'))) catch _ { continue }
  }

  // An offset in the directory could equal '~' by chance, but no block here has that size.
  region_start = heap.image().size - heap.capacity()
  if each(true, false) {
    expect heap.remove(name) is not none
    expect not heap.image().contains("hidden")
  } else {
    _ = heap.put(name, "")
  }

  expect not heap.image()[region_start..].has('~')
}

test "every order of storing and removing four blocks goes through the same images" {
  // Together they fill the heap exactly, so they displace each other and back up from its end.
  size = 16 + 4 * 136
  lengths = [5, 60, 130, 273]
  family = each(0..25)
  var images = Map<Int, List<u8>>(), heaps = [(0, Heap.new(size))].list()

  // Each set is a bit mask. From each that's been reached, this tries every single change.
  images[0] = Heap.new(size).image()
  while heaps.pop() is some((set, heap)) {
    for block, length in lengths {
      var next = copy heap
      name = "{family.zero_pad(2)}{block}"
      if set & (1 << block) == 0 {
        _ = next.put(name, List.filled(length, u8(block + 1)))
      } else {
        expect next.remove(name) is not none
      }

      next_set = set ^ (1 << block)
      if images.get(next_set) is some(image) {
        expect next.image() == image
      } else {
        images[next_set] = next.image()
        heaps.push((next_set, next))
      }
    }
  }

  expect images.size == 16
}
