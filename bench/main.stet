// Times each request, and counts the bytes that it moves, at several sizes and levels of fullness.
import pastless { Heap }
import random

const requests = 200_000

// Settings have names of about 15 bytes, and from 0 to 48 bytes of contents.
fn name_of(id: Int) -> Text { "setting/{id}" }

fn contents_of(id: Int) -> [u8] {
  from constants

  "0123456789abcdef0123456789abcdef0123456789abcdef".bytes[..id % 49]
}

fn nanos_each(since: MonotonicTime) -> Int {
  (Clock.monotonic() - since).micros() * 1000 / requests
}

fn measure(size: pastless.ImageSize, percent: Int) {
  var heap = Heap.new(size), rng = random.new(1)
  while heap.room() * 100 > heap.capacity() * (100 - percent) {
    id = heap.count()
    _ = heap.put(name_of(id), contents_of(id))
  }

  ids = List.filled_by(requests, _ => rng.below(heap.count()))
  names = ids.map(id => name_of(id))

  var start = Clock.monotonic()
  found = names.count(name => heap.has(name))
  lookup = nanos_each(start)
  if found != requests { panic("a block was lost") }

  var moved = 0, most = 0
  start = Clock.monotonic()
  for i, name in names {
    by_remove = heap.remove(name) else panic("a block was lost")
    by_put = heap.put(name, contents_of(ids[i]))
    moved += by_remove + by_put
    most = max(most, max(by_remove, by_put))
  }

  change = nanos_each(start) / 2
  print_row([
    size.with_commas(),
    "{percent}%",
    heap.count().with_commas(),
    "{lookup}",
    "{change}",
    "{moved / (2 * requests)}",
    "{most}",
  ])
}

// Counts what small requests move in a half-full heap, of which one block takes up this percentage.
// That depends on where its home is, so this tries many names for it.
fn measure_beside_large(size: pastless.ImageSize, percent: Int) {
  names = 50
  pairs = 200
  var heap = Heap.new(size), moved = 0, most = 0
  large = List.filled(heap.capacity() * percent / 100, u8(1))
  while heap.room() - large.size > heap.capacity() / 2 {
    id = heap.count()
    _ = heap.put(name_of(id), contents_of(id))
  }

  for i in 0..names {
    _ = heap.put("large/{i}", large)
    for id in heap.count()..heap.count() + pairs {
      by_put = heap.put(name_of(id), contents_of(id))
      moved += by_put + (heap.remove(name_of(id)) else panic("a block was lost"))
      most = max(most, by_put)
    }

    _ = heap.remove("large/{i}")
  }

  print_row([size.with_commas(), "{percent}%", "{moved / (2 * names * pairs)}", "{most}"])
}

fn print_row(cells: [Str]) {
  Console.print(cells.map(cell => cell.pad_start(13)).join(""))
}

fn main() {
  print_row(["image", "full", "blocks", "lookup ns", "change ns", "mean moved", "most moved"])
  for size in [4 << 10, 1 << 20, 256 << 20] {
    for percent in [25, 50, 75, 90] { measure(size, percent) }
  }

  Console.print("")
  print_row(["image", "one block", "mean moved", "most moved"])
  for size in [64 << 10, 1 << 20] {
    for percent in [1, 10, 25, 50] { measure_beside_large(size, percent) }
  }
}
