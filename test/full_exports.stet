// Times exports of full heaps in the built code. Each takes a fraction of a second, where removing
// the private blocks one at a time would move much of the heap for each.
import pastless { Heap }

const length = 200_000

// The limit leaves room for a slow or busy machine.
fn check(what: Str, heap: Heap, prefixes: [[u8]], left_out: Int) {
  start = Clock.monotonic()
  report = heap.export_without(prefixes)
  time = Clock.monotonic() - start
  Console.print("{what}: {time.ms()} ms")
  if time > 5s { panic("{what} was slow") }
  if report.left_out != left_out or Heap.open(report.image).count() != heap.count() - left_out {
    panic("{what} gave the wrong answer")
  }
}

fn main() {
  names = List.filled_by(length, i => "{i % 2}/{i}.")
  var heap = Heap.new(16 << 20)
  for name in names { _ = heap.put(name, List.filled(32, u8(7))) }
  _ = heap.put("huge", List.filled(heap.room() - pastless.footprint("huge", ""), u8(9)))

  check("no prefix", heap, [], 0)
  check("half of the blocks", heap, ["1/"], length / 2)
  check("the very large block", heap, ["huge"], 1)
  check("a prefix for each block", heap, names.map(name => name.bytes), length)
}
