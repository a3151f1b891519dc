// Times exports of full heaps in the built code. Each takes a fraction of a second, where removing
// the private blocks one at a time would move much of the heap for each.
import pastless { Heap }
import ./helpers/checks { check }

const length = 200_000

// The limit leaves room for a slow or busy machine.
fn time_export(what: Str, heap: Heap, prefixes: [[u8]], left_out: Int) {
  start = Clock.monotonic()
  report = heap.export_without(prefixes)
  time = Clock.monotonic() - start
  Console.print("{what}: {time.ms()} ms")
  check(time <= 5s, "{what} was slow")
  check(report.left_out == left_out, "{what} left out the wrong number")
  check(Heap.open(report.image).count() == heap.count() - left_out, "{what} kept the wrong number")
}

fn main() {
  names = List.filled_by(length, i => "{i % 2}/{i}.")
  var heap = Heap.new(16 << 20)
  for name in names { _ = heap.put(name, List.filled(32, u8(7))) }
  _ = heap.put("huge", List.filled(heap.room() - pastless.footprint("huge", ""), u8(9)))

  time_export("no prefix", heap, [], 0)
  time_export("half of the blocks", heap, ["1/"], length / 2)
  time_export("the very large block", heap, ["huge"], 1)
  time_export("a prefix for each block", heap, names.map(name => name.bytes), length)
}
