// Times long batches in the built code. Each takes a fraction of a second, and would take minutes
// if its time went by the square of its length.
import pastless { Applied, Change, Heap }
import ./helpers/checks { check }

const length = 100_000

// The limit leaves room for a slow or busy machine.
fn time_batch(what: Str, edit heap: Heap, changes: [Change], expected: (Int, Int, Int)) -> Int {
  start = Clock.monotonic()
  preview = heap.preview(changes)
  Applied { added, changed, removed, moved } = heap.apply(changes)
  time = Clock.monotonic() - start
  Console.print("{what}: {time.ms()} ms with its preview")
  check(time <= 5s, "{what} was slow")
  check((added, changed, removed) == expected, "{what} gave the wrong answer")
  previewed = (preview.added, preview.changed, preview.removed)
  check(previewed == expected, "{what} had the wrong preview")
  moved
}

fn stores(names: [Text], contents: [u8]) -> List<Change> {
  names.map(name => Change.store(name, contents))
}

fn main() {
  names = List.filled_by(length, i => "k{i}")
  others = List.filled_by(length, i => "j{i}/")
  contents = List.filled(32, u8(7))
  var heap = Heap.new(16 << 20)

  moved = time_batch("storing", edit heap, stores(names, contents), (length, 0, 0))
  check(moved == 0, "an empty heap had something to move")
  _ = time_batch("one prefix", edit heap, [:remove_prefix("k9")], (0, 0, 11_111))
  check(heap.count() == 88_889, "the prefix left the wrong number of blocks")

  // Each of these prefixes might match any block that's held, or that the batch stores.
  prefixes = others.map(prefix => Change.remove_prefix(prefix))
  _ = time_batch("many prefixes", edit heap, stores(names, contents) + prefixes, (11_111, 0, 0))
  long = List.filled(length, u8('k'))
  of_each_size = List.filled_by(10_000, i => Change.remove_prefix(long[..i + 2]))
  _ = time_batch(
    "prefixes of each size",
    edit heap,
    stores(names, "") + of_each_size,
    (0, length, 0),
  )

  // In the order given, these would take the heap from 60% full to over the brim, and back.
  large = List.filled(80, u8(8))
  _ = time_batch("growing", edit heap, stores(names, large), (0, length, 0))
  swap_all = stores(others, large) + names.map(name => Change.remove(name))
  _ = time_batch("replacing", edit heap, swap_all, (length, 0, length))
  _ = time_batch("clearing", edit heap, [:remove_prefix("")], (0, 0, length))

  huge = List.filled(4 << 20, u8(9))
  with_huge = stores(["huge"], huge) + stores(names, contents)
  _ = time_batch("with a very large block", edit heap, with_huge, (length + 1, 0, 0))

  // All of these names have one home.
  var tiny = Heap.new(124)
  undone = stores(names, contents) + names[1..].map(name => Change.remove(name))
  _ = time_batch("in a tiny heap", edit tiny, undone, (1, 0, 0))
}
