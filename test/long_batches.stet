// Times long batches in the built code. Each takes a fraction of a second, and would take minutes
// if its time went by the square of its length.
import pastless { Applied, Change, Heap }

const length = 100_000

// The limit leaves room for a slow or busy machine.
fn check(what: Str, edit heap: Heap, changes: [Change], expected: (Int, Int, Int)) -> Int {
  start = Clock.monotonic()
  preview = heap.preview(changes)
  Applied { added, changed, removed, moved } = heap.apply(changes)
  time = Clock.monotonic() - start
  Console.print("{what}: {time.ms()} ms with its preview")
  if time > 5s { panic("{what} was slow") }
  if (added, changed, removed) != expected { panic("{what} gave the wrong answer") }
  if (preview.added, preview.changed, preview.removed) != expected {
    panic("{what} had the wrong preview")
  }

  moved
}

fn stores(names: [Text], contents: [u8]) -> List<Change> {
  names.map(name => Change.store(name, contents))
}

fn main() {
  names = List.filled_by(length, i => "k{i}")
  others = List.filled_by(length, i => "j{i}/")
  contents = List.filled(32, u8(7))
  var heap = Heap.new(16 << 20)

  moved = check("storing", edit heap, stores(names, contents), (length, 0, 0))
  if moved != 0 { panic("an empty heap had something to move") }
  _ = check("one prefix", edit heap, [:remove_prefix("k9")], (0, 0, 11_111))
  if heap.count() != 88_889 { panic("the prefix left the wrong number of blocks") }

  // Each of these prefixes might match any block that's held, or that the batch stores.
  prefixes = others.map(prefix => Change.remove_prefix(prefix))
  _ = check("many prefixes", edit heap, stores(names, contents) + prefixes, (11_111, 0, 0))
  long = List.filled(length, u8('k'))
  of_each_size = List.filled_by(10_000, i => Change.remove_prefix(long[..i + 2]))
  _ = check("prefixes of each size", edit heap, stores(names, "") + of_each_size, (0, length, 0))

  // In the order given, these would take the heap from 60% full to over the brim, and back.
  large = List.filled(80, u8(8))
  _ = check("growing", edit heap, stores(names, large), (0, length, 0))
  swap_all = stores(others, large) + names.map(name => Change.remove(name))
  _ = check("replacing", edit heap, swap_all, (length, 0, length))
  _ = check("clearing", edit heap, [:remove_prefix("")], (0, 0, length))

  huge = List.filled(4 << 20, u8(9))
  with_huge = stores(["huge"], huge) + stores(names, contents)
  _ = check("with a very large block", edit heap, with_huge, (length + 1, 0, 0))

  // All of these names have one home.
  var tiny = Heap.new(124)
  undone = stores(names, contents) + names[1..].map(name => Change.remove(name))
  _ = check("in a tiny heap", edit tiny, undone, (1, 0, 0))
}
