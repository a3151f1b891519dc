// A copy of a name, of contents or of the image would take more memory if they were longer. So
// these check that a batch or an export allocates exactly the same, however long they are.
import pastless { Change, Heap }
import sim

// The bytes that a preview and a batch allocate. The batch has each kind of change, and its prefix
// removes half of the `held` blocks.
fn allocated(heap_size: Int, held: Int, length: Int, does_fit: Bool) -> (Int, Int) {
  names = List.filled_by(held, i => "{i % 2}/{i.zero_pad(length)}")
  contents = List.filled(length, u8(1))
  longer = List.filled(if does_fit { 2 * length } else { heap_size }, u8(2))
  var heap = Heap.new(heap_size)
  for name in names { _ = heap.put(name, contents) }

  changes: List<Change> = [
    :store(names[0], longer),
    :store(names[1], contents),
    :store(names[2], contents),
    :store(contents, contents),
    :remove(names[4]),
    :remove_prefix(names[6]),
    :remove_prefix("1/"),
    :store(names[3], ""),
  ]

  var previewed = 0, removed = 0
  by_preview = sim.bytes_allocated(() => {
    previewed = heap.preview(changes).removed catch _ { 0 }
  })

  by_batch = sim.bytes_allocated(() => {
    removed = heap.apply(changes).removed catch _ { 0 }
  })

  expect removed == previewed and removed == if does_fit { held / 2 + 1 } else { 0 }
  (by_preview, by_batch)
}

test "a batch's memory doesn't depend on the length of its names and contents" {
  does_fit = each(true, false)
  least = allocated(1 << 20, 10, 1, does_fit)
  expect least.0 > 0 and allocated(1 << 20, 10, each(7, 20, 300, 10_000), does_fit) == least
}

test "a batch's memory doesn't depend on the heap's size, or how many blocks it removes or moves" {
  does_fit = each(true, false)
  expect allocated(each(1 << 18, 1 << 22), each(10, 10_000), 5, does_fit)
    == allocated(300, 10, 5, does_fit)
}

// The bytes that an export allocates, besides its image. Half of the `held` blocks are private.
fn allocated_by_export(heap_size: Int, held: Int, length: Int) -> Int {
  names = List.filled_by(held, i => "{i % 2}/{i.zero_pad(length)}")
  var heap = Heap.new(heap_size), left_out = 0
  for name in names { _ = heap.put(name, List.filled(length, u8(1))) }

  // A prefix may be a whole name, so it mustn't be copied either.
  bytes = sim.bytes_allocated(() => { left_out = heap.export_without(["1/", names[1]]).left_out })

  expect left_out == held / 2
  bytes - heap_size
}

test "an export allocates its one image, and nothing that depends on the blocks" {
  least = allocated_by_export(4096, 10, 1)
  expect 0 < least < 4096
  expect allocated_by_export(1 << 20, 10, each(7, 20, 300, 10_000)) == least
  expect allocated_by_export(each(1 << 18, 1 << 22), 10_000, 5) == least
}
