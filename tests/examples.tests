// Cases that were worked out by hand.
import pastless { Heap }

test "an empty heap is a header, a directory and zeros" {
  heap = Heap.new(300)
  header: List<u8> = ['H', 'N', 'P', '1', 44, 1, 0, 0, 0, 0, 0, 0, 0, 0, 0, 0]
  directory: List<u8> = [32, 0, 0, 0, 0, 0, 0, 0, 160, 0, 0, 0, 0, 0, 0, 0]
  expect heap.image() == header + directory + List.filled(268, u8(0))
  expect heap.count() == 0 and heap.capacity() == 268 and heap.room() == 268
}

test "the smallest heap has no room" { expect Heap.new(24).room() == 0 }
