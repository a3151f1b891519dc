// Compares the heap with the plain version in model.tests.
import pastless { Heap }
import ./model

test "an empty heap of each small size agrees with the model" {
  for size in 24..600 {
    heap = Heap.new(size)
    expect heap.image() == model.image(size, Map()) and heap.room() == model.capacity(size)
  }
}
