// Compares the heap with the plain version in model.tests.
import pastless { Heap, NoRoom }
import random
import ./model { Held }

test "an empty heap of each small size agrees with the model" {
  for size in 24..600 {
    heap = Heap.new(size)
    expect heap.image() == model.image(size, Map()) and heap.room() == model.capacity(size)
  }
}

// A heap, beside the blocks that it should hold. Each request checks all that can be seen of it.
type Pair { heap: Heap, size: Int, held: Held = Map() }

fn Pair.new(size: Int) -> Pair { Pair { heap: Heap.new(size), size } }

fn Pair.put(edit self, name: [u8], contents: [u8]) {
  var wanted = copy @held
  wanted[name] = contents
  excess = model.used(wanted) - model.capacity(@size)
  if excess > 0 {
    needed = 8 + name.size + contents.size
    expect @heap.put(name, contents) fails NoRoom { needed, available: needed - excess }
  } else {
    expect @heap.put(name, contents) == model.moved(@size, @held, wanted, name)
    @held = wanted
  }

  @check(name)
}

fn Pair.remove(edit self, name: [u8]) {
  before = copy @held
  moved = @held.swap_remove(name).map(_ => model.moved(@size, before, @held, name))
  expect @heap.remove(name) == moved
  @check(name)
}

fn Pair.check(self, requested: [u8]) {
  expect @heap.image() == model.image(@size, @held)
  expect Heap.open(@heap.image()).image() == @heap.image()
  expect @heap.count() == @held.size
  expect @heap.room() == model.capacity(@size) - model.used(@held)
  expect @heap.has(requested) == @held.has(requested)
  expect (@heap.get(requested) is none) == (not @held.has(requested))
  for name, contents in @held { expect @heap.get(name) == contents[..] }
  listed = @heap.blocks().map(block => (copy block.name, copy block.contents))
  expect listed == model.place(@size, @held).map(block => (block.name, block.contents))
}

// None of these bytes is zero, so any that's left behind shows.
fn filler(size: Int, salt: Int) -> List<u8> { List.filled_by(size, i => u8(1 + (i + salt) % 255)) }

// With few names, steps often meet the same block, and a few blocks can fill the heap.
type Key = Int where 0 <= it < 16
type Length = Int where 0 <= it <= 400
type SmallSize = Int where 24 <= it <= 1500
type Step = put(Key, Length) | put_any(List<u8>, List<u8>) | remove(Key)

test "any requests leave the model's image" (size: SmallSize, steps: List<Step>) {
  var pair = Pair.new(size)
  for i, step in steps {
    match step {
      :put(key, length) => pair.put("key {key}", filler(length, i))
      :put_any(name, contents) => pair.put(name, contents)
      :remove(key) => pair.remove("key {key}")
    }
  }
}

// Generated lists are too short to build long runs of displaced blocks.
test "a long life agrees with the model" {
  longest = each(10, 100, 900)
  var pair = Pair.new(each(700, 3000)), rng = random.new(1)
  for i in 0..400 {
    name = "n{rng.below(200)}"
    if rng.below(4) == 0 {
      pair.remove(name)
    } else {
      pair.put(name, filler(rng.below(longest), i))
    }
  }

  for name in pair.held.keys() { pair.remove(name) }
}
