// Compares the heap with the plain version in model.tests.
import pastless { Applied, Heap, NoRoom, NoRoomForBatch, Preview }
import random
import ./model { Change, Held }

test "an empty heap of each small size agrees with the model" {
  for size in 24..600 {
    heap = Heap.new(size)
    expect heap.image() == model.image(size, Map()) and heap.room() == model.capacity(size)
  }
}

// A heap, beside the blocks that it should hold. Each request checks all that can be seen of it.
type Pair { heap: Heap, size: Int, held: Held = Map() }

fn Pair.new(size: Int) -> Pair { Pair { heap: Heap.new(size), size } }

fn Pair.put(edit self, name: [u8], contents: [u8]) {
  var wanted = copy @held
  wanted[name] = contents
  excess = model.used(wanted) - model.capacity(@size)
  if excess > 0 {
    needed = 8 + name.size + contents.size
    expect @heap.put(name, contents) fails NoRoom { needed, available: needed - excess }
  } else {
    expect @heap.put(name, contents) == model.moved_by(@size, @held, [:store(name, contents)])
    @held = wanted
  }

  @check(name)
}

fn Pair.remove(edit self, name: [u8]) {
  before = copy @held
  moved = @held.swap_remove(name).map(_ => model.moved_by(@size, before, [:remove(name)]))
  expect @heap.remove(name) == moved
  @check(name)
}

fn Pair.apply(edit self, changes: [Change]) {
  batch = changes.map(change => match change {
    :store(name, contents) => pastless.Change.store(name, contents)
    :remove(name) => pastless.Change.remove(name)
    :remove_prefix(prefix) => pastless.Change.remove_prefix(prefix)
  })

  wanted = model.after(@held, changes)
  if model.used(wanted) > model.capacity(@size) {
    untouched = model.used(@held.filter((name, _) => model.is_untouched(changes, name)))
    needed = model.used(wanted) - untouched
    available = model.capacity(@size) - untouched
    expect @heap.preview(batch) fails NoRoomForBatch { needed, available }
    expect @heap.apply(batch) fails NoRoomForBatch { needed, available }
  } else {
    added = wanted.count((name, _) => not @held.has(name))
    changed = wanted.count((name, contents) => @held.has(name) and @held[name] != contents)
    removed = @held.count((name, _) => not wanted.has(name))
    moved = model.moved_by(@size, @held, changes)
    expect @heap.preview(batch) == Preview { added, changed, removed }
    expect @heap.apply(batch) == Applied { added, changed, removed, moved }
    @held = wanted
  }

  @check("")
}

fn Pair.check(self, requested: [u8]) {
  expect @heap.image() == model.image(@size, @held)
  expect Heap.open(@heap.image()).image() == @heap.image()
  expect @heap.count() == @held.size
  expect @heap.room() == model.capacity(@size) - model.used(@held)
  expect @heap.has(requested) == @held.has(requested)
  expect (@heap.get(requested) is none) == (not @held.has(requested))
  for name, contents in @held { expect @heap.get(name) == contents[..] }
  listed = @heap.blocks().map(block => (copy block.name, copy block.contents))
  expect listed == model.list(@size, @held).map(block => (block.name, block.contents))
}

// None of these bytes is zero, so any that's left behind shows.
fn filler(size: Int, salt: Int) -> List<u8> { List.filled_by(size, i => u8(1 + (i + salt) % 255)) }

// With few names, steps often meet the same block, and a few blocks can fill the heap.
type Key = Int where 0 <= it < 16
type Length = Int where 0 <= it <= 400
type SmallSize = Int where 24 <= it <= 1500
type Step = put(Key, Length) | put_any(List<u8>, List<u8>) | remove(Key)

test "any requests leave the model's image" (size: SmallSize, steps: List<Step>) {
  var pair = Pair.new(size)
  for i, step in steps {
    match step {
      :put(key, length) => pair.put("key {key}", filler(length, i))
      :put_any(name, contents) => pair.put(name, contents)
      :remove(key) => pair.remove("key {key}")
    }
  }
}

// Generated lists are too short to build long runs of displaced blocks.
test "a long life of single requests agrees with the model" {
  longest = each(10, 100, 900)
  var pair = Pair.new(each(700, 3000)), rng = random.new(1)
  for i in 0..400 {
    name = "n{rng.below(200)}"
    if rng.below(4) == 0 {
      pair.remove(name)
    } else {
      pair.put(name, filler(rng.below(longest), i))
    }
  }

  for name in pair.held.keys() { pair.remove(name) }
}

// Stores small settings until the heap is this full, and only checks it at the end.
fn Pair.fill(edit self, percent: Int) {
  while @heap.room() * 100 > @heap.capacity() * (100 - percent) {
    name = "setting {@held.size}"
    contents = filler(@held.size % 97, @held.size)
    _ = @heap.put(name, contents)
    @held[name] = contents
  }

  @check("")
}

// At 90% they don't all fit, and those that do back up hundreds of buckets from the end.
test "certificates come and go among the settings of a 64 KiB heap" {
  var pair = Pair.new(64 << 10), rng = random.new(1)
  pair.fill(each(10, 50, 75, 90))
  for i in 0..40 {
    is_large = rng.below(3) > 0
    name = if is_large { "certificate {rng.below(6)}" } else { "setting {rng.below(100)}" }
    if rng.below(3) == 0 {
      pair.remove(name)
    } else {
      pair.put(name, filler(if is_large { 3000 + rng.below(2001) } else { rng.below(97) }, i))
    }
  }
}

fn name_in_bucket(size: Int, bucket: Int) -> Text {
  var i = 0
  while model.bucket_of(size, "large {i}") != bucket { i += 1 }
  "large {i}"
}

// The largest of these pushes every other block as far from its home as it can go.
test "a block grows to take all the room, and shrinks away again" {
  size = 256 << 10
  last = model.buckets(size) - 1
  name = name_in_bucket(size, each(0, last / 2, last))
  var pair = Pair.new(size)
  pair.fill(10)
  most = pair.heap.room() - 8 - name.size
  for length in [most / 2, most, most + 1, most - 1, most / 3, 0, most] {
    pair.put(name, filler(length, length))
  }

  pair.remove(name)
}

test "long names that differ only at their ends are told apart" {
  var pair = Pair.new(400 << 10)
  stem = filler(each(300, 70_000), 0)
  names = [stem + [2], stem + [1], copy stem, stem + [1, 0]]
  for i, name in names { pair.put(name, filler(i, i)) }
  for name in names { pair.remove(name) }
}

test "hundreds of names may share a bucket" {
  var pair = Pair.new(4000)
  names = List.filled_by(8000, i => "{i}").filter(name => model.bucket_of(4000, name) == 20)
  expect names.size > 200
  for name in names { pair.put(name, "!") }
  for name in names { pair.remove(name) }
}

type BatchStep = store(Key, Length) | remove(Key) | remove_prefix(Key) | other(Change)

test "any batches leave the model's image" (size: SmallSize, batches: List<List<BatchStep>>) {
  var pair = Pair.new(size)
  for steps in batches {
    pair.apply(steps.map(step => match step {
      :store(key, length) => Change.store("key {key}".bytes, filler(length, 0))
      :remove(key) => Change.remove("key {key}".bytes)
      :remove_prefix(key) => Change.remove_prefix("key {key}".bytes)
      :other(change) => change
    }))
  }
}

// There are only a few sizes, so one change often makes up for another exactly.
fn random_change(edit rng: random.Rng, names: Int, unit: Int) -> Change {
  name = "n{rng.below(names).zero_pad(3)}"
  if rng.below(25) == 0 { return :remove_prefix(name.bytes[..3 + rng.below(2)]) }
  if rng.below(3) == 0 { return :remove(name.bytes) }
  :store(name.bytes, filler(unit * rng.below(4), rng.below(2)))
}

// The heap ends up about a third full, three quarters full, or as full as it can get.
test "a long life of batches agrees with the model" {
  size = each(700, 4000)
  unit = each(12, 128)
  names = size * each(50, 110, 200) / 100 / (12 + unit * 3 / 2) + 1
  var pair = Pair.new(size), rng = random.new(1)
  for _ in 0..150 {
    length = rng.below(if rng.below(5) == 0 { 30 } else { 5 })
    pair.apply(List.filled_by(length, _ => random_change(edit rng, names, unit)))
  }
}

// The changes are far apart, so most buckets between them are skipped when the bytes are counted.
test "batches with certificates among the settings of a 32 KiB heap agree with the model" {
  var pair = Pair.new(32 << 10), rng = random.new(1)
  pair.fill(each(10, 50, 75, 90))
  for i in 0..40 {
    pair.apply(List.filled_by(1 + rng.below(6), _ => {
      is_large = rng.below(3) == 0
      name = if is_large { "certificate {rng.below(6)}" } else { "setting {rng.below(100)}" }
      match rng.below(20) {
        0 => Change.remove_prefix(name.bytes)
        1..=7 => Change.remove(name.bytes)
        else => Change.store(name.bytes, filler(rng.below(if is_large { 5000 } else { 97 }), i))
      }
    }))
  }
}

fn random_word(edit rng: random.Rng, size: Int) -> List<u8> {
  List.filled_by(size, _ => u8('a') + u8(rng.below(2)))
}

// With only two letters, prefixes often begin with each other. The unused ones are read first, and
// take up most or all of the sizes that prefixes.stet hashes.
test "batches with prefixes of very many sizes agree with the model" {
  unused = List.filled_by(each(62, 64, 70), i => Change.remove_prefix(filler(20 + i, 0)))
  var pair = Pair.new(2000), rng = random.new(1)
  for _ in 0..40 {
    changes = List.filled_by(rng.below(40), _ => match rng.below(4) {
      0 => Change.remove_prefix(random_word(edit rng, 2 + rng.below(5)))
      else => Change.store(random_word(edit rng, rng.below(8)), [])
    })

    pair.apply(changes + unused)
  }
}

fn Pair.check_export(self, prefixes: [List<u8>]) {
  before = copy @heap.image()
  public = model.public(@held, prefixes)
  report = @heap.export_without(prefixes.map(prefix => prefix[..]))
  expect report.left_out == @held.size - public.size and @heap.image() == before
  Pair { heap: Heap.open(report.image), size: @size, held: public }.check("")

  // With no private block in its stretch, a block can't have been displaced by one.
  for stretch in model.stretches(@size, @held) {
    if stretch.all(block => public.has(block.name)) {
      for block in stretch {
        expect report.image[block.at..block.at + block.size()]
          == before[block.at..block.at + block.size()]
      }
    }
  }
}

test "any export is the model's image of the public blocks" (
  size: SmallSize,
  blocks: List<(Key, Length)>,
  other_names: List<List<u8>>,
  private_keys: List<Key>,
  other_prefixes: List<List<u8>>,
) {
  var pair = Pair.new(size)
  for (key, length) in blocks { pair.put("key {key}", filler(length, key)) }
  for name in other_names { pair.put(name, "") }
  prefixes = private_keys.map(key => copy "key {key}".bytes)
  pair.check_export(prefixes)
  pair.check_export(prefixes + other_prefixes)
}

// The large block takes all the room, so it backs up or pushes on most of the others.
test "exports of a 16 KiB heap agree with the model, however full it is" {
  size = 16 << 10
  var pair = Pair.new(size), rng = random.new(1)
  pair.fill(each(10, 50, 90))
  if each(false, true) {
    name = name_in_bucket(size, model.buckets(size) / 2)
    pair.put(name, filler(pair.heap.room() - 8 - name.size, 0))
  }

  for _ in 0..20 {
    pair.check_export(List.filled_by(rng.below(5), _ => {
      prefix = if rng.below(5) == 0 { "large" } else { "setting {rng.below(30)}" }
      copy prefix.bytes
    }))
  }
}
