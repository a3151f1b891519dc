// Batches that were worked out by hand.
import pastless { Applied, Change, Heap, NoRoom, NoRoomForBatch, Preview }

fn bytes(size: Int) -> List<u8> { List.filled(size, u8('#')) }

// Stores these blocks one at a time.
fn heap_of(size: Int, blocks: [([u8], [u8])]) -> Heap {
  var heap = Heap.new(size)
  for (name, contents) in blocks { _ = heap.put(name, contents) }
  heap
}

fn with_certificate() -> Heap {
  heap_of(124, [("cert", bytes(20)), ("key", bytes(40)), ("tz", "UTC")])
}

fn with_wifi() -> Heap {
  heap_of(124, [("wifi", "on"), ("wifi/pass", "hunter2"), ("wifi/ssid", "Cafe"), ("zone", "UTC")])
}

// Applies a batch that should fit, after a preview that has to agree.
fn applied(edit heap: Heap, changes: [Change]) -> (Int, Int, Int, Int) {
  preview = heap.preview(changes)
  Applied { added, changed, removed, moved } = heap.apply(changes)
  expect preview == Preview { added, changed, removed }
  (added, changed, removed, moved)
}

fn expect_refusal(edit heap: Heap, changes: [Change], needed: Int, available: Int) {
  before = copy heap.image()
  expect heap.preview(changes) fails NoRoomForBatch { needed, available }
  expect heap.apply(changes) fails NoRoomForBatch { needed, available }
  expect heap.image() == before
}

test "a batch fits if its result does, though its first step wouldn't" {
  var heap = with_certificate()
  expect heap.put("cert", bytes(40)) fails NoRoom { needed: 52, available: 36 }
  expect_refusal(edit heap, [:store("cert", bytes(40))], 52, 36)

  expect heap.image().find_bytes("tzUTC") == 107 + 8
  expect applied(edit heap, [:store("cert", bytes(40)), :store("key", bytes(20))]) == (0, 2, 0, 0)
  expect heap.image().find_bytes("tzUTC") == 107 + 8
}

test "a batch may take all the room, but not a byte more" {
  var heap = with_certificate()
  expect_refusal(edit heap, [:store("cert", bytes(10)), :store("key", bytes(55))], 88, 87)
  expect applied(edit heap, [:store("cert", bytes(10)), :store("key", bytes(54))]) == (0, 2, 0, 13)
  expect heap.room() == 0
}

test "changes that cancel out leave the image as it was" {
  var heap = with_wifi()
  big = bytes(5000)
  changes: List<Change> = [
    :store("big", big),
    :remove("big"),
    :remove("nope"),
    :remove("zone"),
    :store("zone", "UTC"),
  ]
  expect applied(edit heap, changes) == (0, 0, 0, 0) and heap.image() == with_wifi().image()
  expect applied(edit heap, []) == (0, 0, 0, 0) and heap.image() == with_wifi().image()
}

test "a prefix removes what was stored before it, but not after it" {
  var heap = with_wifi()
  changes: List<Change> = [
    :store("wifi/band", "5"),
    :remove_prefix("wifi/"),
    :store("wifi/ssid", "Home"),
  ]
  expect applied(edit heap, changes) == (0, 1, 1, 15)
  expect heap.image()
    == heap_of(124, [("wifi", "on"), ("wifi/ssid", "Home"), ("zone", "UTC")]).image()
  expect not heap.image().contains("hunter2")
}

test "a batch's prefix matches a whole name, and the empty prefix matches every name" {
  var heap = with_wifi()
  expect applied(edit heap, [:remove_prefix("wifi")]) == (0, 0, 3, 15)

  heap = with_wifi()
  expect applied(edit heap, [:remove_prefix("")]) == (0, 0, 4, 0)
  expect heap.image() == Heap.new(124).image()
}

test "the room that a prefix frees is available, though a refused batch removes nothing" {
  var heap = with_wifi()
  expect_refusal(edit heap, [:remove_prefix("wifi/"), :store("", bytes(64))], 72, 71)
  expect applied(edit heap, [:remove_prefix("wifi/"), :store("", bytes(63))]) == (1, 0, 2, 29)
  expect applied(edit heap, [:remove_prefix("zones"), :remove_prefix([0])]) == (0, 0, 0, 0)
  expect applied(edit heap, [:remove_prefix("")]) == (0, 0, 3, 0)
}

test "a batch doesn't count blocks that end where they began as moved" {
  before = heap_of(124, [("a", "1"), ("m", "22"), ("z", "333")])
  var same_size = copy before, larger = copy before
  expect applied(edit same_size, [:remove("a"), :store("b", "1")]) == (1, 0, 1, 0)
  expect applied(edit larger, [:remove("a"), :store("b", "11")]) == (1, 0, 1, 23)
}

// Where each of these blocks starts.
fn starts(heap: Heap, names: [Str]) -> List<Int> {
  names.map(name => (heap.image().find_bytes("{name}#") else panic("a block was lost")) - 8)
}

test "a batch counts blocks that back up twice as moved once" {
  var heap = heap_of(288, [("a", bytes(11)), ("b", bytes(11)), ("c", bytes(11))])
  expect starts(heap, ["a", "b", "c"]) == [160, 32, 180]
  expect applied(edit heap, [:store("f", bytes(100)), :store("g", bytes(11))]) == (2, 0, 0, 40)
  expect starts(heap, ["a", "b", "c"]) == [139, 32, 159]
}

type Key = Int where 0 <= it < 24
type Length = Int where 0 <= it <= 300

test "a batch of one change gives the numbers of the single request" (steps: List<(Key, Length?)>) {
  var single = Heap.new(1200), batched = Heap.new(1200)
  for (key, length) in steps {
    name = "key {key}"
    if length is some(size) {
      moved = single.put(name, bytes(size)) catch refusal {
        expect_refusal(edit batched, [:store(name, bytes(size))], refusal.needed, refusal.available)
        continue
      }

      expect applied(edit batched, [:store(name, bytes(size))]).3 == moved
    } else {
      expect applied(edit batched, [:remove(name)]).3 == (single.remove(name) else 0)
    }

    expect batched.image() == single.image()
  }
}

test "a batch's refusal says how much room there is" {
  expect "{NoRoomForBatch { needed: 88, available: 87 }}"
    == "the batch needs 88 bytes, and there's room for 87"
}

test "a prefix and stores beside a large block count from before to after" {
  var heap = Heap.new(4096)
  for i in 0..60 { _ = heap.put("{i % 2}/{i}", bytes(30)) }
  _ = heap.put("firmware", bytes(1000))
  same = bytes(30)
  changes: List<Change> = [:remove_prefix("1/"), :store("1/7", same), :store("1/new", "on")]
  expect applied(edit heap, changes) == (1, 0, 29, 2145)
  expect heap.count() == 33 and heap.room() == 1513
}

test "a block goes forward when a prefix removes the one that backed it up" {
  var heap = heap_of(4096, [("host", "gw1"), ("wifi/pass", bytes(3000))])
  expect heap.image().find_bytes("hostgw1") == 1064 + 8
  expect applied(edit heap, [:remove_prefix("wifi/")]) == (0, 0, 1, 15)
  expect heap.image().find_bytes("hostgw1") == 1280 + 8 and heap.room() == 3825
}
