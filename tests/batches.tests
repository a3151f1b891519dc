// Batches that were worked out by hand.
import pastless { Change, Heap, NoRoom, NoRoomForBatch, Preview }

fn bytes(size: Int) -> List<u8> { List.filled(size, u8('#')) }

// Stores these blocks one at a time.
fn heap_of(size: Int, blocks: [([u8], [u8])]) -> Heap {
  var heap = Heap.new(size)
  for (name, contents) in blocks { _ = heap.put(name, contents) }
  heap
}

fn with_certificate() -> Heap {
  heap_of(124, [("cert", bytes(20)), ("key", bytes(40)), ("tz", "UTC")])
}

fn with_wifi() -> Heap {
  heap_of(124, [("wifi", "on"), ("wifi/pass", "hunter2"), ("wifi/ssid", "Cafe"), ("zone", "UTC")])
}

test "a batch fits if its result does, though its first step wouldn't" {
  var heap = with_certificate()
  expect heap.put("cert", bytes(40)) fails NoRoom { needed: 52, available: 36 }
  expect heap.preview([:store("cert", bytes(40))]) fails NoRoomForBatch {
    needed: 52,
    available: 36,
  }

  expect heap.preview([:store("cert", bytes(40)), :store("key", bytes(20))])
    == Preview { added: 0, changed: 2, removed: 0 }
}

test "a batch may take all the room, but not a byte more" {
  heap = with_certificate()
  expect heap.preview([:store("cert", bytes(10)), :store("key", bytes(55))]) fails NoRoomForBatch {
    needed: 88,
    available: 87,
  }

  expect heap.preview([:store("cert", bytes(10)), :store("key", bytes(54))])
    == Preview { added: 0, changed: 2, removed: 0 }
}

test "changes that cancel out come to nothing" {
  big = bytes(5000)
  changes: List<Change> = [
    :store("big", big),
    :remove("big"),
    :remove("nope"),
    :remove("zone"),
    :store("zone", "UTC"),
  ]
  expect with_wifi().preview(changes) == Preview { added: 0, changed: 0, removed: 0 }
  expect with_wifi().preview([]) == Preview { added: 0, changed: 0, removed: 0 }
}

test "one name can take another's place" {
  heap = heap_of(124, [("a", "1"), ("m", "22"), ("z", "333")])
  expect heap.preview([:remove("a"), :store("b", "1")])
    == Preview { added: 1, changed: 0, removed: 1 }
}

test "a batch's refusal says how much room there is" {
  expect "{NoRoomForBatch { needed: 88, available: 87 }}"
    == "the batch needs 88 bytes, and there's room for 87"
}
