// Exports that were worked out by hand.
import pastless { Applied, Heap }
import ./device { device }

// Makes an export, which has to leave the heap alone, and loads it.
fn exported(heap: Heap, prefixes: [[u8]], left_out: Int) -> Heap {
  before = copy heap.image()
  report = heap.export_without(prefixes)
  expect report.left_out == left_out and report.image.size == before.size
  expect heap.image() == before
  Heap.open(report.image)
}

// Where the block with this name and these contents starts.
fn offset(heap: Heap, name: [u8], contents: [u8]) -> Int? {
  heap.image().find_bytes(concat([name, contents])).map(at => at - 8)
}

fn is_zero(heap: Heap, first: Int, last: Int) -> Bool {
  heap.image()[first..last + 1].all(byte => byte == 0)
}

test "an export has zeros for its private blocks, and its totals count only the others" {
  heap = device(124)
  expect offset(heap, "vpn/key", "SECRET") == 65 and offset(heap, "wifi/pass", "hunter2") == 86
  expect heap.room() == 14

  loaded = exported(heap, ["vpn/", "wifi/"], 2)
  expect offset(loaded, "host", "gw1") == 24
  expect offset(loaded, "tz", "UTC") == 39
  expect offset(loaded, "vpn", "on") == 52
  expect is_zero(loaded, 65, 123) and loaded.count() == 3 and loaded.room() == 59
}

test "an export's prefixes may be whole names, and may repeat or overlap" {
  loaded = exported(device(124), ["vpn", "wifi/pass", "vpn/", "vpn"], 3)
  expect offset(loaded, "host", "gw1") == 24 and offset(loaded, "tz", "UTC") == 39
  expect loaded.room() == 72
}

test "if no block is private, the export is the heap's image" {
  heap = device(124)
  expect exported(heap, [], 0).image() == heap.image()
  expect exported(heap, ["zone", "wifi/passphrase"], 0).image() == heap.image()
}

test "the empty prefix leaves every block out of an export" {
  loaded = exported(device(124), [""], 5)
  expect loaded.count() == 0 and loaded.room() == 100
}

test "blocks at their homes keep their offsets in an export" {
  heap = device(4096)
  loaded = exported(heap, ["wifi/", "vpn/"], 2)
  for either in [heap, loaded] {
    expect offset(either, "host", "gw1") == 1280
    expect offset(either, "tz", "UTC") == 1408
    expect offset(either, "vpn", "on") == 3328
  }

  expect is_zero(loaded, 1421, 1441) and is_zero(loaded, 3072, 3095)
  expect not loaded.image().contains("SECRET") and not loaded.image().contains("hunter2")
  expect loaded.room() == 3799
}

test "a heap with no room can be exported" {
  var heap = Heap.new(124)
  _ = heap.put("key", List.filled(89, u8('#')))
  expect heap.room() == 0
  expect is_zero(exported(heap, ["key"], 1), 24, 123)
}

// This is why the next two tests can't ask for the device's offsets.
test "an image with a hole where a private block was doesn't load" {
  var blanked = copy device(124).image()
  blanked[24..39].fill(0)
  blanked.store_le32(8, 71)
  blanked.store_le32(12, 4)
  blanked.store_le32(16, 39)
  blanked.store_le32(20, 71)
  expect Heap.open(blanked) fails :bad_entry(16)
}

test "in an export, blocks that a private one displaced go back, and those before it stay" {
  loaded = exported(device(124), ["tz"], 1)
  expect offset(loaded, "host", "gw1") == 24
  expect offset(loaded, "vpn", "on") == 39
  expect offset(loaded, "vpn/key", "SECRET") == 52
  expect offset(loaded, "wifi/pass", "hunter2") == 73
  expect is_zero(loaded, 97, 123)
}

test "in an export, a block that a private one backed up from the end goes forward" {
  var heap = Heap.new(4096)
  _ = heap.put("host", "gw1")
  _ = heap.put("wifi/pass", List.filled(3000, u8('#')))
  expect offset(heap, "host", "gw1") == 4096 - 3017 - 15
  expect offset(exported(heap, ["wifi/"], 1), "host", "gw1") == 1280
}

// These have more sizes than prefixes.stet hashes, so their order decides which of them it does.
test "an export is the same whichever of its 103 prefixes come first" {
  few: List<Text> = ["vpn/key", "vpn/", "wifi/pass!"]
  many = List.filled_by(100, i => "z".repeat(10 + i))
  prefixes = each(few + many, many + few)
  loaded = exported(device(4096), prefixes.map(prefix => prefix.bytes), 1)
  expect loaded.image() == exported(device(4096), ["vpn/"], 1).image()
  expect loaded.count() == 4 and loaded.room() == 3775
}

test "storing the private blocks in a loaded export gives the device's image again" {
  var loaded = exported(device(4096), ["vpn/", "wifi/"], 2)
  expect loaded.apply([:store("wifi/pass", "hunter2"), :store("vpn/key", "SECRET")])
    == Applied { added: 2, changed: 0, removed: 0, moved: 0 }
  expect loaded.image() == device(4096).image()
}
