// Saves that were cut short or damaged, and still load. Each is some heap's true image, so only a
// checksum beside it could tell. test/readme.py checks that the README's checksum does.
import pastless { Heap }
import ./device { device }

test "a save that's cut short can load with a new key beside the old certificate" {
  var heap = Heap.new(4096)
  _ = heap.apply([:store("vpn/cert", "old cert"), :store("vpn/key", "old key")])
  saved = copy heap.image()
  _ = heap.apply([:store("vpn/cert", "new cert"), :store("vpn/key", "new key")])
  torn = Heap.open(concat([heap.image()[..1536], saved[1536..]]))
  expect torn.get("vpn/cert") == "old cert".bytes and torn.get("vpn/key") == "new key".bytes
}

test "a save that's cut short can load with a password inside a public block" {
  var heap = Heap.new(4096)
  _ = heap.put("wifi/pass", "SECRET")
  saved = copy heap.image()
  _ = heap.put("banner", List.filled(1500, u8('#')))
  torn = Heap.open(concat([heap.image()[..3072], saved[3072..]]))
  expect torn.export_without(["wifi/"]).image.contains("SECRET")
}

test "one flipped bit in a save can make a private name public" {
  var image = device(124).into_image()
  image[(try image.find_bytes("vpn/key")) + 3] ^= 1
  damaged = Heap.open(image)
  expect damaged.has("vpn.key") and damaged.export_without(["vpn/"]).left_out == 0
}

test "a save with a damaged name loads only if the name keeps its home" {
  var heap = Heap.new(288)
  _ = heap.put("a", "1")
  var image = heap.into_image()
  expect image.find_bytes("a1") == 160 + 8

  image[168] = 'b'
  expect Heap.open(image) fails fault
    and "{fault}" == "the block at byte 160 is damaged or out of place"

  image[168] = 'c'
  expect Heap.open(image).get("c") == "1".bytes
}
