// Cases that were worked out by hand.
import pastless { Heap, ImageSize, NoRoom }

test "an empty heap is a header, a directory and zeros" {
  heap = Heap.new(300)
  header: List<u8> = ['H', 'N', 'P', '1', 44, 1, 0, 0, 0, 0, 0, 0, 0, 0, 0, 0]
  directory: List<u8> = [32, 0, 0, 0, 0, 0, 0, 0, 160, 0, 0, 0, 0, 0, 0, 0]
  expect heap.image() == header + directory + List.filled(268, u8(0))
  expect heap.count() == 0 and heap.capacity() == 268 and heap.room() == 268
}

test "the smallest heap has no room" { expect Heap.new(24).room() == 0 }

test "an image's size is from 24 bytes to 4 GiB less one" {
  expect ImageSize.of(each(-1, 23, 4_294_967_296)) is none
  for size in [24, 4_294_967_295] { expect ImageSize.of(size) == size }
}

test "the smallest block needs a heap of 32 bytes, and only the empty prefix matches it" {
  var too_small = Heap.new(31), heap = Heap.new(32)
  expect too_small.put("", "") fails refusal
    and "{refusal}" == "the block needs 8 bytes, and there's room for 7"
  expect heap.put("", "") == 0 and heap.room() == 0
  zero: List<u8> = [0]
  expect heap.export_without([zero]).left_out == 0
  expect heap.apply([:remove_prefix("")]).removed == 1 and heap.image() == Heap.new(32).image()
}

test "a block displaces one of lower priority in its bucket" {
  var heap = Heap.new(50)
  expect heap.put("b", "2") == 0
  expect heap.put("a", "11") == 10
  expect heap.image() == concat([
    "HNP1",
    [50, 0, 0, 0],
    [21, 0, 0, 0],
    [2, 0, 0, 0],
    [24, 0, 0, 0],
    [21, 0, 0, 0],
    [1, 0, 0, 0],
    [2, 0, 0, 0],
    "a11",
    [1, 0, 0, 0],
    [1, 0, 0, 0],
    "b2",
    [0, 0, 0, 0, 0],
  ])
}

test "one block can take the whole capacity, wherever its home is, but not a byte more" {
  name = "name {each(0..10)}"
  var heap = Heap.new(1000)
  expect heap.capacity() == 928
  expect heap.put(name, List.filled(915, u8(7))) fails NoRoom { needed: 929, available: 928 }
  expect heap.image() == Heap.new(1000).image()
  expect heap.put(name, List.filled(914, u8(7))) == 0
  expect heap.room() == 0 and heap.get(name) == List.filled(914, u8(7))[..]
}

test "names and contents may be empty or all zeros" {
  var heap = Heap.new(100)
  expect not heap.has("")
  _ = heap.put("", "")
  _ = heap.put([0], [0, 0])
  expect heap.get("") == "".bytes and heap.get([0]) == [0, 0] and heap.get([0, 0]) is none
}

test "editing a block in place is the same as storing the new contents" {
  var edited = Heap.new(300), direct = Heap.new(300)
  _ = edited.put("pin", "1234")
  if edit edited.get("pin") is some(pin) { pin.copy_from("0000") }
  _ = direct.put("pin", "0000")
  expect edited.image() == direct.image()
}

test "a block's refusal says how much room there is" {
  expect "{NoRoom { needed: 12, available: 5 }}"
    == "the block needs 12 bytes, and there's room for 5"
}

test "a removal pulls back the block that it had displaced" {
  var heap = Heap.new(50), never_had_it = Heap.new(50)
  _ = heap.put("a", "secret")
  _ = heap.put("b", "2")
  _ = never_had_it.put("b", "2")
  expect heap.remove("a") == 10 and heap.remove("a") is none
  expect heap.image() == never_had_it.image()
}

test "a full heap lets a block be replaced by one that's no larger" {
  var heap = Heap.new(46)
  _ = heap.put("a", "111")
  _ = heap.put("b", "2")
  expect heap.room() == 0 and heap.put("a", "333") == 0

  before = copy heap.image()
  expect heap.put("a", "4444") fails NoRoom { needed: 13, available: 12 }
  expect heap.image() == before

  expect heap.put("a", "5") == 10
  expect heap.get("a") == "5".bytes and heap.count() == 2 and heap.room() == 2
  expect not heap.image().has('3')
}

// XXH64's published values for "abc" and "a" begin 0x44bc and 0xd24e, so of ten buckets they get
// numbers 2 and 8. Those have their homes at 352 and 1,120.
test "blocks leave their homes under pressure, and return when it's gone" {
  var heap = Heap.new(1376)
  _ = heap.put("abc", "")
  _ = heap.put("a", "!")
  at_home = copy heap.image()
  expect at_home.find_bytes("abc") == 352 + 8 and at_home.find_bytes("a!") == 1120 + 8

  // A higher priority displaces a lower one.
  expect heap.put("abc", List.filled(789, u8(1))) == 10
  expect heap.image().find_bytes("abc") == 352 + 8 and heap.image().find_bytes("a!") == 1152 + 8

  // A lower one only moves a higher one when it would otherwise fall off the end.
  expect heap.put("a", List.filled(215, u8(2))) == 0
  expect heap.put("a", List.filled(216, u8(2))) == 800
  expect heap.image().find_bytes("abc") == 351 + 8

  expect heap.put("a", "!") == 800 and heap.put("abc", "") == 10
  expect heap.image() == at_home
}
