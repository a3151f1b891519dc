// Takes the largest image that the format allows through every request, up to its last byte. It
// needs about 9 GB of memory, since an export is a second image.
import pastless { Applied, Change, Heap }
import ./helpers/checks { check }

const size = 0xffff_ffff
const large = 500_000_000
const small_blocks = 100_000

fn main() {
  var heap = Heap.new(size), contents = List.filled(large, u8(0))
  for i in 0..small_blocks { _ = heap.put("small {i}", "{i}") }

  // The last of these takes all the room that's left.
  var count = 0
  while heap.room() > 0 {
    name = "large {count}"
    count += 1
    contents.fill(u8(count))
    _ = heap.put(name, contents[..min(large, heap.room() - pastless.footprint(name, ""))])
  }

  was_refused = {
    _ = heap.put("", "")
    false
  } catch _ {
    true
  }

  check(was_refused, "a full heap took another block")
  check(heap.image()[size - 1] != 0, "the last byte wasn't used")
  check_batch_in_full_heap(edit heap)
  check_export_of_full_heap(heap)

  heap = Heap.open(heap.into_image())
  check(heap.blocks().count() == small_blocks + count, "a block wasn't listed")
  for i in 0..count {
    check(heap.get("large {i}")?.all(byte => byte == i + 1) == true, "a large block changed")
    check(heap.remove("large {i}") is not none, "a large block was lost")
  }

  for i in 0..small_blocks {
    check(heap.get("small {i}") == "{i}".bytes, "a small block changed")
  }

  // This checks that every block is back in its place, and that all the rest is zero.
  heap = Heap.open(heap.into_image())
  check(heap.count() == small_blocks, "a removed block is still counted")

  check_batches_stay_local(edit heap)
  check_requests_stay_local(edit heap)
}

// One block grows by the byte that another gives up, and then both go back to what they were.
fn check_batch_in_full_heap(edit heap: Heap) {
  there = heap.apply([:store("small 1", "1+"), :store("small 2", "")])
  back = heap.apply([:store("small 2", "2"), :store("small 1", "1")])
  check(there.changed == 2 and there == back and heap.room() == 0, "a full heap's batch went wrong")
}

// So little is left out that the export still reaches its last byte.
fn check_export_of_full_heap(heap: Heap) {
  report = heap.export_without(["small 9"])
  check(report.left_out == 11_111 and report.image[size - 1] != 0, "an export went wrong")
  loaded = Heap.open(report.image)
  for block in heap.blocks() {
    expected = if block.name.starts_with("small 9") { none } else { block.contents }
    check(loaded.get(block.name) == expected, "an export has the wrong blocks")
  }
}

// Only the last batch, which has a prefix, may visit all the buckets.
fn check_batches_stay_local(edit heap: Heap) {
  deadline = Clock.monotonic() + 30s
  for i in 0..small_blocks {
    (name, other) = ("small {i}", "other {i}")
    changes: List<Change> = [:store(name, "changed"), :store(other, ""), :remove("none {i}")]
    check(heap.preview(changes).added == 1 and heap.apply(changes).changed == 1, "a batch was lost")
    check(Clock.monotonic() < deadline, "batches are slow in a large heap that's nearly empty")
  }

  Applied { added, removed, .. } = heap.apply([:remove_prefix("other "), :store("other 0", "")])
  check(added == 0 and removed == small_blocks - 1, "a prefix missed a block")
}

// These take well under a second in all. If each visited the heap's 31 million buckets, and not
// just those around its block, they'd take hours.
fn check_requests_stay_local(edit heap: Heap) {
  deadline = Clock.monotonic() + 30s
  for i in 0..small_blocks {
    name = "small {i}"
    _ = heap.put(name, "longer than before")
    _ = heap.put(name, "")
    check(heap.remove(name) is not none and not heap.has(name), "a small block wasn't removed")
    check(Clock.monotonic() < deadline, "requests are slow in a large heap that's nearly empty")
  }
}
