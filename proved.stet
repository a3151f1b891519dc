// The rules that compare two heaps, or that take several calls to state. They use only what a
// caller can, and nothing calls them: they're here to be proved.

import ./definition { Stored, blocks_of, is_private, is_touched, left_by, named }
import ./pastless { Change, Heap }
import ./proofs/changes as change_lemmas
import ./proofs/plans
import ./proofs/totals
import ./proofs/uniqueness

// Two heaps of one size with the same names and contents are identical byte for byte.
pub proof fn same_blocks_same_image(a: Heap, b: Heap) {
  require a.image().size == b.image().size
  require every name: List<u8> { a.get(name) == b.get(name) }
  claim a.image() == b.image()

  uniqueness.same_image(a.image(), b.image())
}

// The blocks that `blocks`, `count` and `room` go by are just those that `get` finds, once each.
pub proof fn get_finds_what_is_held(heap: Heap, name: [u8]) {
  claim blocks_of(heap.image()).filter(block => block.name == name)
    == if heap.get(name) is some(contents) { [Stored { name, contents }] } else { [] }

  totals.listed_once(heap.image(), name)
}

// No name can make `get` panic or loop forever, whatever the heap holds.
pub fn get_always_answers(heap: Heap, name: [u8]) -> Bool {
  claim never panics
  claim terminates
  claim result == heap.has(name)

  heap.get(name) is not none
}

// Every heap's image can be opened again, with all of its blocks.
pub proof fn reopens(heap: Heap, name: [u8]) {
  claim Heap.open(heap.image()).get(name) == heap.get(name)
}

// An image that opens has no room for a hidden message: any heap with its blocks has its bytes.
pub proof fn nothing_hides(image: List<u8>, honest: Heap) {
  require Heap.open(image) succeeds, image.size == honest.image().size
  require every name: List<u8> { Heap.open(image).get(name) == honest.get(name) }
  claim image == honest.image()

  same_blocks_same_image(Heap.open(image), honest)
}

// Once a block is removed, the image is the same whatever it held, and whether it was ever stored.
pub fn removal_leaves_no_trace(heap: Heap, name: [u8], secret: [u8]) -> Bool {
  claim never panics
  claim result

  var knew = copy heap, never_knew = copy heap
  _ = knew.put(name, secret) catch _ { 0 }
  _ = knew.remove(name)
  _ = never_knew.remove(name)
  proof same_blocks_same_image(knew, never_knew)
  knew.image() == never_knew.image()
}

// Nor does a block that was overwritten show, in the image or in whether its replacement fits.
pub fn overwriting_leaves_no_trace(heap: Heap, name: [u8], secret: [u8], contents: [u8]) -> Bool {
  claim never panics
  claim result

  var knew = copy heap, never_knew = copy heap
  _ = knew.put(name, secret) catch _ { 0 }
  fits = stores(edit knew, name, contents)
  if stores(edit never_knew, name, contents) != fits { return false }
  if not fits { return true }
  proof same_blocks_same_image(knew, never_knew)
  knew.image() == never_knew.image()
}

// Two new blocks that fit in one order fit in the other, and leave the same image.
pub fn order_leaves_no_trace(
  heap: Heap,
  a: [u8],
  a_contents: [u8],
  b: [u8],
  b_contents: [u8],
) -> Bool {
  claim never panics
  claim result

  if a == b or heap.has(a) or heap.has(b) { return true }
  var a_first = copy heap, b_first = copy heap
  if not (stores(edit a_first, a, a_contents) and stores(edit a_first, b, b_contents)) {
    return true
  }

  if not (stores(edit b_first, b, b_contents) and stores(edit b_first, a, a_contents)) {
    return false
  }

  proof same_blocks_same_image(a_first, b_first)
  a_first.image() == b_first.image()
}

// Editing a block where it lies leaves the same image as storing the new contents.
pub fn editing_leaves_no_trace(heap: Heap, name: [u8], contents: [u8]) -> Bool {
  claim never panics
  claim result

  var edited = copy heap, direct = copy heap
  if edit edited.get(name) is some(place) and place.size == contents.size {
    place.copy_from(contents)
  } else {
    return true
  }

  if not stores(edit direct, name, contents) { return false }
  proof same_blocks_same_image(edited, direct)
  edited.image() == direct.image()
}

// After a batch, the image is that of any heap of its size with the blocks that it should leave.
pub fn batch_leaves_no_trace(heap: Heap, changes: [Change], other: Heap) -> Bool {
  spec left = left_by(changes, blocks_of(heap.image()))
  claim if other.image().size == heap.image().size
      and every name: List<u8> { other.get(name) == named(left, name) } {
    result
  }

  var changed = copy heap
  _ = changed.apply(changes) catch _ { return true }
  proof if other.image().size == heap.image().size
      and every name: List<u8> { other.get(name) == named(left, name) } {
    same_blocks_same_image(changed, other)
  }

  changed.image() == other.image()
}

// Whether or not it fits, a batch does no harm to a block that it doesn't name or match.
pub fn batch_spares_the_rest(heap: Heap, changes: [Change], name: [u8]) -> Bool {
  claim result or is_touched(changes, name)

  var changed = copy heap
  _ = changed.apply(changes) catch _ { return changed.image() == heap.image() }
  proof {
    change_lemmas.last_one_wins(changes, blocks_of(heap.image()), name)
    totals.listed_once(heap.image(), name)
    if not is_touched(changes, name) {
      plans.named_is_first(
        left_by(changes, blocks_of(heap.image())),
        name,
        definition.lookup(heap.image(), name),
      )
    }
  }

  changed.get(name) == heap.get(name)
}

// A caller that skips saving, because a batch added, changed and removed nothing, loses nothing.
pub fn three_zeros_need_no_saving(heap: Heap, changes: [Change]) -> Bool {
  claim result

  var changed = copy heap
  answer = changed.apply(changes) catch _ { return true }
  if answer.added != 0 or answer.changed != 0 or answer.removed != 0 { return true }
  proof {
    before = blocks_of(heap.image())
    plans.finds_held(heap.image())
    prove every name: List<u8> { changed.get(name) == heap.get(name) } by {
      change_lemmas.no_difference(before, left_by(changes, before), name)
    }

    same_blocks_same_image(changed, heap)
  }

  changed.image() == heap.image()
}

// Support can load any export, and finds each block there as the device has it, unless it's
// private.
pub proof fn support_reads_the_rest(heap: Heap, prefixes: [[u8]], name: [u8]) {
  spec image = heap.export_without(prefixes).image
  claim Heap.open(image) succeeds
  claim Heap.open(image).get(name) == if is_private(prefixes, name) { none } else { heap.get(name) }
}

// An export is the image of a heap that never had a private block, so not even their sizes show.
// And if any image that loads has the other blocks at the device's offsets, the export is that one.
pub fn export_leaves_no_trace(heap: Heap, prefixes: [[u8]], never_knew: Heap) -> Bool {
  spec has_the_rest = never_knew.image().size == heap.image().size and every name: List<u8> {
    never_knew.get(name) == if is_private(prefixes, name) { none } else { heap.get(name) }
  }

  claim if has_the_rest { result }

  report = heap.export_without(prefixes)
  proof if has_the_rest { uniqueness.same_image(report.image, never_knew.image()) }
  report.image == never_knew.image()
}

// An export that left nothing out is the heap's image as it stands.
pub fn nothing_private_changes_nothing(heap: Heap, prefixes: [[u8]]) -> Bool {
  claim result

  report = heap.export_without(prefixes)
  if report.left_out != 0 { return true }
  proof {
    plans.finds_held(heap.image())
    uniqueness.same_image(report.image, heap.image())
  }

  report.image == heap.image()
}

inline fn stores(edit heap: Heap, name: [u8], contents: [u8]) -> Bool {
  _ = heap.put(name, contents) catch _ { return false }
  true
}
