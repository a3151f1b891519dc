# Notes

## Open questions
- **May an insertion move a block of higher priority?** SPEC.md only speaks of displacing lower ones. Here a request moves just those, unless it would push one off the end of the region. Then the blocks at the end back up, whatever their priority, and they go forward again when the room is freed. The other choice was to refuse such a request, even in a nearly empty heap.

## Rules that must always hold
1. Two heaps of one size that hold the same names and contents are identical byte for byte, however they got there.
2. Nothing that I removed or overwrote can be found in the image.
3. I get back exactly what I last stored under a name, whatever has happened to the other blocks.
4. A request fits exactly when the blocks that it would leave add up to no more than the capacity. A removal is never refused.
5. A refused request leaves every byte unchanged.
6. The count of bytes moved is true, and stays small at moderate fullness, however large the heap is.
7. An image is only loaded if it's exactly what a heap with those blocks would be, so nothing can hide in one.

## Other rules
- The heap's size is part of its image and decides each block's home, so heaps of different sizes lay out and list the same blocks differently.
- Replacing a block with one of the same size moves nothing.
- The bytes moved don't include updates to the header and the directory, or the wiping.
- A size outside the format's range is the caller's mistake, and panics. `ImageSize.of(n)` tests one that comes from outside.
- `open` reports one fault, even if there are several. If the buckets' sizes don't add up to the header's total, that's `bad_header`, whichever of them was damaged.
- Saved images depend on the hash (XXH64 with seed 0) and the spacing of the homes. A change to either needs a new tag in place of "HNP1".
