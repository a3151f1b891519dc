# Notes

## Open questions
- **May an insertion move a block of higher priority?** SPEC.md only speaks of displacing lower ones. Here a request moves just those, unless it would push one off the end of the region. Then the blocks at the end back up, whatever their priority, and they go forward again when the room is freed. That's about 1 in 40 small insertions into a half-full 4 KiB heap. The other choice was to refuse such a request, even in a nearly empty heap.
- **Must little move even beside a very large block?** SPEC.md says that the count "should stay small at moderate fullness", and doesn't limit a block's size. Here a small request can move all of a large block. How often depends on its home: in one 1 MiB heap that was 40% full of a single block, a quarter of small insertions did. README.md has figures. A request may also rewrite the directory's entry for each home that the large block covers, which isn't counted. The other choices are to limit a block's size, or to store large ones in pieces, which needs a new format and a `get` that copies.
- **Can an attacker choose the names?** This assumes not. A few seconds' search finds 16,000 names with one home, and storing them in a 1 MiB heap then moves about 80 KB each, though it's under half full. A secret key for the hash would stop that, but only heaps with the same key would be identical.

## Rules that must always hold
1. Two heaps of one size that hold the same names and contents are identical byte for byte, however they got there.
2. Nothing that I removed or overwrote can be found in the image.
3. I get back exactly what I last stored under a name, whatever has happened to the other blocks.
4. A request fits exactly when the blocks that it would leave add up to no more than the capacity. A removal is never refused.
5. A refused request leaves every byte unchanged.
6. The count of bytes moved is true. On average it stays small at moderate fullness, however large the heap is, apart from the cases in the last two open questions.
7. An image is only loaded if it's exactly what a heap with those blocks would be, so nothing can hide in one.

## Other rules
- The heap's size is part of its image and decides each block's home, so heaps of different sizes lay out and list the same blocks differently.
- Replacing a block with one of the same size moves nothing.
- The bytes moved don't include updates to the header and the directory, or the wiping.
- A size outside the format's range is the caller's mistake, and panics. `ImageSize.of(n)` tests one that comes from outside.
- `open` reports one fault, even if there are several. If the buckets' sizes don't add up to the header's total, that's `bad_header`, whichever of them was damaged.
- Saved images depend on the hash (XXH64 with seed 0) and the spacing of the homes. A change to either needs a new tag in place of "HNP1".
