# Notes

## Open questions
None.

## Rules that must always hold
1. Two heaps of one size that hold the same names and contents are identical byte for byte, however they got there, by single requests, by batches or by loading an export.
2. Nothing that I removed or overwrote can be found in the image.
3. I get back exactly what I last stored under a name, whatever has happened to the other blocks.
4. A request fits exactly when the blocks that it would leave add up to no more than the capacity. For a batch, it doesn't matter how much room a step would take. A removal is never refused.
5. A refused request leaves every byte unchanged.
6. The count of bytes moved is true. On average it stays small at moderate fullness, however large the heap is, except beside a very large block, if names are chosen to share a home, or past the limit in rule 16.
7. An image is only loaded if it's exactly what a heap with those blocks would be, so nothing can hide in one.
8. A batch happens whole or not at all. It leaves the blocks that its changes would leave, made in order with unlimited room.
9. A batch's numbers compare before with after. If it added, changed and removed nothing, the image is as it was.
10. A preview changes nothing, and gives the batch's own refusal, or its added, changed and removed.
11. Neither a batch nor a preview leaves a copy of any name or contents in freed memory. Their working memory grows only with the number of changes.
12. Without a prefix, a few changes stay quick however large the heap is. A long batch doesn't take time by the square of its length at moderate fullness, with the same exceptions as rule 6. So its stores and removals by name needn't be quick beside a very large block.
13. No private block's name or contents goes into an export, or is left in freed memory. Every other block is there, with its contents.
14. Exporting leaves every byte of the heap as it was, and is never refused.
15. An export loads like any saved image. Its blocks have the device's offsets whenever an image that loads could give them those. Otherwise they lie where they would if the private blocks had never been stored.
16. Keeping or removing a stretch of the listed blocks doesn't crowd a heap, unless the same part of the list is picked again and again, as README.md describes.
17. A listing gives each block once, copies nothing, and has an order that depends only on the heap's size and the names that it holds.
18. Removing by prefixes takes time in proportion to the heap's size, however full it is, and however large its blocks are.
19. No name or contents of a refused image is left in freed memory.

## Other rules
- A request displaces only blocks of lower priority, unless that would push one off the region's end. Then the blocks at the end back up, whatever their priority, since a set has to fit whenever its bytes do. They go forward again when the room is freed.
- A block may be of any size that fits, so much may move beside a very large one. A request may also rewrite the directory's entry for each home that the large block covers.
- There's no second format that keeps the device's offsets in an export. A crash log should name its settings.
- Names are trusted, and the hash has no key.
- The promise is about the image, so there's no checksum, and a dropped heap isn't wiped. A torn or damaged save loads if it's some heap's true image.
- The heap's size is part of its image and decides each block's home, so heaps of different sizes lay out and list the same blocks differently.
- Replacing a block with one of the same size moves nothing.
- The bytes moved don't include updates to the header and the directory, or the wiping.
- A block that a batch names or matches by prefix is touched, even if it ends up with the contents that it had. So it counts toward `needed`, and never toward the bytes moved.
- A size outside the format's range is the caller's mistake, and panics. `ImageSize.of(n)` tests one that comes from outside.
- `open` reports one fault, even if there are several. If the buckets' sizes don't add up to the header's total, that's `bad_header`, whichever of them was damaged.
- Saved images depend on the hash (XXH64 with seed 0) and the spacing of the homes. A change to either needs a new tag in place of "HNP1".
