# Notes

## Open questions
None.

## Rules that must always hold
1. Two heaps of one size that hold the same names and contents are identical byte for byte, however they got there, by single requests, by batches or by loading an export. So nothing that I removed or overwrote can be found in the image.
2. I get back exactly what I last stored under a name, whatever has happened to the other blocks.
3. A request fits exactly when the blocks that it would leave add up to no more than the capacity. For a batch, it doesn't matter how much room a step would take. A removal is never refused.
4. A refused request leaves every byte unchanged, and a batch happens whole or not at all. One that happens leaves the blocks that its changes would leave, made in order with unlimited room.
5. The numbers that I get back are true, including the count of bytes moved. A batch's numbers compare before with after, so if it added, changed and removed nothing, the image is as it was.
6. A preview changes nothing, and gives the batch's own refusal, or its added, changed and removed.
7. An image is only loaded if it's exactly what a heap with those blocks would be, so nothing can hide in one.
8. An export has every block that isn't private, with its contents, and nothing of a private block's name or contents. Exporting leaves every byte of the heap as it was, and is never refused.
9. An export loads like any saved image, and its blocks lie where they would if the private blocks had never been stored. So a block keeps the device's offset unless a private block had displaced it, directly or by way of other blocks.
10. A listing gives each block once, copies nothing, and has an order that depends only on the heap's size and the names that it holds.
11. No name or contents is left in freed memory by a batch, a preview or the refusal of an image, and no private one by an export. The working memory of a batch or a preview grows only with the number of changes.
12. Requests stay cheap, however large the heap is.
    - At moderate fullness, few bytes move on average, and a long batch doesn't take time by the square of its length. That holds even after I keep or remove a stretch of the listed blocks. It needn't hold beside a very large block, if names are chosen to share a home, or if the same part of the list is picked again and again.
    - Without a prefix, a few changes stay quick.
    - Removing by prefixes takes time in proportion to the heap's size, however full it is, and however large its blocks are.

## Other rules
- The heap's size is part of its image and decides each block's home, so heaps of different sizes lay out the same blocks differently.
- Replacing a block with one of the same size moves nothing.
- The bytes moved don't include updates to the header and the directory, or the wiping. Beside a very large block, a request may rewrite the directory's entry for each home that the block covers.
- A block that a batch names or matches by prefix is touched, even if it ends up with the contents that it had. So it counts toward `needed`, and never toward the bytes moved.
- `ImageSize.of(n)` tests a size that comes from outside, since `Heap.new` panics if it's out of range.
- `open` reports one fault, even if there are several. If the buckets' sizes don't add up to the header's total, that's `bad_header`, whichever of them was damaged.
- Saved images depend on the hash (XXH64 with seed 0) and the spacing of the homes. A change to either needs a new tag in place of "HNP1".
