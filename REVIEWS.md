# Reviews

## 2027-01-09, at a1dd241
One bug, in speed and bytes moved. I found no wrong answer, lost block or panic.

### What I tried
All of it was through built programs that add the package as a user would.
- The README's three examples, and the demo.
- 300,000 random requests, batches, previews, exports, edits in place and damaged images, in heaps of 24 to 20,000 bytes. Every answer and image matched a separate Python model with its own XXH64, though for a refused image I didn't compare which fault was named. They included empty and binary names, exact fits, one byte too many, and part of the heap's own image as contents.
- Contents and prefixes of over 4 GiB, and a name that fills the largest heap.
- Giving a heap its own bytes, removing blocks while listing them, and resizing through `get`. None of those compiles.
- Searching the running program's memory for a removed name and contents, after batches, previews, refused batches, exports and reopening. None was left, except as in gap 3.
- Timing long batches, prefixes and exports in heaps of up to 256 MiB, full and beside a very large block.

### Bug: blocks that are picked in the order of `blocks()` make a half-full heap slow
**Input.** Split a heap into smaller ones. Store "key/0" to "key/1439999", with 24 bytes each, in a 128 MiB heap. Take the first 360,000 that `blocks()` lists, and store them with one `apply` in an empty 32 MiB heap, which leaves it 49% full. Then put and remove each of "new/0" to "new/999", with 24 bytes.

**Right answer.** The batch takes about 0.2 s, and the later requests move a few bytes each, as they do if you take every fourth block in place of the first quarter. SPEC.md wants the bytes moved to stay small at moderate fullness, and NOTES.md's rules 6 and 12 say that they do, and that a long batch doesn't take time by the square of its length. Neither exception applies. No block is large, and the names weren't chosen to share a home: they have 61,484 homes, with at most 20 names at each.

**What it did.** The batch took 88 s, and the later requests moved 2 MB each on average. With the heaps and the number of blocks scaled together:

| Blocks, in a heap of | Batch, every fourth | Batch, first quarter | Mean bytes moved later, every fourth | The same, first quarter |
|-|-|-|-|-|
| 12,000 in 1 MiB | 3 ms | 54 ms | 4 | 63,888 |
| 90,000 in 8 MiB | 56 ms | 3.6 s | 3 | 491,535 |
| 180,000 in 16 MiB | 131 ms | 19 s | 4 | 987,293 |
| 360,000 in 32 MiB | 238 ms | 88 s | 3 | 1,989,269 |

It also happens in one heap, with single requests. Put "key/0" to "key/47999", with 24 bytes each, in a 1 MiB heap, and from the 12,001st on, remove `blocks().first()` after each, as a cache might. The heap stays half full, but the last 24,000 requests moved 35,042 bytes each on average. Removing the oldest name in its place moved 56. With 180,000 blocks in 16 MiB that's 539,417 bytes against 50, and 70 s against 0.3 s.

### Gaps for the owner to decide
README.md or NOTES.md names each of these. I tried them, and they could hurt a user.
1. **A crash log's offset can point at the wrong setting in an export, with no warning.** This is the open question in NOTES.md. In the ticket's 124-byte heap, with "tz" private, byte 52 starts "vpn" on the device and "vpn/key" in the export. The ticket asks for the same offsets, but I agree that such an export couldn't also load. Someone with both the log and the export can also learn a private block's size: with "vpn/" private, "wifi/pass" goes from 86 to 65, and "vpn/key" takes up 21 bytes.
2. **With no checksum, a damaged name can put a secret in an export.** In that heap's image, flip one bit so that "vpn/key" reads "vpn.key". It opens, and an export without "vpn/" leaves out 0 blocks and has "SECRET" in it. This is rarer in a larger heap, where the damaged name has to keep its home. Damaged contents always load.
3. **Secrets can stay in freed memory.** After `Heap.open(settings.image())`, as in the README's first example, I dropped the copy and removed a block from the original. Its name and contents were still in the process's memory. So were those of an image that `Heap.open` refused.
4. **One `:remove_prefix` can take minutes.** A 128 MiB heap had 720,268 blocks of about 47 bytes, and one more of a quarter of its capacity, so it was half full. A prefix that matched half of the small ones took 185 s, though its preview took 25 ms. At 16 MiB it took 1.6 s. Clearing a full 256 MiB heap of small blocks with the empty prefix took 47 s. The settled rule is about *long* batches beside a very large block, and these have one change.

## 2027-01-09, a second review, at e52cc68
I found no new bug. The code hasn't changed since the review above, so its bug and its four gaps stand. This one looked where it didn't, and adds three gaps.

### What I tried
- **Other builds.** One program made 60,000 random requests, batches, previews, exports and damaged images, in heaps of 24 to 20,000 bytes. Its answers and images were the same in development, plain, release, JavaScript and Wasm builds. A 2,047 MiB heap worked natively, in JavaScript and in Wasm. At 3,000 MiB, JavaScript runs out of memory, as Stet's manual says it will. I ran nothing on ARM.
- **Misuse.** Twenty small callers, most of which keep a borrow, an iterator or a change across an edit, or write through `image()` or `blocks()`. No unsafe one compiles.
- **Wiping in a release.** I removed or overwrote a secret just before its heap was dropped, where an optimizer might skip the wipe. Not 8 bytes of it were left in the process's memory. Without the removal, the same search found it.
- **Names with a pattern,** such as counters in either byte order, IP addresses and long paths. None crowds a half-full heap.
- **Speed.** Batches that fill or replace all of a 16 MiB heap, from 50% to 100% full, took 2 s at most. I also timed many blocks of 2 KB to 256 KB among small ones, and thousands of nested prefixes against 4,000-byte names, which took 9 s. The benchmark gives the README's figures for bytes moved.
- **Saves that are cut short,** at each 256-byte page of 20,000 heaps. See gap 5.

### More gaps for the owner to decide
5. **A save that's cut short can load, and then put a secret in an export.** The README leaves saving safely to the caller, but doesn't say that `open` may accept a torn image. Of 229,090 images with new pages first and old ones after, 1,270 loaded, and 30 of those had the secret in their export. Both of these are in a 4,096-byte heap:
   - Store "wifi/pass" = "SECRET", and save. Put 1,500 bytes under "banner", and save only the first 3,072 bytes over the old image. It opens, and "wifi/pass" reads back. An export without "wifi/" reports 1 block left out, but has "wifi/pass" and "SECRET" inside the contents of "banner".
   - Store "vpn/cert" = "old cert" and "vpn/key" = "old key", and save. Replace them with "new cert" and "new key" by the README's batch, and save only the first 1,536 bytes. It opens with the new key beside the old certificate, which is the mix that batches are meant to prevent.
6. **Emptying a heap by its first block takes time by the square of its size.** A caller can't remove blocks while listing them, so it may copy the name of `blocks().first()`, remove that, and repeat. In a half-full heap of 43-byte blocks, that took 0.6 s at 4 MiB, 10 s at 16 MiB, and 269 s at 64 MiB on a busy machine. Copying all the names first, and removing them in the same order, took 5 ms, 23 ms and 116 ms. I don't count it as a bug, since nothing promises that the first block is quick to find, but the README doesn't warn of it.
7. **Names that share a home are cheap to find.** The owner has settled that names are trusted, so this only matters if an outsider ever picks them. It took under 2 s to find 11,000 names of the form "user/N" with one home in a 1 MiB heap. With 24 bytes each they fill half of it, and a request for one of them moves 247,239 bytes on average, against 48 for "user/0" to "user/10999".
