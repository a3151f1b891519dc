# pastless
pastless is a Stet package that keeps a device's settings in a fixed amount of memory, and shows nothing of their past. It stores each setting as a *block*, which has a name and contents, in a *heap*. The heap's bytes, called its *image*, depend only on what it holds now. Two heaps of one size with the same blocks are identical byte for byte, so nobody who sees an image can tell what was removed or overwritten, or the order in which things were stored.

That promise is about the image. It isn't encrypted, and old copies that you or your storage keep, such as stale flash pages, still show the past.

## Keep settings, save them and export them
Add the package to your program with `stet add PATH/TO/pastless local/pastless`. This program keeps some settings, saves and loads them, and makes an *export*, which is an image without the private blocks that you can send to support. If your package.stet has limits, `stet needs --fix` allows the files that it writes.

```stet
must wipe memory  // Otherwise a heap that's dropped stays in freed memory.

import io
import local/pastless { Heap }
import xxh

type DamagedSave {}

fn checksum(image: [u8]) -> [u8; 8] { xxh.xxh64(image).le_bytes() }

fn save(settings: Heap, folder: Path) {
  io.make_private_folders(folder)
  io.save_private("{folder}/image", settings.image())
  io.save_private("{folder}/checksum", checksum(settings.image()))
}

fn load(folder: Path) -> Heap {
  image = io.read("{folder}/image")
  if io.read("{folder}/checksum") != checksum(image) { fail DamagedSave {} }
  Heap.open(image)
}

fn show(title: Str, heap: Heap) {
  Console.print(title)
  for block in heap.blocks() {
    Console.print("  {block.name.utf8_lossy()} = {block.contents.utf8_lossy()}")
  }
}

fn main() {
  var settings = Heap.new(4096)
  _ = settings.put("host", "gw1")
  _ = settings.put("owner", "Jo Smith")
  _ = settings.put("wifi/pass", "hunter2")
  _ = settings.remove("owner")

  // If the power fails while one copy is being saved, the other is still whole.
  save(settings, "settings")
  save(settings, "spare")
  loaded = load("settings") catch _ { load("spare") }
  show("The device has:", loaded)

  // A block is private if its name begins with one of these prefixes.
  report = loaded.export_without(["vpn/", "wifi/"])
  io.save("export", report.image)
  show("Support sees all but {report.left_out}:", Heap.open(io.read("export")))
}
```

It prints:

```text
The device has:
  host = gw1
  wifi/pass = hunter2
Support sees all but 1:
  host = gw1
```

demo/main.stet shows an image's bytes as they change. Build it with `stet build demo/main.stet -o tmp/demo`.

### Keep a checksum beside each save
**`Heap.open` can accept a save that was cut short or damaged.** The image has no checksum of its own, and a mix of old and new pages may be some heap's true image. Without the example's checksum, these can happen:
- Settings that were changed together can be mixed, such as a new key beside the old certificate.
- An old password can lie inside a public block's contents, and go into an export with no warning.
- One flipped bit can turn "vpn/key" into "vpn.key", which an export without "vpn/" includes.

A checksum finds damage but can't mend it, and it also turns away a save that stopped between its two files. That's what the spare is for, so if you find either copy damaged, save that one first. A checksum doesn't stop someone who can rewrite both files. Never send it out with an export, since it would let someone test guesses at the private blocks.

### What an export shows
An export is the image that the heap would have if its private blocks had never been stored, so it shows nothing of their names, contents or sizes. The order of the prefixes and any repeats make no difference. Exporting is never refused, but it needs memory for a second image.

**A crash log should name its settings, and not give their offsets.** A block keeps the device's offset in an export unless a private block had displaced it, directly or by way of other blocks. If one had, the block goes back toward its usual place, since an image with a hole wouldn't load, and would show the private block's size. That has two consequences.
- An offset in a log may point at another setting in the export. In 4 KiB heaps with blocks of about 45 bytes, a tenth of them private, 8% of the others moved at 25% full, 20% at half full, and 65% at 90% full.
- A log's offsets, beside an export, can show a private block's size. If the log has "wifi/pass" at byte 86 and the export has it at 65, then 21 bytes of private blocks lay before it.

### Keep secrets out of freed memory
`Heap.open` wipes an image that it refuses. **To have the rest of your freed memory wiped, put `must wipe memory` at the top of the file that has your `main`,** as the example does. A package can't ask for that on your behalf. Stet tests that wiping but doesn't prove it, and you shouldn't count on it in a JavaScript build (`stet doc NEEDS.must`).

Without that line, nothing wipes a heap that's dropped, an image that your checksum turns away, or your own names, contents and copies of images. Two kinds of copy are easy to miss.
- Stet silently copies an image if you use a list after giving it to `Heap.open`, or a heap after `into_image`, or if you write `Heap.open(heap.image())`. A refusal then wipes only the copy. `stet check FILE --copies` shows where that happens.
- Bytes that you cut off a list before you hand it over, or that it left behind as it grew, aren't part of the image, so a refusal doesn't wipe them.

## The calls
Names and contents are any bytes, and may be empty. A block's *footprint* is the size of its name and contents, plus 8 bytes. A set of blocks fits exactly when its footprints add up to no more than the capacity. The *bytes moved* are the total footprint of the other blocks that a request made change place.

| Call | What it does |
|-|-|
| `Heap.new(size)` | Makes an empty heap whose image has that many bytes. It panics unless that's from 24 to 4 GiB less one. |
| `put(name, contents)` | Stores or replaces a block, and returns the bytes moved. It fails with `NoRoom` if the block doesn't fit. |
| `remove(name)` | Removes and wipes a block, and returns the bytes moved, or none if it wasn't there. |
| `get(name)`, `has(name)` | Look a block up. `get` doesn't copy the contents, and lets you edit them in place. |
| `blocks()`, `count()` | List the blocks without copying them, and count them. The order is scattered, and depends only on the names and the heap's size. |
| `capacity()`, `room()` | Give the bytes that blocks can take up (about 94% of the image, or less of a tiny one), and those that are free. |
| `footprint(name, contents)` | Gives a block's footprint. |
| `apply(changes)` | Makes several changes as one *batch*. It fails with `NoRoomForBatch` if the result doesn't fit. |
| `preview(changes)` | Gives the batch's refusal, or its `added`, `changed` and `removed`, and only reads the heap. |
| `image()`, `into_image()` | Borrow the heap's whole state as bytes, private blocks and all, or take it. |
| `Heap.open(image)` | Checks the whole of an image, and loads it. It fails with `BadImage` unless that's the one image that its blocks allow. |
| `export_without(prefixes)` | Returns an export's `image`, and the number of blocks `left_out`. |

### Batches
A batch changes settings that belong together. This one replaces a whole VPN profile, or else leaves the old one as it was:

```stet
import local/pastless { Heap }

fn main() {
  var settings = Heap.new(4096)
  _ = settings.put("vpn/password", "from the old profile")
  done = settings.apply([:remove_prefix("vpn/"), :store("vpn/cert", "C"), :store("vpn/key", "K")])
  Console.print("added {done.added}, changed {done.changed}, removed {done.removed}")
}
```

It prints:

```text
added 2, changed 0, removed 1
```

| A `Change` | What it does |
|-|-|
| `:store(name, contents)` | Stores or replaces a block. |
| `:remove(name)` | Removes a block, if it's there. |
| `:remove_prefix(prefix)` | Removes every block whose name begins with these bytes, or is them. As in an export, the empty prefix matches every name. |

A batch leaves the blocks that its changes would leave, made in order with unlimited room. So the last change to a name wins, and a prefix removes what the batch stored before it, but not after it. A block that no change names or matches is *untouched*.

The answer compares before with after. `added` counts the names that are held only afterward, `changed` those with different contents, and `removed` those that were held only beforehand. If all three are zero, the image needn't be saved. `moved` is the total footprint of the untouched blocks that now start somewhere else. In a refusal, `available` is the capacity less the untouched blocks' footprints, and `needed` is the total footprint of the other blocks that the batch would leave.

A change only borrows its bytes, and can't borrow them from the heap that it's applied to. A batch's working memory grows with the number of changes.

**All or nothing is about refusals, and not power cuts.** A batch edits the image in place, so if the power fails partway, you can be left with part of it.

## What's proved
`stet prove` checks these for every size of heap, every name and contents, and every history.

- **A heap shows no past.** Two heaps of one size with the same names and contents are identical byte for byte. Every byte of the space for blocks that's in no block is zero.
- **Blocks read back.** A new heap has no blocks. After `put`, `get` returns what was stored, and after `remove` it returns none. Neither changes what's under any other name. Overwriting a block's contents through `get` leaves the same image as storing them would.
- **What fits is accepted.** `put` is refused exactly when the blocks that it would leave don't fit, and its `NoRoom` gives the block's footprint and the room that the others leave. `remove` returns none only if there's no such block. In both cases every byte is left as it was, and no request changes the image's size.
- **A batch happens whole or not at all.** `apply` is refused exactly when the blocks that it would leave don't fit, and then every byte is left as it was. Otherwise the heap holds just those blocks. The numbers in an answer, a refusal and a preview are exactly as described above, and three zeros mean that the image is unchanged. Once a batch has begun to write, it can't panic, loop forever or allocate memory.
- **An export has nothing private.** `Heap.open` accepts every export. It has each block that isn't private, with its contents, and no other, and it's identical to any heap of its size with just those blocks. `left_out` is the number of private blocks, and if that's 0, the export is the heap's image. Exporting only reads the heap.
- **The totals are true.** `blocks()` lists each block that `get` finds, once, and no other. `count()` is their number, and `room()` is the capacity less their footprints. `put` and `remove` return exactly the bytes moved.
- **Nothing can hide in an image.** `Heap.open` accepts every heap's image, and gives back the same bytes and blocks. An image that it accepts is identical to that of any heap of its size with the same blocks. An image that it refuses really has the fault that's reported, at the byte that's named, and is handed to the function that wipes it.
- **No input causes a panic in these calls.** `Heap.open`, `put`, `remove` and `get` can't panic or loop forever, and `has`, `count` and listing can't panic. The built code still keeps some checks on its offsets, which the proofs show can't fail there.
- **These calls make no copy of a block.** `put`, `remove`, listing, `Heap.open` and `into_image` never allocate memory, and nor does the step of an export that fills the new image.

Planning a batch or a preview, and gathering an export's prefixes, aren't proved free of panics, but they happen before anything is written. The proofs say nothing of what's left in freed memory, in registers or on the stack, or of how long a request takes. They rely on the claims of Stet's own libraries, including its XXH64 hash.

The claims are in pastless.stet and proved.stet, and definition.stet says what their terms mean.

## What's only tested
- Few bytes move on average at moderate fullness, with blocks of up to 2 KB.
- Keeping or removing a stretch of the listed blocks doesn't crowd a heap, within the limit below. Their order depends only on the names and the heap's size.
- The built code works on the largest image, up to its last byte, including an export, and small requests and batches are still quick there.
- Removing by prefixes is quick, even in full heaps, beside very large blocks, and with long names and prefixes of many sizes. So is an export of a full heap, and so is a batch of 100,000 changes or prefixes at moderate fullness.
- A batch, a preview and an export leave no copy of a name, contents or a prefix in freed memory. The tests check that each allocates exactly as much, apart from an export's image, however long those are, however large the heap is, and however many blocks are removed or moved. They don't search the freed memory itself.
- No name or contents of a refused image is left in a built program's memory, whatever its fault, and `must wipe memory` does the same for a dropped heap. These tests do search the memory.
- A batch of one change gives the same numbers as the single request.
- A block keeps its offset in an export if there's no private block among those that lie end to end with it.
- This page's examples print what's shown and make no silent copy, and its way of saving and loading turns away torn and damaged images.

As a check on the definitions themselves, the tests also compare the heap with a plain version that lays its blocks out from nothing, after each of thousands of requests, batches and exports.

## Speed and its limits
The hash of a name picks one of the *homes* that lie every 128 bytes through the heap, and blocks take priority by home and then by name. Each lies at its home, or straight after the block before it if that's further on. Those that would fall off the end back up, whatever their priority, until the room is freed again. So a request usually moves only a few neighbors.

These figures are from bench/main.stet on one machine, with blocks of about 45 bytes. A change is a `put` or a `remove`.

| Full | Mean bytes moved (1 MiB, 256 MiB) | Lookup (1 MiB, 256 MiB) | Change (1 MiB, 256 MiB) |
|-|-|-|-|
| 25% | 20, 20 | 30 ns, 310 ns | 50 ns, 330 ns |
| 50% | 73, 74 | 40 ns, 270 ns | 70 ns, 330 ns |
| 75% | 330, 370 | 45 ns, 280 ns | 120 ns, 450 ns |
| 90% | 2,000, 2,500 | 50 ns, 330 ns | 260 ns, 850 ns |

A batch without a prefix visits only the blocks around its changes, and storing 100,000 blocks of 32 bytes in an empty 16 MiB heap takes under 0.1 s. A batch with a prefix looks at every block, so it takes time in proportion to the heap's size, and clearing a full 256 MiB heap takes about 0.3 s. Exporting a full 16 MiB heap of 200,000 blocks takes about 15 ms. Listing a half-full heap takes about 20 ns a block at 16 MiB, and 70 ns at 256 MiB.

**In a nearly full heap, one change can move everything.**

**A very large block crowds those behind it,** and a small request can move all of it. So the bytes moved go by the largest blocks that are held, and not by the one in the request. These figures are for small requests in a half-full 1 MiB heap that has one such block:

| Its share of the capacity | Mean bytes moved | Most |
|-|-|-|
| 1% | 190 | 19,000 |
| 10% | 7,600 | 160,000 |
| 25% | 28,000 | 330,000 |
| 50% | 70,000 | 490,000 |

A batch's stores and removals by name are written a block at a time, so they have the same limits as single requests. The 100,000 stores above took 0.25 s beside a block of 5% of the heap's size, and 5 to 10 s beside one of 25%. Such a block doesn't slow an export, or removing by prefixes.

**Names have to be trusted.** The hash has no secret key, since equal heaps must be identical. So names that are chosen to share a home make requests slow and move many bytes, though the answers are never wrong.

**Picking from the same part of the list again and again crowds a heap.** `blocks()` spreads any stretch of its list evenly over the heap, so you can keep or remove the first quarter, say, or copy it to a smaller heap. But blocks that share a home are listed together. If you keep refilling a heap and keeping one part of its list, or merge that part of many heaps of one size, blocks pile up at those homes. A half-full 1 MiB cache of 12,000 blocks that always evicts its first listed block moved about 50 bytes a request after 48,000 stores, 110 after 192,000, and 660 after 1,200,000, and that keeps growing. A cache that runs for long should evict by age, or by anything else but the list.

**`blocks().first()` can take as long as listing the whole heap,** since it passes over the empty homes. Emptying a half-full 16 MiB heap by removing its first block again and again took 30 s, and that goes by the square of the size. To empty a heap, use `apply([:remove_prefix("")])`. To remove some of the listed blocks, copy their names in one pass, as in `names = heap.blocks().map(block => copy block.name)`, and then remove those. For that whole heap, it took under 0.1 s.

## Changing the package
AGENTS.md says where the code, the proofs and the tests are, and NOTES.md has the rules that a change has to keep.
