# pastless
A heap of named blocks whose bytes depend only on what it holds now. Two heaps of one size with the same names and contents are identical byte for byte, so a device can export its settings memory without showing what was removed, or the order in which things were stored.

Add it to a program with `stet add PATH/TO/pastless local/pastless`, and then:

```stet
must wipe memory  // Otherwise a heap that's dropped stays in freed memory.

import local/pastless { Heap }

fn main() {
  var settings = Heap.new(4096)
  _ = settings.put("owner", "Jo Smith")
  _ = settings.put("wifi", "Corner Cafe")
  if settings.remove("owner") is some(moved) { Console.print("moved {moved} bytes") }

  var other = Heap.new(4096)
  _ = other.put("wifi", "Corner Cafe")
  Console.print("identical: {settings.image() == other.image()}")

  restored = Heap.open(settings.into_image())
  if restored.get("wifi") is some(value) { Console.print(value.utf8_lossy()) }
}
```

demo/main.stet is a longer example, which shows the bytes as they change. Build it with `stet build demo/main.stet -o tmp/demo`.

| Call | What it does |
|-|-|
| `Heap.new(size)` | Makes an empty heap whose image has that many bytes, from 24 to 4 GiB less one. |
| `put(name, contents)` | Stores or replaces a block, and returns the bytes moved. It fails with `NoRoom` if it doesn't fit. |
| `remove(name)` | Removes and wipes a block, and returns the bytes moved, or none if it wasn't there. |
| `apply(changes)` | Makes several changes as one, and returns `added`, `changed`, `removed` and `moved`. It fails with `NoRoomForBatch` if the result doesn't fit. |
| `preview(changes)` | Gives the same refusal, or the same `added`, `changed` and `removed`, and only reads the heap. |
| `get(name)`, `has(name)` | Look a block up. `get` doesn't copy the contents, and lets you edit them in place. |
| `blocks()`, `count()` | List the blocks without copying them, and count them. The order is scattered, and depends only on the names and the heap's size. |
| `capacity()`, `room()` | The bytes that blocks can take up (about 94% of the image, or less of a tiny one), and those that are free. |
| `footprint(name, contents)` | What a block takes up: its name, its contents and 8 bytes. |
| `image()`, `into_image()` | Borrow the heap's whole state as bytes, or take it. |
| `export_without(prefixes)` | Returns a new `image` without the private blocks, and the number `left_out`. It only reads the heap. |
| `Heap.open(image)` | Loads an image. Unless that's the one image that its blocks allow, it wipes it and fails with `BadImage`. |

Names and contents are any bytes, and may be empty. A set of blocks fits exactly when its footprints add up to no more than the capacity. "Bytes moved" is the total footprint of the *other* blocks that changed place.

The promise is about the image. There's no checksum or encryption, and old copies that you or your storage keep, such as stale flash pages, still show the past.

## Secrets in freed memory
An image that `Heap.open` refuses is wiped before it's freed, but a heap that's dropped isn't, and nor are your own names, contents and copies of images.

**To have all of a program's freed memory wiped, put `must wipe memory` at the top of the file that has its `main`,** as the example above does. A package can't ask for that on your behalf. Stet tests that wiping, but doesn't prove it, and don't count on it in a JavaScript build (`stet doc NEEDS.must`).

Without that line, watch for these:
- Stet silently copies an image if you use a list after giving it to `Heap.open`, or a heap after `into_image`, or if you write `Heap.open(heap.image())`. Only the copy is then wiped by a refusal. `stet check FILE --copies` shows where.
- Bytes that you cut off a list before you hand it over, or that it left behind as it grew, aren't part of the image, and aren't wiped.

## Batches
Settings that belong together can be changed as one. This replaces a whole VPN profile, so a new certificate never ends up beside the old key:

```stet
import local/pastless { Heap }

// Returns whether the image has to be saved.
fn replace_profile(edit settings: Heap, cert: [u8], key: [u8]) -> Bool {
  done = settings.apply([:remove_prefix("vpn/"), :store("vpn/cert", cert), :store("vpn/key", key)])
  done.added + done.changed + done.removed > 0
}

fn main() {
  var settings = Heap.new(4096)
  _ = settings.put("vpn/password", "from the old profile")
  must_save = replace_profile(edit settings, "new certificate", "new key") catch refusal {
    Console.print("the old profile is still there, since {refusal}")
    return
  }

  Console.print("{settings.count()} blocks, must save: {must_save}")
}
```

| A `Change` | What it does |
|-|-|
| `:store(name, contents)` | Stores or replaces a block. |
| `:remove(name)` | Removes a block, if it's there. |
| `:remove_prefix(prefix)` | Removes every block whose name begins with these bytes, or is them. The empty prefix matches every name. |

A batch leaves the blocks that its changes would leave, made in order with unlimited room. So the last change to a name wins, and a prefix removes what the batch stored before it, but not after it. A block that no change names or matches is *untouched*.

- **Fit.** Only the blocks that it would leave decide whether it fits. If they don't, no byte changes. The refusal's `available` is the capacity less the untouched blocks' footprints, and `needed` is the total footprint of the other blocks that it would leave.
- **The answer** compares before with after. `added` counts the names that are held only afterward, `changed` those with different contents, and `removed` those that were held only beforehand. If all three are zero, the image is as it was, and needn't be saved. `moved` is the total footprint of the untouched blocks that now start somewhere else.
- **Memory.** A change only borrows its bytes, and can't borrow them from the heap that it's applied to. Working memory grows with the number of changes, and never holds a name or contents.

**All or nothing is about refusals, not power cuts.** A batch edits the image in place, so if the power fails partway, or while you save the image, you can be left with part of it. The next section says how to notice that.

## Saving and loading
**`Heap.open` can accept a save that was cut short or damaged.** The image has no checksum, and a mix of old and new pages may be some heap's true image. Then:
- Settings that one batch changed can be mixed, such as a new key beside the old certificate.
- An old password can lie inside a public block's contents, and go into an export with no warning.
- One flipped bit can turn "vpn/key" into "vpn.key", which an export without "vpn/" includes.

So keep a checksum beside the saved image, and check it before you load:

```stet
must wipe memory  // This also wipes an image that the checksum turns away.

import io
import local/pastless { Heap }
import xxh

type DamagedSave {}

fn checksum(image: [u8]) -> [u8; 8] { xxh.xxh64(image).le_bytes() }

fn save(settings: Heap, folder: Path) {
  io.make_private_folders(folder)
  io.save_private("{folder}/image", settings.image())
  io.save_private("{folder}/checksum", checksum(settings.image()))
}

fn load(folder: Path) -> Heap {
  image = io.read("{folder}/image")
  if io.read("{folder}/checksum") != checksum(image) { fail DamagedSave {} }
  Heap.open(image)
}

fn main() {
  var settings = Heap.new(4096)
  _ = settings.put("vpn/key", "SECRET")

  // If the power fails while one copy is being saved, the other is still whole.
  save(settings, "settings")
  save(settings, "spare")

  loaded = load("settings") catch _ { load("spare") }
  Console.print("has the key: {loaded.has("vpn/key")}")
}
```

If your package.stet has limits, `stet needs --fix` adds those two folders. A checksum finds damage, but can't mend it, and it also turns away a save that stopped between its two files. That's what the spare is for, so if you find either copy damaged, save that one first. It doesn't stop someone who can rewrite both files. Never send it out with an export, since it would let someone test guesses at the private blocks.

## Exports for support
An export is a new image of the heap's size, without the blocks that hold passwords and keys:

```stet
import local/pastless { Heap }

fn main() {
  var settings = Heap.new(4096)
  _ = settings.put("host", "gw1")
  _ = settings.put("vpn/key", "SECRET")
  _ = settings.put("wifi/pass", "hunter2")

  report = settings.export_without(["vpn/", "wifi/"])
  Console.print("{report.left_out} blocks were left out")

  // Support loads it like any saved image.
  loaded = Heap.open(report.image)
  Console.print("{loaded.count()} block, has the key: {loaded.has("vpn/key")}")
}
```

A block is *private* if its name begins with any of the prefixes, as in a batch. Their order and any repeats make no difference. The export is the image that the heap would have if the private blocks had never been stored, so it shows nothing of their names, contents or sizes. If there are none, it's the heap's image as it stands. It's never refused, but it needs memory for a second image.

**An offset in a crash log may point at another setting in the export.** A block keeps the device's offset unless a private block had displaced it, directly or by way of other blocks. If one had, it goes back toward its home, since an image with a hole wouldn't load, and would show the private block's size. That's common: in 4 KiB heaps with blocks of about 45 bytes, a tenth of them private, 8% of the others moved at 25% full, 20% at half full, and 65% at 90% full. So a crash log should name its settings.

**A log's offsets, beside an export, can show a private block's size.** If the log has "wifi/pass" at byte 86 and the export has it at 65, then 21 bytes of private blocks lay before it.

## How it works
The hash of a name picks one of the homes that lie every 128 bytes through the region. Blocks are ranked by home and then by name. Each lies at its home, or straight after the block before it if that's further on, and those at the end back up, whatever their priority, if they'd fall off. A small directory says where each home's blocks start, so a lookup reads only those. format.stet describes the bytes, and layout.stet the moves.

A batch is first reduced to one change for each name (batch.stet) and a set of prefixes (prefixes.stet), and compared with the heap to see whether it fits (plan.stet). forecast.stet counts what it will move. Only then is it written. The blocks that its prefixes match all go together (sweep.stet), and the rest is done a block at a time, with all that shrinks before all that grows.

A listing jumps between the homes, in the order that order.stet gives.

An export (export.stet) adds up each home's public blocks, lays out a new image for those sizes, and copies each of them straight to its place.

## Speed
These are from bench/main.stet on one machine, with blocks of about 45 bytes. A change is a `put` or a `remove`.

| Full | Mean bytes moved (1 MiB, 256 MiB) | Lookup (1 MiB, 256 MiB) | Change (1 MiB, 256 MiB) |
|-|-|-|-|
| 25% | 20, 20 | 30 ns, 310 ns | 50 ns, 330 ns |
| 50% | 73, 74 | 40 ns, 270 ns | 70 ns, 330 ns |
| 75% | 330, 370 | 45 ns, 280 ns | 120 ns, 450 ns |
| 90% | 2,000, 2,500 | 50 ns, 330 ns | 260 ns, 850 ns |

Movement grows with the sizes of the blocks, and not with the heap. But it goes by the largest blocks that are held, and not by the one in the request. A very large block crowds those behind it, and a small request can move all of it. These are for small requests in a half-full 1 MiB heap that has one such block:

| Its share of the capacity | Mean bytes moved | Most |
|-|-|-|
| 1% | 190 | 19,000 |
| 10% | 7,600 | 160,000 |
| 25% | 28,000 | 330,000 |
| 50% | 70,000 | 490,000 |

In a nearly full heap, one change can move everything. The hash has no secret key, since equal heaps must be identical, so names that are chosen to share a home make requests slow and move many bytes, though never wrong.

Without a prefix, a batch visits only the blocks around its changes, however large the heap is. With one, it looks at every block, and removing by prefixes takes time in proportion to the heap's size, however full it is and however large its blocks are. Clearing a full 256 MiB heap of small blocks takes about 0.3 s.

Storing 100,000 blocks of 32 bytes in an empty 16 MiB heap takes under 0.1 s. But a batch's stores and removals by name are written a block at a time, so the limits above apply to each of those. The same batch took 0.25 s if the heap already had a block of 5% of its size, and 5 to 10 s with one of 25%.

An export reads every block's name twice, and moves nothing aside. It takes about 15 ms for a full 16 MiB heap of 200,000 blocks, even beside a very large one.

### Picking blocks from the list
`blocks()` takes the homes in an order that spreads any stretch of the list evenly over the region. So you can keep or remove the first quarter, say, or copy it to a smaller heap. Listing a half-full heap takes about 20 ns a block at 16 MiB, and 70 ns at 256 MiB. There are two limits.

**Picking from the same part of the list again and again still crowds a heap.** Blocks that share a home are listed together, so a hundredth of the list has only a hundredth of the homes. If you keep refilling a heap and keeping that part, or merge that part of many heaps of one size, blocks pile up at those homes. A half-full 1 MiB cache of 12,000 blocks that always evicts its first listed block moved about 50 bytes a request after 48,000 stores, 110 after 192,000, and 660 after 1,200,000, and that keeps growing. A cache that runs for long should evict by age, or by anything else but the list.

**`blocks().first()` can take as long as listing the whole heap,** since it passes over the empty homes. Emptying a half-full 16 MiB heap by removing its first block again and again took 30 s, and that goes by the square of the size. To empty a heap, use `apply([:remove_prefix("")])`. To remove some of the listed blocks, copy their names in one pass, as in `names = heap.blocks().map(block => copy block.name)`, and then remove those. For that whole heap, it took under 0.1 s.

## What's proved
These hold for every size of heap, every name and contents, and every history.

- **No past.** Two heaps of one size with the same names and contents are identical byte for byte. So nothing shows of a block that was removed or overwritten, or of the order in which blocks were stored. Every byte of the region that's in no block is zero.
- **Blocks read back.** A new heap has no blocks. After `put`, `get` returns what was stored, and after `remove` it returns none. Neither changes what's under any other name. Overwriting a block's contents through `get` leaves the same image as storing them would.
- **What fits.** `put` is refused exactly when the new block and all the others that it would leave add up to more than `capacity()`, and its `NoRoom` gives the block's footprint and the room that those others leave. `remove` returns none only if there's no such block. A refused `put`, or a `remove` that returns none, leaves every byte as it was.
- **Batches.** `apply` is refused exactly when the blocks that its changes would leave add up to more than `capacity()`, and then every byte is left as it was. Otherwise the heap holds just those blocks, and its image is that of any heap of its size with them. `needed`, `available`, `added`, `changed`, `removed` and `moved` are exactly as described above, and three zeros mean that the image is unchanged. `preview` gives the same refusal or the same three counts.
- **A batch that has begun to write finishes,** unless the power fails. That part can't panic, loop forever or allocate memory.
- **Exports.** `Heap.open` accepts every export. An export has each block that isn't private, with its contents, and no other, and `left_out` is the number of private ones. It's identical to any heap of its size with just those blocks, so its bytes show nothing of a private block. A block may have a different offset than on the device, as described above. If `left_out` is 0, it's the heap's image. Exporting only reads the heap.
- **The totals.** `blocks()` lists each block that `get` finds, once, and no other. `count()` is their number, and `room()` is the capacity less their footprints.
- **The bytes moved.** `put` and `remove` return exactly the total footprint of the other blocks that now start somewhere else. That doesn't make it small.
- **What opens.** `Heap.open` accepts every heap's image, and gives back the same bytes and blocks. An image that it accepts is identical to that of any heap of its size with the same blocks, so nothing can hide outside its blocks. A damaged name or contents, or a save that was cut short, may still be accepted. An image that it refuses really has the fault that's reported, at the byte that's named, and is handed to the function that wipes it. That the built code then does wipe it is only tested.
- **No panics.** No bytes can make `Heap.open` panic or loop forever, and no name or contents can make `put` or `remove` do so. Nor can looking up, counting or listing blocks panic. Planning a batch or a preview, and gathering an export's prefixes, aren't proved free of panics, but they happen before anything is written.
- **No copies.** `put`, `remove`, listing, `Heap.open` and `into_image` never allocate memory, so they make no copy of a block elsewhere. Nor does the step of an export that fills the new image. That the rest of an export or a batch makes no copy is only tested. No request changes the image's size.

The claims are in pastless.stet, and those that compare two heaps are in proved.stet. definition.stet says what they mean by an image, its blocks, a batch and a private name, verify.stet what they mean by each fault, and proofs/ has the lemmas. `stet prove` checks them all.

The proofs stop at the image. Secrets can still be left in freed memory, since nothing wipes a dropped heap, or a copy of an image, unless your program says `must wipe memory`. The proofs also say nothing of what's left in registers or on the stack, or of how long a request takes. They rely on the claims of Stet's own libraries, including its XXH64.

## What's only tested
- That little moves on average at moderate fullness, with blocks of up to 2 KB. Beside a very large block that isn't so, as the second table shows.
- That keeping or removing a stretch of the listed blocks doesn't crowd a heap, within the limit above, and that their order depends only on the names and the heap's size.
- That the built code works on the largest image, up to its last byte, including an export, and that small requests and batches are still quick there.
- That removing by prefixes is quick, including in full heaps, beside very large blocks, and with long names and prefixes of many sizes.
- That batches of 100,000 changes are quick at moderate fullness, including those with as many prefixes.
- That a batch or a preview leaves no copy of a name or contents in freed memory. The tests check that it allocates exactly as much, however long those are, however large the heap is, and however many blocks it removes or moves. They don't search the freed memory itself.
- That no name or contents of a refused image is left in a built program's memory, whatever its fault, and that `must wipe memory` does the same for a dropped heap. These tests do search the memory.
- That this page's examples run and make no silent copy, and that its way of saving and loading turns away torn and damaged images.
- That a batch of one change gives the same numbers as the single request.
- That a block keeps its offset in an export if there's no private block among those that lie end to end with it.
- That an export of a full heap is quick, and that it doesn't copy its prefixes, which may be whole names. Apart from its image, it allocates exactly as much, however long those are.

As a check on the definitions themselves, the heap is also compared with a plain version that lays its blocks out from nothing, after each of thousands of requests, batches and exports. That includes 64 KiB heaps with certificates among their settings, a block that takes all the room in 256 KiB, very long names, and hundreds of names with one home.

## What's checked at run time
`Heap.new` panics if its size is out of range, and `Heap.open` checks the whole of each image that it's given. The built code also keeps some checks on its offsets, which the proofs show can't fail.
