// Two routers end up with the same settings by different routes, and so with the same image.
import pastless { Heap }

const memory_size = 312

fn set(edit settings: Heap, name: Str, value: Str) {
  moved = settings.put(name, value) catch refusal {
    Console.print("  {name} was refused: {refusal}")
    return
  }

  Console.print("  set {name}, moving {moved} bytes")
}

fn forget(edit settings: Heap, name: Str) {
  if settings.remove(name) is some(moved) {
    Console.print("  removed {name}, moving {moved} bytes")
  }
}

// Shows zeros as dots, and other bytes that aren't text as stars.
fn dump(image: [u8]) {
  for row in image.chunks(52) {
    shown =
      row.map(byte => if byte == 0 { '.' } else if byte is ' '..='~' { byte } else { u8('*') })
    Console.print("  | {shown.utf8_lossy()} |")
  }
}

fn main() {
  Console.print("A second-hand router:")
  var used = Heap.new(memory_size)
  set(edit used, "wifi", "Smith family")
  set(edit used, "password", "correct horse battery staple")
  set(edit used, "owner", "jo.smith@example.com")
  set(edit used, "channel", "11")
  set(edit used, "banner", "Welcome! ".repeat(20))
  dump(used.image())

  Console.print("Its new owner changes it:")
  forget(edit used, "owner")
  set(edit used, "password", "espresso")
  set(edit used, "wifi", "Corner Cafe")
  dump(used.image())

  Console.print("A new router:")
  var fresh = Heap.new(memory_size)
  set(edit fresh, "channel", "11")
  set(edit fresh, "password", "espresso")
  set(edit fresh, "wifi", "Corner Cafe")
  dump(fresh.image())

  Console.print("Identical: {used.image() == fresh.image()}. The image holds:")
  loaded = Heap.open(used.into_image())
  for block in loaded.blocks() {
    Console.print("  {block.name.utf8_lossy()} = {block.contents.utf8_lossy()}")
  }
}
