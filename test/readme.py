#!/usr/bin/env python3
# Tries the README's examples in a program that adds the package, as a user's would.
import os
import re
import subprocess
import tempfile

package = os.getcwd()
folder = tempfile.TemporaryDirectory()


def run(*command, cwd=folder.name):
    done = subprocess.run(command, cwd=cwd, text=True, capture_output=True)
    assert done.returncode == 0, f"{' '.join(command)} failed:\n{done.stdout}{done.stderr}"
    return done.stdout


def expect_no_copy(file, cwd=folder.name):
    copies = run("stet", "check", file, "--copies", cwd=cwd)
    assert "No line here makes an automatic copy" in copies, copies


def build_and_run(source):
    with open(folder.name + "/src/main.stet", "w") as file:
        file.write(source)
    run("stet", "needs", "--fix")
    run("stet", "build", "src/main.stet", "--dev", "-o", "example")
    return run("./example")


run("stet", "new", ".", "tool", "empty")
run("stet", "add", package, "local/pastless")
with open("README.md") as readme:
    page = readme.read()

examples = re.findall(r"```stet\n(.*?)```", page, re.DOTALL)
outputs = re.findall(r"```text\n(.*?)```", page, re.DOTALL)
assert examples and len(examples) == len(outputs), "each example should have its output"
for example, shown in zip(examples, outputs):
    printed = build_and_run(example)
    assert printed == shown, f"an example printed:\n{printed}"
    expect_no_copy("src/main.stet")

expect_no_copy("demo/main.stet", cwd=package)

# This takes the place of all that comes after `load` in the example that saves and loads.
damaged_saves = """
fn loads(expected: [u8]) -> Bool {
  loaded = load("saved") catch _ { return false }
  if loaded.image() != expected { panic("a damaged save was loaded") }
  true
}

// Whichever of the two the checksum was saved for, only that image may load.
fn check_load(before: Heap, after: Heap, damaged: [u8]) {
  for heap in [before, after] {
    save(heap, "saved")
    if not loads(heap.image()) { panic("a whole save was turned away") }
    io.save("saved/image", damaged, durable: false)
    if loads(heap.image()) != (damaged == heap.image()) { panic("the image wasn't replaced") }
  }
}

fn check_torn(before: Heap, changes: [pastless.Change], written: Int) {
  var after = copy before
  _ = after.apply(changes)
  check_load(before, after, concat([after.image()[..written], before.image()[written..]]))
}

fn check_flipped(heap: Heap, at: Int, bit: Int) {
  var image = copy heap.image()
  image[at] ^= u8(1) << bit
  check_load(heap, heap, image)
}

fn main() {
  var vpn = Heap.new(4096), wifi = Heap.new(4096)
  _ = vpn.apply([:store("vpn/cert", "old cert"), :store("vpn/key", "old key")])
  profile: List<pastless.Change> = [:store("vpn/cert", "new cert"), :store("vpn/key", "new key")]
  check_torn(vpn, profile, 1536)

  _ = wifi.put("wifi/pass", "SECRET")
  banner = List.filled(1500, u8('#'))
  check_torn(wifi, [:store("banner", banner)], 3072)

  small = device(124)
  check_flipped(small, (small.image().find_bytes("vpn/key") else panic("no key")) + 3, 0)

  // Nor may a save that's cut short at any page, or damage to any byte.
  for written in 0..=4096 by 256 {
    check_torn(vpn, profile, written)
    check_torn(wifi, [:store("banner", banner)], written)
    check_load(vpn, wifi, vpn.image()[..written])
  }

  for at in 0..124 { check_flipped(small, at, at % 8) }
}
"""

saving = [example for example in examples if "fn load(" in example]
assert len(saving) == 1, "the README should have one way to save and load"
with open("tests/device.stet") as source, open(folder.name + "/src/device.stet", "w") as file:
    file.write(source.read().replace("import pastless", "import local/pastless"))
save_and_load = saving[0].split("fn show(")[0]
save_and_load = save_and_load.replace("import xxh", "import xxh\nimport ./device { device }")
build_and_run(save_and_load + damaged_saves)
