#!/usr/bin/env python3
# Searches a built program's memory for what a refused image held. Only built code can show that,
# since an optimizer may drop a write to memory that's about to be freed.
import os
import random
import subprocess
import sys
import tempfile

if not os.path.exists("/proc/self/mem"):
    with open(os.environ["SKIP_FILE"], "w") as reason:
        reason.write("this system has no /proc to read a program's memory by")
    sys.exit(0)

folder = tempfile.TemporaryDirectory()
program, path = folder.name + "/open_image", folder.name + "/image"


def build(name):
    subprocess.run(["stet", "build", f"tests/programs/{name}.stet", "-o", program], check=True)


def image_of(size, name, contents):
    subprocess.run([program, path, str(size), name, contents], check=True)
    with open(path, "rb") as file:
        return file.read()


def found_in(child, secrets):
    found = set()
    with open(f"/proc/{child.pid}/maps") as maps, open(f"/proc/{child.pid}/mem", "rb", 0) as memory:
        for line in maps:
            span, access = line.split()[:2]
            if access.startswith("rw"):
                start, end = (int(address, 16) for address in span.split("-"))
                part = os.pread(memory.fileno(), end - start, start)
                found.update(secret for secret in secrets if secret.encode() in part)
    return found


# Returns the fault that was reported, or "loaded" if the heap was opened and dropped.
def hand_over(image, secrets):
    with open(path, "wb") as file:
        file.write(bytes(byte ^ 0xFF for byte in image))
    pipes = {"stdin": subprocess.PIPE, "stdout": subprocess.PIPE}
    with subprocess.Popen([program, path], text=True, **pipes) as child:
        assert child.stdout.readline() == "held\n"
        assert found_in(child, secrets) == set(secrets), "the search misses an image that's held"
        print(file=child.stdin, flush=True)
        fault = child.stdout.readline().strip()
        left = found_in(child, secrets)
        assert not left, f"{left} is still in memory after: {fault}"
        return fault


def flipped(image, at):
    return image[:at] + bytes([image[at] ^ 1]) + image[at + 1 :]


build("open_image")
bad_header = "the header doesn't match the image"
password = "correct horse battery staple"
image = image_of(4096, "wifi/pass", password)
assert hand_over(flipped(image, 4095), [password]) == "byte 4095 is in no block, but isn't zero"
assert hand_over(flipped(image, 0), [password]) == bad_header
assert hand_over(image[:-1], [password]) == bad_header

# Whatever the fault and the size, no part of a name or contents is left. Both repeat a short word,
# so a wipe that misses some of the block shows too.
draw = random.Random(1)
faults = set()
for case in range(150):
    size = draw.choice([124, 300, 4096, 20_000, 100_000])
    secrets = [f"name{case:04}", f"text{case:04}"]
    name, contents = (word * draw.randint(2, size // 24) for word in secrets)
    image = image_of(size, name, contents)
    block = image.index(name.encode()) - 8
    end = block + 8 + len(name) + len(contents)
    damaged = draw.choice([
        flipped(image, draw.randrange(16)),
        flipped(image, 16 + draw.randrange(8)),
        flipped(image, block + draw.choice([3, 7])),
        flipped(image, size - 1 if end < size else block - 1),
        image[: draw.randint(end, size) - 1],
        image + bytes(draw.randint(1, 200)),
        "".join(secrets).encode(),  # This is too short to have a header and a directory.
    ])
    fault = hand_over(damaged, secrets)
    assert fault != "loaded"
    faults.add("".join(letter for letter in fault if not letter.isdigit()))

assert len(faults) == 4, f"only these kinds of fault were tried: {faults}"

# A heap that's dropped is only wiped if the program asks for that.
build("open_image_wiping")
assert hand_over(image_of(4096, "wifi/pass", password), [password]) == "loaded"
