#!/usr/bin/env python3
# Tries the README's examples in a program that adds the package, as a user's would.
import os
import re
import subprocess
import tempfile

package = os.getcwd()
folder = tempfile.TemporaryDirectory()


def run(*command, cwd=folder.name):
    done = subprocess.run(command, cwd=cwd, text=True, capture_output=True)
    assert done.returncode == 0, f"{' '.join(command)} failed:\n{done.stdout}{done.stderr}"
    return done.stdout


def expect_no_copy(file, cwd=folder.name):
    copies = run("stet", "check", file, "--copies", cwd=cwd)
    assert "No line here makes an automatic copy" in copies, copies


def build_and_run(source):
    with open(folder.name + "/src/main.stet", "w") as file:
        file.write(source)
    run("stet", "build", "src/main.stet", "--dev", "-o", "example")
    run("./example")


run("stet", "new", ".", "tool", "empty")
run("stet", "add", package, "local/pastless")
with open("README.md") as readme:
    examples = re.findall(r"```stet\n(.*?)```", readme.read(), re.DOTALL)

assert examples
for example in examples:
    build_and_run(example)
    expect_no_copy("src/main.stet")

expect_no_copy("demo/main.stet", cwd=package)
