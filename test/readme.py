#!/usr/bin/env python3
# Runs each command in README.md's console blocks, and checks that it prints just what's shown.
import os
import re
import subprocess
from pathlib import Path

project = Path(__file__).resolve().parent.parent
os.mkdir("out")
os.symlink(os.environ["PROGRAM"], "out/shift-photo-times")
os.symlink(project / "example", "example")

blocks = re.findall(r"^```console\n(.*?)^```", (project / "README.md").read_text(), re.M | re.S)
examples = re.split(r"^\$ ", "".join(blocks), flags=re.M)[1:]
assert examples
for example in examples:
    command, shown = example.split("\n", 1)
    printed = subprocess.check_output(command, shell=True, stderr=subprocess.STDOUT, text=True)
    assert printed == shown, f"{command} printed:\n{printed}"
