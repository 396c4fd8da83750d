#!/usr/bin/env python3
# Tries names, modes and kinds of file that a real disk can hold.
import os
import subprocess
import sys
from datetime import datetime, timezone

sys.dont_write_bytecode = True
from folder import PROGRAM, expect_time, run, shoot, snapshot

names = ["trip/a=b c", "trip/" + "n" * 251, os.fsdecode(b"trip/caf\xe9/\xff"), "trip/line\nbreak"]
for name in names:
    shoot(name, "Canon", datetime(2026, 7, 14, 9))
os.chmod(names[0] + ".CR3", 0o444)
os.chmod(names[0] + ".xmp", 0o440)
shoot("outside/IMG_1", "Canon", datetime(2026, 7, 14, 9))
os.symlink("../outside", "trip/elsewhere")
untouched = snapshot(".")
correction = ["apply", "trip", "a=b c.CR3=1969-07-20T20:17:40.5Z"]

# A pipe or a link among a picture's files is refused, and isn't opened.
for make in [os.mkfifo, lambda path: os.symlink("../outside/IMG_1.xmp", path)]:
    make(names[0] + ".JPG.xmp")
    refusal = subprocess.run([PROGRAM, *correction], capture_output=True, timeout=60)
    assert refusal.returncode == 1 and b"a link or a special file" in refusal.stderr, refusal
    os.remove(names[0] + ".JPG.xmp")
    assert snapshot(".") == untouched

run(*correction)
for name in names:
    expect_time(name, datetime(1969, 7, 20, 20, 17, 40, 500_000, tzinfo=timezone.utc))
corrected = snapshot(".")
assert all(corrected[path][2] == was[2] for path, was in untouched.items())
assert all(corrected[path] == was for path, was in untouched.items() if "outside" in path)

run("undo", "trip")
assert snapshot(".") == untouched
