#!/usr/bin/env python3
# Corrects an image of 8 GB among others that are built to make a reader loop or run out of memory.
import os
import resource
import struct
import sys
from datetime import datetime, timezone

sys.dont_write_bytecode = True
from folder import expect_time, run, tiff

header = b"II*\0" + struct.pack("<I", 8)
images = {
    "good.NEF": tiff(datetime(2026, 7, 14, 9)),
    "loop.NEF": header + struct.pack("<HHHIII", 1, 0x8769, 4, 1, 8, 8),
    "huge_values.NEF": header + b"\xff\xff" + struct.pack("<HHII", 0x010F, 2, 2**32 - 1, 8) * 65535,
    "fill.JPG": b"\xff\xd8" + b"\xff" * 10**7,
    "segments.JPG": b"\xff\xd8" + b"\xff\xe1\0\2" * 10**6,
    "boxes.CR3": b"\0\0\0\x0cftypcrx " + b"\0\0\0\x08free" * 10**6,
    "long_box.CR3": b"\0\0\0\x0cftypcrx \0\0\0\1moov" + b"\xff" * 8,
    "itself.RAF": b"FUJIFILMCCD-RAW ".ljust(88, b"\0") + b"\xff" * 4,
}

os.mkdir("trip")
os.mkfifo("trip/pipe.JPG")
for name, start in images.items():
    with open(f"trip/{name}", "wb") as file:
        file.write(start)
        file.truncate(8 * 10**9)

assert "changed 1 of 1 picture" in run("apply", "trip", "good=2026-07-14T10:00Z")
expect_time("trip/good", datetime(2026, 7, 14, 10, tzinfo=timezone.utc), [".NEF", ".xmp"])
usage = resource.getrusage(resource.RUSAGE_CHILDREN)
assert usage.ru_utime + usage.ru_stime < 5, usage
