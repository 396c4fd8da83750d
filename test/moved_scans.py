#!/usr/bin/env python3
# Moves a folder of scans that all have one time and one size, so that each is like every record.
import os
import resource
import sys
from datetime import datetime

sys.dont_write_bytecode = True
from folder import run, shoot, snapshot


def cpu_seconds(*arguments):
    before = resource.getrusage(resource.RUSAGE_CHILDREN)
    run(*arguments)
    after = resource.getrusage(resource.RUSAGE_CHILDREN)
    return after.ru_utime + after.ru_stime - before.ru_utime - before.ru_stime


for number in range(4000):
    shoot(f"trip/scans/{number:04}", "Scanner", datetime(2000, 1, 1))
untouched = snapshot("trip")
uncorrected = cpu_seconds("status", "trip")
run("apply", "trip", "scans/0000=1987-07-14T12:00Z")

in_place = cpu_seconds("status", "trip")
assert in_place < 4 * uncorrected + 1, (uncorrected, in_place)
os.rename("trip/scans", "trip/1987")
moved = cpu_seconds("status", "trip")
assert moved < 4 * in_place + 1, (in_place, moved)

run("undo", "trip")
os.rename("trip/1987", "trip/scans")
assert snapshot("trip") == untouched

# The images move off, and leave their sidecars behind.
run("apply", "trip", "scans/0000=1987-07-14T12:00Z")
for name in os.listdir("trip/scans"):
    if not name.endswith(".xmp"):
        os.renames(f"trip/scans/{name}", f"trip/.images/{name}")
left = cpu_seconds("status", "trip")
assert left < 4 * in_place + 1, (in_place, left)
