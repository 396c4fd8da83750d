#!/usr/bin/env python3
# Copies a picture among images of 8 GB, which would take many seconds to read whole.
import os
import resource
import sys
from datetime import datetime, timezone

sys.dont_write_bytecode = True
from folder import expect_time, run, shoot

raw_only = [".CR3", ".xmp"]


def shoot_large(name, hour, ending):
    """The raw file is sparse, and only its last bytes tell it from the others."""
    shoot(name, "R6", datetime(2026, 7, 14, hour))
    os.remove(name + ".JPG")
    with open(name + ".CR3", "wb") as file:
        file.seek(8 * 10**9)
        file.write(ending)


shoot_large("trip/1", 9, b"one")
run("apply", "trip", "1=2026-07-14T10:00Z")
shoot_large("trip/copy", 10, b"one")
shoot_large("trip/new", 10, b"two")
run("apply", "trip", "1=2026-07-14T10:00Z")
usage = resource.getrusage(resource.RUSAGE_CHILDREN)
assert usage.ru_utime + usage.ru_stime < 2, usage

expect_time("trip/copy", datetime(2026, 7, 14, 10, tzinfo=timezone.utc), raw_only)
expect_time("trip/new", datetime(2026, 7, 14, 11, tzinfo=timezone.utc), raw_only)
