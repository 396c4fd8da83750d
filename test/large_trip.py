#!/usr/bin/env python3
# Corrects a large trip on a real disk, killing the program as it works, and then undoes it all.
import os
import sys
from datetime import datetime, timedelta, timezone

sys.dont_write_bytecode = True
from folder import expect_time, kill_once_changed, run, shoot, snapshot

count = int(os.environ.get("PICTURES", 5000))
names = [f"trip/day{number // 700}/IMG_{number}" for number in range(count)]
start = datetime(2026, 7, 14, 9)
true_start = datetime(2026, 7, 14, 16, tzinfo=timezone(timedelta(hours=9)))


def true_time(number):
    return true_start + timedelta(milliseconds=59_993 * number)


for number, name in enumerate(names):
    shoot(name, "Canon", start + timedelta(minutes=number))
untouched = snapshot("trip")
known = [f"{names[at][5:]}={true_time(at).isoformat()}" for at in (0, count - 1)]

kill_once_changed(names[0], "apply", "trip", "day0/IMG_0=2020-01-01T00:00Z")
kill_once_changed(names[700], "apply", "trip", *known)
run("resume", "trip")
for number, name in enumerate(names):
    expect_time(name, true_time(number))

corrected = snapshot("trip")
assert all(corrected[path][0] == was[0] for path, was in untouched.items() if path[-4:] != ".xmp")
assert f"changed 0 of {count:,} pictures" in run("apply", "trip", *known)
assert snapshot("trip") == corrected

kill_once_changed(names[0], "undo", "trip")
run("resume", "trip")
assert snapshot("trip") == untouched
