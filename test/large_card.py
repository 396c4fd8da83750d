#!/usr/bin/env python3
# Corrects a large card that has no sidecars, moves its JPEGs away, and undoes it all, with kills.
import os
import sys
from datetime import datetime, timedelta, timezone

sys.dont_write_bytecode = True
from folder import expect_time, kill_once_changed, run, shoot_to_card, snapshot

count = int(os.environ.get("PICTURES", 5000))
names = [f"DSC_{number}" for number in range(count)]
start = datetime(2026, 7, 14, 9)

# DSC_10 was shot in the second that DSC_1 is given, as an export of it would show.
true_start = datetime(2026, 7, 14, 9, 9, tzinfo=timezone.utc)
correction = ["apply", "trip", f"card/DSC_0={true_start.isoformat()}"]

for number, name in enumerate(names):
    shoot_to_card(f"trip/card/{name}", start + timedelta(minutes=number))
untouched = snapshot("trip")

kill_once_changed("trip/card/DSC_0", *correction)
assert run("resume", "trip").startswith('B&H The "One": changed')
for number, name in enumerate(names):
    expect_time(f"trip/card/{name}", true_start + timedelta(minutes=number), [".NEF", ".JPG", ".xmp"])
    os.renames(f"trip/card/{name}.JPG", f"trip/jpg/{name}.JPG")

assert f"changed {count:,} of {2 * count:,} pictures" in run(*correction)
for number, name in enumerate(names):
    expect_time(f"trip/jpg/{name}", true_start + timedelta(minutes=number), [".JPG", ".xmp"])

kill_once_changed("trip/card/DSC_0", "undo", "trip")
run("resume", "trip")
for name in names:
    os.rename(f"trip/jpg/{name}.JPG", f"trip/card/{name}.JPG")
assert snapshot("trip") == untouched
