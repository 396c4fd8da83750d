#!/usr/bin/env python3
# Moves two large cards whose pictures name no camera, and share their names and their seconds.
import os
import sys
from datetime import datetime, timedelta, timezone

sys.dont_write_bytecode = True
from folder import expect_time, run, shoot, snapshot

count = int(os.environ.get("PICTURES", 5000)) // 2
start = datetime(2026, 7, 14, 9)
true_start = datetime(2026, 7, 14, 10, tzinfo=timezone.utc)
known = [f"{card}/IMG_0={true_start.isoformat()}" for card in ("card", "spare")]


def swap_cards():
    os.rename("trip/card", "trip/aside")
    os.rename("trip/spare", "trip/card")
    os.rename("trip/aside", "trip/spare")


for card in ("card", "spare"):
    for number in range(count):
        shoot(f"trip/{card}/IMG_{number}", "", start + timedelta(minutes=number))
untouched = snapshot("trip")

run("apply", "trip", *known)
swap_cards()
assert run("apply", "trip", *known).count(f"changed 0 of {count:,} pictures") == 2
for number in range(count):
    expect_time(f"trip/card/IMG_{number}", true_start + timedelta(minutes=number))

swap_cards()
run("undo", "trip")
assert snapshot("trip") == untouched
