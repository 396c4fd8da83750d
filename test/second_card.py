#!/usr/bin/env python3
# Adds a second card after the first was corrected. Their raw files are all one size, and a third of
# the new pictures show the very time that an old one was given.
import os
import sys
from datetime import datetime, timedelta, timezone

sys.dont_write_bytecode = True
from folder import expect_time, run, shoot, snapshot

count = 1500
start = datetime(2026, 7, 14, 9, tzinfo=timezone(timedelta(hours=2)))
shift = timedelta(hours=6)
first = {f"trip/one/IMG_{1000 + at}": start + timedelta(seconds=6 * at) for at in range(count)}
second = {f"trip/two/IMG_{3000 + at}": start + shift + timedelta(seconds=4 * at) for at in range(count)}
correction = ["apply", "trip", f"one/IMG_1000={(start + shift).isoformat()}"]
raw_only = [".CR3", ".xmp"]


def add_card(card):
    """Its files keep the modification times that the camera gave them."""
    for name, time in card.items():
        shoot(name, "R6", time)
        os.remove(name + ".JPG")
        for suffix in raw_only:
            os.utime(name + suffix, (time.timestamp(), time.timestamp()))


add_card(first)
untouched = snapshot("trip/one")
run(*correction)

add_card(second)
untouched |= snapshot("trip/two")
run(*correction)
for name, time in (first | second).items():
    expect_time(name, time + shift, raw_only)

run("undo", "trip")
assert snapshot("trip") == untouched
