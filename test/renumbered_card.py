#!/usr/bin/env python3
# Renumbers every image of a large corrected card, and then the sidecars too.
import os
import subprocess
import sys
from datetime import datetime, timedelta

sys.dont_write_bytecode = True
from folder import PROGRAM, run, shoot_to_card, snapshot

count = int(os.environ.get("PICTURES", 5000))
correction = ["apply", "trip", "card/DSC_1=2026-07-14T12:00Z"]


def renumber(suffixes):
    for number in reversed(range(count)):
        for suffix in suffixes:
            os.rename(f"trip/card/DSC_{number}{suffix}", f"trip/card/DSC_{number + 1}{suffix}")


for number in range(count):
    shoot_to_card(f"trip/card/DSC_{number}", datetime(2026, 7, 14, 9) + timedelta(minutes=number))
untouched = snapshot("trip")
run(*correction)

renumber([".NEF", ".JPG"])
before = snapshot("trip")
for command in [correction, ["undo", "trip"]]:
    outcome = subprocess.run([PROGRAM, *command], capture_output=True, text=True)
    assert outcome.returncode == 1
    assert outcome.stderr.count("another shot's sidecar") == 2 * (count - 1)
assert snapshot("trip") == before

renumber([".xmp"])
run("undo", "trip")
assert sorted(snapshot("trip").values()) == sorted(untouched.values())
