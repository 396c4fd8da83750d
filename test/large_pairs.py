#!/usr/bin/env python3
# Pairs each picture of a large card with a phone's, which the same command corrects, with a kill.
import os
import sys
from datetime import datetime, timedelta, timezone

sys.dont_write_bytecode = True
from folder import expect_time, kill_once_changed, run, shoot, shoot_to_card, snapshot

count = int(os.environ.get("PICTURES", 5000)) // 2
start = datetime(2026, 7, 14, 9)
true_start = datetime(2026, 7, 14, 16, tzinfo=timezone(timedelta(hours=9)))
true_gap = timedelta(milliseconds=59_993)

for number in range(count):
    shoot_to_card(f"trip/card/DSC_{number}", start + timedelta(minutes=number))
    shoot(f"trip/phone/PXL_{number}", "Pixel", start + number * true_gap)
untouched = snapshot("trip")
pairs = [f"card/DSC_{number}.NEF=phone/PXL_{number}.JPG" for number in range(count)]

kill_once_changed("trip/card/DSC_0", "apply", "trip", *pairs, f"phone/PXL_0={true_start.isoformat()}")
run("apply", "trip", *pairs)
for number in range(count):
    expect_time(f"trip/card/DSC_{number}", true_start + number * true_gap, [".NEF", ".JPG", ".xmp"])
    expect_time(f"trip/phone/PXL_{number}", true_start + number * true_gap)

card = snapshot("trip/card")
run("undo", "trip", "Pixel")
assert snapshot("trip/card") == card

run("undo", "trip")
assert snapshot("trip") == untouched
