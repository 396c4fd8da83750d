#!/bin/sh
# Checks what the built program, $PROGRAM, does to the example trip's files. It starts in an empty
# folder.
set -eu

sh "$(dirname "$0")/../example/make-trip.sh"
cp -a trip untouched

# expect_time NAME TIME
expect_time() {
  grep -qF "exif:DateTimeOriginal=\"$2\"" "trip/$1.xmp"
  for file in "trip/$1".*; do [ "$(stat -c %Y "$file")" = "$(date -d "$2" +%s)" ]; done
}

"$PROGRAM" status trip | grep -qx 'Canon EOS R6: 2 pictures, not corrected'

"$PROGRAM" apply trip --dry-run canon/IMG_1.CR3=2026-07-14T10:00:00+02:00
diff -r untouched trip

"$PROGRAM" apply trip canon/IMG_1.CR3=2026-07-14T10:00:00+02:00 \
  fuji/DSCF1.JPG=2026-07-14T12:00:00+02:00 fuji/DSCF3.JPG=2026-07-16T12:00:00+02:00
"$PROGRAM" resume trip
expect_time canon/IMG_2 2026-07-16T00:30:00+02:00
expect_time fuji/DSCF2 2026-07-15T12:00:00+02:00

"$PROGRAM" apply trip canon/IMG_1.CR3=phone/PXL_1.jpg
expect_time canon/IMG_1 2026-07-14T10:03:07.450+02:00
diff -r untouched/phone trip/phone

"$PROGRAM" undo trip "Canon EOS R6"
diff -r untouched/canon trip/canon
expect_time fuji/DSCF2 2026-07-15T12:00:00+02:00

"$PROGRAM" undo trip
diff -r untouched trip
