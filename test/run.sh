#!/bin/sh
# Runs the README's examples with the built program, $PROGRAM. It starts in an empty folder.
set -eu

# shoot NAME CAMERA TIME
shoot() {
  echo "raw $1" > "trip/$1.CR3"
  echo "preview $1" > "trip/$1.JPG"
  cat > "trip/$1.xmp" <<END
<x:xmpmeta xmlns:x="adobe:ns:meta/">
 <rdf:RDF xmlns:rdf="http://www.w3.org/1999/02/22-rdf-syntax-ns#">
  <rdf:Description xmlns:exif="http://ns.adobe.com/exif/1.0/" exif:DateTimeOriginal="$3"
    xmlns:tiff="http://ns.adobe.com/tiff/1.0/" tiff:Model="$2"/>
 </rdf:RDF>
</x:xmpmeta>
END
}

mkdir -p trip/canon trip/fuji trip/phone
shoot canon/IMG_1 'Canon EOS R6' 2026-07-14T09:00:00
shoot canon/IMG_2 'Canon EOS R6' 2026-07-15T23:30:00
shoot fuji/DSCF1 X-T5 2026-07-14T12:00:00
shoot fuji/DSCF2 X-T5 2026-07-15T12:00:10
shoot fuji/DSCF3 X-T5 2026-07-16T12:00:20
shoot phone/PXL_1 'Pixel 8' 2026-07-14T10:03:07.45+02:00
cp -a trip untouched

# expect_time NAME TIME
expect_time() {
  grep -qF "exif:DateTimeOriginal=\"$2\"" "trip/$1.xmp"
  for file in "trip/$1".*; do [ "$(stat -c %Y "$file")" = "$(date -d "$2" +%s)" ]; done
}

"$PROGRAM" status trip | grep -qx 'Canon EOS R6: 2 pictures, not corrected'

"$PROGRAM" apply trip --dry-run canon/IMG_1.CR3=2026-07-14T10:00:00+02:00
diff -r untouched trip

"$PROGRAM" apply trip canon/IMG_1.CR3=2026-07-14T10:00:00+02:00 \
  fuji/DSCF1.JPG=2026-07-14T12:00:00+02:00 fuji/DSCF3.JPG=2026-07-16T12:00:00+02:00
"$PROGRAM" resume trip
expect_time canon/IMG_2 2026-07-16T00:30:00+02:00
expect_time fuji/DSCF2 2026-07-15T12:00:00+02:00

"$PROGRAM" apply trip canon/IMG_1.CR3=phone/PXL_1.jpg
expect_time canon/IMG_1 2026-07-14T10:03:07.450+02:00
diff -r untouched/phone trip/phone

"$PROGRAM" undo trip "Canon EOS R6"
diff -r untouched/canon trip/canon
expect_time fuji/DSCF2 2026-07-15T12:00:00+02:00

"$PROGRAM" undo trip
diff -r untouched trip
