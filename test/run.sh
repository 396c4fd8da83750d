#!/bin/sh
# Runs the built program, $PROGRAM, on a real disk. It starts in an empty folder.
set -eu

# shoot NAME CAMERA TIME
shoot() {
  echo "raw $1" > "trip/$1.CR3"
  echo "preview $1" > "trip/$1.JPG"
  cat > "trip/$1.xmp" <<END
<x:xmpmeta xmlns:x="adobe:ns:meta/">
 <rdf:RDF xmlns:rdf="http://www.w3.org/1999/02/22-rdf-syntax-ns#">
  <rdf:Description xmlns:exif="http://ns.adobe.com/exif/1.0/" exif:DateTimeOriginal="$3"
    xmlns:tiff="http://ns.adobe.com/tiff/1.0/" tiff:Model="$2"/>
 </rdf:RDF>
</x:xmpmeta>
END
}

mkdir -p trip/canon trip/fuji
shoot canon/IMG_1 'Canon EOS R6' 2026-07-14T09:00:00
shoot canon/IMG_2 'Canon EOS R6' 2026-07-15T23:30:00

"$PROGRAM" status trip | grep -qx 'Canon EOS R6: 2 pictures, not corrected'
