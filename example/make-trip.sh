#!/bin/sh
# Makes the folder trip, with pretend pictures from three cameras, for the examples in README.md.
set -eu

# shoot NAME CAMERA TIME
shoot() {
  echo "raw $1" > "trip/$1.CR3"
  echo "preview $1" > "trip/$1.JPG"
  cat > "trip/$1.xmp" <<END
<x:xmpmeta xmlns:x="adobe:ns:meta/">
 <rdf:RDF xmlns:rdf="http://www.w3.org/1999/02/22-rdf-syntax-ns#">
  <rdf:Description xmlns:exif="http://ns.adobe.com/exif/1.0/" exif:DateTimeOriginal="$3"
    xmlns:tiff="http://ns.adobe.com/tiff/1.0/" tiff:Model="$2"/>
 </rdf:RDF>
</x:xmpmeta>
END
}

# This fails if there's a trip already, which may hold real pictures.
mkdir trip
mkdir trip/canon trip/fuji trip/phone
shoot canon/IMG_1 'Canon EOS R6' 2026-07-14T09:00:00
shoot canon/IMG_2 'Canon EOS R6' 2026-07-15T23:30:00
shoot fuji/DSCF1 X-T5 2026-07-14T12:00:00
shoot fuji/DSCF2 X-T5 2026-07-15T12:00:10
shoot fuji/DSCF3 X-T5 2026-07-16T12:00:20
shoot phone/PXL_1 'Pixel 8' 2026-07-14T10:03:07.45+02:00
