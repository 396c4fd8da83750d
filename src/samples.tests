// Sidecars and times for the other tests.
import ./naming { Naming }
import ./stamp { Stamp }

pub fn stamp_of(text: Str) -> Stamp { Stamp.parse(text) else panic("a test's time is valid") }

pub fn hour(number: Int) -> Stamp { stamp_of("2026-07-14T{number.zero_pad(2)}:00:00") }

pub fn xmp_with(attributes: Str, elements: Str = "") -> Text {
  """
    <x:xmpmeta xmlns:x="adobe:ns:meta/">
     <rdf:RDF xmlns:rdf="http://www.w3.org/1999/02/22-rdf-syntax-ns#">
      <rdf:Description rdf:about=""
        xmlns:exif="http://ns.adobe.com/exif/1.0/"
        xmlns:aux="http://ns.adobe.com/exif/1.0/aux/"
        xmlns:tiff="http://ns.adobe.com/tiff/1.0/"
        xmlns:xmp="http://ns.adobe.com/xap/1.0/"
        xmlns:photoshop="http://ns.adobe.com/photoshop/1.0/"
        {attributes}>{elements}
      </rdf:Description>
     </rdf:RDF>
    </x:xmpmeta>
    """
}

// A camera such as "R6 #123" has a serial number.
pub fn xmp_of(camera: Str, time: Str) -> Text {
  (model, number) = camera.cut_text(" #")
  serial = number.map(each => " aux:SerialNumber=\"{each}\"") else ""
  xmp_with("tiff:Model=\"{model}\"{serial} exif:DateTimeOriginal=\"{time}\" xmp:Rating=\"3\"")
}

pub fn naming_of(camera: Str) -> Naming {
  (model, serial) = camera.cut_text(" #")
  Naming { model: if model.is_empty() { none } else { model }, serial }
}
