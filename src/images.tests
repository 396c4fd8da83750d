// Images with Exif data, for the other tests.
import codec

// An empty value is left out.
pub data Shot {
  time: Text = "2026:07:14 09:00:00",
  subseconds: Text = "",
  offset: Text = "",
  make: Text = "NIKON",
  model: Text = "NIKON Z 6",
  serial: Text = "6001",
  pixels: Text = "",
}

pub const nikon = "NIKON Z 6 #6001"

type Entries = List<(Int, Text)>

fn Shot.main_entries(self) -> Entries { [(0x010f, @make), (0x0110, @model)] }

fn Shot.exif_entries(self) -> Entries {
  [(0x9003, @time), (0x9011, @offset), (0x9291, @subseconds), (0xa431, @serial)]
}

pub fn Shot.tiff(self, signature: Str = "II*\0") -> List<u8> {
  exif = directory(signature, 8, @exif_entries())
  start = 8 + exif.size
  main = directory(signature, start, @main_entries(), exif_start: 8)
  concat([signature, number(signature, start, 4), exif, main, @pixels])
}

pub fn Shot.jpeg(self) -> List<u8> {
  fill: List<u8> = [0xff]
  concat([
    [0xff, 0xd8],
    segment(0xe0, "JFIF\0"),
    segment(0xe1, "http://ns.adobe.com/xap/1.0/\0"),
    fill,
    segment(0xe1, concat(["Exif\0\0", @tiff("MM\0*")])),
    segment(0xda, "scan"),
  ])
}

fn segment(marker: u8, contents: [u8]) -> List<u8> {
  concat([[0xff, marker], u16(contents.size + 2).be_bytes(), contents])
}

pub fn Shot.raf(self) -> List<u8> {
  jpeg = @jpeg()
  concat(["FUJIFILMCCD-RAW ".pad_end(84), u32(92).be_bytes(), u32(jpeg.size).be_bytes(), jpeg])
}

// Its one entry is its preview.
pub fn Shot.rw2(self) -> List<u8> {
  jpeg = @jpeg()
  var bytes = copy "IIU\0".bytes
  for (value, size) in [(8, 4), (1, 2), (0x2e, 2), (7, 2), (jpeg.size, 4), (26, 4), (0, 4)] {
    bytes += number("II", value, size)
  }

  bytes + jpeg
}

pub fn Shot.cr3(self) -> List<u8> {
  id = codec.from_hex("85c0b687820f11e08111f4ce462b6a48") else panic("it's hex")
  canon = concat([
    id,
    box("CNCV", "CanonCR3"),
    tiff_box("CMT1", @main_entries()),
    tiff_box("CMT2", @exif_entries()),
  ])
  long_box = concat([u32(1).be_bytes(), "free", u64(16).be_bytes()])
  movie = box("uuid", "another maker's box") + box("uuid", canon)
  concat([box("ftyp", "crx isom"), long_box, box("moov", movie), box("mdat", @pixels)])
}

fn box(kind: Str, contents: [u8]) -> List<u8> {
  concat([u32(contents.size + 8).be_bytes(), kind, contents])
}

fn tiff_box(kind: Str, entries: Entries) -> List<u8> {
  box(kind, concat(["II*\0", u32(8).le_bytes(), directory("II", 8, entries)]))
}

fn number(signature: Str, value: Int, size: Int) -> List<u8> {
  bytes = copy u64(value).le_bytes()[..size]
  if signature.starts_with("II") { bytes } else { bytes.reversed() }
}

// The entries, followed by the values that don't fit in them.
fn directory(signature: Str, start: Int, entries: Entries, exif_start: Int? = none) -> List<u8> {
  present = entries.filter(entry => not entry.1.is_empty())
  count = present.size + if exif_start is none { 0 } else { 1 }
  var bytes = number(signature, count, 2), values = List<u8>()
  for (tag, text) in present {
    for (value, size) in [(tag, 2), (2, 2), (text.size + 1, 4)] {
      bytes += number(signature, value, size)
    }

    if text.size < 4 {
      bytes.extend(text + "\0".repeat(4 - text.size))
    } else {
      bytes += number(signature, start + 6 + 12 * count + values.size, 4)
      values.extend("{text}\0")
    }
  }

  if exif_start is some(at) {
    for (value, size) in [(0x8769, 2), (4, 2), (1, 4), (at, 4)] {
      bytes += number(signature, value, size)
    }
  }

  concat([bytes, "\0\0\0\0", values])
}
