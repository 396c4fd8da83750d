// Images with Exif data, for the other tests.

// An empty value is left out.
pub data Shot {
  time: Text = "2026:07:14 09:00:00",
  subseconds: Text = "",
  offset: Text = "",
  make: Text = "NIKON",
  model: Text = "NIKON Z 6",
  serial: Text = "6001",
  pixels: Text = "",
}

pub const nikon = "NIKON Z 6 #6001"

type Entries = List<(Int, Text)>

fn Shot.main_entries(self) -> Entries { [(0x010f, @make), (0x0110, @model)] }

fn Shot.exif_entries(self) -> Entries {
  [(0x9003, @time), (0x9011, @offset), (0x9291, @subseconds), (0xa431, @serial)]
}

pub fn Shot.tiff(self, signature: Str = "II*\0") -> List<u8> {
  exif = directory(signature, 8, @exif_entries())
  start = 8 + exif.size
  main = directory(signature, start, @main_entries(), exif_start: 8)
  concat([signature, number(signature, start, 4), exif, main, @pixels])
}

fn number(signature: Str, value: Int, size: Int) -> List<u8> {
  bytes = copy u64(value).le_bytes()[..size]
  if signature.starts_with("II") { bytes } else { bytes.reversed() }
}

// The entries, followed by the values that don't fit in them.
fn directory(signature: Str, start: Int, entries: Entries, exif_start: Int? = none) -> List<u8> {
  present = entries.filter(entry => not entry.1.is_empty())
  count = present.size + if exif_start is none { 0 } else { 1 }
  var bytes = number(signature, count, 2), values = List<u8>()
  for (tag, text) in present {
    for (value, size) in [(tag, 2), (2, 2), (text.size + 1, 4)] {
      bytes += number(signature, value, size)
    }

    if text.size < 4 {
      bytes.extend(text + "\0".repeat(4 - text.size))
    } else {
      bytes += number(signature, start + 6 + 12 * count + values.size, 4)
      values.extend("{text}\0")
    }
  }

  if exif_start is some(at) {
    for (value, size) in [(0x8769, 2), (4, 2), (1, 4), (at, 4)] {
      bytes += number(signature, value, size)
    }
  }

  concat([bytes, "\0\0\0\0", values])
}
