import ./images { Shot, nikon }
import ./samples { stamp_of }

fn exif_of(bytes: [u8]) -> Exif? {
  read(bytes.size, (start, size) => copy bytes[start..start + size])
}

const full = Shot { subseconds: "25", offset: "+01:00" }

fn any_format() -> List<u8> {
  tiffs = ["II*\0", "MM\0*", "IIRO", "IIRS", "MMOR", "IIU\0"].map(signature => full.tiff(signature))
  each(tiffs + [full.jpeg(), full.raf(), full.rw2(), full.cr3()])
}

test "each format gives the time and the camera" {
  found = read_bytes(any_format()) else panic("it has Exif data")
  expect found.time == stamp_of("2026-07-14T09:00:00.25+01:00") and found.camera.name() == nikon
}

test "a time reads as it would from a sidecar, without the parts that are blank or invalid" {
  (subseconds, fraction) =
    each(("", ""), ("  ", ""), ("x", ""), ("5 ", ".5"), ("007", ".007"), ("123999", ".123999"))
  (offset, zone) = each(("", ""), ("   :  ", ""), ("+99:00", ""), ("-03:30", "-03:30"))
  expect exif_of(Shot { subseconds, offset }.tiff())?.time
    == stamp_of("2026-07-14T09:00:00{fraction}{zone}")
}

test "an image with no valid time still names its camera" {
  time = each("", "0000:00:00 00:00:00", "    :  :     :  :  ", "2026:02:30 09:00:00", "2026:07:14")
  found = exif_of(Shot { time }.tiff()) else panic("it has Exif data")
  expect found.time is none and found.camera.name() == nikon
}

test "a name is trimmed, and has only what a sidecar can hold" {
  shot = Shot { make: " PENTAX  \0junk", model: "K\u{1}1 ", serial: "   " }
  expect exif_of(shot.tiff())?.camera == Naming { make: "PENTAX", model: "K\u{fffd}1" }
}

test "an image that's cut short gives all of its data or none" {
  bytes = any_format()
  expect exif_of(bytes[..40]) is none
  for size in 0..bytes.size {
    found = exif_of(bytes[..size])
    expect found is none or found == exif_of(bytes)
  }
}

test "no damage makes the reader panic, or read outside the file" (changes: List<(u16, u8)>) {
  var bytes = any_format()
  for (at, byte) in changes { bytes[Int(at) % bytes.size] = byte }
  _ = exif_of(bytes)
}

test "an endless run of empty segments or boxes is given up on" {
  (head, filler): (List<u8>, List<u8>) = each(
    ([0xff, 0xd8], [0xff]),
    ([0xff, 0xd8], [0xff, 0xe0, 0, 2]),
    (concat([u32(12).be_bytes(), "ftypcrx "]), concat([u32(8).be_bytes(), "free"])),
  )
  var total = 0
  found = read(1 << 40, (start, size) => {
    total += size
    List.filled_by(
      size,
      at => head.get(start + at) else filler[(start + at - head.size) % filler.size],
    )
  })

  expect found is none and max_skipped <= total <= 1 << 20
}
