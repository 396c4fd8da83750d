// Reads the capture time and the camera from an image, a few small pieces at a time.
//
// Each function that reads returns none if what it needs is missing or damaged. Its `read_piece` is
// given where a piece starts and its size, and returns none if the file ends first.
import ./naming { Naming }
import ./stamp { Stamp, Wall }

pub data Exif { time: Stamp?, camera: Naming }

// A part of the file.
data Region { start: Size, size: Size }

table Tag    | number: Int {
  make       | 0x010f
  model      | 0x0110
  time       | 0x9003
  offset     | 0x9011
  subseconds | 0x9291
  serial     | 0xa431
}

// The tags that have a value, and that value without its padding.
type Tags = Map<Tag, Text>

type Order = little_endian | big_endian

// A list of entries in a TIFF structure, and the place of the Exif directory if it gives one.
data Directory { tags: Tags = Map(), exif_start: u32? = none }

const exif_pointer = 0x8769
const entry_size = 12

// A value's size can claim to be 4 GB. Real ones have a few dozen bytes before their padding.
const max_text_size = 1024

pub fn read<E>(size: Size, read_piece: fn(Int, Int) -> List<u8>? fails E) -> Exif? {
  tags = try tiff_tags(Region { start: 0, size }, read_piece)
  Exif {
    time: capture_time(tags),
    camera: Naming { make: tags.get(:make), model: tags.get(:model), serial: tags.get(:serial) },
  }
}

// A camera that doesn't know a value fills it with spaces or zeros.
fn capture_time(tags: Tags) -> Stamp? {
  var time = try Stamp.parse(try tags.get(:time))
  if tags.get(:subseconds) is some(digits)
      and (digits + "00").first_bytes(3).parse_digits(10) is some(ms) {
    time.wall = try Wall.of(i128(time.second()) * 1000 + ms)
  }

  if tags.get(:offset) is some(offset) { time.offset = stamp.parse_offset(offset) }

  time
}

fn Region.part(self, at: Int, size: Int) -> Region? {
  if at < 0 or size < 0 or at > @size - size { return none }
  Region { start: try Size.of(@start + at), size }
}

fn Region.read<E>(
  self,
  at: Int,
  size: Int,
  read_piece: fn(Int, Int) -> List<u8>? fails E,
) -> List<u8>? {
  read_piece((try @part(at, size)).start, size)
}

fn Order.short(self, bytes: [u8], at: Int) -> u16? {
  if self is :little_endian { bytes.le16(at) } else { bytes.be16(at) }
}

fn Order.long(self, bytes: [u8], at: Int) -> u32? {
  if self is :little_endian { bytes.le32(at) } else { bytes.be32(at) }
}

// ORF and RW2 have signatures of their own.
table order_of(signature: Str) -> Order? {
  "II*\0" or "IIRO" or "IIRS" or "IIU\0" => :little_endian
  "MM\0*" or "MMOR"                      => :big_endian
  else                                   => none
}

// Only two directories are read, so ones that point to each other do no harm.
fn tiff_tags<E>(tiff: Region, read_piece: fn(Int, Int) -> List<u8>? fails E) -> Tags? {
  header = try tiff.read(0, 8, read_piece)
  order = try order_of(try header.first_items(4).utf8())
  var first = try read_directory(tiff, order, try order.long(header, 4), read_piece)
  if first.exif_start is some(start) {
    second = try read_directory(tiff, order, start, read_piece)
    for tag, text in second.tags { first.tags[tag] = text }
  }

  first.tags
}

fn read_directory<E>(
  tiff: Region,
  order: Order,
  start: u32,
  read_piece: fn(Int, Int) -> List<u8>? fails E,
) -> Directory? {
  count = try order.short(try tiff.read(start, 2, read_piece), 0)
  entries = try tiff.read(Int(start) + 2, Int(count) * entry_size, read_piece)

  // A tag's first entry is the one that counts, however many it has.
  var directory = Directory {}, seen = Set<Tag>()
  for entry in entries.chunks(entry_size) {
    number = try order.short(entry, 0)
    if number == exif_pointer { directory.exif_start = try order.long(entry, 8) }

    tag = Tag.all.first_where(each => each.number == number) else continue
    if not seen.add(tag) { continue }
    text = try read_text(tiff, order, entry, read_piece)
    if not text.is_empty() { directory.tags[tag] = text }
  }

  directory
}

// BYTE, ASCII, UNDEFINED and UTF-8.
const text_types: List<u16> = [1, 2, 7, 129]

fn read_text<E>(
  tiff: Region,
  order: Order,
  entry: [u8],
  read_piece: fn(Int, Int) -> List<u8>? fails E,
) -> Text? {
  if not text_types.has(try order.short(entry, 2)) { return none }

  // A value that fits is in the entry itself.
  size: Int = try order.long(entry, 4)
  if size <= 4 { return text_of(try entry.slice(8, 8 + size)) }

  value = try tiff.part(try order.long(entry, 8), size)
  text_of(try value.read(0, min(size, max_text_size), read_piece))
}

// A name has to read the same from a sidecar, and XML can't hold every character.
fn text_of(value: [u8]) -> Text {
  var text = ""
  for each in value.cut(0).0.trim().utf8_lossy().chars {
    text.push_char(if each < ' ' or each is '\u{fffe}' | '\u{ffff}' { '\u{fffd}' } else { each })
  }

  text
}
