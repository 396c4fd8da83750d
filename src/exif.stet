// Reads the capture time and the camera from an image, a few small pieces at a time.
//
// Each function that reads returns none if what it needs is missing or damaged. Its `read_piece` is
// given where a piece starts and its size, and returns none if the file ends first.
import ./naming { Naming }
import ./stamp { Stamp, Wall }

pub data Exif { time: Stamp?, camera: Naming }

// A part of the file.
data Region { start: Size, size: Size }

table Tag    | number: Int {
  make       | 0x010f
  model      | 0x0110
  time       | 0x9003
  offset     | 0x9011
  subseconds | 0x9291
  serial     | 0xa431
}

// The tags that have a value, and that value without its padding.
type Tags = Map<Tag, Text>

type Order = little_endian | big_endian

// A list of entries in a TIFF structure, and the places that they point to.
data Directory { tags: Tags = Map(), exif_start: u32? = none, preview: Region? = none }

const exif_pointer = 0x8769
const rw2_preview = 0x002e
const entry_size = 12

// A value's size can claim to be 4 GB. Real ones have a few dozen bytes before their padding.
const max_text_size = 1024

// A damaged file can hold a billion empty segments or boxes. A real one has a few before its Exif
// data.
const max_skipped = 65_536

pub fn read<E>(size: Size, read_piece: fn(Int, Int) -> List<u8>? fails E) -> Exif? {
  tags = try read_tags(Region { start: 0, size }, read_piece)
  if tags.is_empty() { return none }
  Exif {
    time: capture_time(tags),
    camera: Naming { make: tags.get(:make), model: tags.get(:model), serial: tags.get(:serial) },
  }
}

// This is `read` with the disk left out, since a claim can't say that a disk ever answers.
pub fn read_bytes(image: [u8]) -> Exif? {
  // Whatever an image holds, reading it comes to an end without a panic.
  claim never panics
  claim terminates

  read(image.size, (start, size) => copy try image.slice(start, try start.checked_add(size)))
}

fn read_tags<E>(file: Region, read_piece: fn(Int, Int) -> List<u8>? fails E) -> Tags? {
  head = try file.read(0, 16, read_piece)
  if head.starts_with([0xff, 0xd8]) { return jpeg_tags(file, read_piece) }
  if head.starts_with("FUJIFILMCCD-RAW") { return raf_tags(file, read_piece) }
  if head.last_items(12).starts_with("ftypcrx ") { return cr3_tags(file, read_piece) }

  // An RW2 leaves some tags to the JPEG inside it.
  found = try read_tiff(file, read_piece)
  preview = found.preview else return found.tags
  merged(jpeg_tags(preview, read_piece) else Map(), found.tags)
}

fn merged(take tags: Tags, preferred: Tags) -> Tags {
  for tag, text in preferred { tags[tag] = text }
  tags
}

// A camera that doesn't know a value fills it with spaces or zeros.
fn capture_time(tags: Tags) -> Stamp? {
  var time = try Stamp.parse(try tags.get(:time))
  if tags.get(:subseconds) is some(digits)
      and (digits + "00").first_bytes(3).parse_digits(10) is some(ms) {
    time.wall = try Wall.of(i128(time.second()) * 1000 + ms)
  }

  if tags.get(:offset) is some(offset) { time.offset = stamp.parse_offset(offset) }

  time
}

fn Region.part(self, at: Int, size: Int) -> Region? {
  if at < 0 or size < 0 or at > @size - size { return none }
  Region { start: try Size.of(@start + at), size }
}

fn Region.read<E>(
  self,
  at: Int,
  size: Int,
  read_piece: fn(Int, Int) -> List<u8>? fails E,
) -> List<u8>? {
  read_piece((try @part(at, size)).start, size)
}

fn Order.short(self, bytes: [u8], at: Int) -> u16? {
  if self is :little_endian { bytes.le16(at) } else { bytes.be16(at) }
}

fn Order.long(self, bytes: [u8], at: Int) -> u32? {
  if self is :little_endian { bytes.le32(at) } else { bytes.be32(at) }
}

// ORF and RW2 have signatures of their own.
table order_of(signature: Str) -> Order? {
  "II*\0" or "IIRO" or "IIRS" or "IIU\0" => :little_endian
  "MM\0*" or "MMOR"                      => :big_endian
  else                                   => none
}

// Only two directories are read, so ones that point to each other do no harm.
fn read_tiff<E>(tiff: Region, read_piece: fn(Int, Int) -> List<u8>? fails E) -> Directory? {
  header = try tiff.read(0, 8, read_piece)
  order = try order_of(try header.first_items(4).utf8())
  var first = try read_directory(tiff, order, try order.long(header, 4), read_piece)
  if first.exif_start is some(start) {
    second = try read_directory(tiff, order, start, read_piece)
    first.tags = merged(first.tags, second.tags)
  }

  first
}

fn read_directory<E>(
  tiff: Region,
  order: Order,
  start: u32,
  read_piece: fn(Int, Int) -> List<u8>? fails E,
) -> Directory? {
  count = try order.short(try tiff.read(start, 2, read_piece), 0)
  entries = try tiff.read(Int(start) + 2, Int(count) * entry_size, read_piece)

  // A tag's first entry is the one that counts, however many it has.
  var directory = Directory {}, seen = Set<Tag>()
  for entry in entries.chunks(entry_size) {
    number = try order.short(entry, 0)
    if number == exif_pointer { directory.exif_start = try order.long(entry, 8) }
    if number == rw2_preview {
      directory.preview = tiff.part(try order.long(entry, 8), try order.long(entry, 4))
    }

    tag = Tag.all.first_where(each => each.number == number) else continue
    if not seen.add(tag) { continue }
    text = try read_text(tiff, order, entry, read_piece)
    if not text.is_empty() { directory.tags[tag] = text }
  }

  directory
}

// BYTE, ASCII, UNDEFINED and UTF-8.
const text_types: List<u16> = [1, 2, 7, 129]

fn read_text<E>(
  tiff: Region,
  order: Order,
  entry: [u8],
  read_piece: fn(Int, Int) -> List<u8>? fails E,
) -> Text? {
  if not text_types.has(try order.short(entry, 2)) { return none }

  // A value that fits is in the entry itself.
  size: Int = try order.long(entry, 4)
  if size <= 4 { return text_of(try entry.slice(8, 8 + size)) }

  value = try tiff.part(try order.long(entry, 8), size)
  text_of(try value.read(0, min(size, max_text_size), read_piece))
}

// A name has to read the same from a sidecar, and XML can't hold every character.
fn text_of(value: [u8]) -> Text {
  var text = ""
  for each in value.cut(0).0.trim().utf8_lossy().chars {
    text.push_char(if each < ' ' or each is '\u{fffe}' | '\u{ffff}' { '\u{fffd}' } else { each })
  }

  text
}

fn jpeg_tags<E>(jpeg: Region, read_piece: fn(Int, Int) -> List<u8>? fails E) -> Tags? {
  var at: Size = 2
  for _ in 0..max_skipped {
    header = try jpeg.read(at, 4, read_piece)
    [0xff, marker, ..] = header else return none
    if marker == start_of_scan or marker == end_of_image { return none }
    if marker == fill {
      at = try Size.of(at + 1)
      continue
    }

    segment = try jpeg.part(at + 4, Int(try header.be16(2)) - 2)
    if marker == app1
        and segment.read(0, 6, read_piece) is some(label)
        and label.starts_with("Exif\0") {
      return read_tiff(try segment.part(6, segment.size - 6), read_piece)?.tags
    }

    at = try Size.of(at + 4 + segment.size)
  }

  none
}

const start_of_scan = 0xda
const end_of_image = 0xd9
const app1 = 0xe1
const fill = 0xff

// The header gives the start and the size of a JPEG, which has the Exif data.
fn raf_tags<E>(raf: Region, read_piece: fn(Int, Int) -> List<u8>? fails E) -> Tags? {
  place = try raf.read(84, 8, read_piece)
  jpeg_tags(try raf.part(try place.be32(0), try place.be32(4)), read_piece)
}

const canon_id: [u8; 16] = [
  0x85, 0xc0, 0xb6, 0x87, 0x82, 0x0f, 0x11, 0xe0, 0x81, 0x11, 0xf4, 0xce, 0x46, 0x2b, 0x6a, 0x48,
]

// Each of the two directories is a TIFF structure in a box of its own.
fn cr3_tags<E>(cr3: Region, read_piece: fn(Int, Int) -> List<u8>? fails E) -> Tags? {
  movie = try find_box(cr3, "moov", [], read_piece)
  canon = try find_box(movie, "uuid", canon_id, read_piece)
  first = try read_tiff(try find_box(canon, "CMT1", [], read_piece), read_piece)
  second = try read_tiff(try find_box(canon, "CMT2", [], read_piece), read_piece)
  merged(first.tags, second.tags)
}

// Finds the first box of a kind whose contents begin with `id`, and returns the rest of them.
fn find_box<E>(
  parent: Region,
  kind: Str,
  id: [u8],
  read_piece: fn(Int, Int) -> List<u8>? fails E,
) -> Region? {
  var rest = parent
  for _ in 0..max_skipped {
    header = try rest.read(0, 8, read_piece)
    contents = try match try header.be32(0) {
      0 => rest.part(8, rest.size - 8)
      1 => rest.part(16, (try Size.of(try rest.read(8, 8, read_piece)?.be64(0))) - 16)
      size => rest.part(8, Int(size) - 8)
    }

    if header.ends_with(kind)
        and contents.read(0, id.size, read_piece) is some(label)
        and label == id {
      return contents.part(id.size, contents.size - id.size)
    }

    end = contents.start + contents.size - rest.start
    rest = try rest.part(end, rest.size - end)
  }

  none
}
