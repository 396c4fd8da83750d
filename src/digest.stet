// Tells images apart by their contents, without reading large ones whole.
//
// Journals keep these digests, so a change to how they're made would make every image look edited.
import xxh

pub type Digest = u64

const piece_size = 16 * 1024

// A large image is judged by its size and three pieces. A camera puts the shot's time and settings
// in the first or the last, and the middle one is for scans, whose margins may be alike.
// `read_piece` is given where a piece starts, and its size.
pub fn of<E>(size: Size, read_piece: fn(Int, Int) -> List<u8> fails E) -> Digest {
  var hash = xxh.Xxh64.new(seed: u64(size))
  if size <= 3 * piece_size {
    hash.add(read_piece(0, size))
  } else {
    for start in [0, (size - piece_size) / 2, size - piece_size] {
      hash.add(read_piece(start, piece_size))
    }
  }

  hash.digest()
}
