fn digest_of(bytes: [u8]) -> Digest { of(bytes.size, (start, size) => bytes[start..start + size]) }

test "a change to an image's start, middle, end or size gives it another digest" {
  size = each(1, 3 * piece_size, 3 * piece_size + 1, 200_000)
  blank = List.filled(size, u8(0))
  var edited = copy blank
  edited[each(0, size / 2, size - 1)] = 1
  expect digest_of(edited) != digest_of(blank)
  expect digest_of(blank + [0]) != digest_of(blank)
}

test "a digest takes at most 48 KiB of an image, and nothing outside it" (image_size: Size) {
  var total = 0
  _ = of(image_size, (start, size) => {
    expect 0 <= start <= start + size <= image_size
    total += size
    []
  })

  expect total == min(image_size, 48 * 1024)
}

test "the digests in saved journals stay right" {
  expect digest_of("raw one") == 390_008_148_482_416_212
  expect digest_of("raw one".repeat(10_000)) == 16_159_385_948_732_254_761
}
