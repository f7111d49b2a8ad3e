import ./handmade { bmp_file }

const red_and_blue: List<u8> = [0, 0, 255, 0, 255, 0, 0, 0]
const masks_with_alpha: List<u8> = [0, 0, 255, 0, 0, 255, 0, 0, 255, 0, 0, 0, 0, 0, 0, 255]

test "rows are padded, and go bottom up unless the height is negative" {
  rows: List<u8> = [1, 2, 3, 0, 4, 5, 6, 0]
  expect read(bmp_file(1, 2, 24, rows)).pixels == [0x060504, 0x030201]
  expect read(bmp_file(1, -2, 24, rows)).pixels == [0x030201, 0x060504]
  expect write(Picture { width: 1, height: 2, pixels: [0x060504, 0x030201] })
    == bmp_file(1, 2, 24, rows)
}

test "a palette is read at each depth" {
  expected: List<u32> = [0x0000ff, 0xff0000, 0x0000ff]
  expect read(bmp_file(3, 1, 1, [0b1010_0000, 0, 0, 0], red_and_blue)).pixels == expected
  expect read(bmp_file(3, 1, 4, [0x10, 0x10, 0, 0], red_and_blue)).pixels == expected
  expect read(bmp_file(3, 1, 8, [1, 0, 1, 0], red_and_blue)).pixels == expected
  expect read(bmp_file(3, 1, 8, [1, 2, 1, 0], red_and_blue)) fails :bad_color
}

test "a fourth byte is never ignored, even if it isn't declared as alpha" {
  expect read(bmp_file(1, 1, 32, [1, 2, 3, 9])) fails :may_be_transparent
  expect read(bmp_file(1, 1, 32, [1, 2, 3, 9], masks_with_alpha[..12], 3)) fails :may_be_transparent

  // It's past the end.
  expect read(bmp_file(1, 1, 32, [1, 2, 3, 0, 9, 9, 9, 9])).pixels == [0x030201]
  expect read(bmp_file(1, 1, 32, [1, 2, 3, 255], masks_with_alpha, 3, 56)).pixels == [0x030201]
  expect read(bmp_file(1, 1, 32, [1, 2, 3, 9], masks_with_alpha, 3, 56)) fails :transparent
}

test "a long header can declare alpha for plain colors too" {
  header = concat([masks_with_alpha, List.filled(68, u8(0))])
  expect read(bmp_file(1, 1, 32, [255, 0, 255, 0], header, 0, 124)) fails :transparent
}

test "under any header, pixels are read unless they may be see-through" {
  (info_size, compression) = (each(40, 52, 56, 108, 124), each(0, 3))
  depth = if compression == 0 { each(24, 32) } else { 32 }
  (alpha_mask, fourths) = (each(0, 255), [u8(each(0, 254, 255)), u8(each(0, 254, 255))])

  // The masks are where a long header has them. After a short one, they're just a gap.
  extra = concat([masks_with_alpha[..15], [u8(alpha_mask)], List.filled(68, u8(0))])
  rows: List<u8> = [1, 2, 3, fourths[0], 1, 2, 3, fourths[1]]
  file = bmp_file(1, 2, u16(depth), rows, extra, u32(compression), u32(info_size))
  is_declared = info_size >= 56 and alpha_mask != 0
  if depth == 24 or fourths == [255, 255] or (fourths == [0, 0] and not is_declared) {
    expect read(file).pixels == [0x030201, 0x030201]
  } else if is_declared {
    expect read(file) fails :transparent
  } else {
    expect read(file) fails :may_be_transparent
  }
}

test "what can't be read is refused with its reason" {
  expect read("P6 1 1 255 abc") fails :not_bmp
  expect read(bmp_file(1, 1, 16, [0, 0, 0, 0])) fails :unsupported
  expect read(bmp_file(1, 1, 8, [0, 0, 0, 0], red_and_blue, 1)) fails :unsupported
  expect read(bmp_file(1, 1, 32, [0, 0, 0, 0], masks_with_alpha.reversed(), 3)) fails :unsupported
  expect read(bmp_file(each(0, -1, 65_536), 1, 24, [])) fails :bad_size
  expect read(bmp_file(65_535, 65_535, 24, [0, 0, 0, 0])) fails :truncated
}

test "a color is never taken from past the end of a short palette" {
  var file = bmp_file(4, 300, 8, List.filled(1200, u8(5)), red_and_blue)
  file.store_le32(46, 0)  // This says that the palette is full, though the rows follow two colors.
  expect read(file) fails :bad_color
}

test "the header is never read as pixels" {
  var file = bmp_file(1, 1, 24, [1, 2, 3, 0])
  file.store_le32(10, 0)
  expect read(file) fails :overlapping
}

test "wherever the header puts the palette and the rows, no color is made up" {
  (listed, start, index) = (each(0..4), each(0..64), each(0..3))

  // There are two colors, and so many rows that any palette would end inside the file.
  var file = bmp_file(4, 300, 8, List.filled(1204, u8(index)), red_and_blue)
  file.store_le32(46, u32(listed))
  file.store_le32(10, u32(start))

  // A palette whose size isn't listed ends where the rows begin.
  count = if listed == 0 { (start - 54) / 4 } else { listed }
  if index >= count or start < 54 + 4 * count {
    expect read(file) fails _
  } else if start >= 62 {
    expect read(file).pixels == List.filled(1200, [u32(0xff0000), 0x0000ff][index])
  }
}

test "a file that's cut short anywhere is refused" {
  file = bmp_file(3, 1, 8, [1, 0, 1, 0], red_and_blue)
  for size in 2..file.size { expect read(file[..size]) fails :truncated }
}

test "reading undoes writing" (colors: List<u32>, extra_width: u8) {
  width = Int(extra_width) % 5 + 1
  if colors.size < width { return }
  height = colors.size / width
  image = Picture { width, height, pixels: colors[..width * height].map(color => color >> 8) }
  expect read(write(image)) == image
}
