fn art_of(width: Length, height: Length, color: fn(Int, Int) -> Int) -> Artwork {
  pixels = List.filled_by(width * height, i => u32(color(i % width, i / width)))
  Artwork { picture: Picture { width, height, pixels } }
}

test "equal blocks are kept once, across pictures" {
  stripes = art_of(12, 4, (x, _) => x / 4 % 2)
  blocks = cut([stripes, art_of(4, 4, (_, _) => 1)], 4)
  expect blocks.order == [0, 1, 0, 1]
  expect blocks.distinct.map(block => block.uses) == [2, 2]
}

test "a block at the edge repeats its last pixels, and knows how much of it shows" {
  blocks = cut([art_of(5, 1, (_, _) => 0x010203)], 4)
  expect blocks.distinct.map(block => (block.width, block.height)) == [(4, 1), (1, 1)]
  expect blocks.distinct[1].pixels == List.filled_by(48, i => u8(i % 3 + 1))
}

test "a block is part of the logo if the rectangle has any of its pixels" {
  (left, top, width, height) = (each(0..6), each(3, 4), each(1..6), each(1, 4, 5))
  area = Rectangle { left: u16(left), top: u16(top), width, height }
  plain = art_of(3, 3, (_, _) => 999)
  marked = Artwork { ..art_of(11, 10, (x, y) => 16 * y + x), logo: [area] }
  var expected = List.filled(1 + 9, false)
  for y in top..top + height {
    for x in left..left + width { expected[1 + y / 4 * 3 + x / 4] = true }
  }

  expect cut([plain, marked], 4).distinct.map(block => block.is_logo) == expected
}
