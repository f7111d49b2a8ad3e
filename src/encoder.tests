import random
import ./decoder

type Small = Int where 1 <= it <= 40

fn gray_entries(style: Style, count: Size) -> List<List<u8>> {
  List.filled_by(count, i => List.filled(style.entry_size(), u8.wrap(i)))
}

test "the format, worked by hand" {
  style = Style { side: 4, has_flips: true, shift_bits: 2, shift_step: 5 }
  codes = [Code { entry: 1, steps: -2 }, Code { entry: 2, flip: 1, steps: 1 }]
  file = encode(style, gray_entries(style, 3), [Dimensions { width: 5, height: 1 }], codes)
  expect file[..14] == concat(["BSCB", [4, 2, 2, 5, 3, 0, 0, 0, 1, 0]])
  expect file[14..158] == gray_entries(style, 3).flatten()
  expect file[158..164] == [5, 0, 1, 0, 0b10_00_00_01, 0b11_01]
  expect file.size == 168
}

test "the decoder reads back every code, and the size was foretold" (
  style: Style,
  extra_entries: u8,
  sizes: List<(Small, Small)>,
  seed: u32,
) {
  entry_count = Int(extra_entries) + 1
  pictures = sizes.map(((width, height)) => Dimensions { width, height })
  block_count = pictures.sum(dimensions => dimensions.block_count(style.side))
  var rng = random.new(seed), codes = List<Code>()
  for _ in 0..block_count {
    codes.push(Code {
      entry: u32(rng.below(entry_count)),
      flip: rng.below(style.flip_count()),
      steps: i8(style.lowest_steps() + rng.below(1 << style.shift_bits)),
    })
  }

  file = encode(style, gray_entries(style, entry_count), pictures, codes)
  expect file.size == file_size(style, entry_count, pictures)

  archive = decoder.open(file)
  var found = List<Code>()
  for number, dimensions in pictures {
    screen = archive.screen(u16(number)) else panic("each picture was written")
    expect screen.dimensions == dimensions
    var run = decoder.Run {}
    for block in 0..dimensions.block_count(style.side) { found.push(screen.code(block, edit run)) }
  }

  expect archive.style == style and found == codes
}

test "the most entries fit, and one more doesn't" (style: Style, picture: Dimensions, space: u32) {
  most = most_entries(style, [picture], space)
  if most is some(count) { expect file_size(style, count, [picture]) <= space }
  expect file_size(style, (most else 0) + 1, [picture]) > space
}

test "a wider index is only taken once there's room for it" {
  // There are 8,000 blocks, so each bit of index costs 1,000 bytes.
  style = Style { side: 4 }
  pictures = [Dimensions { width: 400, height: 320 }]
  expect most_entries(style, pictures, 22 + 48 - 1) is none
  expect most_entries(style, pictures, 22 + 48) == 1
  expect most_entries(style, pictures, 22 + 5000 + 17 * 48 - 1) == 16
  expect most_entries(style, pictures, 22 + 5000 + 17 * 48) == 17
}
