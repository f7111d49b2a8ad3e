import random
import ./decoder
import ./handmade { packed_header }

type Small = Int where 1 <= it <= 40

fn gray_entries(style: Style, count: Size) -> List<List<u8>> {
  List.filled_by(count, i => List.filled(style.entry_size(), u8.wrap(i)))
}

test "the format, worked by hand" {
  style = Style { side: 4, has_flips: true, shift_bits: 2, shift_step: 5 }
  codes = [Code { entry: 1, steps: -2 }, Code { entry: 2, flip: 1, steps: 1 }]
  file = encode(style, gray_entries(style, 3), [Dimensions { width: 5, height: 1 }], codes)
  expect file[..14]
    == packed_header(entries: 3, pictures: 1, flip_bits: 2, shift_bits: 2, shift_step: 5)
  expect file[14..158] == gray_entries(style, 3).flatten()
  expect file[158..164] == [5, 0, 1, 0, 0b10_00_00_01, 0b11_01]
  expect file.size == 168
}

test "the decoder reads back every code, and the size was foretold" (
  style: Style,
  extra_entries: u8,
  sizes: List<(Small, Small)>,
  seed: u32,
) {
  entry_count = Int(extra_entries) + 1
  pictures = sizes.map(((width, height)) => Dimensions { width, height })
  block_count = pictures.sum(dimensions => dimensions.block_count(style.side))
  var rng = random.new(seed), codes = List<Code>()
  for _ in 0..block_count {
    codes.push(Code {
      entry: u32(rng.below(entry_count)),
      flip: rng.below(style.flip_count()),
      steps: i8(style.lowest_steps() + rng.below(1 << style.shift_bits)),
    })
  }

  file = encode(style, gray_entries(style, entry_count), pictures, codes)
  expect file.size == file_size(style, entry_count, pictures)

  archive = decoder.open(file)
  var found = List<Code>()
  for number, dimensions in pictures {
    screen = archive.screen(u16(number)) else panic("each picture was written")
    expect screen.dimensions == dimensions
    var run = decoder.Run {}
    for block in 0..dimensions.block_count(style.side) { found.push(screen.code(block, edit run)) }
  }

  expect archive.style == style and found == codes
}

test "the most entries fit, and one more doesn't" (style: Style, picture: Dimensions, space: u32) {
  most = most_entries(style, [picture], space)
  if most is some(count) { expect file_size(style, count, [picture]) <= space }
  expect file_size(style, (most else 0) + 1, [picture]) > space
}

test "a wider index is only taken once there's room for it" {
  // There are 8,000 blocks, so each bit of index costs 1,000 bytes.
  style = Style { side: 4 }
  pictures = [Dimensions { width: 400, height: 320 }]
  expect most_entries(style, pictures, 22 + 48 - 1) is none
  expect most_entries(style, pictures, 22 + 48) == 1
  expect most_entries(style, pictures, 22 + 5000 + 17 * 48 - 1) == 16
  expect most_entries(style, pictures, 22 + 5000 + 17 * 48) == 17
}

test "runs, worked by hand, are only used once they save a byte" {
  (style, entries) = (Style { side: 4 }, gray_entries(Style { side: 4 }, 2))
  count = each(88, 89)
  pictures = [Dimensions { width: 4 * count, height: 1 }]
  codes = List.filled_by(count, place => Code { entry: u32(place >= 5) })
  (plain, file) = (
    encode(style, entries, pictures, codes),
    encode(style, entries, pictures, codes, may_use_runs: true),
  )
  if count == 88 {
    expect file == plain
  } else {
    // From the lowest bit, these are 0 001 10 for five of entry 0, and 1 0000001 001010 for 84.
    expect file[110..125]
      == [0, 0, 0, 0, 3, 0, 0, 0, 100, 1, 1, 0, 0b0_1_01_100_0, 0b00_100000, 0b0101]
    expect file[..110] == plain[..110] and file.size == plain.size - 1
  }
}

test "the decoder reads back every run, in a file that has both kinds of picture" (
  style: Style,
  extra_entries: u8,
  sizes: List<(Small, Small)>,
  seed: u32,
) {
  entries = gray_entries(style, Int(extra_entries) + 1)
  pictures = sizes.map(((width, height)) => Dimensions { width: 5 * width, height })
  var rng = random.new(seed), codes = List<List<Code>>(), code = Code { entry: 0 }
  for dimensions in pictures {
    usual_length = [1, 3, 100][rng.below(3)]
    var own = List<Code>()
    for _ in 0..dimensions.block_count(style.side) {
      match rng.below(3 * usual_length) {
        0 => code.entry = u32(rng.below(entries.size))
        1 => code.flip = rng.below(style.flip_count())
        2 => code.steps = i8(style.lowest_steps() + rng.below(1 << style.shift_bits))
        else => {}
      }

      own.push(code)
    }

    codes.push(own)
  }

  file = encode(style, entries, pictures, codes.flatten(), may_use_runs: true)
  screens = decoder.open(file).screens()
  expect screens.map(screen => screen.dimensions) == pictures

  code_bits = style.code_bits(entries.size)
  for number, screen in screens {
    var run = decoder.Run {}
    for block, written in codes[number] { expect screen.code(block, edit run) == written }

    lengths = codes[number].chunks_by(each => each).map(chunk => u32(chunk.size))
    runs_size = lengths.sum(length => code_bits + 2 * length.bit_width() - 1).ceil_div(8)
    expect screen.has_runs == (8 + runs_size < (codes[number].size * code_bits).ceil_div(8))
    if screen.has_runs {
      expect screen.count_runs() == lengths.size and screen.codes.size == runs_size
    }
  }
}
