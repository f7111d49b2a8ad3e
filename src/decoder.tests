import crc

fn sealed(body: [u8]) -> List<u8> { concat([body, crc.crc32(0, body).le_bytes()]) }

// The first entry is black. In the other two, red counts the pixels from 10 and from 30.
fn codebook() -> List<u8> {
  var bytes = List.filled(48, u8(0))
  for first in [10, 30] {
    for i in 0..16 { bytes.extend([u8(first + i), 100, 200]) }
  }

  bytes
}

// Three entries, flips, and two bits of shift in steps of 5, so that a code has six bits.
fn file_with(width: u8, height: u8, codes: [u8]) -> List<u8> {
  header: List<u8> = [4, 2, 2, 5, 3, 0, 0, 0, 1, 0]
  sealed(concat(["BSCB", header, codebook(), [width, 0, height, 0], codes]))
}

// Draws the first picture into a frame of ones, whose rows have one pixel to spare.
fn drawn(file: [u8]) -> List<u32> {
  screen = open(file).screen(0) else return []
  stride = screen.dimensions.width + 1
  var frame = List.filled(stride * screen.dimensions.height, u32(1))
  screen.draw(edit frame, u32(stride))
  frame
}

fn color(red: Int, shift: Int = 0) -> u32 {
  picture.pixel(u8(red + shift), u8(100 + shift), u8(200 + shift))
}

test "each flip, worked by hand" {
  expect drawn(file_with(2, 2, [0b10_00_01])) == [color(10), color(11), 1, color(14), color(15), 1]
  expect drawn(file_with(2, 2, [0b10_01_01])) == [color(13), color(12), 1, color(17), color(16), 1]
  expect drawn(file_with(2, 2, [0b10_10_01])) == [color(22), color(23), 1, color(18), color(19), 1]
  expect drawn(file_with(2, 2, [0b10_11_01])) == [color(25), color(24), 1, color(21), color(20), 1]
}

test "shifts, and a code that crosses a byte" {
  // Entry 1 two steps down, and then entry 2 one step up.
  expect drawn(file_with(5, 1, [0b10_00_00_01, 0b11_00]))
    == [color(10, -10), color(11, -10), color(12, -10), color(13, -10), color(30, 5), 1]
}

test "a code that can't be drawn is refused" {
  expect drawn(file_with(1, 1, [0b10_00_11])) fails :bad_index
  expect drawn(file_with(1, 1, [0b01_00_00])) fails :bad_shift
}

test "erased flash after the file is ignored" {
  file = file_with(1, 1, [0b10_00_01])
  padded = concat([file, [0xff, 0xff]])
  expect open(padded).size == file.size
  expect drawn(padded) == drawn(file)
  expect open(file).screen(1) is none
}

test "a file that's cut short or has any bit flipped is refused" {
  file = file_with(5, 1, [0b10_00_00_01, 0b11_00])
  for size in 4..file.size { expect open(file[..size]) fails :truncated }
  for bit in 0..8 * file.size {
    var damaged = copy file
    damaged[bit / 8] ^= u8(1) << (bit % 8)
    expect open(damaged) fails _
  }
}

test "an impossible header is refused even with a good checksum" {
  (at, value) = each((4, 5), (5, 1), (6, 9), (7, 0), (8, 0), (158, 0), (160, 0))
  var body = file_with(1, 1, [0])
  body.truncate(body.size - 4)
  body[at] = u8(value)
  expect open(sealed(body)) fails :bad_header
}
