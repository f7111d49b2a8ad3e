import ./handmade { packed_header, sealed, unsealed }

// The first entry is black. In the other two, red counts the pixels from 10 and from 30.
fn codebook() -> List<u8> {
  var bytes = List.filled(48, u8(0))
  for first in [10, 30] {
    for i in 0..16 { bytes.extend([u8(first + i), 100, 200]) }
  }

  bytes
}

// Three entries, flips, and two bits of shift in steps of 5, so that a code has six bits.
fn header() -> List<u8> {
  packed_header(entries: 3, pictures: 1, flip_bits: 2, shift_bits: 2, shift_step: 5)
}

fn file_with(width: u8, height: u8, codes: [u8]) -> List<u8> {
  sealed(concat([header(), codebook(), [width, 0, height, 0], codes]))
}

// Draws the first picture into a frame of ones, whose rows have one pixel to spare.
fn drawn(file: [u8]) -> List<u32> {
  screen = open(file).screen(0) else return []
  stride = screen.dimensions.width + 1
  var frame = List.filled(stride * screen.dimensions.height, u32(1))
  screen.draw(edit frame, u32(stride))
  frame
}

fn color(red: Int, shift: Int = 0) -> u32 {
  picture.pixel(u8(red + shift), u8(100 + shift), u8(200 + shift))
}

test "each flip, worked by hand" {
  expect drawn(file_with(2, 2, [0b10_00_01])) == [color(10), color(11), 1, color(14), color(15), 1]
  expect drawn(file_with(2, 2, [0b10_01_01])) == [color(13), color(12), 1, color(17), color(16), 1]
  expect drawn(file_with(2, 2, [0b10_10_01])) == [color(22), color(23), 1, color(18), color(19), 1]
  expect drawn(file_with(2, 2, [0b10_11_01])) == [color(25), color(24), 1, color(21), color(20), 1]
}

test "shifts, and a code that crosses a byte" {
  // Entry 1 two steps down, and then entry 2 one step up.
  expect drawn(file_with(5, 1, [0b10_00_00_01, 0b11_00]))
    == [color(10, -10), color(11, -10), color(12, -10), color(13, -10), color(30, 5), 1]
}

test "a code that can't be drawn is refused" {
  expect drawn(file_with(1, 1, [0b10_00_11])) fails :bad_index
  expect drawn(file_with(1, 1, [0b01_00_00])) fails :bad_shift
}

test "erased flash after the file is ignored" {
  file = file_with(1, 1, [0b10_00_01])
  padded = concat([file, [0xff, 0xff]])
  expect open(padded).size == file.size
  expect drawn(padded) == drawn(file)
  expect open(file).screen(1) is none
}

test "a file that's cut short or has any bit flipped is refused" {
  file = file_with(5, 1, [0b10_00_00_01, 0b11_00])
  for size in 4..file.size { expect open(file[..size]) fails :truncated }
  for bit in 0..8 * file.size {
    var damaged = copy file
    damaged[bit / 8] ^= u8(1) << (bit % 8)
    expect open(damaged) fails _
  }
}

test "an impossible header is refused even with a good checksum" {
  (at, value) = each((4, 5), (5, 1), (6, 9), (7, 0), (8, 0), (158, 0), (160, 0))
  var body = unsealed(file_with(1, 1, [0]))
  body[at] = u8(value)
  expect open(sealed(body)) fails :bad_header
}

// As `file_with`, for a picture that's stored as runs.
fn file_with_runs(width: u16, height: u16, runs: [u8]) -> List<u8> {
  sizes = concat([u32(runs.size).le_bytes(), width.le_bytes(), height.le_bytes()])
  sealed(concat([header(), codebook(), [0, 0, 0, 0], sizes, runs]))
}

// Packs ones and zeros that are given in the order of the stream.
fn stream(bits: Str) -> List<u8> {
  digits = bits.bytes.filter(digit => digit != ' ')
  var bytes = List.filled(digits.size.ceil_div(8), u8(0))
  for i, digit in digits { bytes[i / 8] |= (digit - '0') << (i % 8) }
  bytes
}

fn runs_in(file: [u8]) -> Size? { (try open(file).screen(0)).count_runs() }

// The codes of entries 1 and 2, with no flip or shift.
const entry_1 = "10 00 01"
const entry_2 = "01 00 01"

test "a run carries on past a row's end, worked by hand" {
  changed = "10 10 11"
  file = file_with_runs(9, 9, stream("{entry_1} 001 10 {changed} 1 {entry_2} 01 1"))
  expect drawn(file)
    == drawn(file_with(9, 9, stream(entry_1.repeat(5) + changed + entry_2.repeat(3))))
  expect runs_in(file) == 3
  expect open(concat([file, [0xff]])).size == file.size
}

test "a run counts once, however it's stored" {
  expect runs_in(file_with_runs(16, 1, stream("{entry_1} 1 {entry_1} 01 0 {entry_2} 1"))) == 2

  zeros = "0".repeat(28)
  expect runs_in(file_with_runs(65_535, 65_535, stream("{entry_1} {zeros} 1 {zeros}"))) == 1
}

test "runs that cover more or fewer than a picture's three blocks are refused, and none is drawn" {
  bits: Text = each(
    "",
    "{entry_1}",
    "{entry_1} 01 0",
    "{entry_1} 001 00",
    "{entry_1} 01 0 {entry_2} 01 0",
    "{entry_1} 01 1 {entry_2} 1",  // The extra run is where the padding should be.
    "{entry_1} 01 1 00000000",
    "{entry_1} 1 {entry_2} 1 10",
    "{entry_1} {"0".repeat(64)} 1 11{"0".repeat(62)}",  // This would wrap around to 3.
  )
  file = file_with_runs(12, 1, stream(bits))
  screen = open(file).screen(0) else panic("it has a picture")
  var frame = List.filled(12, u32(1))
  expect screen.draw(edit frame, 12) fails :bad_runs
  expect frame == List.filled(12, u32(1))
}

test "a run whose code can't be drawn is refused" {
  expect drawn(file_with_runs(8, 1, stream("11 00 01 01 0"))) fails :bad_index
  expect drawn(file_with_runs(8, 1, stream("00 00 10 01 0"))) fails :bad_shift
}

test "the header of runs is refused if it's cut short or impossible" {
  runs = stream("{entry_1} 1")
  file = file_with_runs(1, 1, runs)
  for size in 4..file.size { expect open(file[..size]) fails :truncated }
  expect open(file_with_runs(0, 1, runs)) fails :bad_header
  expect open(file_with_runs(1, 0, runs)) fails :bad_header
}
