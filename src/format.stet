// The layout of a packed file. Numbers are little-endian.
//
//   4 bytes   "BSCB"
//   1 byte    the side of a block in pixels, 4 or 8
//   1 byte    the bits of flip in a code, 0 or 2
//   1 byte    the bits of shift in a code, from 0 to 8
//   1 byte    the levels of brightness in one step of shift, at least 1
//   4 bytes   the number of entries, at least 1
//   2 bytes   the number of pictures
//   the codebook: each entry's pixels, row by row from the top, as red, green and blue
//   each picture: 2 bytes of width, 2 of height, and a code for each block, row by row from the top
//   4 bytes   the CRC-32 of everything before it
//
// Filler may follow, to make up a whole number of the flash's erase blocks. A reader ignores it.
//
// A code is an index, a flip and a shift, in that order from its lowest bit. The index has the
// fewest bits that can number the entries. The flip's low bit swaps left and right, and its high
// bit swaps top and bottom. The shift counts steps up from the lowest that its bits allow, so three
// bits stand for -4 to 3 steps. A picture's codes are packed lowest bit first, and padded with
// zeros to a whole byte. Blocks may hang over a picture's right and bottom edges.
//
// Any picture may be stored as runs instead. It then starts with what would be an impossible size,
// so a decoder from before there were runs refuses the whole file.
//
//   4 bytes   zero
//   4 bytes   the number of bytes that the runs take
//   2 bytes of width, 2 of height, and the runs, which are packed and padded as codes are
//
// A run is a code, and then the number of blocks that have it, which go on past a row's end. A
// length from 2^n up to 2^(n + 1) - 1 is stored as n zero bits, a one, and then the length's lowest
// n bits, so a single block costs one bit more than its code. The runs have to cover exactly the
// picture's blocks, and only the padding may follow them.

must not panic

import ./picture { Length }

pub const magic = "BSCB"
pub const header_size = 14
pub const picture_header_size = 4
pub const runs_header_size = 8  // This comes before the picture's usual header.
pub const checksum_size = 4
pub const filler: u8 = 0xff  // This is what erased flash holds.

// A length that starts with this many zeros is more than any picture's blocks.
pub const too_many_zeros = 29

pub type Side = Int where it == 4 or it == 8
pub type ShiftBits = Int where 0 <= it <= 8
pub type ShiftStep = Int where 1 <= it <= 255
pub type EntryCount = Int where 1 <= it <= 0xffff_ffff
pub type IndexBits = Int where 0 <= it <= 32
pub type CodeBits = Int where 0 <= it <= 42
pub type Flip = Int where 0 <= it <= 3
pub type EraseSize = Int where 1 <= it <= 16 * 1024 * 1024

// How large the blocks are, and in what ways an entry can be reused.
pub data Style {
  side: Side,
  has_flips: Bool = false,
  shift_bits: ShiftBits = 0,
  shift_step: ShiftStep = 1,
}

// How one block is drawn: an entry, flipped, with `steps` steps of brightness added to every value.
pub data Code { entry: u32, flip: Flip = 0, steps: i8 = 0 }

pub data Dimensions { width: Length, height: Length }

pub fn Style.entry_size(self) -> Size { 3 * @side * @side }

pub fn Style.flip_bits(self) -> Size {
  if @has_flips { 2 } else { 0 }
}

pub fn Style.flip_count(self) -> Size { 1 << @flip_bits() }

pub fn Style.lowest_steps(self) -> Int { -((1 << @shift_bits) / 2) }

pub fn Style.highest_steps(self) -> Int { @lowest_steps() + (1 << @shift_bits) - 1 }

pub fn Style.code_bits(self, entry_count: EntryCount) -> CodeBits {
  index_bits(entry_count) + @flip_bits() + @shift_bits
}

pub fn index_bits(entry_count: EntryCount) -> IndexBits {
  claim (1 << result) / 2 < entry_count <= 1 << result

  u32(entry_count - 1).bit_width()
}

pub fn Dimensions.columns(self, side: Side) -> Size {
  claim (result - 1) * side < @width <= result * side

  @width.ceil_div(side)
}

pub fn Dimensions.rows(self, side: Side) -> Size {
  claim (result - 1) * side < @height <= result * side

  @height.ceil_div(side)
}

pub fn Dimensions.block_count(self, side: Side) -> Size {
  claim 1 <= result <= 1 << 28

  @columns(side) * @rows(side)
}

// Returns the bytes that one picture's codes take.
pub fn Dimensions.codes_size(self, side: Side, code_bits: CodeBits) -> Size {
  claim result <= 1 << 31
  claim 0 <= 8 * result - @block_count(side) * code_bits < 8

  (@block_count(side) * code_bits).ceil_div(8)
}

// Returns where in an entry to find the pixel that a flip puts at (x, y).
pub inline fn flipped_offset(side: Side, flip: Flip, x: Int, y: Int) -> Size {
  require 0 <= x < side, 0 <= y < side
  claim result + 3 <= 3 * side * side

  column = if flip % 2 == 1 { side - 1 - x } else { x }
  row = if flip >= 2 { side - 1 - y } else { y }
  3 * (row * side + column)
}
