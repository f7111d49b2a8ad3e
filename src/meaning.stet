// What the bytes of a packed file mean, in the words that claims use. This follows the description
// in src/format.stet, and none of it is compiled. The decoder is proved to read a file in this way,
// and the encoder to write one.

import crc
import cursor/low_bits { number_at }
import ./format { Code, Dimensions, EntryCount, Side, Style }

pub spec fn byte_at(bytes: [u8], at: Int) -> Int {
  if 0 <= at < bytes.size { bytes[at] } else { 0 }
}

pub spec fn part_of(bytes: [u8], start: Int, size: Int) -> [u8] {
  if 0 <= start <= start + size <= bytes.size { bytes[start..start + size] } else { [] }
}

pub spec fn u16_at(bytes: [u8], at: Int) -> Int { bytes.le16(at) else 0 }

pub spec fn u32_at(bytes: [u8], at: Int) -> Int { bytes.le32(at) else 0 }

// Whether the headers and the checksum are in order. The functions below only matter if they are.
pub spec fn is_packed(file: [u8]) -> Bool {
  count = picture_count_of(file)
  end = picture_start(file, count)
  has_header(file)
    and (every number in 0..count { has_picture_at(file, picture_start(file, number)) })
    and 0 <= end <= file.size - 4
    and u32_at(file, end) == crc.crc32_of(0, file[..end])
}

pub spec fn has_header(file: [u8]) -> Bool {
  file.size >= 14
    and file[..4] == "BSCB"
    and (file[4] == 4 or file[4] == 8)
    and (file[5] == 0 or file[5] == 2)
    and file[6] <= 8
    and file[7] >= 1
    and u32_at(file, 8) >= 1
}

pub spec fn style_of(file: [u8]) -> Style {
  Style {
    side: if byte_at(file, 4) == 4 { 4 } else { 8 },
    has_flips: byte_at(file, 5) == 2,
    shift_bits: min(byte_at(file, 6), 8),
    shift_step: max(byte_at(file, 7), 1),
  }
}

pub spec fn entry_count_of(file: [u8]) -> EntryCount { max(u32_at(file, 8), 1) }

pub spec fn picture_count_of(file: [u8]) -> Int { u16_at(file, 12) }

pub spec fn codebook_size(file: [u8]) -> Int { entry_count_of(file) * style_of(file).entry_size() }

pub spec fn entry_of(file: [u8], index: Int) -> [u8] {
  size = style_of(file).entry_size()
  part_of(part_of(file, 14, codebook_size(file)), index * size, size)
}

// Where a picture's header is. After the last picture, that's where the checksum is.
pub spec fn picture_start(file: [u8], number: Int) -> Int {
  claim result >= 14 + codebook_size(file)

  if number <= 0 { return 14 + codebook_size(file) }
  start = picture_start(file, number - 1)
  codes_start(file, start) + codes_size_at(file, start)
}

// Where the checksum ends, and any filler starts.
pub spec fn end_of(file: [u8]) -> Int { picture_start(file, picture_count_of(file)) + 4 }

// Whether another file is in order too, and has the same end, codebook and pictures.
pub spec fn reads_as(other: [u8], file: [u8]) -> Bool {
  is_packed(other)
    and end_of(other) == end_of(file)
    and style_of(other) == style_of(file)
    and entry_count_of(other) == entry_count_of(file)
    and picture_count_of(other) == picture_count_of(file)
    and every number in 0..picture_count_of(file) { stored(other, number) == stored(file, number) }
}

pub spec fn has_runs_at(file: [u8], start: Int) -> Bool { u32_at(file, start) == 0 }

// Where a picture's codes or runs are. Its width and height come just before.
pub spec fn codes_start(file: [u8], start: Int) -> Int {
  start + if has_runs_at(file, start) { 12 } else { 4 }
}

pub spec fn has_picture_at(file: [u8], start: Int) -> Bool {
  codes = codes_start(file, start)
  u16_at(file, codes - 4) >= 1
    and u16_at(file, codes - 2) >= 1
    and codes + codes_size_at(file, start) <= file.size
}

pub spec fn dimensions_at(file: [u8], start: Int) -> Dimensions {
  codes = codes_start(file, start)
  Dimensions { width: max(u16_at(file, codes - 4), 1), height: max(u16_at(file, codes - 2), 1) }
}

pub spec fn codes_size_at(file: [u8], start: Int) -> Int {
  if has_runs_at(file, start) { return u32_at(file, start + 4) }
  style = style_of(file)
  dimensions_at(file, start).codes_size(style.side, style.code_bits(entry_count_of(file)))
}

// All that a file holds for one picture.
pub spec data Stored {
  style: Style,
  entry_count: EntryCount,
  codebook: List<u8>,
  dimensions: Dimensions,
  has_runs: Bool,
  codes: List<u8>,
}

pub spec fn stored(file: [u8], number: Int) -> Stored {
  stored_at(file, picture_start(file, number))
}

pub spec fn stored_at(file: [u8], start: Int) -> Stored {
  Stored {
    style: style_of(file),
    entry_count: entry_count_of(file),
    codebook: part_of(file, 14, codebook_size(file)),
    dimensions: dimensions_at(file, start),
    has_runs: has_runs_at(file, start),
    codes: part_of(file, codes_start(file, start), codes_size_at(file, start)),
  }
}

// The bits where a run and the next one start, and the place after its last block. Places are
// numbered row by row from the top left.
pub spec data Run { first_bit: Int, next_bit: Int, end: Int }

// How many zero bits there are from `at` on, counting no further than `most`.
pub spec fn zeros_at(bytes: [u8], at: Int, most: Int) -> Int {
  decreases most
  claim 0 <= result <= max(most, 0)

  if most <= 0 or number_at(bytes, at, 1) == 1 { 0 } else { 1 + zeros_at(bytes, at + 1, most - 1) }
}

pub spec fn Stored.run_after(self, before: Run) -> Run {
  claim result.end > before.end

  at = before.next_bit + @style.code_bits(@entry_count)
  zeros = zeros_at(@codes, at, 29)
  length = pow2(zeros) + number_at(@codes, at + zeros + 1, zeros)
  Run { first_bit: before.next_bit, next_bit: at + 2 * zeros + 1, end: before.end + length }
}

// The run that a place is in.
pub spec fn Stored.run_of(self, place: Int) -> Run {
  decreases place + 1
  claim place < result.end

  if place < 0 { return Run { first_bit: 0, next_bit: 0, end: 0 } }
  before = @run_of(place - 1)
  if place < before.end { before } else { @run_after(before) }
}

pub proof fn Stored.run_goes_on(self, place: Int, later: Int) {
  require place <= later < @run_of(place).end
  decreases later - place
  claim @run_of(later) == @run_of(place)

  if place < later { @run_goes_on(place, later - 1) }
}

// Whether the last block ends a run, and only padding comes after that.
pub spec fn Stored.runs_cover_picture(self) -> Bool {
  count = @dimensions.block_count(@style.side)
  last = @run_of(count - 1)
  padding = 8 * @codes.size - last.next_bit
  last.end == count and 0 <= padding < 8 and number_at(@codes, last.next_bit, padding) == 0
}

// Where a block's code starts.
pub spec fn Stored.first_bit(self, place: Int) -> Int {
  if @has_runs { @run_of(place).first_bit } else { place * @style.code_bits(@entry_count) }
}

// The three fields of a block's code.
pub spec fn Stored.index(self, place: Int) -> Int {
  number_at(@codes, @first_bit(place), format.index_bits(@entry_count))
}

pub spec fn Stored.flip(self, place: Int) -> Int {
  first_bit = @first_bit(place) + format.index_bits(@entry_count)
  number_at(@codes, first_bit, @style.flip_bits())
}

pub spec fn Stored.steps(self, place: Int) -> Int {
  first_bit = @first_bit(place) + format.index_bits(@entry_count) + @style.flip_bits()
  number_at(@codes, first_bit, @style.shift_bits) - (1 << @style.shift_bits) / 2
}

pub spec fn Stored.has_code(self, place: Int, code: Code) -> Bool {
  @index(place) == code.entry and @flip(place) == code.flip and @steps(place) == code.steps
}

pub spec fn is_code_at(bytes: [u8], at: Int, style: Style, index_bits: Int, code: Code) -> Bool {
  number_at(bytes, at, index_bits) == code.entry
    and number_at(bytes, at + index_bits, style.flip_bits()) == code.flip
    and number_at(bytes, at + index_bits + style.flip_bits(), style.shift_bits)
      == code.steps - style.lowest_steps()
}

pub spec fn Stored.entry(self, index: Int) -> [u8] {
  part_of(@codebook, index * @style.entry_size(), @style.entry_size())
}

// Whether a block's code names an entry that exists, with a flip and a shift that it can have.
pub spec fn Stored.can_draw(self, place: Int) -> Bool {
  @index(place) < @entry_count
    and is_available(@style, @entry(@index(place)), @flip(place), @steps(place))
}

pub spec fn Stored.can_draw_all(self) -> Bool {
  (not @has_runs or @runs_cover_picture())
    and every place in 0..@dimensions.block_count(@style.side) { @can_draw(place) }
}

// Whether the file is in order, and every one of its pictures can be drawn.
pub spec fn is_drawable(file: [u8]) -> Bool {
  is_packed(file)
    and every number in 0..picture_count_of(file) { stored(file, number).can_draw_all() }
}

// The block that the pixel at (x, y) is in.
pub spec fn Stored.place_of(self, x: Int, y: Int) -> Int {
  y / @style.side * @dimensions.columns(@style.side) + x / @style.side
}

// The red (0), green (1) or blue (2) of the pixel at (x, y).
pub spec fn Stored.color(self, x: Int, y: Int, color: Int) -> Int {
  (side, place) = (@style.side, @place_of(x, y))
  byte_at(@entry(@index(place)), source_of(side, @flip(place), x % side, y % side) + color)
    + @steps(place) * @style.shift_step
}

pub spec fn Stored.pixel(self, x: Int, y: Int) -> Int {
  opaque
  0x1_00_00 * @color(x, y, 0) + 0x1_00 * @color(x, y, 1) + @color(x, y, 2)
}

// Whether the style has bits for this flip and shift, and the shift keeps the entry in range.
pub spec fn is_available(style: Style, entry: [u8], flip: Int, steps: Int) -> Bool {
  0 <= flip < (if style.has_flips { 4 } else { 1 })
    and 0 <= steps + (1 << style.shift_bits) / 2 < 1 << style.shift_bits
    and every value in entry { 0 <= value + steps * style.shift_step <= 255 }
}

// Where an entry has the pixel that a flip puts at (x, y) of a block.
pub spec fn source_of(side: Int, flip: Int, x: Int, y: Int) -> Int {
  column = if flip == 1 or flip == 3 { side - 1 - x } else { x }
  row = if flip == 2 or flip == 3 { side - 1 - y } else { y }
  3 * (row * side + column)
}

// How many blocks come before a picture's, when all the pictures' blocks are in one list.
pub spec fn first_place(pictures: [Dimensions], side: Side, number: Int) -> Int {
  require number <= pictures.size
  claim result >= 0

  if number <= 0 { return 0 }
  first_place(pictures, side, number - 1) + pictures[number - 1].block_count(side)
}
