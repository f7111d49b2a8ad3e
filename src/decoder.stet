// Draws pictures from a packed file straight into a frame buffer. This is the part that a firmware
// needs. It reads the codebook and the codes where they lie, and keeps only a few numbers of its
// own.

must not panic

part proofs/decoder

import cursor/low_bits
import ./checksum
import ./format { Code, Dimensions, EntryCount, Flip, ShiftBits, ShiftStep, Side, Style }
import ./meaning { Stored }
import ./picture { Length, Picture }

pub table Damage | message: LogLine {
  not_packed     | "it isn't a file of packed pictures"
  truncated      | "the file is cut short"
  bad_header     | "a header has an impossible value"
  bad_checksum   | "the checksum doesn't match, so the file is damaged"
  bad_index      | "a block names an entry that the codebook doesn't have"
  bad_shift      | "a block's shift takes a color out of range"
  bad_runs       | "a picture's runs cover more or fewer blocks than it has"
}

// A packed file whose headers and checksum are in order.
pub type Archive {
  pub readonly style: Style,
  pub readonly entry_count: EntryCount,
  pub readonly picture_count: u16,
  pub readonly size: Size,  // This leaves out any erased flash that follows the file.
  pub readonly flash: [u8],
}
  claim meaning.is_packed(@flash)
  claim @style == meaning.style_of(@flash)
  claim @entry_count == meaning.entry_count_of(@flash)
  claim @picture_count == meaning.picture_count_of(@flash)

// One picture of an archive, ready to be drawn.
pub type Screen {
  pub readonly dimensions: Dimensions,
  pub readonly has_runs: Bool,
  style: Style,
  entry_count: EntryCount,
  codebook: [u8],
  pub readonly codes: [u8],
}
  where codebook.size == entry_count * style.entry_size(),
    has_runs or codes.size == dimensions.codes_size(style.side, style.code_bits(entry_count))

// The bits where a run and the next one start, and the number of the block after its last. The
// default comes before a picture's first run.
pub data Run { first_bit: Size = 0, next_bit: Size = 0, end: Size = 0 }
  where next_bit <= 101 * end  // No run takes more bits than that, so a position can't overflow.

pub spec fn Screen.stored(self) -> Stored {
  Stored {
    style: @style,
    entry_count: @entry_count,
    codebook: @codebook,
    dimensions: @dimensions,
    has_runs: @has_runs,
    codes: @codes,
  }
}

// The bytes that the picture takes in its file.
fn Screen.size(self) -> Int {
  Int(@has_runs) * format.runs_header_size + format.picture_header_size + @codes.size
}

pub fn open(flash: [u8]) -> Archive fails Damage {
  claim never allocates
  claim terminates
  claim succeeds == meaning.is_packed(flash)
  claim if succeeds { result.flash == flash }

  if not flash.starts_with(format.magic) { fail :not_packed }
  if flash.size < format.header_size { fail :truncated }
  if flash[5] != 0 and flash[5] != 2 { fail :bad_header }
  style = Style {
    side: Side.of(flash[4]) else fail :bad_header,
    has_flips: flash[5] == 2,
    shift_bits: ShiftBits.of(flash[6]) else fail :bad_header,
    shift_step: ShiftStep.of(flash[7]) else fail :bad_header,
  }

  entry_count = EntryCount.of(flash.load_le32(8)) else fail :bad_header
  picture_count = flash.load_le16(12)
  end = picture_offset(flash, style, entry_count, picture_count)
  if end > flash.size - format.checksum_size { fail :truncated }
  if checksum.of(flash[..end]) != flash.load_le32(end) { fail :bad_checksum }
  Archive { style, entry_count, picture_count, size: end + format.checksum_size, flash }
}

// Returns the picture with this number, counting from 0, or none if there aren't that many.
pub fn Archive.screen(self, number: u16) -> Screen? fails Damage {
  claim never allocates
  claim terminates
  claim succeeds and (result is not none) == (number < @picture_count)
  claim if succeeds and result is some(found) { found.stored() == meaning.stored(@flash, number) }

  if number >= @picture_count { return none }
  read_screen(@flash, @style, @entry_count, picture_offset(@flash, @style, @entry_count, number))
}

// Lists all the pictures in one pass. This is for tools, which have a heap.
pub fn Archive.screens(self) -> List<Screen> fails Damage {
  claim succeeds and result.size == @picture_count
  claim if succeeds {
    every number, screen in result { screen.stored() == meaning.stored(@flash, number) }
  }

  var screens = List<Screen>(), offset = picture_offset(@flash, @style, @entry_count, 0)
  for number in 0..Int(@picture_count) {
    invariant offset == meaning.picture_start(@flash, number)

    screen = read_screen(@flash, @style, @entry_count, offset)
    offset += screen.size()
    screens.push(screen)
  }

  screens
}

// Skips the codebook and this many pictures. The file has no directory, which would cost flash.
fn picture_offset(flash: [u8], style: Style, entry_count: EntryCount, number: u16) -> Size
    fails Damage {
  proved require style == meaning.style_of(flash), entry_count == meaning.entry_count_of(flash)
  claim succeeds == every earlier in 0..Int(number) {
    meaning.has_picture_at(flash, meaning.picture_start(flash, earlier))
  }

  claim if succeeds { result == meaning.picture_start(flash, number) }

  var offset: Size = format.header_size + entry_count * style.entry_size()
  for skipped in 0..Int(number) {
    invariant offset == meaning.picture_start(flash, skipped)

    offset += read_screen(flash, style, entry_count, offset).size()
  }

  offset
}

fn read_screen(flash: [u8], style: Style, entry_count: EntryCount, offset: Size) -> Screen
    fails Damage {
  proved require style == meaning.style_of(flash), entry_count == meaning.entry_count_of(flash)
  proved require offset >= format.header_size + meaning.codebook_size(flash)
  claim succeeds == meaning.has_picture_at(flash, offset)
  claim if succeeds { result.stored() == meaning.stored_at(flash, offset) }
  claim if succeeds { result.codes.size == meaning.codes_size_at(flash, offset) }
  claim if succeeds { offset + result.size() <= flash.size }

  codebook_end = format.header_size + entry_count * style.entry_size()
  codebook = flash.slice(format.header_size, codebook_end) else fail :truncated
  has_runs = (flash.le32(offset) else fail :truncated) == 0
  header = if has_runs { offset + format.runs_header_size } else { offset }
  start = header + format.picture_header_size
  if start > flash.size { fail :truncated }
  dimensions = Dimensions {
    width: Length.of(flash.load_le16(header)) else fail :bad_header,
    height: Length.of(flash.load_le16(header + 2)) else fail :bad_header,
  }

  size = if has_runs {
    Int(flash.load_le32(offset + 4))
  } else {
    dimensions.codes_size(style.side, style.code_bits(entry_count))
  }

  codes = flash.slice(start, start + size) else fail :truncated
  Screen { dimensions, has_runs, style, entry_count, codebook, codes }
}

// Counts the runs, and fails unless they cover exactly the picture's blocks. Neighbors that have
// the same code count as one.
pub fn Screen.count_runs(self) -> Size fails Damage {
  require @has_runs
  claim terminates
  claim succeeds == @stored().runs_cover_picture()

  block_count = @dimensions.block_count(@style.side)
  var run = Run {}, count: Size = 0, previous: Code? = none
  while run.end < block_count {
    invariant @is_run_of(run.end - 1, run) and count <= run.end
    decreases block_count - run.end

    spec first = run.end
    run = @run_after(run)
    proof @stored().run_goes_on(first, min(run.end, block_count) - 1)
    if run.end > block_count { fail :bad_runs }
    code = @code_at(run.first_bit)
    if previous != code { count += 1 }
    previous = code
  }

  padding = 8 * @codes.size - run.next_bit
  if not 0 <= padding < 8 or @number_at(run.next_bit, padding) != 0 { fail :bad_runs }
  count
}

// Bits past the end are zeros, so a run that's missing is read as longer than any picture.
fn Screen.run_after(self, before: Run) -> Run {
  require before.end < 1 << 28
  claim result.stored() == @stored().run_after(before.stored())
  claim result.end > before.end

  at = before.next_bit + @style.code_bits(@entry_count)
  var zeros = 0
  while zeros < format.too_many_zeros and @number_at(at + zeros, 1) == 0 {
    invariant meaning.zeros_at(@codes, at, 29)
      == zeros + meaning.zeros_at(@codes, at + zeros, 29 - zeros)

    zeros += 1
  }

  length = (1 << zeros) + @number_at(at + zeros + 1, zeros)
  Run { first_bit: before.next_bit, next_bit: at + 2 * zeros + 1, end: before.end + length }
}

inline fn Screen.number_at(self, first_bit: Size, bits: Int) -> Int {
  require 0 <= bits <= 32
  claim result == low_bits.number_at(@codes, first_bit, bits), 0 <= result < 1 << bits

  word = low_bits.peek_at(@codes, first_bit)
  proof low_bits.field_is_number(word, @codes, first_bit, 0, bits)
  field(word, 0, bits)
}

// Returns the code of a block. Blocks are numbered row by row from the top left, and have to be
// read in that order, with one `run` to keep the position.
pub inline fn Screen.code(self, block: Size, edit run: Run) -> Code {
  require block < @dimensions.block_count(@style.side)
  proved require @is_run_of(block - 1, run)
  claim @is_run_of(block, run)
  claim result.entry == @stored().index(block)
  claim result.flip == @stored().flip(block)
  claim result.steps == @stored().steps(block)

  if not @has_runs { return @code_at(block * @style.code_bits(@entry_count)) }
  if block == run.end { run = @run_after(run) }
  @code_at(run.first_bit)
}

fn Screen.code_at(self, first_bit: Size) -> Code {
  claim meaning.is_code_at(@codes, first_bit, @style, format.index_bits(@entry_count), result)

  word = low_bits.peek_at(@codes, first_bit)
  index_bits = format.index_bits(@entry_count)
  flip_bits = @style.flip_bits()
  spec bytes = @codes
  proof low_bits.field_is_number(word, bytes, first_bit, 0, index_bits)
  proof low_bits.field_is_number(word, bytes, first_bit, index_bits, flip_bits)
  proof low_bits.field_is_number(word, bytes, first_bit, index_bits + flip_bits, @style.shift_bits)
  Code {
    entry: u32(field(word, 0, index_bits)),
    flip: field(word, index_bits, flip_bits),
    steps: i8(field(word, index_bits + flip_bits, @style.shift_bits) + @style.lowest_steps()),
  }
}

inline fn field(word: u64, start: Int, bits: Int) -> Int {
  require 0 <= start < 64, 0 <= bits <= 32
  claim result == (word >> start) & low_bits.low_mask(bits), 0 <= result < 1 << bits

  Int((word >> start) & ((u64(1) << bits) - 1))
}

// Draws the picture with its top left pixel at frame[0], and its rows `stride` pixels apart. To put
// it elsewhere, pass the part of the frame buffer that starts there. Pixels are 0x00RRGGBB. A block
// that can't be drawn stops the drawing, and leaves what came before it. Runs that don't cover the
// picture stop it before it starts.
pub fn Screen.draw(self, edit frame: [u32], stride: u32) fails Damage {
  require stride >= @dimensions.width
  require (@dimensions.height - 1) * Int(stride) + @dimensions.width <= frame.size
  claim never allocates
  claim terminates

  // Whether or not it fails, nothing beside or below the picture is touched.
  claim is_same_outside(frame, old frame, @dimensions, stride)

  // It only fails for those two reasons, and otherwise every pixel is what the file says.
  claim succeeds == @stored().can_draw_all()
  claim if succeeds {
    every y in 0..@dimensions.height {
      every x in 0..@dimensions.width { frame[y * stride + x] == @stored().pixel(x, y) }
    }
  }

  if @has_runs { _ = @count_runs() }
  columns = @dimensions.columns(@style.side)
  var run = Run {}
  for row in 0..@dimensions.rows(@style.side) {
    invariant @is_run_of(row * columns - 1, run)
    invariant is_same_outside(frame, old frame, @dimensions, stride)

    for column in 0..columns {
      invariant every place in 0..row * columns + column { @stored().can_draw(place) }
      invariant is_drawn_before(frame, @stored(), stride, column, row)

      code = @code(row * columns + column, edit run)
      @draw_block(edit frame, stride, column, row, code)
    }
  }
}

// Draws a picture into memory of its own. This is for tools, which have a heap.
pub fn picture_of(screen: Screen) -> Picture fails Damage {
  claim succeeds == screen.stored().can_draw_all()
  claim if succeeds {
    result.width == screen.dimensions.width
      and result.height == screen.dimensions.height
      and every y in 0..result.height {
        every x in 0..result.width {
          result.pixels[y * result.width + x] == screen.stored().pixel(x, y)
        }
      }
  }

  Dimensions { width, height } = screen.dimensions
  var pixels = List.filled(width * height, u32(0))
  screen.draw(edit pixels, u32(width))
  Picture { width, height, pixels }
}

inline fn Screen.draw_block(self, edit frame: [u32], stride: u32, column: Int, row: Int, code: Code)
    fails Damage {
  require 0 <= column < @dimensions.columns(@style.side), 0 <= row < @dimensions.rows(@style.side)
  require stride >= @dimensions.width
  require (@dimensions.height - 1) * Int(stride) + @dimensions.width <= frame.size
  proved require @stored().has_code(row * @dimensions.columns(@style.side) + column, code)
  claim succeeds == @stored().can_draw(row * @dimensions.columns(@style.side) + column)
  claim if fails { frame == old frame }
  claim if succeeds {
    has_new_rows(frame, old frame, @stored(), stride, column, row, @style.side)
  }

  side = @style.side
  entry = @entry_for(code)
  shift = Int(code.steps) * @style.shift_step
  left = column * side
  top = row * side
  width = min(side, @dimensions.width - left)
  for y in 0..min(side, @dimensions.height - top) {
    invariant has_new_rows(frame, old frame, @stored(), stride, column, row, y)

    start = (top + y) * Int(stride) + left
    draw_row(edit frame[start..start + width], entry, side, code.flip, shift, y)
    prove every x in 0..width { frame[start + x] == @stored().pixel(left + x, top + y) } by {
      pixel_in_block(@stored(), column, row, x, y)
    }
  }
}

// Returns a code's entry, and fails if there's none or it can't take the code's shift.
inline fn Screen.entry_for(self, code: Code) -> [u8] fails Damage {
  spec stored = @stored().entry(code.entry)
  claim succeeds
    == (code.entry < @entry_count
      and every value in stored { 0 <= value + code.steps * @style.shift_step <= 255 })
  claim if succeeds { result == stored and result.size == @style.entry_size() }

  if code.entry >= @entry_count { fail :bad_index }
  start = Int(code.entry) * @style.entry_size()
  entry = @codebook[start..start + @style.entry_size()]
  shift = Int(code.steps) * @style.shift_step
  if shift != 0 and not can_shift(entry, shift) { fail :bad_shift }
  entry
}

// Fails as `draw` would, but draws nothing. It reads each stored code once, so its time depends on
// the file's size and not the picture's.
pub fn Screen.check(self) fails Damage {
  claim terminates
  claim succeeds == @stored().can_draw_all()

  if @has_runs { _ = @count_runs() }
  block_count = @dimensions.block_count(@style.side)
  var run = Run {}, block: Size = 0
  while block < block_count {
    invariant @is_run_of(block - 1, run)
    invariant every place in 0..min(block, block_count) { @stored().can_draw(place) }
    decreases block_count - block

    _ = @entry_for(@code(block, edit run))

    // Codes of no bits are all the same, as those of a run are.
    next = if @has_runs {
      run.end
    } else if @style.code_bits(@entry_count) == 0 {
      block_count
    } else {
      block + 1
    }

    prove every place in block..next { @stored().can_draw(place) } by {
      if @has_runs { @stored().run_goes_on(block, place) }
    }

    proof if @has_runs { @stored().run_goes_on(block, next - 1) }
    block = next
  }
}

spec fn is_same_outside(frame: [u32], before: [u32], picture: Dimensions, stride: Int) -> Bool {
  stride > 0 and frame.size == before.size and every i in 0..frame.size {
    if i % stride >= picture.width or i / stride >= picture.height { frame[i] == before[i] }
  }
}

fn can_shift(entry: [u8], shift: Int) -> Bool {
  require not entry.is_empty()
  claim result == every value in entry { 0 <= value + shift <= 255 }

  var darkest = u8(255), brightest = u8(0)
  for value in entry {
    darkest = min(darkest, value)
    brightest = max(brightest, value)
  }

  -Int(darkest) <= shift <= 255 - Int(brightest)
}

inline fn draw_row(edit line: [u32], entry: [u8], side: Side, flip: Flip, shift: Int, y: Int) {
  require entry.size == 3 * side * side, line.size <= side, 0 <= y < side, -32_768 <= shift < 32_768
  proved require every value in entry { 0 <= value + shift <= 255 }
  claim every x, pixel in line {
    pixel == shifted_pixel(entry, meaning.source_of(side, flip, x, y), shift)
  }

  // No color leaves its range, so one addition in two's complement shifts all three.
  addend = u32.wrap(shift * 0x01_01_01)
  for x, edit pixel in line {
    at = format.flipped_offset(side, flip, x, y)
    pixel = picture.pixel(entry[at], entry[at + 1], entry[at + 2]) +% addend
  }
}
