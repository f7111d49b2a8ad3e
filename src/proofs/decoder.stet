// The steps of the proof that the decoder draws the right pixels.

part of decoder

// Whether the blocks before this one are drawn.
spec fn is_drawn_before(frame: [u32], stored: Stored, stride: Int, column: Int, row: Int) -> Bool {
  side = stored.style.side
  stride > 0 and every i in 0..frame.size {
    (x, y) = (i % stride, i / stride)
    is_before = y < row * side or (y < row * side + side and x < column * side)
    if is_before and x < stored.dimensions.width and y < stored.dimensions.height {
      frame[i] == stored.pixel(x, y)
    }
  }
}

// Whether the first rows of a block have been drawn, and nothing else has changed.
spec fn has_new_rows(
  frame: [u32],
  before: [u32],
  stored: Stored,
  stride: Int,
  column: Int,
  row: Int,
  count: Int,
) -> Bool {
  side = stored.style.side
  stride > 0 and frame.size == before.size and every i in 0..frame.size {
    (x, y) = (i % stride, i / stride)
    is_new = column * side <= x < min(column * side + side, stored.dimensions.width)
      and row * side <= y < min(row * side + count, stored.dimensions.height)
    frame[i] == if is_new { stored.pixel(x, y) } else { Int(before[i]) }
  }
}

proof fn pixel_in_block(stored: Stored, column: Int, row: Int, x: Int, y: Int) {
  spec side = stored.style.side
  spec place = row * stored.dimensions.columns(side) + column

  require 0 <= column, 0 <= row, 0 <= x < side, 0 <= y < side

  claim stored.pixel(column * side + x, row * side + y) == shifted_pixel(
    stored.entry(stored.index(place)),
    meaning.source_of(side, stored.flip(place), x, y),
    stored.steps(place) * stored.style.shift_step,
  )

  index_splits(column, x, side)
  index_splits(row, y, side)
}

spec fn shifted_pixel(entry: [u8], at: Int, shift: Int) -> Int {
  0x1_00_00 * meaning.byte_at(entry, at)
    + 0x1_00 * meaning.byte_at(entry, at + 1)
    + meaning.byte_at(entry, at + 2)
    + 0x01_01_01 * shift
}

spec fn Run.stored(self) -> meaning.Run {
  meaning.Run { first_bit: @first_bit, next_bit: @next_bit, end: @end }
}

spec fn Screen.is_run_of(self, place: Int, run: Run) -> Bool {
  if @has_runs { run.stored() == @stored().run_of(place) }
}
