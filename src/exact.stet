// Finds a few entries from which given blocks can be drawn exactly.
//
// Blocks can share an entry if they have the same shape once flips and brightness are set aside,
// and their brightnesses are a whole number of steps apart and within the reach of a shift.

import ./blocks { Block }
import ./format { Style }

// A block's pixels with its darkest value taken away, in whichever flip sorts first, and what's
// left over when that darkest value is divided into steps.
type Shape { pixels: List<u8>, remainder: u8 }

// Returns entries that can draw each wanted block exactly, or none if that takes more than `limit`.
pub fn cover(
  all: [Block],
  style: Style,
  limit: Size,
  is_wanted: fn(Block) -> Bool,
) -> List<List<u8>>? {
  var levels_by_shape = Map<Shape, List<u8>>()
  for block in all {
    if not is_wanted(block) { continue }
    (level, _) = blocks.extremes(block.pixels)
    levels_by_shape.get_or_insert(shape_of(block, level, style), []).push(level)
    if levels_by_shape.size > limit { return none }
  }

  var entries = List<List<u8>>()
  for shape, levels in levels_by_shape {
    for level in entry_levels(levels, 255 - Int(blocks.extremes(shape.pixels).1), style) {
      entries.push(shape.pixels.map(value => value + level))
    }
  }

  if entries.size > limit { none } else { entries }
}

fn shape_of(block: Block, level: u8, style: Style) -> Shape {
  lowered = block.pixels.map(value => value - level)
  var pixels = copy lowered
  for flip in 1..style.flip_count() {
    other = blocks.flipped(lowered, style.side, flip)
    if other < pixels { pixels = other }
  }

  Shape { pixels, remainder: level % u8(style.shift_step) }
}

// Returns the fewest levels at which to store a shape so that shifts reach all the wanted ones.
// Each is as bright as it can be while it still reaches the darkest level that's left.
fn entry_levels(wanted: [u8], highest_level: Int, style: Style) -> List<u8> {
  var chosen = List<u8>(), reached = -1
  for level in wanted.sorted() {
    if level <= reached { continue }
    steps_up = min(-style.lowest_steps(), (highest_level - level) / style.shift_step)
    stored = Int(level) + steps_up * style.shift_step
    chosen.push(u8(stored))
    reached = stored + style.highest_steps() * style.shift_step
  }

  chosen
}
