// Finds a few entries from which given blocks can be drawn exactly.
//
// Blocks can share an entry if they have the same shape once flips and brightness are set aside,
// and their brightnesses are a whole number of steps apart and within the reach of a shift.

part proofs/exact

import ./blocks { Block }
import ./closeness { source }
import ./format { Style }
import ./meaning { byte_at }
import ./overhang
import ./proofs/sums

// A block's pixels with its darkest value taken away, in whichever flip sorts first, and what's
// left over when that darkest value is divided into steps.
type Shape { pixels: List<u8>, remainder: u8 }

// Returns entries that can draw all that shows of each wanted block exactly, or none if that takes
// more than `limit`.
pub fn cover(
  all: [Block],
  style: Style,
  limit: Size,
  is_wanted: fn(Block) -> Bool,
) -> List<List<u8>>? {
  require all.all(block => block.has_side(style.side))
  claim if result is some(entries) { entries.size <= limit }
  claim if result is some(entries) {
    every block in all {
      if is_wanted(block) { closeness.can_show(entries, style, block.patch()) }
    }
  }

  for_whole =
    try cover_fully(all, style, limit, block => is_wanted(block) and block.is_whole(style.side))
  edges = all.filter(block => is_wanted(block) and not block.is_whole(style.side))
  if edges.is_empty() { return for_whole }

  whole = all.filter(block => is_wanted(block) and block.is_whole(style.side))
  spec first_edge = whole.size
  wanted = whole + overhang.fill(edges, for_whole, style)
  entries = try cover_fully(wanted, style, limit, _ => true)
  prove every i, block in edges { closeness.can_show(entries, style, block.patch()) } by {
    prove closeness.can_draw(entries, style, wanted[first_edge + i].pixels)
  }

  entries
}

// As `cover`, but the entries draw the blocks' hidden pixels too.
fn cover_fully(
  all: [Block],
  style: Style,
  limit: Size,
  is_wanted: fn(Block) -> Bool,
) -> List<List<u8>>? {
  require all.all(block => block.has_side(style.side))
  claim if result is some(entries) { entries.size <= limit }
  claim if result is some(entries) {
    every block in all {
      if is_wanted(block) { closeness.can_draw(entries, style, block.pixels) }
    }
  }

  var levels_by_shape = Map<Shape, List<u8>>()
  spec var found = List<(Shape, u8)?>()
  for i, block in all {
    invariant every shape, levels in levels_by_shape {
      every level in levels { shape.allows(level, style) }
    }

    invariant found.size == i and every j in 0..i {
      if is_wanted(all[j]) {
        found[j] is some((shape, level))
          and shape.makes(all[j].pixels, level, style)
          and levels_by_shape.get(shape) is some(levels)
          and levels.has(level)
      }
    }

    if not is_wanted(block) {
      spec found = found + [none]
      continue
    }

    (level, _) = blocks.extremes(block.pixels)
    shape = shape_of(block, level, style)
    spec found = found + [some((shape, level))]
    levels_by_shape.get_or_insert(shape, []).push(level)
    if levels_by_shape.size > limit { return none }
  }

  var entries = List<List<u8>>()
  for shape, levels in levels_by_shape {
    invariant every done, wanted in levels_by_shape {
      _rest.has(done) or every level in wanted { has_entry(entries, done, level, style) }
    }

    add_entries(edit entries, shape, levels, style)
  }

  prove every j, block in all {
    if is_wanted(block) { closeness.can_draw(entries, style, block.pixels) }
  } by {
    if found[j] is some((shape, level)) {
      entry_draws_block(entries, shape, level, block.pixels, style)
    }
  }

  if entries.size > limit { none } else { entries }
}

fn shape_of(block: Block, level: u8, style: Style) -> Shape {
  proved require block.has_side(style.side), every value in block.pixels { level <= value }
  claim result.allows(level, style) and result.makes(block.pixels, level, style)

  lowered = block.pixels.map(value => value - level)
  var pixels = copy lowered
  spec var chosen = 0
  for flip in 1..style.flip_count() {
    invariant 0 <= chosen < style.flip_count()
      and blocks.is_flipped(pixels, lowered, style.side, chosen)

    other = blocks.flipped(lowered, style.side, flip)
    if other < pixels {
      pixels = other
      spec chosen = flip
    }
  }

  prove every i in 0..pixels.size {
    0 <= source(style.side, chosen, i) < pixels.size
      and source(style.side, chosen, source(style.side, chosen, i)) == i
  } by {
    sums.flip_undoes_itself(style.side, chosen, i)
  }

  shape = Shape { pixels, remainder: level % u8(style.shift_step) }
  prove shape.makes_by(chosen, block.pixels, level, style)
  shape
}

fn add_entries(edit entries: List<List<u8>>, shape: Shape, levels: [u8], style: Style) {
  proved require every level in levels { shape.allows(level, style) }
  claim (old entries).is_prefix_of(entries)
  claim every level in levels { has_entry(entries, shape, level, style) }

  stored = entry_levels(levels, 255 - Int(blocks.extremes(shape.pixels).1), style)
  for i, level in stored {
    invariant (old entries).is_prefix_of(entries) and entries.size == (old entries).size + i
    invariant every j in 0..i { shape.is_raised(entries[(old entries).size + j], stored[j]) }

    entries.push(shape.pixels.map(value => value + level))
  }
}

// Returns the fewest levels at which to store a shape so that shifts reach all the wanted ones.
// Each is as bright as it can be while it still reaches the darkest level that's left.
fn entry_levels(wanted: [u8], highest_level: Int, style: Style) -> List<u8> {
  proved require every level in wanted {
    level <= highest_level and level % style.shift_step == wanted[0] % style.shift_step
  }

  claim every level in wanted {
    any stored in result { reaches(stored, level, style) }
  }

  levels = wanted.sorted()
  var chosen = List<u8>(), reached = -1
  for i, level in levels {
    invariant every j in 0..i {
      any stored in chosen { reaches(stored, levels[j], style) }
    }

    invariant reached == -1
      or chosen.last() is some(last)
        and every j in i..levels.size { levels[j] > reached or reaches(last, levels[j], style) }

    if level <= reached { continue }
    steps_up = min(-style.lowest_steps(), (highest_level - level) / style.shift_step)
    stored = Int(level) + steps_up * style.shift_step
    chosen.push(u8(stored))
    reached = stored + style.highest_steps() * style.shift_step
    prove every j in i..levels.size {
      levels[j] > reached or reaches(stored, levels[j], style)
    } by {
      level_is_reached(level, steps_up, levels[j], style)
    }
  }

  chosen
}
