// What "closest" means, in the words that claims use. None of this is compiled.

import ./format { Code, Side, Style }
import ./meaning { byte_at, is_available }

// The values that a block should have, laid out as an entry's are. Only the first `width` columns
// and `height` rows are inside the picture.
pub spec data Patch { values: List<u8>, width: Int, height: Int }

pub spec fn Patch.shows(self, side: Side, i: Int) -> Bool {
  i / 3 % side < @width and i / 3 / side < @height
}

// Where an entry has the value that a flip puts at position `i` of a block.
pub spec fn source(side: Side, flip: Int, i: Int) -> Int {
  meaning.source_of(side, flip, i / 3 % side, i / 3 / side) + i % 3
}

// How far off one value is drawn, or 0 if it's outside the picture.
pub spec fn miss(wanted: Patch, entry: [u8], side: Side, flip: Int, shift: Int, i: Int) -> Int {
  drawn = byte_at(entry, source(side, flip, i)) + shift
  if wanted.shows(side, i) { byte_at(wanted.values, i) - drawn } else { 0 }
}

pub spec fn square(n: Int) -> Int {
  claim result >= 0

  n * n
}

pub spec fn error(wanted: Patch, entry: [u8], style: Style, flip: Int, steps: Int) -> Int {
  opaque

  claim result >= 0

  range_list(0, style.entry_size())
    .sum(i => square(miss(wanted, entry, style.side, flip, steps * style.shift_step, i)))
}

pub proof fn miss_is_within_error(
  wanted: Patch,
  entry: [u8],
  style: Style,
  flip: Int,
  steps: Int,
  i: Int,
) {
  spec shift = steps * style.shift_step

  require 0 <= i < style.entry_size()

  claim square(miss(wanted, entry, style.side, flip, shift, i))
    <= error(wanted, entry, style, flip, steps)

  sum_without(
    range_list(0, style.entry_size()),
    i,
    j => square(miss(wanted, entry, style.side, flip, shift, j)),
  )
}

// Whether no flip and shift of this entry has less error than `least`.
pub spec fn cannot_beat(wanted: Patch, entry: [u8], style: Style, least: Int) -> Bool {
  every flip in 0..4 {
    every steps in -128..128 {
      if is_available(style, entry, flip, steps) {
        least <= error(wanted, entry, style, flip, steps)
      }
    }
  }
}

// Whether a code can be drawn, and no other entry, flip and shift would be closer.
pub spec fn is_closest(wanted: Patch, entries: [List<u8>], style: Style, code: Code) -> Bool {
  code.entry < entries.size
    and is_available(style, entries[code.entry], code.flip, code.steps)
    and every other in entries {
      cannot_beat(
        wanted,
        other,
        style,
        error(wanted, entries[code.entry], style, code.flip, code.steps),
      )
    }
}

// Whether a flip and a shift of this entry give exactly these values.
pub spec fn draws(entry: [u8], style: Style, flip: Int, steps: Int, values: [u8]) -> Bool {
  is_available(style, entry, flip, steps) and every i in 0..style.entry_size() {
    byte_at(values, i) == byte_at(entry, source(style.side, flip, i)) + steps * style.shift_step
  }
}

pub spec fn can_draw(entries: [List<u8>], style: Style, values: [u8]) -> Bool {
  any entry in entries {
    any flip in 0..4 {
      any steps in -128..128 { draws(entry, style, flip, steps, values) }
    }
  }
}

// As `draws` and `can_draw`, but only for the values that are inside the picture.
pub spec fn shows(entry: [u8], style: Style, flip: Int, steps: Int, wanted: Patch) -> Bool {
  is_available(style, entry, flip, steps) and every i in 0..style.entry_size() {
    miss(wanted, entry, style.side, flip, steps * style.shift_step, i) == 0
  }
}

pub spec fn can_show(entries: [List<u8>], style: Style, wanted: Patch) -> Bool {
  any entry in entries {
    any flip in 0..4 {
      any steps in -128..128 { shows(entry, style, flip, steps, wanted) }
    }
  }
}
