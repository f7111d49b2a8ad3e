// The steps of the proof that the entries which are found draw their blocks exactly.

part of exact

// Whether a block could have this shape at this level.
spec fn Shape.allows(self, level: Int, style: Style) -> Bool {
  @pixels.size == style.entry_size()
    and level % style.shift_step == @remainder
    and every value in @pixels { value + level <= 255 }
}

// Whether these values are the shape at this level, in some flip.
spec fn Shape.makes(self, values: [u8], level: Int, style: Style) -> Bool {
  any flip in 0..style.flip_count() { @makes_by(flip, values, level, style) }
}

spec fn Shape.makes_by(self, flip: Int, values: [u8], level: Int, style: Style) -> Bool {
  every i in 0..style.entry_size() {
    byte_at(values, i) == byte_at(@pixels, source(style.side, flip, i)) + level
  }
}

spec fn Shape.is_raised(self, entry: [u8], level: Int) -> Bool {
  entry.size == @pixels.size and every i, value in entry { value == @pixels[i] + level }
}

// Whether one of the style's shifts takes the stored level to the wanted one.
spec fn reaches(stored: Int, wanted: Int, style: Style) -> Bool {
  opaque
  steps = (wanted - stored).floor_div(style.shift_step)
  style.lowest_steps() <= steps <= style.highest_steps()
    and wanted == stored + steps * style.shift_step
}

spec fn has_entry(entries: [List<u8>], shape: Shape, level: Int, style: Style) -> Bool {
  any entry in entries {
    any stored in 0..256 {
      shape.is_raised(entry, stored) and reaches(stored, level, style)
    }
  }
}

proof fn level_is_reached(darkest: Int, steps_up: Int, level: Int, style: Style) {
  spec step = style.shift_step
  spec stored = darkest + steps_up * step

  require 0 <= darkest <= level <= stored + style.highest_steps() * step
  require level % step == darkest % step, 0 <= steps_up <= -style.lowest_steps()

  claim reaches(stored, level, style)

  steps = level / step - darkest / step - steps_up
  prove level == stored + steps * step
}

proof fn entry_draws_block(
  entries: [List<u8>],
  shape: Shape,
  level: u8,
  values: [u8],
  style: Style,
) {
  require has_entry(entries, shape, level, style)
  require shape.allows(level, style), shape.makes(values, level, style)
  claim closeness.can_draw(entries, style, values)

  prove every entry in entries {
    every stored in 0..256 {
      every flip in 0..style.flip_count() {
        if shape.is_raised(entry, stored)
            and reaches(stored, level, style)
            and shape.makes_by(flip, values, level, style) {
          closeness.can_draw(entries, style, values)
        }
      }
    }
  } by {
    steps = (level - stored).floor_div(style.shift_step)

    prove closeness.draws(entry, style, flip, steps, values)
  }
}
