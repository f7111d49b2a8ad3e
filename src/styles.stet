// The styles that the packer tries.

import ./format { Side, Style }

// With this many bits, in steps of 1, a style offers every shift that the others do.
const every_shift_bits = 8

// The shifts that are tried, as bits and the levels in a step. Fine steps suit smooth backgrounds,
// and coarse ones suit pictures with strong light and shade.
const shift_ladders = [
  (2, 2),
  (2, 16),
  (3, 1),
  (3, 4),
  (3, 16),
  (4, 2),
  (4, 8),
  (5, 4),
  (6, 2),
  (every_shift_bits, 1),
]

// What the packer may choose among.
pub data Choices {
  side: Side? = none,
  may_flip: Bool = true,
  may_shift: Bool = true,
  may_use_runs: Bool = false,
}

// Large blocks come first. They're quicker to try, and with runs, what they achieve cuts the search
// of the small ones short.
pub fn Choices.sides(self) -> List<Side> {
  if @side is some(side) { [side] } else { [8, 4] }
}

pub fn allowed(side: Side, choices: Choices) -> List<Style> {
  claim every style in result { style.side == side }
  claim result.first() == Style { side }

  var all = List<Style>()
  for has_flips in [false, true] {
    if has_flips and not choices.may_flip { continue }
    all.push(Style { side, has_flips })
    if not choices.may_shift { continue }
    for (shift_bits, shift_step) in shift_ladders {
      all.push(Style { side, has_flips, shift_bits, shift_step })
    }
  }

  all
}

// Whether a style has no shifts or every shift. The others lie between those in size and in error.
pub fn is_extreme(style: Style) -> Bool {
  style.shift_bits == 0 or style.shift_bits == every_shift_bits
}
