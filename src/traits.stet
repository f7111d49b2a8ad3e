// A few traits of a block that no flip changes, and that two blocks can't differ in by more than
// they differ in all. So an entry whose traits alone are too far away can't be a block's closest.
//
// Each trait is the block's length along one of seven directions or subspaces that are all at right
// angles. It's in sixteenths of a level, rounded down.

part proofs/traits

import ./closeness { square }
import ./folded { Folded }
import ./format { Side, Style }
import ./proofs/parts

// A squared distance in traits is this many times one in levels.
pub const error_scale = 16 * 16

// These are 1,024 over the square roots of 3, 2 and 6, rounded down.
const brightness_factor = 591
const warmth_factor = 724
const tint_factor = 418

pub type Trait = i32 where -100_000 <= it <= 100_000

// Brightness, two measures of hue, and the amount of detail in each folded part. The last is
// unused.
pub type Traits = [Trait; 8]

pub data Bounds { low: Traits, high: Traits }

pub spec fn are_traits<rows>(traits: Traits, block: Folded<rows>) -> Bool {
  every k in 0..8 { traits[k] == trait_of(block, k) }
}

// Whether the traits of all that an entry can draw are within these bounds.
pub spec fn Bounds.hold<rows>(self, entry: Folded<rows>, style: Style) -> Bool {
  every k in 0..8 {
    @low[k] <= lowest(entry, style, k) and highest(entry, style, k) <= @high[k]
  }
}

pub spec fn Bounds.contain(self, other: Bounds) -> Bool {
  every k in 0..8 { @low[k] <= other.low[k] and other.high[k] <= @high[k] }
}

pub inline fn Bounds.joined(self, other: Bounds) -> Bounds {
  claim result.contain(self) and result.contain(other)

  var both = copy self
  for k in 0..8 {
    both.low[k] = min(@low[k], other.low[k])
    both.high[k] = max(@high[k], other.high[k])
  }

  both
}

pub inline fn of<rows>(block: Folded<rows>) -> Traits {
  claim are_traits(result, block)

  side = folded.side_of(rows)
  [red, green, blue] = color_totals(block)
  squares = folded.part_dots(block, block)
  even = Int(squares[0]) * (side * side / 4) - (red * red + green * green + blue * blue)
  prove even == even_dot(block, block)
  proof total_of_colors(block.pixels, side, 4 * rows)
  found: Traits = [
    Trait(along(Int(block.sum), brightness_factor, side)),
    Trait(along(red - blue, warmth_factor, side)),
    Trait(along(red - 2 * green + blue, tint_factor, side)),
    Trait(length(even_weight(side) * even)),
    Trait(length(64 * Int(squares[1]))),
    Trait(length(64 * Int(squares[2]))),
    Trait(length(64 * Int(squares[3]))),
    0,
  ]

  prove every k in 0..8 { found[k] == trait_of(block, k) }
  found
}

inline fn color_totals<rows>(block: Folded<rows>) -> [Int; 3] {
  claim every color in 0..3 { result[color] == total_of(block, color) }

  var totals = [0; 3]
  for at in 0..4 * rows { totals[at % 3] += Int(block.values[at / 4][at % 4]) }

  totals
}

inline fn along(total: Int, factor: Int, side: Side) -> Int {
  claim result == scaled(total, factor, side)

  (total * factor * (16 / side)) >> 10
}

inline fn even_weight(side: Side) -> Int {
  if side == 4 { 16 } else { 4 }
}

inline fn length(squared: Int) -> Int {
  claim result == root(squared)

  found = squared.isqrt()
  found
}

// A shift changes only an entry's brightness. The bounds are one wider than the traits, so that
// rounding can never hide the closest entry.
pub fn bounds_of<rows>(entry: Folded<rows>, style: Style) -> Bounds {
  claim result.hold(entry, style)

  var low = of(entry), high = copy low
  reach = entry.reach(style)
  low[0] = Trait(shifted_brightness(entry, Int(reach.lowest) * style.shift_step))
  high[0] = Trait(shifted_brightness(entry, Int(reach.highest) * style.shift_step))
  for k in 0..8 {
    low[k] -= 1
    high[k] += 1
  }

  Bounds { low, high }
}

inline fn shifted_brightness<rows>(entry: Folded<rows>, shift: Int) -> Int {
  along(Int(entry.sum) + 16 * rows * shift, brightness_factor, folded.side_of(rows))
}

// Returns the squared distance to the nearest traits within these bounds. If that wrapped around,
// it would only be too low, and nothing would be skipped wrongly.
pub inline fn Bounds.distance(self, traits: Traits) -> u32 {
  claim result <= squared_gaps(self, traits)

  var squares = [u32(0); 8]
  for k in 0..8 {
    gap = u32(max(max(@low[k] - traits[k], traits[k] - @high[k]), 0))
    squares[k] = gap *% gap
  }

  ((squares[0] +% squares[4]) +% (squares[2] +% squares[6]))
    +% ((squares[1] +% squares[5]) +% (squares[3] +% squares[7]))
}

// No entry within the bounds has less error than their distance says.
pub proof fn distance_is_a_floor<rows>(
  block: Folded<rows>,
  traits: Traits,
  entry: Folded<rows>,
  bounds: Bounds,
  style: Style,
) {
  require are_traits(traits, block), bounds.hold(entry, style)
  claim squared_gaps(bounds, traits) <= error_scale * folded.least_error(block, entry, style)

  prove every k in 0..8 {
    square(gap_at(bounds, traits, k)) <= square(own_gap(block, entry, style, k))
  }

  gaps_are_within_error(block, entry, style)
}
