// A form of a block in which comparing it with all four flips of an entry costs one dot product.
//
// Each value in a block's top left quarter has three mirror images. Folding replaces those four by
// their sum and three differences, which are its four parts. A flip only changes the signs of two
// parts, and a shift only changes the sums. Folding also makes every squared distance exactly four
// times as large, so errors can be worked out exactly without unfolding.
//
// The loops use wrapping operators only so that they need no guards. Their claims show that nothing
// wraps.

part proofs/fits, proofs/shifts

import ./blocks
import ./closeness { Patch }
import ./format { Flip, Side, Style }
import ./meaning
import ./proofs/parts

// A row has four values of each part, one part after another. A block with a side of 4 has 3 rows,
// and one with a side of 8 has 12.
pub type Folded<rows> {
  pub readonly values: [[i16; 16]; rows],
  pub readonly energy: i32,  // This is the sum of the squares of the block's own values.
  pub readonly sum: i32,
  pub readonly darkest: u8,
  pub readonly brightest: u8,
  pub readonly pixels: ProofOnly<List<u8>>,  // This is the block that was folded.
}
  claim (rows == 3 or rows == 12) and @pixels.size == 16 * rows
  claim every row in 0..rows {
    every lane in 0..16 {
      @values[row][lane] == parts.part_at(@pixels, side_of(rows), lane / 4, 4 * row + lane % 4)
    }
  }
  claim @energy == parts.overlap(@pixels, @pixels, side_of(rows), 0, 4 * rows)
  claim 0 <= @energy <= 192 * 255 * 255
  claim @sum == parts.total(@pixels, side_of(rows), 4 * rows)
  claim blocks.are_extremes(@pixels, @darkest, @brightest)

pub spec fn Folded.patch<rows>(self) -> Patch { parts.whole(@pixels, side_of(rows)) }

// The best way to draw a block from one entry, and the sum of squared differences that's left.
pub data Fit { flip: Flip, steps: i8, error: i32 }

// Whether a fit can be drawn, and has the error that it says.
pub spec fn is_true_fit(fit: Fit, wanted: Patch, entry: [u8], style: Style) -> Bool {
  meaning.is_available(style, entry, fit.flip, fit.steps)
    and fit.error == closeness.error(wanted, entry, style, fit.flip, fit.steps)
}

// What each flip multiplies each part by. Part 1 is left minus right, and part 2 is top minus
// bottom.
const signs: [[i16; 4]; 4] = [[1, 1, 1, 1], [1, -1, 1, -1], [1, 1, -1, -1], [1, -1, -1, 1]]

// Returns where a block has the `at`th value of its top left quarter, once it's been flipped.
inline fn mirror_offset(side: Side, flip: Flip, at: Size) -> Size {
  claim result == parts.mirror(side, flip, at)

  half = side / 2
  format.flipped_offset(side, flip, at / 3 % half, at / 3 / half) + at % 3
}

pub inline fn side_of(rows: Int) -> Side {
  if rows == 3 { 4 } else { 8 }
}

pub fn fold<rows>(pixels: [u8]) -> Folded<rows> {
  require rows == 3 or rows == 12, pixels.size == 16 * rows
  claim result.pixels == pixels

  side = side_of(rows)
  var values = [[i16(0); 16]; rows], energy = i32(0), sum = i32(0)
  for at in 0..4 * rows {
    invariant energy == parts.overlap(pixels, pixels, side, 0, at),
      0 <= energy <= 4 * at * 255 * 255
    invariant sum == parts.total(pixels, side, at)

    a = corner(pixels, side, 0, at)
    b = corner(pixels, side, 1, at)
    c = corner(pixels, side, 2, at)
    d = corner(pixels, side, 3, at)
    for part in 0..4 {
      invariant every row in 0..rows {
        every lane in 0..16 {
          if 4 * row + lane % 4 < at or (4 * row + lane % 4 == at and lane / 4 < part) {
            values[row][lane] == parts.part_at(pixels, side, lane / 4, 4 * row + lane % 4)
          }
        }
      }

      value = i16(signed_sum(part, a, b, c, d))
      values[at / 4][4 * part + at % 4] = value
    }

    energy += a * a + b * b + c * c + d * d
    sum += a + b + c + d
  }

  (darkest, brightest) = blocks.extremes(pixels)
  Folded { values, energy, sum, darkest, brightest, pixels: proof_only(pixels) }
}

inline fn corner(pixels: [u8], side: Side, flip: Flip, at: Size) -> i32 {
  claim result == parts.corner(pixels, side, flip, at)

  i32(pixels[mirror_offset(side, flip, at)])
}

// Adds up four numbers with one row of `signs`.
inline fn signed_sum(which: Flip, a: i32, b: i32, c: i32, d: i32) -> i32 {
  claim if [a, b, c, d].all(n => -(1 << 28) <= n <= 1 << 28) {
    result == parts.signed_sum(which, a, b, c, d)
  }

  a +% i32(signs[which][1]) *% b +% i32(signs[which][2]) *% c +% i32(signs[which][3]) *% d
}

// Returns the pixels that are nearest to these folded values, which needn't be any real block's.
pub fn unfold<rows>(value_at: fn(Int, Int) -> F64) -> List<u8> {
  var pixels = List.filled(16 * rows, u8(0))
  for at in 0..4 * rows {
    for flip in 0..4 {
      var total = 0.0
      for part in 0..4 {
        total += F64(signs[flip][part]) * value_at(at / 4, 4 * part + at % 4)
      }

      pixels[mirror_offset(side_of(rows), flip, at)] =
        u8((total / 4.0).round().to_int_clamped(0, 255))
    }
  }

  pixels
}

// The steps of shift that are available for an entry: those that the style has, and that take none
// of its values out of range.
pub data Reach { lowest: i32, highest: i32 }

pub fn reach(style: Style, darkest: u8, brightest: u8) -> Reach {
  Reach {
    lowest: i32(max(style.lowest_steps(), -(Int(darkest) / style.shift_step))),
    highest: i32(min(style.highest_steps(), (255 - Int(brightest)) / style.shift_step)),
  }
}

pub inline fn Folded.reach<rows>(self, style: Style) -> Reach { reach(style, @darkest, @brightest) }

// Adds the best shift to an unshifted `error`. The block's `count` values add up to `excess` more
// than the entry's. The error is a parabola in the shift, so the nearest step in reach is the best.
pub inline fn with_shift(
  flip: Flip,
  error: i32,
  excess: i32,
  count: i32,
  step: i32,
  reach: Reach,
) -> Fit {
  claim result.flip == flip
  spec is_small = is_in_range(reach, step) and 1 <= count <= 192 and -49_000 <= excess <= 49_000
  claim if is_small { result.steps == best_steps(count, excess, step, reach) }
  claim if is_small and 0 <= error <= 1 << 28 {
    result.error == error + shift_cost(count, excess, result.steps * step)
  }

  if reach.lowest == reach.highest { return Fit { flip, steps: 0, error } }
  unit = count * step

  above_lowest = u32(max(excess +% (unit >> 1) -% reach.lowest *% unit, 0)) / u32(unit)
  steps = min(reach.lowest +% i32(above_lowest), reach.highest)
  proof if is_small { nearest_from_lowest(excess + unit / 2, unit, reach.lowest) }

  cost = cost_of_steps(count, excess, steps, step, proof_only(reach))
  Fit { flip, steps: i8(steps), error: error +% cost }
}

// Returns what so many steps of shift add to an error.
pub inline fn cost_of_steps(
  count: i32,
  excess: i32,
  steps: i32,
  step: i32,
  reach: ProofOnly<Reach>,
) -> i32 {
  spec is_small = is_in_range(reach, step)
    and reach.lowest <= steps <= reach.highest
    and 1 <= count <= 192
    and -49_000 <= excess <= 49_000
  claim if is_small { result == shift_cost(count, excess, steps * step) }
  claim if is_small { -(1 << 26) <= result <= 1 << 26 }

  shift = steps *% step
  prove if is_small {
    -(1 << 26) <= shift * (count * shift - 2 * excess) <= 1 << 26
  }

  shift *% (count *% shift -% 2 *% excess)
}

pub inline fn fit<rows>(
  block: Folded<rows>,
  entry: Folded<rows>,
  reach: Reach,
  style: Style,
) -> Fit {
  spec is_sound = style.side == side_of(rows) and reach == entry.reach(style)
  claim if is_sound { is_true_fit(result, block.patch(), entry.pixels, style) }
  claim if is_sound { result.error == least_error(block, entry, style) }

  dots = part_dots(block, entry)

  // The flip is kept in the two low bits, which are free because a folded dot product is four times
  // the plain one. Ties go to the lower flip.
  var best = tagged_dot(dots, 0)
  if style.has_flips {
    best = max(max(best, tagged_dot(dots, 1)), max(tagged_dot(dots, 2), tagged_dot(dots, 3)))
  }

  proof dots_are_overlaps(block, entry)
  flip = 3 - Int(best & 3)
  error = block.energy +% entry.energy -% 2 *% (best >> 2)
  count = i32(16 * rows)
  found = with_shift(flip, error, block.sum - entry.sum, count, i32(style.shift_step), reach)
  proof if is_sound {
    reach_is_right(style, entry.pixels, entry.darkest, entry.brightest)
    error_when_folded(block, entry, style, flip, 0)
  }

  found
}

inline fn tagged_dot(dots: [i32; 4], flip: Flip) -> i32 {
  proved require every part in 0..4 { -(1 << 26) <= dots[part] <= 1 << 26 }
  claim result == parts.signed_sum(flip, dots[0], dots[1], dots[2], dots[3]) + 3 - flip

  signed_sum(flip, dots[0], dots[1], dots[2], dots[3]) +% i32(3 - flip)
}

// Returns the dot product of each part of two blocks.
pub inline fn part_dots<rows>(block: Folded<rows>, entry: Folded<rows>) -> [i32; 4] {
  claim every part in 0..4 { result[part] == block.dot(entry, part) }

  // Each is added up in two halves, to suit the instruction that multiplies and adds pairs.
  var pairs = [i32(0); 8]
  for row in 0..rows {
    for k in 0..8 {
      invariant every j in 0..8 {
        pairs[j] == half_dot(block, entry, j, if j < k { row + 1 } else { row })
      }

      proof pair_is_product(block, entry, row, k)
      pairs[k] +%= i32(block.values[row][2 * k]) *% i32(entry.values[row][2 * k])
        +% i32(block.values[row][2 * k + 1]) *% i32(entry.values[row][2 * k + 1])
    }
  }

  // The two halves make the whole.
  prove every part in 0..4 {
    pairs[2 * part] + pairs[2 * part + 1]
      == parts.dot(block.pixels, entry.pixels, side_of(rows), part, 4 * rows)
  }

  [pairs[0] +% pairs[1], pairs[2] +% pairs[3], pairs[4] +% pairs[5], pairs[6] +% pairs[7]]
}

// A weighted average of blocks, each with its fit's flip and shift undone. The sums are whole
// numbers far below 2^53, so the floats are exact.
pub type Average<rows> { sums: [[F64; 16]; rows], steps: Int = 0, weight: Int = 0 }

const lane_signs: [[F64; 16]; 4] = spread_signs()

fn spread_signs() -> [[F64; 16]; 4] {
  var spread = [[0.0; 16]; 4]
  for flip in 0..4 {
    for lane in 0..16 { spread[flip][lane] = F64(signs[flip][lane / 4]) }
  }

  spread
}

pub fn empty_average<rows>() -> Average<rows> { Average { sums: [[0.0; 16]; rows] } }

pub inline fn Average.add<rows>(edit self, block: Folded<rows>, fit: Fit, weight: Size) {
  var factors = [0.0; 16]
  for lane in 0..16 { factors[lane] = lane_signs[fit.flip][lane] * F64(weight) }
  for row in 0..rows {
    for lane in 0..16 {
      @sums[row][lane] += factors[lane] * F64(i32(block.values[row][lane]))
    }
  }

  @steps += Int(fit.steps) * weight
  @weight += weight
}

pub inline fn Average.pixels<rows>(self, style: Style) -> List<u8> {
  require @weight > 0

  shifts = F64(4 * @steps * style.shift_step)
  unfold<rows>(
    (row, lane) => (@sums[row][lane] - if lane < 4 { shifts } else { 0.0 }) / F64(@weight)
  )
}
