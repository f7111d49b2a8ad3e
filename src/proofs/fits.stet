// The proof that a fit is the best of all an entry's flips and shifts.

part of folded

pub spec fn Folded.overlap<rows>(self, entry: Folded<rows>, flip: Int) -> Int {
  parts.overlap(@pixels, entry.pixels, side_of(rows), flip, 4 * rows)
}

pub spec fn Folded.dot<rows>(self, entry: Folded<rows>, part: Int) -> Int {
  parts.dot(@pixels, entry.pixels, side_of(rows), part, 4 * rows)
}

pub spec fn best_overlap<rows>(block: Folded<rows>, entry: Folded<rows>, style: Style) -> Int {
  if not style.has_flips { return block.overlap(entry, 0) }
  max(
    max(block.overlap(entry, 0), block.overlap(entry, 1)),
    max(block.overlap(entry, 2), block.overlap(entry, 3)),
  )
}

// The error with an entry's best flip and shift.
pub spec fn least_error<rows>(block: Folded<rows>, entry: Folded<rows>, style: Style) -> Int {
  opaque
  excess = block.sum - entry.sum
  steps = best_steps(16 * rows, excess, style.shift_step, entry.reach(style))
  block.energy
    + entry.energy
    - 2 * best_overlap(block, entry, style)
    + shift_cost(16 * rows, excess, steps * style.shift_step)
}

pub proof fn least_error_is_least<rows>(block: Folded<rows>, entry: Folded<rows>, style: Style) {
  require style.side == side_of(rows)
  claim closeness.cannot_beat(block.patch(), entry.pixels, style, least_error(block, entry, style))

  reach_is_right(style, entry.pixels, entry.darkest, entry.brightest)
  prove every flip in 0..4 {
    every steps in -128..128 {
      if meaning.is_available(style, entry.pixels, flip, steps) {
        least_error(block, entry, style)
          <= closeness.error(block.patch(), entry.pixels, style, flip, steps)
      }
    }
  } by {
    prove meaning.is_available(style, entry.pixels, 0, steps)
    error_when_folded(block, entry, style, flip, steps)
    nearest_step_is_best(
      16 * rows,
      block.sum - entry.sum,
      style.shift_step,
      entry.reach(style),
      steps,
    )
  }
}

pub proof fn least_error_is_small<rows>(block: Folded<rows>, entry: Folded<rows>, style: Style) {
  require style.side == side_of(rows)
  claim 0 <= least_error(block, entry, style) < i32.max_value()

  reach = entry.reach(style)
  steps = best_steps(16 * rows, block.sum - entry.sum, style.shift_step, reach)
  dots_are_overlaps(block, entry)
  nearest_step_is_best(16 * rows, block.sum - entry.sum, style.shift_step, reach, 0)
  error_when_folded(block, entry, style, 0, steps)
  error_when_folded(block, entry, style, 1, steps)
  error_when_folded(block, entry, style, 2, steps)
  error_when_folded(block, entry, style, 3, steps)
}

proof fn error_when_folded<rows>(
  block: Folded<rows>,
  entry: Folded<rows>,
  style: Style,
  flip: Int,
  steps: Int,
) {
  require style.side == side_of(rows), 0 <= flip < 4
  claim closeness.error(block.patch(), entry.pixels, style, flip, steps)
    == block.energy
      + entry.energy
      - 2 * block.overlap(entry, flip)
      + shift_cost(16 * rows, block.sum - entry.sum, steps * style.shift_step)

  parts.error_by_overlap(block.pixels, entry.pixels, style, flip, steps)
}

pub proof fn dots_are_overlaps<rows>(block: Folded<rows>, entry: Folded<rows>) {
  spec (a, b, c, d) =
    (block.dot(entry, 0), block.dot(entry, 1), block.dot(entry, 2), block.dot(entry, 3))
  claim 4 * block.overlap(entry, 0) == a + b + c + d
  claim 4 * block.overlap(entry, 1) == a - b + c - d
  claim 4 * block.overlap(entry, 2) == a + b - c - d
  claim 4 * block.overlap(entry, 3) == a - b - c + d

  parts.folding_scales_by_four(block.pixels, entry.pixels, side_of(rows), 0, 4 * rows)
  parts.folding_scales_by_four(block.pixels, entry.pixels, side_of(rows), 1, 4 * rows)
  parts.folding_scales_by_four(block.pixels, entry.pixels, side_of(rows), 2, 4 * rows)
}

// The products of the `k`th pair of values in a row of two blocks, added together.
pub spec fn pair_product<rows>(block: Folded<rows>, entry: Folded<rows>, row: Int, k: Int) -> Int {
  at = 4 * row + 2 * (k % 2)
  parts.part_product(block.pixels, entry.pixels, side_of(rows), k / 2, at)
    + parts.part_product(block.pixels, entry.pixels, side_of(rows), k / 2, at + 1)
}

pub proof fn pair_is_product<rows>(block: Folded<rows>, entry: Folded<rows>, row: Int, k: Int) {
  require 0 <= row < rows, 0 <= k < 8

  spec first = block.values[row][2 * k] * entry.values[row][2 * k]
  spec second = block.values[row][2 * k + 1] * entry.values[row][2 * k + 1]
  claim first + second == pair_product(block, entry, row, k)
  claim -1020 * 1020 <= first <= 1020 * 1020, -1020 * 1020 <= second <= 1020 * 1020
}

spec fn half_dot<rows>(block: Folded<rows>, entry: Folded<rows>, k: Int, count: Int) -> Int {
  claim -2 * 1020 * 1020 * max(count, 0) <= result <= 2 * 1020 * 1020 * max(count, 0)

  if count <= 0 { return 0 }
  half_dot(block, entry, k, count - 1) + pair_product(block, entry, count - 1, k)
}
