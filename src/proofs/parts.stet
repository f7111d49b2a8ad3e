// What a block's four folded parts are, and the proof that errors can be worked out from them.

import ../closeness { Patch, source, square }
import ../format { Side, Style }
import ../meaning { byte_at }
import ./sums

// Where a block has the `at`th value of its top left quarter, once it's been flipped.
pub spec fn mirror(side: Side, flip: Int, at: Int) -> Int {
  meaning.source_of(side, flip, at / 3 % (side / 2), at / 3 / (side / 2)) + at % 3
}

pub spec fn corner(pixels: [u8], side: Side, flip: Int, at: Int) -> Int {
  opaque

  claim 0 <= result <= 255

  byte_at(pixels, mirror(side, flip, at))
}

// Adds up four numbers with the signs that a flip gives to the parts, or a part to the corners.
pub spec fn signed_sum(which: Int, a: Int, b: Int, c: Int, d: Int) -> Int {
  match which {
    0 => a + b + c + d
    1 => a - b + c - d
    2 => a + b - c - d
    else => a - b - c + d
  }
}

pub spec fn part_at(pixels: [u8], side: Side, part: Int, at: Int) -> Int {
  opaque

  claim -1020 <= result <= 1020

  signed_sum(
    part,
    corner(pixels, side, 0, at),
    corner(pixels, side, 1, at),
    corner(pixels, side, 2, at),
    corner(pixels, side, 3, at),
  )
}

pub spec fn quarter_size(side: Side) -> Int {
  if side == 4 { 12 } else { 48 }
}

pub spec fn part_product(a: [u8], b: [u8], side: Side, part: Int, at: Int) -> Int {
  opaque

  claim -1020 * 1020 <= result <= 1020 * 1020

  part_at(a, side, part, at) * part_at(b, side, part, at)
}

// The dot product of the first `n` values of one part of two blocks.
pub spec fn dot(a: [u8], b: [u8], side: Side, part: Int, n: Int) -> Int {
  claim -1020 * 1020 * max(n, 0) <= result <= 1020 * 1020 * max(n, 0)

  if n <= 0 {
    0
  } else {
    dot(a, b, side, part, n - 1) + part_product(a, b, side, part, n - 1)
  }
}

// The dot product of two whole folded blocks, after the second is flipped.
pub spec fn flipped_dot(a: [u8], b: [u8], side: Side, flip: Int, n: Int) -> Int {
  signed_sum(
    flip,
    dot(a, b, side, 0, n),
    dot(a, b, side, 1, n),
    dot(a, b, side, 2, n),
    dot(a, b, side, 3, n),
  )
}

// The same, without folding. It's a quarter as large.
pub spec fn overlap(a: [u8], b: [u8], side: Side, flip: Int, n: Int) -> Int {
  if n <= 0 { return 0 }
  overlap(a, b, side, flip, n - 1)
    + corner(a, side, 0, n - 1) * corner(b, side, both(flip, 0), n - 1)
    + corner(a, side, 1, n - 1) * corner(b, side, both(flip, 1), n - 1)
    + corner(a, side, 2, n - 1) * corner(b, side, both(flip, 2), n - 1)
    + corner(a, side, 3, n - 1) * corner(b, side, both(flip, 3), n - 1)
}

// The flip that two make together.
pub spec fn both(first: Int, second: Int) -> Int {
  if first == 0 { return second }
  if second == 0 { return first }
  if first == second { 0 } else { 6 - first - second }
}

// The sum of the first `n` values of a block's top left quarter and of their mirror images.
pub spec fn total(pixels: [u8], side: Side, n: Int) -> Int {
  claim 0 <= result <= 1020 * max(n, 0)

  if n <= 0 { return 0 }
  total(pixels, side, n - 1)
    + corner(pixels, side, 0, n - 1)
    + corner(pixels, side, 1, n - 1)
    + corner(pixels, side, 2, n - 1)
    + corner(pixels, side, 3, n - 1)
}

pub spec fn whole(pixels: [u8], side: Side) -> Patch {
  Patch { values: pixels, width: side, height: side }
}

pub proof fn folding_scales_by_four(a: [u8], b: [u8], side: Side, flip: Int, n: Int) {
  require 0 <= flip < 4
  decreases n
  claim flipped_dot(a, b, side, flip, n) == 4 * overlap(a, b, side, flip, n)

  if n > 0 {
    folding_scales_by_four(a, b, side, flip, n - 1)
    one_fold(a, b, side, flip, n - 1)
  }
}

proof fn one_fold(a: [u8], b: [u8], side: Side, flip: Int, at: Int) {
  require 0 <= flip < 4
  claim signed_sum(
    flip,
    part_product(a, b, side, 0, at),
    part_product(a, b, side, 1, at),
    part_product(a, b, side, 2, at),
    part_product(a, b, side, 3, at),
  )
    == 4 * (
      corner(a, side, 0, at) * corner(b, side, both(flip, 0), at)
        + corner(a, side, 1, at) * corner(b, side, both(flip, 1), at)
        + corner(a, side, 2, at) * corner(b, side, both(flip, 2), at)
        + corner(a, side, 3, at) * corner(b, side, both(flip, 3), at)
    )

  (a0, a1, a2, a3) =
    (corner(a, side, 0, at), corner(a, side, 1, at), corner(a, side, 2, at), corner(a, side, 3, at))
  (b0, b1, b2, b3) =
    (corner(b, side, 0, at), corner(b, side, 1, at), corner(b, side, 2, at), corner(b, side, 3, at))
  prove part_product(a, b, side, 0, at) == (a0 + a1 + a2 + a3) * (b0 + b1 + b2 + b3)
  prove part_product(a, b, side, 1, at) == (a0 - a1 + a2 - a3) * (b0 - b1 + b2 - b3)
  prove part_product(a, b, side, 2, at) == (a0 + a1 - a2 - a3) * (b0 + b1 - b2 - b3)
  prove part_product(a, b, side, 3, at) == (a0 - a1 - a2 + a3) * (b0 - b1 - b2 + b3)
}

// A whole block's error, from its energy and sum, the entry's, and their overlap.
pub proof fn error_by_overlap(a: [u8], b: [u8], style: Style, flip: Int, steps: Int) {
  spec side = style.side
  spec n = quarter_size(side)
  spec shift = steps * style.shift_step

  require 0 <= flip < 4

  claim closeness.error(whole(a, side), b, style, flip, steps)
    == expanded(a, b, side, flip, shift, n)

  sum_by_corners(side, i => square(closeness.miss(whole(a, side), b, side, flip, shift, i)))
  errors_by_corners(a, b, side, flip, shift, n)
}

pub spec fn expanded(a: [u8], b: [u8], side: Side, flip: Int, shift: Int, n: Int) -> Int {
  overlap(a, a, side, 0, n)
    + overlap(b, b, side, 0, n)
    - 2 * overlap(a, b, side, flip, n)
    + shift * (4 * n * shift - 2 * (total(a, side, n) - total(b, side, n)))
}

proof fn errors_by_corners(a: [u8], b: [u8], side: Side, flip: Int, shift: Int, n: Int) {
  require 0 <= flip < 4, 0 <= n <= quarter_size(side)
  decreases n
  claim range_list(0, 4 * n).sum(
    j => square(closeness.miss(whole(a, side), b, side, flip, shift, mirror(side, j % 4, j / 4)))
  ) == expanded(a, b, side, flip, shift, n)

  if n > 0 {
    errors_by_corners(a, b, side, flip, shift, n - 1)
    sums.last_four(
      n - 1,
      j => square(closeness.miss(whole(a, side), b, side, flip, shift, mirror(side, j % 4, j / 4))),
    )
    miss_at_corner(a, b, side, flip, shift, 0, n - 1)
    miss_at_corner(a, b, side, flip, shift, 1, n - 1)
    miss_at_corner(a, b, side, flip, shift, 2, n - 1)
    miss_at_corner(a, b, side, flip, shift, 3, n - 1)
    expanded_grows(a, b, side, flip, shift, n - 1)
  }
}

spec fn corner_error(
  a: [u8],
  b: [u8],
  side: Side,
  flip: Int,
  shift: Int,
  which: Int,
  at: Int,
) -> Int {
  square(corner(a, side, which, at) - corner(b, side, both(flip, which), at) - shift)
}

proof fn expanded_grows(a: [u8], b: [u8], side: Side, flip: Int, shift: Int, n: Int) {
  require 0 <= flip < 4, n >= 0
  claim expanded(a, b, side, flip, shift, n + 1)
    == expanded(a, b, side, flip, shift, n)
      + corner_error(a, b, side, flip, shift, 0, n)
      + corner_error(a, b, side, flip, shift, 1, n)
      + corner_error(a, b, side, flip, shift, 2, n)
      + corner_error(a, b, side, flip, shift, 3, n)
}

proof fn miss_at_corner(a: [u8], b: [u8], side: Side, flip: Int, shift: Int, which: Int, at: Int) {
  require 0 <= flip < 4, 0 <= which < 4, 0 <= at < quarter_size(side)
  claim square(closeness.miss(whole(a, side), b, side, flip, shift, mirror(side, which, at)))
    == corner_error(a, b, side, flip, shift, which, at)

  prove source(side, flip, mirror(side, which, at)) == mirror(side, both(flip, which), at)
}

// The mirror images of the top left quarter are the whole block, with each value once.
proof fn sum_by_corners(side: Side, f: fn(Int) -> Int) {
  claim range_list(0, 4 * quarter_size(side)).sum(j => f(mirror(side, j % 4, j / 4)))
    == range_list(0, 3 * side * side).sum(f)

  n = 4 * quarter_size(side)
  prove every j in 0..n {
    0 <= mirror(side, j % 4, j / 4) < n and unmirror(side, mirror(side, j % 4, j / 4)) == j
  }

  prove every i in 0..n {
    0 <= unmirror(side, i) < n and mirror(side, unmirror(side, i) % 4, unmirror(side, i) / 4) == i
  } by {
    unmirror_is_undone(side, i)
  }

  sums.reordered(n, j => mirror(side, j % 4, j / 4), i => unmirror(side, i), f)
}

// Returns `4 * at + flip` for the `at` and the flip that `mirror` takes to `i`.
spec fn unmirror(side: Side, i: Int) -> Int {
  (x, y, half) = (i / 3 % side, i / 3 / side, side / 2)
  at = 3 * (min(y, side - 1 - y) * half + min(x, side - 1 - x)) + i % 3
  4 * at + Int(x >= half) + 2 * Int(y >= half)
}

proof fn unmirror_is_undone(side: Side, i: Int) {
  require 0 <= i < 4 * quarter_size(side)
  claim 0 <= unmirror(side, i) < 4 * quarter_size(side)
  claim mirror(side, unmirror(side, i) % 4, unmirror(side, i) / 4) == i
}
