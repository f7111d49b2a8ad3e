// The proof that two blocks' traits are no further apart than the blocks are.

part of traits

pub spec fn trait_of<rows>(block: Folded<rows>, k: Int) -> Int {
  opaque
  side = folded.side_of(rows)
  match k {
    0 => scaled(block.sum, brightness_factor, side)
    1 => scaled(warmth(block), warmth_factor, side)
    2 => scaled(tint(block), tint_factor, side)
    3 => root(even_weight(side) * even_dot(block, block))
    4..=6 => root(64 * block.dot(block, k - 3))
    else => 0
  }
}

spec fn warmth<rows>(block: Folded<rows>) -> Int { total_of(block, 0) - total_of(block, 2) }

spec fn tint<rows>(block: Folded<rows>) -> Int {
  total_of(block, 0) - 2 * total_of(block, 1) + total_of(block, 2)
}

spec fn total_of<rows>(block: Folded<rows>, color: Int) -> Int {
  color_total(block.pixels, folded.side_of(rows), color, 4 * rows)
}

spec fn color_total(pixels: [u8], side: Side, color: Int, n: Int) -> Int {
  if n <= 0 { return 0 }
  color_total(pixels, side, color, n - 1)
    + if (n - 1) % 3 == color { parts.part_at(pixels, side, 0, n - 1) } else { 0 }
}

// The dot product of two blocks' first parts once each color's average is taken away, times the
// pixels in a quarter.
spec fn even_dot<rows>(a: Folded<rows>, b: Folded<rows>) -> Int {
  4 * rows / 3 * a.dot(b, 0)
    - total_of(a, 0) * total_of(b, 0)
    - total_of(a, 1) * total_of(b, 1)
    - total_of(a, 2) * total_of(b, 2)
}

spec fn scaled(total: Int, factor: Int, side: Side) -> Int {
  (total * factor * if side == 4 { 4 } else { 2 }).floor_div(1024)
}

spec fn root(n: Int) -> Int {
  claim result >= 0, result == 0 or result * result <= n, n < (result + 1) * (result + 1)

  if n <= 0 { return 0 }
  less = root(n - 1)
  if (less + 1) * (less + 1) <= n { less + 1 } else { less }
}

pub spec fn lowest<rows>(entry: Folded<rows>, style: Style, k: Int) -> Int {
  shifted_trait(entry, entry.reach(style).lowest * style.shift_step, k) - 1
}

pub spec fn highest<rows>(entry: Folded<rows>, style: Style, k: Int) -> Int {
  shifted_trait(entry, entry.reach(style).highest * style.shift_step, k) + 1
}

spec fn shifted_trait<rows>(entry: Folded<rows>, shift: Int, k: Int) -> Int {
  if k != 0 { return trait_of(entry, k) }
  scaled(entry.sum + 16 * rows * shift, brightness_factor, folded.side_of(rows))
}

spec fn gap(value: Int, low: Int, high: Int) -> Int { max(max(low - value, value - high), 0) }

spec fn gap_at(bounds: Bounds, traits: Traits, k: Int) -> Int {
  require 0 <= k < 8

  gap(traits[k], bounds.low[k], bounds.high[k])
}

spec fn own_gap<rows>(block: Folded<rows>, entry: Folded<rows>, style: Style, k: Int) -> Int {
  gap(trait_of(block, k), lowest(entry, style, k), highest(entry, style, k))
}

pub spec fn squared_gaps(bounds: Bounds, traits: Traits) -> Int {
  square(gap_at(bounds, traits, 0))
    + square(gap_at(bounds, traits, 1))
    + square(gap_at(bounds, traits, 2))
    + square(gap_at(bounds, traits, 3))
    + square(gap_at(bounds, traits, 4))
    + square(gap_at(bounds, traits, 5))
    + square(gap_at(bounds, traits, 6))
    + square(gap_at(bounds, traits, 7))
}

proof fn gaps_are_within_error<rows>(block: Folded<rows>, entry: Folded<rows>, style: Style) {
  claim square(own_gap(block, entry, style, 0))
      + square(own_gap(block, entry, style, 1))
      + square(own_gap(block, entry, style, 2))
      + square(own_gap(block, entry, style, 3))
      + square(own_gap(block, entry, style, 4))
      + square(own_gap(block, entry, style, 5))
      + square(own_gap(block, entry, style, 6))
      + square(own_gap(block, entry, style, 7))
    <= error_scale * folded.least_error(block, entry, style)

  steps = folded.best_steps(16 * rows, block.sum - entry.sum, style.shift_step, entry.reach(style))
  shift = steps * style.shift_step
  folded.dots_are_overlaps(block, entry)
  folded.dots_are_overlaps(block, block)
  folded.dots_are_overlaps(entry, entry)
  first_part_gaps(block, entry, style, steps)
  part_gap(block, entry, style, 1)
  part_gap(block, entry, style, 2)
  part_gap(block, entry, style, 3)
  prove own_gap(block, entry, style, 7) == 0
}

// The first part holds the brightness, the hue and the detail that no flip moves.
proof fn first_part_gaps<rows>(block: Folded<rows>, entry: Folded<rows>, style: Style, steps: Int) {
  spec shift = steps * style.shift_step

  require entry.reach(style).lowest <= steps <= entry.reach(style).highest

  claim square(own_gap(block, entry, style, 0))
      + square(own_gap(block, entry, style, 1))
      + square(own_gap(block, entry, style, 2))
      + square(own_gap(block, entry, style, 3))
    <= 64 * (block.dot(block, 0) + entry.dot(entry, 0) - 2 * block.dot(entry, 0))
      + 256 * folded.shift_cost(16 * rows, block.sum - entry.sum, shift)

  side = folded.side_of(rows)
  total_of_colors(block.pixels, side, 4 * rows)
  mul_monotonic(entry.reach(style).lowest, steps, style.shift_step)
  mul_monotonic(steps, entry.reach(style).highest, style.shift_step)
  scaled_gap(own_gap(block, entry, style, 0), block.sum, entry.sum + 16 * rows * shift, 3, side)
  scaled_gap(own_gap(block, entry, style, 1), warmth(block), warmth(entry), 2, side)
  unfold trait_of(entry, 2)
  scaled_gap(own_gap(block, entry, style, 2), tint(block), tint(entry), 6, side)
  even_gap(block, entry, style)
  first_part_splits(block, entry, shift)
}

proof fn first_part_splits<rows>(block: Folded<rows>, entry: Folded<rows>, shift: Int) {
  require block.sum == total_of(block, 0) + total_of(block, 1) + total_of(block, 2)
  require entry.sum == total_of(entry, 0) + total_of(entry, 1) + total_of(entry, 2)
  claim 8 * rows * (
    block.dot(block, 0) + entry.dot(entry, 0) - 2 * block.dot(entry, 0)
      + 4 * folded.shift_cost(16 * rows, block.sum - entry.sum, shift)
  )
    == 2 * square(block.sum - (entry.sum + 16 * rows * shift))
      + 3 * square(warmth(block) - warmth(entry))
      + square(tint(block) - tint(entry))
      + 6 * (even_dot(block, block) + even_dot(entry, entry) - 2 * even_dot(block, entry))
}

// `norm` is the squared length of the trait's direction in red, green and blue.
proof fn scaled_gap(apart: Int, a: Int, b: Int, norm: Int, side: Side) {
  spec factor = if norm == 3 {
    brightness_factor
  } else if norm == 2 {
    warmth_factor
  } else {
    tint_factor
  }

  require norm == 3 or norm == 2 or norm == 6
  require 0
    <= apart
    <= gap(scaled(a, factor, side), scaled(b, factor, side) - 1, scaled(b, factor, side) + 1)

  claim norm * square(apart) <= even_weight(side) * square(a - b)

  most = max(a - b, b - a) * factor * if side == 4 { 4 } else { 2 }
  square_grows(1024 * apart, most)
}

proof fn part_gap<rows>(block: Folded<rows>, entry: Folded<rows>, style: Style, part: Int) {
  spec (a, b, both) = (block.dot(block, part), entry.dot(entry, part), block.dot(entry, part))

  require 1 <= part <= 3

  claim square(own_gap(block, entry, style, part + 3)) <= 64 * (a + b - 2 * both)
  claim square(own_gap(block, entry, style, part + 3)) <= 64 * (a + b + 2 * both)

  (p, q) = (root(64 * a), root(64 * b))
  part_bends(block, entry, part, 1, 1)
  part_bends(block, entry, part, p, q + 1)
  part_bends(block, entry, part, p + 1, q)
  root_gap(64 * a, 64 * b, 64 * both)
  root_gap(64 * a, 64 * b, -64 * both)
}

proof fn part_bends<rows>(block: Folded<rows>, entry: Folded<rows>, part: Int, p: Int, q: Int) {
  spec (a, b, both) = (block.dot(block, part), entry.dot(entry, part), block.dot(entry, part))
  claim mixture(64 * a, 64 * b, 64 * both, p, q) >= 0,
    mixture(64 * a, 64 * b, -64 * both, p, q) >= 0

  mixed_squares_expand(block.pixels, entry.pixels, folded.side_of(rows), part, p, q, 4 * rows)
  mixed_squares_expand(block.pixels, entry.pixels, folded.side_of(rows), part, -p, q, 4 * rows)
}

proof fn even_gap<rows>(block: Folded<rows>, entry: Folded<rows>, style: Style) {
  spec weight = even_weight(folded.side_of(rows))
  spec (a, b) = (weight * even_dot(block, block), weight * even_dot(entry, entry))
  spec both = weight * even_dot(block, entry)
  claim square(own_gap(block, entry, style, 3)) <= a + b - 2 * both

  even_bends(block, entry, 1, 1)
  even_bends(block, entry, root(a), root(b) + 1)
  even_bends(block, entry, root(a) + 1, root(b))
  root_gap(a, b, both)
}

proof fn even_bends<rows>(block: Folded<rows>, entry: Folded<rows>, p: Int, q: Int) {
  spec weight = even_weight(folded.side_of(rows))
  claim mixture(
    weight * even_dot(block, block),
    weight * even_dot(entry, entry),
    weight * even_dot(block, entry),
    p,
    q,
  ) >= 0

  (a, b, side, count) = (block.pixels, entry.pixels, folded.side_of(rows), 4 * rows / 3)
  red = mixed_total(a, b, side, 0, p, q, 4 * rows)
  green = mixed_total(a, b, side, 1, p, q, 4 * rows)
  blue = mixed_total(a, b, side, 2, p, q, 4 * rows)
  mixed_squares_expand(a, b, side, 0, p, q, 4 * rows)
  spread_is_positive(a, b, side, p, q, count, red, green, blue, count)
  prove mixture(even_dot(block, block), even_dot(entry, entry), even_dot(block, entry), p, q)
    == count * mixed_squares(a, b, side, 0, p, q, 4 * rows)
      - square(red)
      - square(green)
      - square(blue)
}

// The squared length of q times one vector less p times another, given the two vectors' squared
// lengths and their dot product.
spec fn mixture(a: Int, b: Int, both: Int, p: Int, q: Int) -> Int {
  q * q * a - 2 * p * q * both + p * p * b
}

// Two vectors are at least as far apart as their lengths are.
proof fn root_gap(a: Int, b: Int, both: Int) {
  require mixture(a, b, both, 1, 1) >= 0
  require mixture(a, b, both, root(a), root(b) + 1) >= 0,
    mixture(a, b, both, root(a) + 1, root(b)) >= 0
  claim square(gap(root(a), root(b) - 1, root(b) + 1)) <= a + b - 2 * both

  if root(a) > root(b) + 1 { longer_than(a, b, both, root(a), root(b) + 1) }
  if root(b) > root(a) + 1 { longer_than(b, a, both, root(b), root(a) + 1) }
}

proof fn longer_than(a: Int, b: Int, both: Int, p: Int, q: Int) {
  require p > q >= 1, p * p <= a, b <= q * q, mixture(a, b, both, p, q) >= 0
  claim square(p - q) <= a + b - 2 * both

  mul_nonnegative(p - q, q * (a - p * p) + p * (q * q - b))

  // What there is to spare, times p and q, is a sum of terms that can't be negative.
  prove p * q * (a + b - 2 * both - square(p - q))
    == mixture(a, b, both, p, q) + (p - q) * (q * (a - p * p) + p * (q * q - b))
}

spec fn mixed(a: [u8], b: [u8], side: Side, part: Int, p: Int, q: Int, at: Int) -> Int {
  q * parts.part_at(a, side, part, at) - p * parts.part_at(b, side, part, at)
}

spec fn mixed_squares(a: [u8], b: [u8], side: Side, part: Int, p: Int, q: Int, n: Int) -> Int {
  claim result >= 0

  if n <= 0 { return 0 }
  mixed_squares(a, b, side, part, p, q, n - 1) + square(mixed(a, b, side, part, p, q, n - 1))
}

spec fn mixed_total(a: [u8], b: [u8], side: Side, color: Int, p: Int, q: Int, n: Int) -> Int {
  q * color_total(a, side, color, n) - p * color_total(b, side, color, n)
}

proof fn mixed_squares_expand(a: [u8], b: [u8], side: Side, part: Int, p: Int, q: Int, n: Int) {
  decreases n
  claim mixed_squares(a, b, side, part, p, q, n) == mixture(
    parts.dot(a, a, side, part, n),
    parts.dot(b, b, side, part, n),
    parts.dot(a, b, side, part, n),
    p,
    q,
  )

  if n > 0 { mixed_squares_expand(a, b, side, part, p, q, n - 1) }
}

// This is the sum of the squares of `scale` times each mixed value less its color's center, over
// the first `count` pixels.
proof fn spread_is_positive(
  a: [u8],
  b: [u8],
  side: Side,
  p: Int,
  q: Int,
  scale: Int,
  red: Int,
  green: Int,
  blue: Int,
  count: Int,
) {
  require count >= 0
  decreases count
  claim scale * scale * mixed_squares(a, b, side, 0, p, q, 3 * count)
      + count * (square(red) + square(green) + square(blue))
    >= 2 * scale * (
      red * mixed_total(a, b, side, 0, p, q, 3 * count)
        + green * mixed_total(a, b, side, 1, p, q, 3 * count)
        + blue * mixed_total(a, b, side, 2, p, q, 3 * count)
    )

  if count > 0 {
    spread_is_positive(a, b, side, p, q, scale, red, green, blue, count - 1)
    one_more_value(a, b, side, p, q, scale, red, 0, count - 1)
    one_more_value(a, b, side, p, q, scale, green, 1, count - 1)
    one_more_value(a, b, side, p, q, scale, blue, 2, count - 1)
  }
}

proof fn one_more_value(
  a: [u8],
  b: [u8],
  side: Side,
  p: Int,
  q: Int,
  scale: Int,
  center: Int,
  color: Int,
  count: Int,
) {
  spec at = 3 * count

  require count >= 0, 0 <= color < 3

  claim scale * scale * mixed_squares(a, b, side, 0, p, q, at + color + 1)
      + square(center)
      - scale * scale * mixed_squares(a, b, side, 0, p, q, at + color)
    >= 2 * scale * center
      * (mixed_total(a, b, side, color, p, q, at + 3) - mixed_total(a, b, side, color, p, q, at))

  value = mixed(a, b, side, 0, p, q, at + color)
  next_pixel(a, side, color, count)
  next_pixel(b, side, color, count)
  prove mixed_total(a, b, side, color, p, q, at + 3)
    == mixed_total(a, b, side, color, p, q, at) + value
  prove mixed_squares(a, b, side, 0, p, q, at + color + 1)
    == mixed_squares(a, b, side, 0, p, q, at + color) + square(value)
  prove square(scale * value - center) >= 0
}

proof fn next_pixel(pixels: [u8], side: Side, color: Int, count: Int) {
  require count >= 0, 0 <= color < 3
  claim color_total(pixels, side, color, 3 * count + 3)
    == color_total(pixels, side, color, 3 * count)
      + parts.part_at(pixels, side, 0, 3 * count + color)
}

proof fn total_of_colors(pixels: [u8], side: Side, n: Int) {
  decreases n
  claim parts.total(pixels, side, n)
    == color_total(pixels, side, 0, n)
      + color_total(pixels, side, 1, n)
      + color_total(pixels, side, 2, n)

  if n > 0 { total_of_colors(pixels, side, n - 1) }
}

proof fn square_grows(a: Int, b: Int) {
  require 0 <= a <= b
  claim square(a) <= square(b)
}
