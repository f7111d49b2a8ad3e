// The steps of the proof that a block at an edge gets its closest entry.

part of search

// Whether these are a block's values and its mask, after a flip.
spec fn is_view(pixels: [u8], mask: [u8], wanted: Patch, side: Side, flip: Int) -> Bool {
  pixels.size == 3 * side * side and mask.size == pixels.size and every i in 0..pixels.size {
    pixels[i] == byte_at(wanted.values, source(side, flip, i))
      and mask[i] == Int(wanted.shows(side, source(side, flip, i)))
  }
}

spec fn masked(pixels: [u8], entry: [u8], mask: [u8], shift: Int, i: Int) -> Int {
  if byte_at(mask, i) == 1 { byte_at(pixels, i) - byte_at(entry, i) - shift } else { 0 }
}

spec fn masked_squares(pixels: [u8], entry: [u8], mask: [u8], shift: Int, n: Int) -> Int {
  range_list(0, n).sum(i => square(masked(pixels, entry, mask, shift, i)))
}

spec fn masked_sum(pixels: [u8], entry: [u8], mask: [u8], n: Int) -> Int {
  range_list(0, n).sum(i => masked(pixels, entry, mask, 0, i))
}

spec fn shown_count(wanted: Patch, side: Side) -> Int {
  range_list(0, 3 * side * side).sum(i => Int(wanted.shows(side, i)))
}

proof fn shown_count_is_area(wanted: Patch, side: Side) {
  require 1 <= wanted.width <= side, 1 <= wanted.height <= side
  claim shown_count(wanted, side) == 3 * wanted.width * wanted.height

  shown_before(wanted, side, 3 * side * side)
}

proof fn shown_before(wanted: Patch, side: Side, n: Int) {
  require 1 <= wanted.width <= side, 1 <= wanted.height <= side, n >= 0
  decreases n
  claim range_list(0, n).sum(i => Int(wanted.shows(side, i)))
      == 3 * wanted.width * min(n / 3 / side, wanted.height)
        + if n / 3 / side < wanted.height { min(n % (3 * side), 3 * wanted.width) } else { 0 } by {
    cases side == 4, wanted.width
  }

  if n > 0 { shown_before(wanted, side, n - 1) }
}

proof fn masked_parabola(pixels: [u8], entry: [u8], mask: [u8], shift: Int, n: Int) {
  decreases n
  claim masked_squares(pixels, entry, mask, shift, n)
    == masked_squares(pixels, entry, mask, 0, n) + folded.shift_cost(
      range_list(0, n).sum(i => Int(byte_at(mask, i) == 1)),
      masked_sum(pixels, entry, mask, n),
      shift,
    )

  if n > 0 { masked_parabola(pixels, entry, mask, shift, n - 1) }
}

proof fn error_by_view(
  pixels: [u8],
  mask: [u8],
  wanted: Patch,
  entry: [u8],
  style: Style,
  flip: Int,
  steps: Int,
) {
  spec side = style.side
  spec n = 3 * side * side
  spec shift = steps * style.shift_step

  require 0 <= flip < 4, is_view(pixels, mask, wanted, side, flip)

  claim closeness.error(wanted, entry, style, flip, steps)
    == masked_squares(pixels, entry, mask, 0, n)
      + folded.shift_cost(shown_count(wanted, side), masked_sum(pixels, entry, mask, n), shift)

  all = range_list(0, n)
  prove every i in 0..n {
    masked(pixels, entry, mask, shift, i)
      == closeness.miss(wanted, entry, side, flip, shift, source(side, flip, i))
  }

  sums.sum_of_flipped(side, flip, i => square(closeness.miss(wanted, entry, side, flip, shift, i)))
  prove closeness.error(wanted, entry, style, flip, steps)
      == masked_squares(pixels, entry, mask, shift, n) by {
    sum_same(
      all,
      i => square(masked(pixels, entry, mask, shift, i)),
      i => square(closeness.miss(wanted, entry, side, flip, shift, source(side, flip, i))),
    )
  }

  sums.sum_of_flipped(side, flip, i => Int(wanted.shows(side, i)))
  sum_same(
    all,
    i => Int(byte_at(mask, i) == 1),
    i => Int(wanted.shows(side, source(side, flip, i))),
  )
  masked_parabola(pixels, entry, mask, shift, n)
}

// Whether no shift of this entry, with this flip, has less error than `least`.
spec fn flip_cannot_beat(wanted: Patch, entry: [u8], style: Style, flip: Int, least: Int) -> Bool {
  every steps in -128..128 {
    if meaning.is_available(style, entry, flip, steps) {
      least <= closeness.error(wanted, entry, style, flip, steps)
    }
  }
}
