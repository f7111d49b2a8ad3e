import random
import ./model { SmallStyle }

fn check_fit<rows>(block: [u8], entry: [u8], style: Style) {
  stored = fold<rows>(entry)
  found = fit(fold<rows>(block), stored, reach(style, stored.darkest, stored.brightest), style)
  whole = model.whole_block(block, style.side)
  shift = Int(found.steps) * style.shift_step
  pixels = model.drawn(entry, style.side, found.flip, shift) else panic("the shift clips")
  choices = model.drawable([entry], style)
  expect choices.has(pixels)
  expect found.error == model.error(whole, pixels, style.side)
  expect found.error == model.least_error(whole, choices, style.side)
}

test "a fit is the best of all flips and shifts" (small: SmallStyle, seed: u32) {
  style = small.style()
  var rng = random.new(seed)
  block = model.random_pixels(edit rng, style.side)
  entry = model.random_pixels(edit rng, style.side)
  if style.side == 4 {
    check_fit<3>(block, entry, style)
  } else {
    check_fit<12>(block, entry, style)
  }
}

test "the largest values and shifts don't overflow" {
  style = Style { side: 8, has_flips: true, shift_bits: each(0, 8), shift_step: each(1, 255) }
  check_fit<12>(List.filled(192, u8(each(0, 255))), List.filled(192, u8(each(0, 255))), style)
}

test "unfolding undoes folding" (seed: u32) {
  var rng = random.new(seed)
  pixels = model.random_pixels(edit rng, 8)
  values = fold<12>(pixels).values
  expect unfold<12>((row, lane) => F64(values[row][lane])) == pixels
}
