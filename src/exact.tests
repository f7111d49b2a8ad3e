import random
import ./model { SmallStyle }

fn grays(levels: [u8]) -> List<Block> {
  levels.map(level => model.whole_block(List.filled(48, level), 4))
}

fn cover_all(all: [Block], style: Style, limit: Size = 1000) -> List<List<u8>>? {
  cover(all, style, limit, _ => true)
}

test "all that an entry can draw is covered by one entry" (small: SmallStyle, seed: u32) {
  style = small.style()
  var rng = random.new(seed)
  family = model.drawable([model.random_pixels(edit rng, style.side)], style)
  entries = cover_all(family.map(pixels => model.whole_block(pixels, style.side)), style) else []
  expect entries.size == 1
  choices = model.drawable(entries, style)
  expect family.all(pixels => choices.has(pixels))
}

test "levels that a shift can't reach get entries of their own" (
  levels: List<u8>,
  small: SmallStyle,
) {
  style = Style { ..small.style(), side: 4 }
  choices = model.drawable(cover_all(grays(levels), style) else [], style)
  expect grays(levels).all(block => choices.has(block.pixels))
}

test "a ramp takes as few entries as its shifts allow, and the limit is exact" {
  ramp = grays(List.filled_by(256, i => u8(i)))
  style = Style { side: 4, shift_bits: 3, shift_step: 2 }
  expect cover_all(ramp, style, limit: 32)?.size == 32
  expect cover_all(ramp, style, limit: 31) is none
  expect cover(ramp, style, 0, _ => false) == []
}
