import random
import ./model { SmallStyle }

fn grays(levels: [u8]) -> List<Block> {
  levels.map(level => model.whole_block(List.filled(48, level), 4))
}

fn cover_all(all: [Block], style: Style, limit: Size = 1000) -> List<List<u8>>? {
  cover(all, style, limit, _ => true)
}

test "all that an entry can draw is covered by one entry" (small: SmallStyle, seed: u32) {
  style = small.style()
  var rng = random.new(seed)
  family = model.drawable([model.random_pixels(edit rng, style.side)], style)
  entries = cover_all(family.map(pixels => model.whole_block(pixels, style.side)), style) else []
  expect entries.size == 1
  choices = model.drawable(entries, style)
  expect family.all(pixels => choices.has(pixels))
}

test "levels that a shift can't reach get entries of their own" (
  levels: List<u8>,
  small: SmallStyle,
) {
  style = Style { ..small.style(), side: 4 }
  choices = model.drawable(cover_all(grays(levels), style) else [], style)
  expect grays(levels).all(block => choices.has(block.pixels))
}

test "a ramp takes as few entries as its shifts allow, and the limit is exact" {
  ramp = grays(List.filled_by(256, i => u8(i)))
  style = Style { side: 4, shift_bits: 3, shift_step: 2 }
  expect cover_all(ramp, style, limit: 32)?.size == 32
  expect cover_all(ramp, style, limit: 31) is none
  expect cover(ramp, style, 0, _ => false) == []
}

test "an entry is moved to reach an edge that's darker than any whole block" {
  slope = List.filled_by(48, i => u8(100 + i))
  darker = List.filled_by(48, i => if i % 12 < 6 { slope[i] - 4 } else { 0 })
  all = [model.whole_block(slope, 4), Block { pixels: darker, width: 2, height: 4 }]
  expect cover_all(all, Style { side: 4, shift_bits: 2, shift_step: 2 }, limit: 1) == [slope]
  expect cover_all(all, Style { side: 4 })?.size == 2
}

test "a small edge shares the entry of a larger one, whichever comes first" {
  slope = List.filled_by(48, i => u8(100 + i))
  corner = Block { pixels: slope[..3] + List.filled(45, u8(0)), width: 1, height: 1 }
  side = Block { pixels: slope, width: 2, height: 4 }
  expect cover_all(each([corner, side], [side, corner]), Style { side: 4 })?.size == 1
}
