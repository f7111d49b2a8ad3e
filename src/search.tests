import random
import ./model { SmallStyle }

fn expect_closest(
  found: Match,
  block: Block,
  entries: [List<u8>],
  choices: [List<u8>],
  style: Style,
) {
  shift = Int(found.fit.steps) * style.shift_step
  pixels =
    model.drawn(entries[found.entry], style.side, found.fit.flip, shift) else panic("it clips")
  expect choices.has(pixels)
  expect found.fit.error == model.error(block, pixels, style.side)
  expect found.fit.error == model.least_error(block, choices, style.side)
}

fn random_entries(edit rng: random.Rng, count: Int, side: Int) -> List<List<u8>> {
  var entries = List<List<u8>>()
  for _ in 0..count { entries.push(model.random_pixels(edit rng, side)) }
  entries
}

// Some of the blocks are unlike any entry, and some are within a level of what one can draw.
fn check_against_model<rows>(style: Style, entry_count: Int, seed: u32) {
  var rng = random.new(seed)
  entries = random_entries(edit rng, entry_count, style.side)
  choices = model.drawable(entries, style)
  tree = index(entries.map(entry => folded.fold<rows>(entry)), style)
  for _ in 0..2 {
    var near = copy choices[rng.below(choices.size)]
    near[rng.below(near.size)] ^= 1
    for pixels in [near, model.random_pixels(edit rng, style.side)] {
      found = tree.closest(folded.fold<rows>(pixels))
      expect_closest(found, model.whole_block(pixels, style.side), entries, choices, style)
    }
  }
}

test "the search finds what trying everything finds" (small: SmallStyle, size: u8, seed: u32) {
  style = small.style()
  if style.side == 4 {
    check_against_model<3>(style, Int(size) % 50 + 1, seed)
  } else {
    check_against_model<12>(style, Int(size) % 20 + 1, seed)
  }
}

// Here many entries are nearly tied, and the tree is deep, so a bound that's too high would show.
fn check_pruning<rows>(style: Style, contrast: Int) {
  var rng = random.new(contrast), all = List<Folded<rows>>()
  for _ in 0..1100 {
    color = [rng.below(12), 100 + rng.below(12), 180 + rng.below(12)]
    var pixels = List<u8>()
    for i in 0..16 * rows { pixels.push(u8(color[i % 3] + rng.below(contrast))) }
    all.push(folded.fold<rows>(pixels))
  }

  tree = index(all[..1000], style)
  for block in all[1000..] {
    errors = all[..1000].map(
      entry => folded.fit(
        block,
        entry,
        folded.reach(style, entry.darkest, entry.brightest),
        style,
      ).error
    )
    expect tree.closest(block).fit.error == errors.min()
  }
}

test "no branch with the closest entry is skipped" {
  style = Style { side: 4, has_flips: each(false, true), shift_bits: each(0, 3), shift_step: 2 }
  contrast = each(1, 3, 40)
  check_pruning<3>(style, contrast)
  check_pruning<12>(Style { ..style, side: 8 }, contrast)
}

test "at an edge, only the pixels that show count" (small: SmallStyle, seed: u32) {
  style = small.style()
  var rng = random.new(seed)
  entries = random_entries(edit rng, 5, style.side)
  block = Block {
    pixels: model.random_pixels(edit rng, style.side),
    width: 1 + rng.below(style.side),
    height: 1 + rng.below(style.side),
  }

  choices = model.drawable(entries, style)
  expect_closest(closest_at_edge(block, entries, style), block, entries, choices, style)
}
