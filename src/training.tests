import random
import ./model { SmallStyle }

fn gray(level: Int) -> List<u8> { List.filled(48, u8(level)) }

// Takes pairs of a gray level and how often it's used.
fn gray_samples(levels: [(Int, Int)]) -> List<Sample<3>> {
  samples_of<3>(levels.map(((level, uses)) => Block {
    pixels: gray(level),
    width: 4,
    height: 4,
    uses,
  }))
}

fn levels_of(codebook: Trained) -> List<u8> { codebook.entries.map(entry => entry[0]).sorted() }

type FixedCount = Int where 0 <= it <= 2
type SpareCount = Int where 1 <= it <= 6

const plain = Style { side: 4 }

test "one entry is the average, weighted by use" {
  codebook = grow(gray_samples([(10, 3), (50, 1)]), [], 1, plain)
  expect codebook.entries == [gray(20)]
  expect codebook.error == 48 * (3 * 10 * 10 + 30 * 30)
}

test "the group that's served worst is the one that's split" {
  expect levels_of(grow(gray_samples([(10, 1), (14, 1), (200, 1), (220, 1)]), [], 3, plain))
    == [12, 200, 220]
  expect levels_of(grow(gray_samples([(10, 99), (14, 99), (200, 1), (220, 1)]), [], 3, plain))
    == [10, 14, 210]
}

test "growth stops once nothing is left to gain" {
  codebook = grow(gray_samples([(10, 1), (11, 1), (200, 1)]), [], 100, plain)
  expect levels_of(codebook) == [10, 11, 200] and codebook.error == 0
}

test "a fixed entry stays where it is, even if it's idle" {
  samples = gray_samples([(100, 1), (104, 1)])
  expect refine(samples, grow(samples, [gray(0)], 2, plain), 2, plain).entries
    == [gray(0), gray(102)]
}

test "flipped and shifted copies of a block need only one entry" {
  style = Style { side: 4, has_flips: true, shift_bits: 4, shift_step: 4 }
  slope = List.filled_by(48, i => u8(100 + i))
  copies = model.drawable([slope], Style { ..style, shift_bits: 2 })
  samples = samples_of<3>(copies.map(pixels => model.whole_block(pixels, 4)))
  codebook = refine(samples, grow(samples, [], 2, style), 2, style)
  expect codebook.error == 0
}

test "the limit is kept and used, and the error is honest" (
  small: SmallStyle,
  fixed_count: FixedCount,
  spare: SpareCount,
  seed: u32,
) {
  style = Style { ..small.style(), side: 4 }
  var rng = random.new(seed), all = List<Block>()
  for _ in 0..12 {
    all.push(model.whole_block(model.random_pixels(edit rng, 4), 4))
  }

  fixed = all[..fixed_count].map(block => block.pixels)
  limit = fixed_count + spare
  samples = samples_of<3>(all)
  grown = grow(samples, fixed, limit, style)
  refined = refine(samples, grown, limit, style)
  expect refined.error <= grown.error
  expect refined.entries[..fixed_count] == fixed
  expect refined.entries.size == limit or (refined.entries.size < limit and refined.error == 0)

  choices = model.drawable(refined.entries, style)
  expect all.sum(block => model.least_error(block, choices, 4)) <= refined.error
}

test "groups that share an entry lose no block, and the entry is stored once" {
  // Each block is black with one bright value, so a new entry only ever suits a few of them.
  all = List.filled_by(600, i => {
    model.whole_block(List.filled_by(48, at => if at == i % 48 { u8(200 + i / 48) } else { 0 }), 4)
  })

  fixed: List<List<u8>> = if each(false, true) { [gray(0)] } else { [] }
  samples = samples_of<3>(all)
  group = regroup(samples, [gray(0)], fixed.size, plain)[0]
  parts = share(samples, group, plain)
  expect parts.flat_map(part => part.members).sorted() == group.members
  expect total_error(parts) == group.error

  codebook = refine(samples, grow(samples, fixed, 60, plain), 60, plain)
  expect Set.of(codebook.entries).size == 60
  expect all.sum(block => model.least_error(block, codebook.entries, 4)) <= codebook.error
}
