import random
import ./blocks { Artwork }
import ./model
import ./picture { Picture }

fn gray(level: u8) -> List<u8> { List.filled(48, level) }

test "an entry that's nobody's closest is dropped" {
  pixels = List.filled_by(9, x => if x / 4 == 1 { u32(0x0b0b0b) } else { u32(0xc8c8c8) })
  all = blocks.cut([Artwork { picture: Picture { width: 9, height: 1, pixels } }], 4)
  (coding, error) = assign(all, [gray(10), gray(100), gray(200)], Style { side: 4 })
  expect coding.entries == [gray(200), gray(10)]
  expect coding.codes.map(code => code.entry) == [0, 1, 0]
  expect error == 4 * 3
}

type Extent = Int where 1 <= it <= 13

test "a rough coding is never better than the real one, and is the same if there are no edges" (
  width: Extent,
  height: Extent,
  small: model.SmallStyle,
  seed: u32,
) {
  style = Style { ..small.style(), side: 4 }
  var rng = random.new(seed), pixels = List<u32>(), entries = List<List<u8>>()
  for _ in 0..width * height { pixels.push(u32(rng.below(1 << 24))) }
  for _ in 0..20 { entries.push(model.random_pixels(edit rng, 4)) }
  all = blocks.cut([Artwork { picture: Picture { width, height, pixels } }], 4)

  (rough, real) = (assign_roughly(all, entries, style), assign(all, entries, style))
  expect rough.1 >= real.1
  if width % 4 == 0 and height % 4 == 0 { expect rough == real }

  // Its error is that of the pixels that show.
  var error = 0
  for i, code in rough.0.codes {
    shift = Int(code.steps) * style.shift_step
    drawn = model.drawn(rough.0.entries[code.entry], 4, code.flip, shift) else panic("it clips")
    error += model.error(all.distinct[all.order[i]], drawn, 4)
  }

  expect rough.1 == error
}
