import random
import ./encoder
import ./format { Code }
import ./handmade { sealed, unsealed }
import ./model { SmallStyle }

fn damage_in_drawing(file: [u8]) -> decoder.Damage? {
  {
    for screen in decoder.open(file).screens() { _ = decoder.picture_of(screen) }
  } catch damage {
    return damage
  }

  none
}

// Returns a file of three pictures, with or without runs, whose shifts may be out of range.
fn random_file(edit rng: random.Rng, style: Style) -> List<u8> {
  var entries = List<List<u8>>(), pictures = List<Dimensions>(), codes = List<Code>()
  for _ in 0..1 + rng.below(5) { entries.push(model.random_pixels(edit rng, style.side)) }
  for _ in 0..3 {
    dimensions = Dimensions { width: 1 + rng.below(60), height: 1 + rng.below(60) }
    pictures.push(dimensions)
    var code = Code { entry: 0 }
    run_length = [1, 50][rng.below(2)]
    for _ in 0..dimensions.block_count(style.side) {
      if rng.below(run_length) == 0 { code = Code { entry: u32(rng.below(entries.size)) } }
      if rng.below(200) == 0 { code.steps = i8(style.lowest_steps()) }
      codes.push(code)
    }
  }

  encoder.encode(style, entries, pictures, codes, may_use_runs: true)
}

test "a file is refused just if drawing it fails, and for the same reason" (
  small: SmallStyle,
  seed: u32,
) {
  var rng = random.new(seed)
  var body = unsealed(random_file(edit rng, small.style()))

  // A wrong bit near the end may change an index, a shift or the length of a run.
  if rng.below(2) == 0 { body[body.size - 1 - rng.below(3)] ^= u8(1) << rng.below(8) }
  file = sealed(body)

  var found: decoder.Damage? = none
  { _ = describe(file) } catch damage { found = damage }

  expect found == damage_in_drawing(file)
}
