import ./blocks { Artwork }
import ./picture { Picture }

fn gray(level: u8) -> List<u8> { List.filled(48, level) }

test "an entry that's nobody's closest is dropped" {
  pixels = List.filled_by(9, x => if x / 4 == 1 { u32(0x0b0b0b) } else { u32(0xc8c8c8) })
  all = blocks.cut([Artwork { picture: Picture { width: 9, height: 1, pixels } }], 4)
  (coding, error) = assign<3>(all, [gray(10), gray(100), gray(200)], Style { side: 4 })
  expect coding.entries == [gray(200), gray(10)]
  expect coding.codes.map(code => code.entry) == [0, 1, 0]
  expect error == 4 * 3
}
