import ./packer { pack }
import ./styles { Choices }

test "the last check notices one wrong pixel in a block of the logo, and no other" {
  original = Picture { width: 11, height: 7, pixels: List.filled(77, u32(0)) }
  var changed = copy original
  (x, y) = (each(0..11), each(0..7))
  changed.pixels[11 * y + x] = 1
  plain = Choices { side: 4, may_flip: false, may_shift: false }
  file = pack([Artwork { picture: original }, Artwork { picture: changed }], 1000, plain).file
  marked = Artwork {
    picture: original,
    logo: [
      Rectangle { left: 1, top: 1, width: 2, height: 2 },
      Rectangle { left: 7, top: 5, width: 2, height: 1 },
    ],
  }

  is_logo = (x < 4 and y < 4) or (x >= 4 and y >= 4)
  expect keeps_logo(file, [Artwork { picture: original }, marked]) == not is_logo
}
