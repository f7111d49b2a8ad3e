// What a packed file promises about the artwork, in terms of the file's bytes. None of this is
// compiled.

import ./blocks { Artwork, Rectangle }
import ./closeness { Patch }
import ./format { Side }
import ./picture { Picture }

// A picture's pixel without its unused top byte, or 0 if it has none there.
pub spec fn pixel_of(image: Picture, x: Int, y: Int) -> Int {
  Int(image.pixels.get(y * image.width + x) else 0) % 0x1_00_00_00
}

// The red (0), green (1) or blue (2) of a pixel.
pub spec fn color_of(pixel: Int, color: Int) -> u8 {
  u8(
    (if color == 0 {
      pixel / 0x1_00_00
    } else if color == 1 {
      pixel / 0x1_00
    } else {
      pixel
    }).floor_mod(256)
  )
}

pub spec fn columns_of(image: Picture, side: Side) -> Int {
  claim result >= 1

  image.width.ceil_div(side)
}

// The block at a place in a picture. Places are numbered row by row from the top left.
pub spec fn patch_at(image: Picture, side: Side, place: Int) -> Patch {
  left = place % columns_of(image, side) * side
  top = place / columns_of(image, side) * side
  Patch {
    values: range_list(0, 3 * side * side).map(i => value_at(image, side, left, top, i)),
    width: min(side, image.width - left),
    height: min(side, image.height - top),
  }
}

// Past the picture's edge, where values don't count, this repeats the last row or column.
pub spec fn value_at(image: Picture, side: Side, left: Int, top: Int, i: Int) -> u8 {
  x = min(left + i / 3 % side, image.width - 1)
  y = min(top + i / 3 / side, image.height - 1)
  color_of(pixel_of(image, x, y), i % 3)
}

// Whether a rectangle has any pixel of the block in this column and row.
pub spec fn touches(area: Rectangle, side: Side, column: Int, row: Int) -> Bool {
  area.left < column * side + side
    and column * side < area.left + area.width
    and area.top < row * side + side
    and row * side < area.top + area.height
}

pub spec fn is_logo_block(art: Artwork, side: Side, column: Int, row: Int) -> Bool {
  any area in art.logo { touches(area, side, column, row) }
}
