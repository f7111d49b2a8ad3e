// What a packed file promises about the artwork, in terms of the file's bytes. None of this is
// compiled.

part proofs/promises

import ./blocks { Artwork, Rectangle }
import ./closeness { Patch }
import ./format { EraseSize, Side }
import ./meaning { Stored }
import ./picture { Picture }

pub spec fn are_kept(file: [u8], artwork: [Artwork], space: Int) -> Bool {
  file.size <= space
    and has_every_picture(file, artwork)
    and keeps_logo(file, artwork)
    and has_closest_codes(file, artwork)
    and uses_every_entry(file)
}

// The file is a whole number of erase blocks. All that follows its checksum is 0xFF, and is less
// than one of them.
pub spec fn is_padded(file: [u8], erase_size: EraseSize) -> Bool {
  end = meaning.end_of(file)
  file.size % erase_size == 0
    and 0 <= file.size - end < erase_size
    and every at in end..file.size { file[at] == 0xff }
}

// The file can be opened, and each picture is there at its own size and can be drawn.
pub spec fn has_every_picture(file: [u8], artwork: [Artwork]) -> Bool {
  meaning.is_packed(file)
    and meaning.picture_count_of(file) == artwork.size
    and every number, art in artwork {
      stored = meaning.stored(file, number)
      stored.dimensions == art.dimensions() and stored.can_draw_all()
    }
}

// Every pixel of every block that a logo's rectangle touches is drawn as it was given.
pub spec fn keeps_logo(file: [u8], artwork: [Artwork]) -> Bool {
  every number, art in artwork { has_logo(meaning.stored(file, number), art) }
}

pub spec fn has_logo(stored: Stored, art: Artwork) -> Bool {
  side = stored.style.side
  every y in 0..art.picture.height {
    every x in 0..art.picture.width {
      if is_logo_block(art, side, x / side, y / side) {
        stored.pixel(x, y) == pixel_of(art.picture, x, y)
      }
    }
  }
}

// No block would be closer to the original with another of the file's entries, flips and shifts.
pub spec fn has_closest_codes(file: [u8], artwork: [Artwork]) -> Bool {
  every number, art in artwork {
    stored = meaning.stored(file, number)
    every place in 0..art.dimensions().block_count(stored.style.side) {
      is_closest_at(stored, art.picture, place)
    }
  }
}

pub spec fn is_closest_at(stored: Stored, image: Picture, place: Int) -> Bool {
  wanted = patch_at(image, stored.style.side, place)
  every index in 0..stored.entry_count {
    closeness.cannot_beat(wanted, stored.entry(index), stored.style, error_at(stored, image, place))
  }
}

pub spec fn error_at(stored: Stored, image: Picture, place: Int) -> Int {
  wanted = patch_at(image, stored.style.side, place)
  closeness.error(
    wanted,
    stored.entry(stored.index(place)),
    stored.style,
    stored.flip(place),
    stored.steps(place),
  )
}

// Whether a file has less error than another, or has the same and is no larger.
pub spec fn is_no_worse(file: [u8], other: [u8], artwork: [Artwork]) -> Bool {
  (error, others) = (total_error(file, artwork), total_error(other, artwork))
  error < others or (error == others and file.size <= other.size)
}

// The sum of squared differences over all the pictures.
pub spec fn total_error(file: [u8], artwork: [Artwork]) -> Int {
  range_list(0, artwork.size)
    .sum(number => picture_error(meaning.stored(file, number), artwork[number]))
}

pub spec fn picture_error(stored: Stored, art: Artwork) -> Int {
  range_list(0, art.dimensions().block_count(stored.style.side))
    .sum(place => error_at(stored, art.picture, place))
}

// Each of the file's entries is named by some block of some picture.
pub spec fn uses_every_entry(file: [u8]) -> Bool {
  every index in 0..meaning.entry_count_of(file) {
    any number in 0..meaning.picture_count_of(file) {
      stored = meaning.stored(file, number)
      any place in 0..stored.dimensions.block_count(stored.style.side) {
        stored.index(place) == index
      }
    }
  }
}

// A picture's pixel without its unused top byte, or 0 if it has none there.
pub spec fn pixel_of(image: Picture, x: Int, y: Int) -> Int {
  Int(image.pixels.get(y * image.width + x) else 0) % 0x1_00_00_00
}

// The red (0), green (1) or blue (2) of a pixel.
pub spec fn color_of(pixel: Int, color: Int) -> u8 {
  u8(
    (if color == 0 {
      pixel / 0x1_00_00
    } else if color == 1 {
      pixel / 0x1_00
    } else {
      pixel
    }).floor_mod(256)
  )
}

pub spec fn columns_of(image: Picture, side: Side) -> Int {
  claim result >= 1

  image.width.ceil_div(side)
}

// The block at a place in a picture. Places are numbered row by row from the top left.
pub spec fn patch_at(image: Picture, side: Side, place: Int) -> Patch {
  left = place % columns_of(image, side) * side
  top = place / columns_of(image, side) * side
  Patch {
    values: range_list(0, 3 * side * side).map(i => value_at(image, side, left, top, i)),
    width: min(side, image.width - left),
    height: min(side, image.height - top),
  }
}

// Past the picture's edge, where values don't count, this repeats the last row or column.
pub spec fn value_at(image: Picture, side: Side, left: Int, top: Int, i: Int) -> u8 {
  x = min(left + i / 3 % side, image.width - 1)
  y = min(top + i / 3 / side, image.height - 1)
  color_of(pixel_of(image, x, y), i % 3)
}

// Whether a rectangle has any pixel of the block in this column and row.
pub spec fn touches(area: Rectangle, side: Side, column: Int, row: Int) -> Bool {
  area.left < column * side + side
    and column * side < area.left + area.width
    and area.top < row * side + side
    and row * side < area.top + area.height
}

pub spec fn is_logo_block(art: Artwork, side: Side, column: Int, row: Int) -> Bool {
  any area in art.logo { touches(area, side, column, row) }
}
