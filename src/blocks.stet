// Cuts pictures into blocks. Artwork repeats itself a lot, so equal blocks are kept only once.

import ./closeness { Patch, source }
import ./format { Dimensions, Flip, Side }
import ./meaning
import ./picture { Length, Picture }

// The pixels from (left, top) up to but not including (left + width, top + height).
pub data Rectangle { left: u16, top: u16, width: Length, height: Length }

// A picture, and the parts of it that have to come back exactly.
pub data Artwork { picture: Picture, logo: List<Rectangle> = [] }
  where logo.all(area => area.is_inside(picture))

pub data Block {
  // These are laid out as an entry's are. Where the block hangs over its picture's edge, they
  // repeat the last row or column.
  pixels: List<u8>,
  width: Size,  // Only this many columns and rows are inside the picture.
  height: Size,
  uses: Size = 1,
  is_logo: Bool = false,
}

pub data Blocks {
  distinct: List<Block>,
  order: List<u32>,  // This says which block is at each place, in the order of a file's codes.
}

pub spec fn Block.patch(self) -> Patch { Patch { values: @pixels, width: @width, height: @height } }

pub fn Block.has_side(self, side: Side) -> Bool {
  @pixels.size == 3 * side * side and 1 <= @width <= side and 1 <= @height <= side
}

pub fn Rectangle.is_inside(self, image: Picture) -> Bool {
  Int(@left) + @width <= image.width and Int(@top) + @height <= image.height
}

pub fn Artwork.dimensions(self) -> Dimensions {
  Dimensions { width: @picture.width, height: @picture.height }
}

pub fn cut(artwork: [Artwork], side: Side) -> Blocks {
  var blocks = Blocks { distinct: [], order: [] }
  var numbers = Map<List<u8>, u32>(), key = List<u8>()
  for art in artwork {
    first = blocks.order.size
    for top in 0..art.picture.height by side {
      for left in 0..art.picture.width by side {
        width = min(side, art.picture.width - left)
        height = min(side, art.picture.height - top)
        key.clear()
        key.extend([u8(width), u8(height)])
        put_pixels(edit key, art.picture, left, top, side)

        if numbers.get(key) is some(number) {
          blocks.distinct[number].uses += 1
          blocks.order.push(number)
        } else {
          numbers[key] = u32(blocks.distinct.size)
          blocks.order.push(u32(blocks.distinct.size))
          blocks.distinct.push(Block { pixels: copy key[2..], width, height })
        }
      }
    }

    columns = art.dimensions().columns(side)
    for area in art.logo {
      mark_logo(edit blocks.distinct, blocks.order[first..], columns, side, area)
    }
  }

  blocks
}

fn put_pixels(edit out: List<u8>, image: Picture, left: Int, top: Int, side: Side) {
  for y in top..top + side {
    row = min(y, image.height - 1) * image.width
    for x in left..left + side {
      out.extend(image.pixels[row + min(x, image.width - 1)].be_bytes()[1..])
    }
  }
}

// Marks each block that the rectangle touches.
fn mark_logo(edit distinct: [Block], order: [u32], columns: Size, side: Side, area: Rectangle) {
  for row in Int(area.top) / side..(Int(area.top) + area.height).ceil_div(side) {
    for column in Int(area.left) / side..(Int(area.left) + area.width).ceil_div(side) {
      distinct[order[row * columns + column]].is_logo = true
    }
  }
}

pub fn flipped(pixels: [u8], side: Side, flip: Flip) -> List<u8> {
  claim is_flipped(result, pixels, side, flip)

  var out = List<u8>()
  out.reserve(pixels.size)
  for y in 0..side {
    invariant out.size == 3 * side * y
    invariant every i, value in out { value == meaning.byte_at(pixels, source(side, flip, i)) }

    for x in 0..side {
      invariant out.size == 3 * (side * y + x)
      invariant every i, value in out { value == meaning.byte_at(pixels, source(side, flip, i)) }

      proof index_splits(y, x, side)
      at = format.flipped_offset(side, flip, x, y)
      out.extend(pixels[at..at + 3])
    }
  }

  out
}

pub spec fn is_flipped(flipped: [u8], pixels: [u8], side: Side, flip: Int) -> Bool {
  flipped.size == 3 * side * side
    and every i, value in flipped { value == meaning.byte_at(pixels, source(side, flip, i)) }
}

pub spec fn are_extremes(pixels: [u8], darkest: u8, brightest: u8) -> Bool {
  pixels.has(darkest)
    and pixels.has(brightest)
    and every value in pixels { darkest <= value <= brightest }
}

// Returns the darkest and the brightest of a block's values, over all three colors.
pub fn extremes(pixels: [u8]) -> (u8, u8) {
  claim if not pixels.is_empty() { are_extremes(pixels, result.0, result.1) }

  var darkest = u8(255), brightest = u8(0)
  for value in pixels {
    darkest = min(darkest, value)
    brightest = max(brightest, value)
  }

  (darkest, brightest)
}
