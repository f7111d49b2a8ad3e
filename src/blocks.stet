// Cuts pictures into blocks. Artwork repeats itself a lot, so equal blocks are kept only once.

part proofs/blocks

import ./closeness { Patch, source }
import ./format { Dimensions, Flip, Side }
import ./meaning
import ./picture { Length, Picture }
import ./promises

// The pixels from (left, top) up to but not including (left + width, top + height).
pub data Rectangle { left: u16, top: u16, width: Length, height: Length }

// A picture, and the parts of it that have to come back exactly.
pub data Artwork { picture: Picture, logo: List<Rectangle> = [] }
  where logo.all(area => area.is_inside(picture))

pub data Block {
  // These are laid out as an entry's are. Where the block hangs over its picture's edge, they
  // repeat the last row or column.
  pixels: List<u8>,
  width: Size,  // Only this many columns and rows are inside the picture.
  height: Size,
  uses: Size = 1,
  is_logo: Bool = false,
}

pub data Blocks {
  distinct: List<Block>,
  order: List<u32>,  // This says which block is at each place, in the order of a file's codes.
}

pub spec fn Block.patch(self) -> Patch { Patch { values: @pixels, width: @width, height: @height } }

pub fn Block.has_side(self, side: Side) -> Bool {
  @pixels.size == 3 * side * side and 1 <= @width <= side and 1 <= @height <= side
}

pub fn Block.is_whole(self, side: Side) -> Bool { @width == side and @height == side }

pub fn Rectangle.is_inside(self, image: Picture) -> Bool {
  Int(@left) + @width <= image.width and Int(@top) + @height <= image.height
}

pub fn Artwork.dimensions(self) -> Dimensions {
  Dimensions { width: @picture.width, height: @picture.height }
}

// Whether the blocks are the artwork's, place by place, and those of the logo are marked.
pub spec fn Blocks.are_cut_from(self, artwork: [Artwork], side: Side) -> Bool {
  pictures = artwork.map(art => art.dimensions())
  @order.size == meaning.first_place(pictures, side, artwork.size)
    and every number, art in artwork {
      @has_art(meaning.first_place(pictures, side, number), art, side)
    }
}

pub spec fn Blocks.has_art(self, first: Int, art: Artwork, side: Side) -> Bool {
  columns = promises.columns_of(art.picture, side)
  every place in 0..art.dimensions().block_count(side) {
    @has_patch(first + place, promises.patch_at(art.picture, side, place))
      and if promises.is_logo_block(art, side, place % columns, place / columns) {
        @is_marked(first + place)
      }
  }
}

pub spec fn Blocks.has_patch(self, at: Int, patch: Patch) -> Bool {
  0 <= at < @order.size and @order[at] < @distinct.size and @distinct[@order[at]].patch() == patch
}

pub spec fn Blocks.is_marked(self, at: Int) -> Bool {
  0 <= at < @order.size and @order[at] < @distinct.size and @distinct[@order[at]].is_logo
}

pub fn cut(artwork: [Artwork], side: Side) -> Blocks {
  claim result.are_cut_from(artwork, side)
  claim result.distinct.size <= result.order.size

  spec pictures = artwork.map(art => art.dimensions())
  var blocks = Blocks { distinct: [], order: [] }
  var numbers = Map<List<u8>, u32>()
  for number, art in artwork {
    invariant blocks.order.size == meaning.first_place(pictures, side, number)
    invariant every done in 0..number {
      blocks.has_art(meaning.first_place(pictures, side, done), artwork[done], side)
    }

    blocks.add_art(edit numbers, art, side)
  }

  blocks
}

fn Blocks.add_art(edit self, edit numbers: Map<List<u8>, u32>, art: Artwork, side: Side) {
  proved require are_numbers(numbers, @distinct)
  claim are_numbers(numbers, @distinct) and @extends(old self)
  claim @order.size == old @order.size + art.dimensions().block_count(side)
  claim @has_art(old @order.size, art, side)

  first = @order.size
  columns = art.dimensions().columns(side)
  var key = List<u8>()
  for place in 0..art.dimensions().block_count(side) {
    invariant @order.size == first + place
    invariant every done in 0..place {
      @has_patch(first + done, promises.patch_at(art.picture, side, done))
    }

    set_key(edit key, art.picture, side, place)
    @add_block(edit numbers, key)
  }

  spec unmarked = self
  for area in art.logo {
    invariant @extends(unmarked)
      and @order == unmarked.order
      and @distinct.size == unmarked.distinct.size

    @mark_logo(first, columns, side, area)
  }
}

// A block's key is its width, its height and its pixels.
fn set_key(edit key: List<u8>, image: Picture, side: Side, place: Size) {
  claim is_key_of(key, promises.patch_at(image, side, place))

  columns = image.width.ceil_div(side)
  (left, top) = (place % columns * side, place / columns * side)
  key.clear()
  key.extend([u8(min(side, image.width - left)), u8(min(side, image.height - top))])
  spec start = key
  for y in 0..side {
    invariant start.is_prefix_of(key) and key.size == 2 + 3 * side * y
    invariant every i in 0..key.size - 2 {
      key[2 + i] == promises.value_at(image, side, left, top, i)
    }

    row = min(top + y, image.height - 1) * image.width
    for x in 0..side {
      invariant start.is_prefix_of(key) and key.size == 2 + 3 * (side * y + x)

      key.extend(colors_of(image.pixels[row + min(left + x, image.width - 1)]))
    }
  }

  prove key[2..] == promises.patch_at(image, side, place).values
}

inline fn colors_of(pixel: u32) -> [u8; 3] {
  claim every color in 0..3 {
    result[color] == promises.color_of(pixel % 0x1_00_00_00, color)
  }

  [u8.wrap(pixel >> 16), u8.wrap(pixel >> 8), u8.wrap(pixel)]
}

fn Blocks.add_block(edit self, edit numbers: Map<List<u8>, u32>, key: [u8]) {
  require key.size >= 2
  proved require are_numbers(numbers, @distinct)
  claim are_numbers(numbers, @distinct) and @extends(old self)
  claim @order.size == old @order.size + 1
  claim @has_patch(old @order.size, Patch { values: key[2..], width: key[0], height: key[1] })

  if numbers.get(key) is some(number) {
    @distinct[number].uses += 1
    @order.push(number)
  } else {
    numbers[key] = u32(@distinct.size)
    @order.push(u32(@distinct.size))
    @distinct.push(Block { pixels: copy key[2..], width: key[0], height: key[1] })
  }
}

// Marks each block that the rectangle touches, in the picture whose blocks start at `first`.
fn Blocks.mark_logo(edit self, first: Size, columns: Size, side: Side, area: Rectangle) {
  require columns >= 1
  claim @extends(old self) and @order == old @order and @distinct.size == old @distinct.size
  claim every place in 0..@order.size - first {
    if promises.touches(area, side, place % columns, place / columns) { @is_marked(first + place) }
  }

  for row in Int(area.top) / side..(Int(area.top) + area.height).ceil_div(side) {
    for column in Int(area.left) / side..(Int(area.left) + area.width).ceil_div(side) {
      invariant @is_marked_before(first, columns, side, area, column, row)

      @distinct[@order[first + row * columns + column]].is_logo = true
    }
  }
}

pub fn flipped(pixels: [u8], side: Side, flip: Flip) -> List<u8> {
  claim is_flipped(result, pixels, side, flip)

  var out = List<u8>()
  out.reserve(pixels.size)
  for y in 0..side {
    invariant out.size == 3 * side * y

    for x in 0..side {
      proof index_splits(y, x, side)
      at = format.flipped_offset(side, flip, x, y)
      out.extend(pixels[at..at + 3])
    }
  }

  out
}

pub spec fn is_flipped(flipped: [u8], pixels: [u8], side: Side, flip: Int) -> Bool {
  flipped.size == 3 * side * side
    and every i, value in flipped { value == meaning.byte_at(pixels, source(side, flip, i)) }
}

pub spec fn are_extremes(pixels: [u8], darkest: u8, brightest: u8) -> Bool {
  pixels.has(darkest)
    and pixels.has(brightest)
    and every value in pixels { darkest <= value <= brightest }
}

// Returns the darkest and the brightest of a block's values, over all three colors.
pub fn extremes(pixels: [u8]) -> (u8, u8) {
  claim if not pixels.is_empty() { are_extremes(pixels, result.0, result.1) }

  var darkest = u8(255), brightest = u8(0)
  for value in pixels {
    darkest = min(darkest, value)
    brightest = max(brightest, value)
  }

  (darkest, brightest)
}
