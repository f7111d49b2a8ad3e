// The proof that a block's error is about the pixels that are drawn for it.

part of promises

pub proof fn pixel_is_in_block(stored: Stored, image: Picture, x: Int, y: Int) {
  spec side = stored.style.side
  spec place = stored.place_of(x, y)

  require stored.dimensions.width == image.width, stored.dimensions.height == image.height
  require 0 <= x < image.width, 0 <= y < image.height

  claim 0 <= place < stored.dimensions.block_count(side)
  claim place % columns_of(image, side) == x / side, place / columns_of(image, side) == y / side

  index_splits(y / side, x / side, columns_of(image, side))
}

// What a color of a pixel adds to its block's error is how far it's drawn from the original.
pub proof fn miss_is_what_is_drawn(stored: Stored, image: Picture, x: Int, y: Int, color: Int) {
  spec side = stored.style.side
  spec place = stored.place_of(x, y)
  spec i = 3 * (y % side * side + x % side) + color

  require stored.dimensions.width == image.width, stored.dimensions.height == image.height
  require 0 <= x < image.width, 0 <= y < image.height, 0 <= color < 3

  claim 0 <= i < stored.style.entry_size()
  claim miss_at(stored, image, place, i)
    == color_of(pixel_of(image, x, y), color) - stored.color(x, y, color)

  pixel_is_in_block(stored, image, x, y)

  prove patch_at(image, side, place).values[i]
    == value_at(image, side, x / side * side, y / side * side, i)
}

pub spec fn miss_at(stored: Stored, image: Picture, place: Int, i: Int) -> Int {
  closeness.miss(
    patch_at(image, stored.style.side, place),
    stored.entry(stored.index(place)),
    stored.style.side,
    stored.flip(place),
    stored.steps(place) * stored.style.shift_step,
    i,
  )
}

pub proof fn no_error_is_exact(stored: Stored, image: Picture, x: Int, y: Int) {
  require stored.dimensions.width == image.width, stored.dimensions.height == image.height
  require 0 <= x < image.width, 0 <= y < image.height
  require error_at(stored, image, stored.place_of(x, y)) == 0
  claim stored.pixel(x, y) == pixel_of(image, x, y)

  side = stored.style.side
  prove every color in 0..3 {
    stored.color(x, y, color) == color_of(pixel_of(image, x, y), color)
  } by {
    miss_is_what_is_drawn(stored, image, x, y, color)
    no_error_has_no_miss(
      stored,
      image,
      stored.place_of(x, y),
      3 * (y % side * side + x % side) + color,
    )
  }
}

proof fn no_error_has_no_miss(stored: Stored, image: Picture, place: Int, i: Int) {
  require error_at(stored, image, place) == 0, 0 <= i < stored.style.entry_size()
  claim miss_at(stored, image, place, i) == 0

  closeness.miss_is_within_error(
    patch_at(image, stored.style.side, place),
    stored.entry(stored.index(place)),
    stored.style,
    stored.flip(place),
    stored.steps(place),
    i,
  )
}
