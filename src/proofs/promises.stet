// The proof that a block's error is about the pixels that are drawn for it.

part of promises

pub proof fn pixel_is_in_block(stored: Stored, image: Picture, x: Int, y: Int) {
  spec side = stored.style.side
  spec place = stored.place_of(x, y)

  require stored.dimensions.width == image.width, stored.dimensions.height == image.height
  require 0 <= x < image.width, 0 <= y < image.height

  claim 0 <= place < stored.dimensions.block_count(side)
  claim place % columns_of(image, side) == x / side, place / columns_of(image, side) == y / side

  prove x / side < columns_of(image, side) and y / side < stored.dimensions.rows(side) by {
    cases side == 4
  }

  index_splits(y / side, x / side, columns_of(image, side))
  scaling_keeps_order(y / side, stored.dimensions.rows(side), columns_of(image, side))
}

// What a color of a pixel adds to its block's error is how far it's drawn from the original.
pub proof fn miss_is_what_is_drawn(stored: Stored, image: Picture, x: Int, y: Int, color: Int) {
  spec side = stored.style.side
  spec place = stored.place_of(x, y)
  spec i = 3 * (y % side * side + x % side) + color

  require stored.dimensions.width == image.width, stored.dimensions.height == image.height
  require 0 <= x < image.width, 0 <= y < image.height, 0 <= color < 3

  claim 0 <= i < stored.style.entry_size() by { cases side == 4 }
  claim miss_at(stored, image, place, i)
    == color_of(pixel_of(image, x, y), color) - stored.color(x, y, color)

  pixel_is_in_block(stored, image, x, y)
  prove 0 <= i < 3 * side * side by { cases side == 4 }
  prove i % 3 == color and i / 3 % side == x % side and i / 3 / side == y % side by {
    cases side == 4
  }

  prove patch_at(image, side, place).shows(side, i) by { cases side == 4 }
  prove patch_at(image, side, place).values[i]
    == value_at(image, side, x / side * side, y / side * side, i)
  prove value_at(image, side, x / side * side, y / side * side, i)
      == color_of(pixel_of(image, x, y), color) by {
    cases side == 4
  }
}

pub spec fn miss_at(stored: Stored, image: Picture, place: Int, i: Int) -> Int {
  closeness.miss(
    patch_at(image, stored.style.side, place),
    stored.entry(stored.index(place)),
    stored.style.side,
    stored.flip(place),
    stored.steps(place) * stored.style.shift_step,
    i,
  )
}

pub proof fn no_error_is_exact(stored: Stored, image: Picture, x: Int, y: Int) {
  require stored.dimensions.width == image.width, stored.dimensions.height == image.height
  require 0 <= x < image.width, 0 <= y < image.height
  require error_at(stored, image, stored.place_of(x, y)) == 0
  claim stored.pixel(x, y) == pixel_of(image, x, y)

  side = stored.style.side
  prove every color in 0..3 {
    stored.color(x, y, color) == color_of(pixel_of(image, x, y), color)
  } by {
    miss_is_what_is_drawn(stored, image, x, y, color)
    no_error_has_no_miss(
      stored,
      image,
      stored.place_of(x, y),
      3 * (y % side * side + x % side) + color,
    )
  }

  prove pixel_of(image, x, y)
    == 0x1_00_00 * color_of(pixel_of(image, x, y), 0)
      + 0x1_00 * color_of(pixel_of(image, x, y), 1)
      + color_of(pixel_of(image, x, y), 2)
  unfold stored.pixel(x, y)
}

proof fn no_error_has_no_miss(stored: Stored, image: Picture, place: Int, i: Int) {
  require error_at(stored, image, place) == 0, 0 <= i < stored.style.entry_size()
  claim miss_at(stored, image, place, i) == 0

  closeness.miss_is_within_error(
    patch_at(image, stored.style.side, place),
    stored.entry(stored.index(place)),
    stored.style,
    stored.flip(place),
    stored.steps(place),
    i,
  )
}
