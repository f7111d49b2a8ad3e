// The steps from what each stage does to what the finished file promises.

part of drafts

// The sum of squared differences over the first pictures.
spec fn Draft.error_before(self, artwork: [Artwork], count: Int) -> Int {
  require count <= artwork.size
  decreases count

  if count <= 0 { return 0 }
  art = artwork[count - 1]
  first = meaning.first_place(artwork.map(each => each.dimensions()), @style.side, count - 1)
  @error_before(artwork, count - 1)
    + @error_in(first, art, art.dimensions().block_count(@style.side))
}

// The same, over the first places of one picture.
spec fn Draft.error_in(self, first: Int, art: Artwork, count: Int) -> Int {
  decreases count

  if count <= 0 { return 0 }
  code = @coding.codes.get(first + count - 1) else return 0
  entry = @coding.entries.get(code.entry) else return 0
  wanted = promises.patch_at(art.picture, @style.side, count - 1)
  @error_in(first, art, count - 1) + closeness.error(wanted, entry, @style, code.flip, code.steps)
}

spec fn Draft.suits_art(self, first: Int, art: Artwork) -> Bool {
  every place in 0..art.dimensions().block_count(@style.side) {
    0 <= first + place < @coding.codes.size
      and @suits_place(@coding.codes[first + place], art, place)
  }
}

spec fn Draft.suits_place(self, code: Code, art: Artwork, place: Int) -> Bool {
  columns = promises.columns_of(art.picture, @style.side)
  wanted = promises.patch_at(art.picture, @style.side, place)
  closeness.is_closest(wanted, @coding.entries, @style, code)
    and if promises.is_logo_block(art, @style.side, place % columns, place / columns) {
      closeness.error(wanted, @coding.entries[code.entry], @style, code.flip, code.steps) == 0
    }
}

pub proof fn draft_suits(found: Draft, all: blocks.Blocks, artwork: [Artwork]) {
  spec side = found.style.side

  require all.are_cut_from(artwork, side)
  require found.coding.uses_every_entry(), found.coding.suits(all, found.style)
  require found.error == found.coding.error_before(all, found.style, all.order.size)

  claim found.suits(artwork)

  pictures_add_up(found, all, artwork, artwork.size)
}

proof fn pictures_add_up(found: Draft, all: blocks.Blocks, artwork: [Artwork], count: Int) {
  spec pictures = artwork.map(art => art.dimensions())
  spec side = found.style.side

  require all.are_cut_from(artwork, side), found.coding.suits(all, found.style)
  require 0 <= count <= artwork.size
  decreases count

  claim found.error_before(artwork, count)
    == found.coding.error_before(all, found.style, meaning.first_place(pictures, side, count))

  if count > 0 {
    pictures_add_up(found, all, artwork, count - 1)
    first = meaning.first_place(pictures, side, count - 1)
    places_add_up(found, all, first, artwork[count - 1], pictures[count - 1].block_count(side))
  }
}

proof fn places_add_up(found: Draft, all: blocks.Blocks, first: Int, art: Artwork, count: Int) {
  require all.has_art(first, art, found.style.side), found.coding.suits(all, found.style)
  require 0 <= first, 0 <= count <= art.dimensions().block_count(found.style.side)
  decreases count
  claim found.coding.error_before(all, found.style, first + count)
    == found.coding.error_before(all, found.style, first) + found.error_in(first, art, count)

  if count > 0 { places_add_up(found, all, first, art, count - 1) }
}

proof fn error_follows(file: [u8], best: Draft, artwork: [Artwork], count: Int) {
  spec pictures = artwork.map(art => art.dimensions())

  require best.suits(artwork), 0 <= count <= artwork.size
  require encoder.holds(file, best.style, best.coding.entries, pictures, best.coding.codes)
  decreases count

  claim best.error_before(artwork, count) == range_list(0, count)
    .sum(number => promises.picture_error(meaning.stored(file, number), artwork[number]))

  if count > 0 {
    error_follows(file, best, artwork, count - 1)
    first = meaning.first_place(pictures, best.style.side, count - 1)
    places = pictures[count - 1].block_count(best.style.side)
    picture_error_follows(meaning.stored(file, count - 1), best, first, artwork[count - 1], places)
  }
}

proof fn picture_error_follows(stored: Stored, best: Draft, first: Int, art: Artwork, count: Int) {
  require has_entries(stored, best), stored.dimensions == art.dimensions()
  require encoder.has_codes(stored, best.coding.codes, first), best.suits_art(first, art)
  require 0 <= count <= art.dimensions().block_count(stored.style.side)
  decreases count

  claim best.error_in(first, art, count)
    == range_list(0, count).sum(place => promises.error_at(stored, art.picture, place))

  if count > 0 {
    picture_error_follows(stored, best, first, art, count - 1)
    prove stored.has_code(count - 1, best.coding.codes[first + count - 1])
  }
}

proof fn promises_follow(file: [u8], best: Draft, artwork: [Artwork]) {
  spec pictures = artwork.map(art => art.dimensions())

  require best.suits(artwork), 1 <= best.coding.entries.size <= 0xffff_ffff
  require encoder.holds(file, best.style, best.coding.entries, pictures, best.coding.codes)

  claim promises.are_kept(file, artwork, file.size)

  prove every number, art in artwork { is_faithful(meaning.stored(file, number), art) } by {
    picture_follows(
      meaning.stored(file, number),
      best,
      meaning.first_place(pictures, best.style.side, number),
      art,
    )
  }

  prove every i, code in best.coding.codes { is_named(file, pictures.size, code.entry) } by {
    code_is_stored(file, best.style, pictures, best.coding.codes, pictures.size, i)
  }
}

spec fn is_faithful(stored: Stored, art: Artwork) -> Bool {
  stored.dimensions == art.dimensions()
    and stored.can_draw_all()
    and promises.has_logo(stored, art)
    and every place in 0..art.dimensions().block_count(stored.style.side) {
      promises.is_closest_at(stored, art.picture, place)
    }
}

spec fn has_entries(stored: Stored, best: Draft) -> Bool {
  stored.style == best.style
    and stored.entry_count == best.coding.entries.size
    and every index, entry in best.coding.entries { stored.entry(index) == entry }
}

proof fn picture_follows(stored: Stored, best: Draft, first: Int, art: Artwork) {
  require has_entries(stored, best), stored.dimensions == art.dimensions()
  require encoder.has_codes(stored, best.coding.codes, first), best.suits_art(first, art)
  claim is_faithful(stored, art)

  side = stored.style.side
  prove every place in 0..art.dimensions().block_count(side) {
    stored.can_draw(place) and promises.is_closest_at(stored, art.picture, place)
  } by {
    place_follows(stored, best, best.coding.codes[first + place], art, place)
  }

  prove every y in 0..art.picture.height {
    every x in 0..art.picture.width {
      if promises.is_logo_block(art, side, x / side, y / side) {
        stored.pixel(x, y) == promises.pixel_of(art.picture, x, y)
      }
    }
  } by {
    promises.pixel_is_in_block(stored, art.picture, x, y)
    promises.no_error_is_exact(stored, art.picture, x, y)
  }
}

proof fn place_follows(stored: Stored, best: Draft, code: Code, art: Artwork, place: Int) {
  spec columns = promises.columns_of(art.picture, stored.style.side)

  require has_entries(stored, best),
    stored.has_code(place, code),
    best.suits_place(code, art, place)

  claim stored.can_draw(place), promises.is_closest_at(stored, art.picture, place)
  claim if promises.is_logo_block(art, stored.style.side, place % columns, place / columns) {
    promises.error_at(stored, art.picture, place) == 0
  }
}

// Whether a block of one of the first pictures names this entry.
spec fn is_named(file: [u8], count: Int, index: Int) -> Bool {
  any number in 0..count {
    stored = meaning.stored(file, number)
    any place in 0..stored.dimensions.block_count(stored.style.side) {
      stored.index(place) == index
    }
  }
}

proof fn code_is_stored(
  file: [u8],
  style: Style,
  pictures: [Dimensions],
  codes: [Code],
  count: Int,
  i: Int,
) {
  require 0 <= count <= pictures.size,
    0 <= i < codes.size,
    i < meaning.first_place(pictures, style.side, count)
  require meaning.style_of(file) == style
  require every number in 0..pictures.size {
    encoder.has_picture(file, number, style.side, pictures, codes)
  }

  decreases count
  claim is_named(file, count, codes[i].entry)

  first = meaning.first_place(pictures, style.side, count - 1)
  if i < first { code_is_stored(file, style, pictures, codes, count - 1, i) }
}
