// The steps from what each stage does to what the finished file promises.

part of packer

spec fn Plan.draws_logo(self, distinct: [Block]) -> Bool {
  coding.can_draw_logo(@logo_entries, @style, distinct)
}

spec fn Plan.is_good(self, distinct: [Block], pictures: [Dimensions], space: Int) -> Bool {
  @draws_logo(distinct) and encoder.planned_size(@style, @limit, pictures) <= space
}

spec fn Plan.allows(self, style: Style, entries: [List<u8>]) -> Bool {
  @style == style and entries.size <= @limit
}

spec fn Draft.is_good(self, artwork: [Artwork], space: Int) -> Bool {
  pictures = artwork.map(art => art.dimensions())
  count = @coding.entries.size
  (if 1 <= count <= 0xffff_ffff {
    encoder.planned_size(@style, count, pictures) <= space
  } else {
    true
  }) and @suits(artwork)
}

spec fn Draft.suits(self, artwork: [Artwork]) -> Bool {
  pictures = artwork.map(art => art.dimensions())
  @coding.uses_every_entry()
    and @coding.codes.size == meaning.first_place(pictures, @style.side, artwork.size)
    and every number, art in artwork {
      @suits_art(meaning.first_place(pictures, @style.side, number), art)
    }
}

spec fn Draft.suits_art(self, first: Int, art: Artwork) -> Bool {
  every place in 0..art.dimensions().block_count(@style.side) {
    0 <= first + place < @coding.codes.size
      and @suits_place(@coding.codes[first + place], art, place)
  }
}

spec fn Draft.suits_place(self, code: Code, art: Artwork, place: Int) -> Bool {
  columns = promises.columns_of(art.picture, @style.side)
  wanted = promises.patch_at(art.picture, @style.side, place)
  closeness.is_closest(wanted, @coding.entries, @style, code)
    and if promises.is_logo_block(art, @style.side, place % columns, place / columns) {
      closeness.error(wanted, @coding.entries[code.entry], @style, code.flip, code.steps) == 0
    }
}

proof fn draft_is_good(
  found: Draft,
  all: blocks.Blocks,
  plans: [Plan],
  artwork: [Artwork],
  side: Side,
  space: Int,
) {
  spec pictures = artwork.map(art => art.dimensions())

  require all.are_cut_from(artwork, side)
  require every plan in plans {
    plan.style.side == side and plan.is_good(all.distinct, pictures, space)
  }

  require any plan in plans { plan.allows(found.style, found.coding.entries) }
  require found.coding.uses_every_entry(), found.coding.suits(all, found.style)

  claim found.is_good(artwork, space)

  if plans.first_where(plan => plan.allows(found.style, found.coding.entries)) is some(plan) {
    if found.coding.entries.size >= 1 {
      encoder.fewer_entries_are_smaller(plan.style, found.coding.entries.size, plan.limit, pictures)
    }
  }

  prove every number, art in artwork {
    found.suits_art(meaning.first_place(pictures, side, number), art)
  } by {
    art_is_suited(found, all, meaning.first_place(pictures, side, number), art)
  }
}

proof fn art_is_suited(found: Draft, all: blocks.Blocks, first: Int, art: Artwork) {
  require all.has_art(first, art, found.style.side), found.coding.suits(all, found.style)
  claim found.suits_art(first, art)
}

proof fn promises_follow(file: [u8], best: Draft, artwork: [Artwork]) {
  spec pictures = artwork.map(art => art.dimensions())

  require best.suits(artwork), 1 <= best.coding.entries.size <= 0xffff_ffff
  require encoder.holds(file, best.style, best.coding.entries, pictures, best.coding.codes)

  claim promises.are_kept(file, artwork, file.size)

  prove every number, art in artwork { is_faithful(meaning.stored(file, number), art) } by {
    picture_follows(
      meaning.stored(file, number),
      best,
      meaning.first_place(pictures, best.style.side, number),
      art,
    )
  }

  prove promises.keeps_logo(file, artwork)
  prove every i, code in best.coding.codes { is_named(file, pictures.size, code.entry) } by {
    code_is_stored(file, best.style, pictures, best.coding.codes, pictures.size, i)
  }
}

spec fn is_faithful(stored: Stored, art: Artwork) -> Bool {
  stored.dimensions == art.dimensions()
    and stored.can_draw_all()
    and promises.has_logo(stored, art)
    and every place in 0..art.dimensions().block_count(stored.style.side) {
      promises.is_closest_at(stored, art.picture, place)
    }
}

spec fn has_entries(stored: Stored, best: Draft) -> Bool {
  stored.style == best.style
    and stored.entry_count == best.coding.entries.size
    and every index, entry in best.coding.entries { stored.entry(index) == entry }
}

proof fn picture_follows(stored: Stored, best: Draft, first: Int, art: Artwork) {
  require has_entries(stored, best), stored.dimensions == art.dimensions()
  require encoder.has_codes(stored, best.coding.codes, first), best.suits_art(first, art)
  claim is_faithful(stored, art)

  side = stored.style.side
  prove every place in 0..art.dimensions().block_count(side) {
    stored.can_draw(place) and promises.is_closest_at(stored, art.picture, place)
  } by {
    place_follows(stored, best, best.coding.codes[first + place], art, place)
  }

  prove every y in 0..art.picture.height {
    every x in 0..art.picture.width {
      if promises.is_logo_block(art, side, x / side, y / side) {
        stored.pixel(x, y) == promises.pixel_of(art.picture, x, y)
      }
    }
  } by {
    promises.pixel_is_in_block(stored, art.picture, x, y)
    promises.no_error_is_exact(stored, art.picture, x, y)
  }
}

proof fn place_follows(stored: Stored, best: Draft, code: Code, art: Artwork, place: Int) {
  spec columns = promises.columns_of(art.picture, stored.style.side)

  require has_entries(stored, best),
    stored.has_code(place, code),
    best.suits_place(code, art, place)

  claim stored.can_draw(place), promises.is_closest_at(stored, art.picture, place)
  claim if promises.is_logo_block(art, stored.style.side, place % columns, place / columns) {
    promises.error_at(stored, art.picture, place) == 0
  }
}

// Whether a block of one of the first pictures names this entry.
spec fn is_named(file: [u8], count: Int, index: Int) -> Bool {
  any number in 0..count {
    stored = meaning.stored(file, number)
    any place in 0..stored.dimensions.block_count(stored.style.side) {
      stored.index(place) == index
    }
  }
}

proof fn code_is_stored(
  file: [u8],
  style: Style,
  pictures: [Dimensions],
  codes: [Code],
  count: Int,
  i: Int,
) {
  require 0 <= count <= pictures.size,
    0 <= i < codes.size,
    i < meaning.first_place(pictures, style.side, count)
  require meaning.style_of(file) == style
  require every number in 0..pictures.size {
    encoder.has_picture(file, number, style.side, pictures, codes)
  }

  decreases count
  claim is_named(file, count, codes[i].entry)

  first = meaning.first_place(pictures, style.side, count - 1)
  if i < first { code_is_stored(file, style, pictures, codes, count - 1, i) }
}
