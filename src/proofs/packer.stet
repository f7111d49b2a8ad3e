// The steps from what each stage does to what the finished file promises.

part of packer

spec fn Plan.draws_logo(self, distinct: [Block]) -> Bool {
  coding.can_draw_logo(@logo_entries, @style, distinct)
}

spec fn Plan.is_good(self, distinct: [Block], pictures: [Dimensions], space: Int) -> Bool {
  @draws_logo(distinct) and encoder.planned_size(@style, @limit, pictures) <= space
}

spec fn Plan.allows(self, style: Style, entries: [List<u8>]) -> Bool {
  @style == style and entries.size <= @limit
}

spec fn Start.suits(self, all: blocks.Blocks, artwork: [Artwork]) -> Bool {
  all.are_cut_from(artwork, @style.side)
    and coding.can_draw_logo(@logo_entries, @style, all.distinct)
}

spec fn Sheet.is_of(self, artwork: [Artwork]) -> Bool {
  every start in @starts { start.suits(@all, artwork) }
}

proof fn draft_is_good(
  found: Draft,
  all: blocks.Blocks,
  plans: [Plan],
  artwork: [Artwork],
  side: Side,
  space: Size,
) {
  spec pictures = artwork.map(art => art.dimensions())

  require all.are_cut_from(artwork, side)
  require every plan in plans {
    plan.style.side == side and plan.is_good(all.distinct, pictures, space)
  }

  require any plan in plans { plan.allows(found.style, found.coding.entries) }
  require found.coding.uses_every_entry(), found.coding.suits(all, found.style)
  require found.error == found.coding.error_before(all, found.style, all.order.size)

  claim found.is_good(artwork, space)

  if plans.first_where(plan => plan.allows(found.style, found.coding.entries)) is some(plan) {
    if found.coding.entries.size >= 1 {
      encoder.fewer_entries_are_smaller(plan.style, found.coding.entries.size, plan.limit, pictures)
    }
  }

  drafts.draft_suits(found, all, artwork)
}

proof fn filler_keeps_promises(file: [u8], longer: [u8], artwork: [Artwork]) {
  require file.is_prefix_of(longer), promises.are_kept(file, artwork, file.size)
  claim promises.are_kept(longer, artwork, longer.size),
    meaning.end_of(longer) == meaning.end_of(file)
  claim promises.total_error(longer, artwork) == promises.total_error(file, artwork)

  encoder.meaning_is_kept(file, longer)
}
