// The proofs that a draft fits the space that was planned for it, and that filler is harmless.

part of packer

proof fn draft_fits(found: Draft, plans: [Plan], artwork: [Artwork], space: Size) {
  spec pictures = artwork.map(art => art.dimensions())

  require every plan in plans {
    encoder.planned_size(plan.logo.style, plan.limit, pictures) <= space
  }

  require any plan in plans { plan.allows(found.style, found.coding.entries) }

  claim found.planned_size(artwork) <= space

  if plans.first_where(plan => plan.allows(found.style, found.coding.entries)) is some(plan) {
    if found.coding.entries.size >= 1 {
      encoder.fewer_entries_are_smaller(
        found.style, found.coding.entries.size, plan.limit, pictures,
      )
    }
  }
}

proof fn filler_keeps_promises(file: [u8], longer: [u8], artwork: [Artwork]) {
  require file.is_prefix_of(longer), promises.are_kept(file, artwork, file.size)
  claim promises.are_kept(longer, artwork, longer.size),
    meaning.end_of(longer) == meaning.end_of(file)
  claim promises.total_error(longer, artwork) == promises.total_error(file, artwork)

  encoder.meaning_is_kept(file, longer)
}
