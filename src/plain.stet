// Chooses a file without runs. Its size then follows from its style and its number of entries, so
// the most entries that fit are known before any is trained.

part of packer

// The logo's codebook in one style, and how many entries there's room for in all.
type Plan { logo: read Codebook, limit: EntryCount }

// What one sheet can do with the space: its best draft, or else the least space that one needs.
type Offer = fits(Draft) | needs(Int)

fn best_without_runs(artwork: [Artwork], space: Size, choices: Choices) -> Candidate
    fails TooSmall {
  claim if succeeds { result.is_sound(artwork) and result.file.size <= space }
  claim if fails too_small {
    space < too_small.needed and is_modest(too_small.needed, artwork, choices)
  }

  // Sheets are large, so only one is kept at a time.
  offers = choices.sides().map(side => offer(Sheet(artwork, side, choices), space))
  best_offer(offers, artwork).encoded(artwork, may_use_runs: false)
}

// The least error wins, then the smaller file, and then the smaller blocks.
fn best_offer(offers: [Offer], artwork: [Artwork]) -> read Draft fails TooSmall {
  var fitting = List<read Draft>(), needed = Int.max_value()
  for each in offers {
    match each {
      :fits(draft) => fitting.push(draft)
      :needs(bytes) => needed = min(needed, bytes)
    }
  }

  pictures = artwork.map(art => art.dimensions())
  fitting.min_by(draft => {
    size = encoder.file_size(draft.style, draft.coding.entries.size, pictures)
    (draft.error, size, draft.style.side)
  }) else fail TooSmall { needed }
}

fn offer(sheet: Sheet, space: Size) -> Offer {
  claim match result {
    :fits(draft) => draft.is_good(sheet.artwork, space)
    :needs(bytes) => space < bytes and is_within_raw_size(bytes, sheet.artwork, sheet.side)
  }

  var plans = List<Plan>(), needed = Int.max_value()
  for tried, logo in sheet.logos {
    invariant space < needed or not plans.is_empty()
    invariant if tried > 0 { is_within_raw_size(needed, sheet.artwork, sheet.side) }

    fewest = logo.count_with(0)
    needed = min(needed, encoder.file_size(logo.style, fewest, sheet.pictures))
    proof if 1 <= sheet.all.order.size <= 0xffff_ffff {
      encoder.fewer_entries_are_smaller(logo.style, fewest, sheet.all.order.size, sheet.pictures)
    }

    limit = encoder.most_entries(logo.style, sheet.pictures, space) else continue
    if fewest <= limit { plans.push(Plan { logo, limit }) }
  }

  if plans.is_empty() { return :needs(needed) }
  draft = sheet.draft(smallest_exact(sheet, plans) else best_trained(sheet, plans))
  proof draft_fits(draft, plans, sheet.artwork, space)
  :fits(draft)
}

// If there's room to draw everything exactly, returns the smallest way to do that.
fn smallest_exact(sheet: Sheet, plans: [Plan]) -> Codebook? {
  proved require every plan in plans { sheet.can_draw_logo(plan.logo) }
  claim if result is some(codebook) {
    sheet.can_draw_logo(codebook)
      and any plan in plans { plan.allows(codebook.style, codebook.entries) }
  }

  parallel
    .map(plans, plan => sheet.exact_codebook(plan.logo.style, plan.limit))
    .filter_map(found => found)
    .min_by(codebook => encoder.file_size(codebook.style, codebook.entries.size, sheet.pictures))
}

// Grows a codebook for each plan, and refines the one that does best.
fn best_trained(sheet: Sheet, plans: [Plan]) -> Codebook {
  proved require every plan in plans { sheet.can_draw_logo(plan.logo) }
  claim sheet.can_draw_logo(result)
  claim any plan in plans { plan.allows(result.style, result.entries) }

  samples = sheet.samples()
  grown = parallel.map(plans, plan => samples.grow(plan.logo.entries, plan.limit, plan.logo.style))
  best = grown.find_min_by(trained => trained.error) else panic("there's at least one plan")
  Plan { logo, limit } = plans[best]
  entries = samples.refine(grown[best], limit, logo.style).entries
  prove logo.entries.is_prefix_of(entries)  // So the logo can still be drawn.
  Codebook { style: logo.style, entries }
}

spec fn Plan.allows(self, style: Style, entries: [List<u8>]) -> Bool {
  @logo.style == style and entries.size <= @limit
}
