// Chooses a file when pictures may be stored as runs. Its size then depends on which code each
// block gets, and can't be planned, so each codebook is measured by encoding the pictures with it.
// Finding the closest codes at a picture's edge is slow, so that's only done for the last few.

part of packer

// The logo's entries alone seldom make the smallest file, since a background that none of them
// suits keeps changing from one to another. So the search for that also tries this many more.
const extra_entries = [0, 1, 4, 16]

fn best_with_runs(artwork: [Artwork], space: Size, choices: Choices) -> Candidate fails TooSmall {
  spec without = Choices { ..choices, may_use_runs: false }
  claim if succeeds { result.is_sound(artwork) and result.file.size <= space }
  claim if fails too_small {
    space < too_small.needed and is_modest(too_small.needed, artwork, choices)
  }

  claim if best_without_runs(artwork, space, without) returns plain {
    succeeds and result.is_as_good_as(plain.error, plain.file.size)
  }

  sheets = choices.sides().map(side => Sheet(artwork, side, choices))

  // This alone decides whether the space is accepted. The rest only looks for a better file.
  var best = best_offer(sheets.map(sheet => offer(sheet, space)), artwork)
      .encoded(artwork, may_use_runs: true) catch plain {
    small_file(artwork, sheets, space, plain.needed)
  }

  spec first = best
  for sheet in sheets { try_exact(sheet, edit best, space) }

  for sheet in sheets {
    invariant best.improves_on(first, artwork, space)

    try_trained(sheet, edit best, space)
  }

  best
}

// This is for a space that's too small without runs. It tries one style of each side, for as long
// as a refusal may take. The files that it tries don't depend on the space, so the size that a
// refusal gives is accepted, and so is every larger one.
fn small_file(artwork: [Artwork], sheets: [Sheet], space: Size, plain_size: Int) -> Candidate
    fails TooSmall {
  proved require space < plain_size, every sheet in sheets { sheet.artwork == artwork }
  claim if succeeds { result.is_sound(artwork) and result.file.size <= space }
  claim if fails too_small { space < too_small.needed <= plain_size }

  var needed = plain_size
  for sheet in sheets {
    logo = sheet.likely_smallest(sheet.logos) else panic("there's at least one style")
    if logo.bytes() >= needed { continue }
    for found in files_with_few_entries(sheet, logo) {
      if found.file.size <= space { return found }
      needed = min(needed, found.file.size)
    }
  }

  fail TooSmall { needed }
}

// Makes as many files as there's time for, each with little more than the logo's entries.
fn files_with_few_entries(sheet: Sheet, logo: Codebook) -> List<Candidate> {
  proved require sheet.can_draw_logo(logo)
  claim every found in result { found.is_sound(sheet.artwork) }

  count = effort.affordable_files(sheet.all, sheet.logos.size, logo.entries, logo.style)
  samples = sheet.samples()
  parallel.map(
    extra_entries.first_items(count),
    extra => file_with(sheet, logo.trained(samples, logo.count_with(extra))),
  )
}

// Draws everything exactly, in the style that's likely to take the least space for that.
fn try_exact(sheet: Sheet, edit best: Candidate, space: Size) {
  claim best.improves_on(old best, sheet.artwork, space)

  bytes = if best.error == 0 { best.file.size } else { space }
  found = parallel
    .map(sheet.logos, logo => sheet.exact_codebook(logo.style, bytes / logo.style.entry_size()))
    .filter_map(each => each)
  codebook = sheet.likely_smallest(found) else return
  best.improve(file_with(sheet, codebook), space)
}

// Fills the space with a refined codebook, in the style that does best unrefined.
fn try_trained(sheet: Sheet, edit best: Candidate, space: Size) {
  claim best.improves_on(old best, sheet.artwork, space)

  samples = sheet.samples()
  winner = race.winner(sheet, samples, space, best.error) else return
  logo = sheet.logos[winner.logo_number]

  // Refining changes the runs, so the number of entries has to be found again.
  var next = logo.bracket(space, winner.count)
  while next is some(bracket) and best.error > 0 {
    found = file_with(sheet, logo.trained(samples, bracket.count, is_refined: true))
    best.improve(found, space)
    next = bracket.after(found.file.size)
  }

  // Refining may have left no room for as many entries.
  if winner.error <= best.error {
    best.improve(file_with(sheet, logo.trained(samples, winner.count)), space)
  }
}

fn file_with(sheet: Sheet, codebook: Codebook) -> Candidate {
  proved require sheet.can_draw_logo(codebook)
  claim result.is_sound(sheet.artwork)

  sheet.draft(codebook).encoded(sheet.artwork, may_use_runs: true)
}
