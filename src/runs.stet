// Chooses a file when pictures may be stored as runs. Its size then depends on which code each
// block gets, and can't be planned, so each codebook is measured by encoding the pictures with it.
// Finding the closest codes at a picture's edge is slow, so that's only done for the last few.

part of packer

// The logo's entries alone seldom make the smallest file, since a background that none of them
// suits keeps changing from one to another. So the search for that also tries this many more.
const extra_entries = [0, 1, 4, few_entries]
const few_entries = 16

// Refining a codebook seldom divides its error by more than this.
const best_gain = 2

// About how large a file would be, and its sum of squared differences.
type Estimate { size: Size, error: Int }

// How the styles of one side have done so far.
type Race {
  error_to_beat: Int,
  leader: Leader? = none,
  has_fit: Bool = false,
  has_loser: Bool = false,
}

// The position of a style among a sheet's logos, and a number of entries that fits with it.
type Leader { number: Size, count: Size }

fn best_with_runs(artwork: [Artwork], space: Size, choices: Choices) -> Candidate fails TooSmall {
  spec without = Choices { ..choices, may_use_runs: false }
  claim if succeeds { result.is_sound(artwork) and result.file.size <= space }
  claim if fails too_small {
    space < too_small.needed and is_modest(too_small.needed, artwork, choices)
  }

  claim if best_without_runs(artwork, space, without) returns plain {
    succeeds and result.is_as_good_as(plain.error, plain.file.size)
  }

  sheets = choices.sides().map(side => Sheet(artwork, side, choices))

  // This alone decides whether the space is accepted. The rest only looks for a better file.
  var best = best_offer(sheets.map(sheet => offer(sheet, space)), artwork)
      .encoded(artwork, may_use_runs: true) catch plain {
    small_file(sheets, space, plain.needed)
  }

  spec first = best
  for sheet in sheets { try_exact(sheet, edit best, space) }

  for sheet in sheets {
    invariant best.improves_on(first, artwork, space)

    try_trained(sheet, edit best, space)
  }

  best
}

// This is for a space that's too small without runs. It tries one style of each side, for as long
// as a refusal may take. The files that it tries don't depend on the space, so the size that a
// refusal gives is accepted, and so is every larger one.
fn small_file(sheets: [Sheet], space: Size, plain_size: Int) -> Candidate fails TooSmall {
  proved require space < plain_size
  claim if succeeds {
    result.file.size <= space and any sheet in sheets { result.is_sound(sheet.artwork) }
  }

  claim if fails too_small { space < too_small.needed <= plain_size }

  var needed = plain_size
  for sheet in sheets {
    logo = sheet.likely_smallest(sheet.logos) else panic("there's at least one style")
    if logo.bytes() >= needed { continue }
    tries = effort.affordable_files(sheet.all, sheet.logos.size, logo.entries, logo.style)
    samples = sheet.samples()
    for found in parallel.map(
      extra_entries.first_items(tries),
      extra => file_with(sheet, logo.trained(samples, logo.count_with(extra))),
    ) {
      if found.file.size <= space { return found }
      needed = min(needed, found.file.size)
    }
  }

  fail TooSmall { needed }
}

// Draws everything exactly, in the style that's likely to take the least space for that.
fn try_exact(sheet: Sheet, edit best: Candidate, space: Size) {
  claim best.improves_on(old best, sheet.artwork, space)

  bytes = if best.error == 0 { best.file.size } else { space }
  found = parallel
    .map(sheet.logos, logo => sheet.exact_codebook(logo.style, bytes / logo.style.entry_size()))
    .filter_map(each => each)
  codebook = sheet.likely_smallest(found) else return
  best.improve(file_with(sheet, codebook), space)
}

// Fills the space with a refined codebook, in the style that does best unrefined.
fn try_trained(sheet: Sheet, edit best: Candidate, space: Size) {
  claim best.improves_on(old best, sheet.artwork, space)

  samples = sheet.samples()
  race = run_race(sheet, samples, best.error, space)
  leader = race.leader else return
  logo = sheet.logos[leader.number]

  // Refining changes the runs, so the number of entries has to be found again.
  var next = logo.bracket(space, leader.count)
  while next is some(bracket) and best.error > 0 {
    found = file_with(sheet, logo.trained(samples, bracket.count, is_refined: true))
    best.improve(found, space)
    next = bracket.after(found.file.size)
  }

  // Refining may have left no room for as many entries.
  if race.error_to_beat <= best.error {
    best.improve(file_with(sheet, logo.trained(samples, leader.count)), space)
  }
}

// Finds the style that does best unrefined, unless refining is unlikely to make it beat `error`.
fn run_race(sheet: Sheet, samples: Samples, error: Int, space: Size) -> Race {
  var race = Race { error_to_beat: best_gain * error }

  // The styles with no shifts and with every shift go first. The others lie between them in size
  // and in error, so if all of those were too large and too poor, the others would be too.
  run_heat(sheet, samples, edit race, space, styles.is_extreme)
  if race.has_loser and not race.has_fit { return race }

  // A large logo makes every try slow, so only the likeliest of the others is then entered.
  others = sheet.logos.filter(logo => not styles.is_extreme(logo.style))
  likeliest = sheet.likely_smallest(others) else return race
  entered = if is_large_logo(likeliest, space) {
    [likeliest.style]
  } else {
    others.map(logo => logo.style)
  }

  run_heat(sheet, samples, edit race, space, style => entered.has(style))
  race
}

// Searches some of the styles side by side, and drops each once it can't win.
fn run_heat(
  sheet: Sheet,
  samples: Samples,
  edit race: Race,
  space: Size,
  is_entered: fn(Style) -> Bool,
) {
  var searches = List<(Size, brackets.Bracket)>()
  for number, logo in sheet.logos {
    if not is_entered(logo.style) { continue }
    likely = race.leader?.count else encoder.most_entries(logo.style, sheet.pictures, space) else 0
    searches.push(
      (number, logo.bracket(space, max(likely, logo.count_with(few_entries))) else continue)
    )
  }

  while not searches.is_empty() and race.error_to_beat > 0 {
    tries = parallel.map(
      searches,
      ((number, search)) => estimate(sheet, sheet.logos[number].trained(samples, search.count)),
    )
    for i, found in tries {
      if found.size <= space {
        race.record_fit(searches[i].0, searches[i].1.count, found.error)
      }
    }

    var remaining = List<(Size, brackets.Bracket)>()
    for i, (number, search) in searches {
      // A file that's too large would only get worse with fewer entries.
      if tries[i].size > space and tries[i].error >= race.error_to_beat {
        race.has_loser = true
      } else if search.after(tries[i].size) is some(next) {
        remaining.push((number, next))
      }
    }

    searches = remaining
  }
}

fn Race.record_fit(edit self, number: Size, count: Size, error: Int) {
  @has_fit = true
  if error < @error_to_beat {
    (@leader, @error_to_beat) = (Leader { number, count }, error)
  }
}

fn is_large_logo(logo: Codebook, space: Size) -> Bool { logo.bytes() > max(space / 8, 64 * 1024) }

// This is much quicker than making the file if many blocks hang over an edge, as those of icons do.
fn estimate(sheet: Sheet, codebook: Codebook) -> Estimate {
  Codebook { style, entries } = codebook
  (coded, error) = coding.assign_roughly(sheet.all, entries, style)
  file = encoder.encode(style, coded.entries, sheet.pictures, coded.codes, may_use_runs: true)
  Estimate { size: file.size, error }
}

fn file_with(sheet: Sheet, codebook: Codebook) -> Candidate {
  proved require sheet.can_draw_logo(codebook)
  claim result.is_sound(sheet.artwork)

  sheet.draft(codebook).encoded(sheet.artwork, may_use_runs: true)
}
