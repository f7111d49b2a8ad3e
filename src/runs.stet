// Chooses a file when pictures may be stored as runs. Its size then depends on which code each
// block gets, and can't be planned, so each codebook is measured by encoding the pictures with it.
// Finding the closest codes at a picture's edge is slow, so that's only done for the last few.

part of packer

// The logo's entries alone seldom make the smallest file, since a background that none of them
// suits keeps changing from one to another. So the search for that also tries this many more.
const extra_entries = [0, 1, 4, few_entries]
const few_entries = 16

// Refining a codebook seldom divides its error by more than this.
const best_gain = 2

// The artwork, cut into blocks of one side.
type Sheet { all: blocks.Blocks, samples: Samples, starts: List<Start> }

// A style, and the entries that draw the logo in it.
type Start { style: Style, logo_entries: List<List<u8>> }

// About how large a file would be, and its sum of squared differences.
type Estimate { size: Size, error: Int }

// How the styles of one side have done so far.
type Race {
  error_to_beat: Int,
  leader: Leader? = none,
  has_fit: Bool = false,
  has_loser: Bool = false,
}

// The position of a style among a sheet's starts, and a number of entries that fits with it.
type Leader { start: Size, count: Size }

fn best_with_runs(artwork: [Artwork], space: Size, choices: Choices) -> Candidate fails TooSmall {
  spec without = Choices { ..choices, may_use_runs: false }
  claim if succeeds { result.is_sound(artwork) and result.file.size <= space }
  claim if fails too_small {
    space < too_small.needed and is_modest(too_small.needed, artwork, choices)
  }

  claim if best_draft(artwork, space, without) returns plain {
    succeeds and result.is_as_good_as(plain.error, plain.planned_size(artwork))
  }

  sheets = sheets_of(artwork, choices)

  // This alone decides whether the space is accepted. The rest only looks for a better file.
  var best = best_draft(artwork, space, Choices { ..choices, may_use_runs: false })
      .encoded(artwork, may_use_runs: true) catch plain {
    small_file(artwork, sheets, space, plain.needed)
  }

  spec first = best
  for sheet in sheets { sheet.try_exact(edit best, artwork, space) }

  for sheet in sheets {
    invariant best.improves_on(first, artwork, space)

    sheet.try_trained(edit best, artwork, space)
  }

  best
}

// Large blocks come first. They're quicker to try, and what they achieve cuts the other search
// short.
fn sheets_of(artwork: [Artwork], choices: Choices) -> List<Sheet> {
  claim every sheet in result { sheet.is_of(artwork) }

  [Side(8), Side(4)]
    .filter(side => side == (choices.side else side))
    .map(side => Sheet(artwork, side, choices))
}

fn Sheet.new(artwork: [Artwork], side: Side, choices: Choices) -> Sheet {
  claim result.is_of(artwork)

  all = blocks.cut(artwork, side)
  samples = Samples(all.distinct, side)
  starts = logo_covers(all.distinct, styles.allowed(side, choices))
    .map(((style, logo_entries)) => Start { style, logo_entries })
  Sheet { all, samples, starts }
}

// This is for a space that's too small without runs. It tries one style of each side, for as long
// as a refusal may take. The files that it tries don't depend on the space, so the size that a
// refusal gives is accepted, and so is every larger one.
fn small_file(artwork: [Artwork], sheets: [Sheet], space: Size, plain_size: Int) -> Candidate
    fails TooSmall {
  proved require space < plain_size, every sheet in sheets { sheet.is_of(artwork) }
  claim if succeeds { result.is_sound(artwork) and result.file.size <= space }
  claim if fails too_small { space < too_small.needed <= plain_size }

  var needed = plain_size
  for sheet in sheets {
    start = sheet.likely_smallest(sheet.starts) else panic("there's at least one style")
    if start.logo_entries.size * start.style.entry_size() >= needed { continue }
    for found in parallel.map(
      extra_entries.first_items(sheet.affordable_files(start)),
      extra => sheet.trained_file(artwork, start, start.count_with(extra)),
    ) {
      if found.file.size <= space { return found }
      needed = min(needed, found.file.size)
    }
  }

  fail TooSmall { needed }
}

// Guesses without making the files, as if only blocks that are the same could share a run.
fn Sheet.likely_smallest(self, starts: [Start]) -> read Start? {
  runs = @all.order.chunks_by(number => number).size
  starts.min_by(start => {
    count = start.count_with(0)
    8 * count * start.style.entry_size() + runs * start.style.code_bits(count)
  })
}

fn Sheet.affordable_files(self, start: Start) -> Size {
  effort.affordable_files(@all, @starts.size, start.logo_entries, start.style)
}

// Draws everything exactly, in the style that's likely to take the least space for that.
fn Sheet.try_exact(self, edit best: Candidate, artwork: [Artwork], space: Size) {
  proved require @is_of(artwork)
  claim best.improves_on(old best, artwork, space)

  bytes = if best.error == 0 { best.file.size } else { space }
  covers =
    parallel.map(@starts, start => @exact_start(start.style, bytes)).filter_map(found => found)
  start = @likely_smallest(covers) else return
  best.improve(@file_with(artwork, start.style, start.logo_entries), space)
}

// Takes every block as the logo's. Returns none if the entries take more than so many bytes.
fn Sheet.exact_start(self, style: Style, bytes: Size) -> Start? {
  logo_entries = try exact.cover(@all.distinct, style, bytes / style.entry_size(), _ => true)
  Start { style, logo_entries }
}

// Fills the space with a refined codebook, in the style that does best unrefined.
fn Sheet.try_trained(self, edit best: Candidate, artwork: [Artwork], space: Size) {
  proved require @is_of(artwork)
  claim best.improves_on(old best, artwork, space)

  race = @race(best.error, artwork.map(art => art.dimensions()), space)
  leader = race.leader else return
  start = @starts[leader.start]

  // Refining changes the runs, so the number of entries has to be found again.
  var next = start.bracket(space, leader.count)
  while next is some(search) and best.error > 0 {
    found = @trained_file(artwork, start, search.count, is_refined: true)
    best.improve(found, space)
    next = search.after(found.file.size)
  }

  // Refining may have left no room for as many entries.
  if race.error_to_beat <= best.error {
    best.improve(@trained_file(artwork, start, leader.count), space)
  }
}

// Finds the style that does best unrefined, unless refining is unlikely to make it beat `error`.
fn Sheet.race(self, error: Int, pictures: [Dimensions], space: Size) -> Race {
  var race = Race { error_to_beat: best_gain * error }

  // The styles with no shifts and with every shift go first. The others lie between them in size
  // and in error, so if all of those were too large and too poor, the others would be too.
  @run_heat(edit race, pictures, space, styles.is_extreme)
  if race.has_loser and not race.has_fit { return race }

  // A large logo makes every try slow, so only the likeliest of the others is then entered.
  others = @starts.filter(start => not styles.is_extreme(start.style))
  likeliest = @likely_smallest(others) else return race
  entered = if likeliest.has_large_logo(space) {
    [likeliest.style]
  } else {
    others.map(start => start.style)
  }

  @run_heat(edit race, pictures, space, style => entered.has(style))
  race
}

// Searches some of the styles side by side, and drops each once it can't win.
fn Sheet.run_heat(
  self,
  edit race: Race,
  pictures: [Dimensions],
  space: Size,
  is_entered: fn(Style) -> Bool,
) {
  var searches = List<(Size, brackets.Bracket)>()
  for number, start in @starts {
    if not is_entered(start.style) { continue }
    likely = race.leader?.count else encoder.most_entries(start.style, pictures, space) else 0
    searches.push(
      (number, start.bracket(space, max(likely, start.count_with(few_entries))) else continue)
    )
  }

  while not searches.is_empty() and race.error_to_beat > 0 {
    tries = parallel.map(
      searches,
      ((number, search)) => @estimate(pictures, @starts[number], search.count),
    )
    for i, found in tries {
      if found.size <= space {
        race.record_fit(searches[i].0, searches[i].1.count, found.error)
      }
    }

    var remaining = List<(Size, brackets.Bracket)>()
    for i, (number, search) in searches {
      // A file that's too large would only get worse with fewer entries.
      if tries[i].size > space and tries[i].error >= race.error_to_beat {
        race.has_loser = true
      } else if search.after(tries[i].size) is some(next) {
        remaining.push((number, next))
      }
    }

    searches = remaining
  }
}

fn Race.record_fit(edit self, start: Size, count: Size, error: Int) {
  @has_fit = true
  if error < @error_to_beat { (@leader, @error_to_beat) = (Leader { start, count }, error) }
}

// A file has at least one entry, even if there's no logo.
fn Start.count_with(self, extra: Size) -> Size { max(@logo_entries.size + extra, 1) }

fn Start.has_large_logo(self, space: Size) -> Bool {
  @logo_entries.size * @style.entry_size() > max(space / 8, 64 * 1024)
}

fn Start.bracket(self, space: Size, first: Size) -> brackets.Bracket? {
  brackets.begin(space, @style.entry_size(), @count_with(0), first)
}

fn Sheet.trained_file(
  self,
  artwork: [Artwork],
  start: Start,
  limit: Size,
  is_refined: Bool = false,
) -> Candidate {
  proved require start.suits(@all, artwork)
  claim result.is_sound(artwork)

  @file_with(artwork, start.style, start.train(@samples, limit, is_refined))
}

// This is much quicker than making the file if many blocks hang over an edge, as those of icons do.
fn Sheet.estimate(self, pictures: [Dimensions], start: Start, limit: Size) -> Estimate {
  (style, entries) = (start.style, start.train(@samples, limit, is_refined: false))
  (coded, error) = coding.assign_roughly(@all, entries, style)
  file = encoder.encode(style, coded.entries, pictures, coded.codes, may_use_runs: true)
  Estimate { size: file.size, error }
}

fn Start.train(self, samples: Samples, limit: Size, is_refined: Bool) -> List<List<u8>> {
  claim @logo_entries.is_prefix_of(result)

  if limit == @logo_entries.size { return copy @logo_entries }
  grown = samples.grow(@logo_entries, limit, @style)
  if is_refined { samples.refine(grown, limit, @style).entries } else { grown.entries }
}

fn Sheet.file_with(self, artwork: [Artwork], style: Style, entries: [List<u8>]) -> Candidate {
  proved require @all.are_cut_from(artwork, style.side)
  proved require coding.can_draw_logo(entries, style, @all.distinct)
  claim result.is_sound(artwork)

  (coded, error) = coding.assign(@all, entries, style)
  found = Draft { style, coding: coded, error }
  proof drafts.draft_suits(found, @all, artwork)
  found.encoded(artwork, may_use_runs: true)
}
