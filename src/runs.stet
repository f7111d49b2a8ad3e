// Chooses a file when pictures may be stored as runs. Its size then depends on which code each
// block gets, and can't be planned, so each codebook is measured by encoding the pictures with it.

part of packer

// The logo's entries alone seldom make the smallest file, since a background that none of them
// suits keeps changing from one to another. So the search for that also tries this many more.
const extra_entries = [0, 1, 4, 16]

// The artwork, cut into blocks of one side.
type Sheet { all: blocks.Blocks, samples: Samples, starts: List<Start> }

type Samples = small(List<training.Sample<3>>) | large(List<training.Sample<12>>)

// A style, and the entries that draw the logo in it.
type Start { style: Style, logo_entries: List<List<u8>> }

fn best_with_runs(artwork: [Artwork], space: Size, choices: Choices) -> Candidate fails TooSmall {
  sheets = sheets_of(artwork, choices)

  // This alone decides whether the space is accepted. The rest only looks for a better file.
  var best = best_draft(artwork, space, choices).encoded(artwork, may_use_runs: true) catch plain {
    small_file(artwork, sheets, space, plain.needed)
  }

  for sheet in sheets { sheet.try_exact(edit best, artwork, space) }

  best
}

fn Candidate.improve(edit self, other: Candidate, space: Size) {
  if other.file.size <= space and (other.error, other.file.size) < (@error, @file.size) {
    self = other
  }
}

// Large blocks come first. They're quicker to try, and what they achieve cuts the other search
// short.
fn sheets_of(artwork: [Artwork], choices: Choices) -> List<Sheet> {
  [Side(8), Side(4)]
    .filter(side => side == (choices.side else side))
    .map(side => Sheet(artwork, side, choices))
}

fn Sheet.new(artwork: [Artwork], side: Side, choices: Choices) -> Sheet {
  all = blocks.cut(artwork, side)
  samples: Samples = if side == 4 {
    :small(training.samples_of<3>(all.distinct))
  } else {
    :large(training.samples_of<12>(all.distinct))
  }

  starts = logo_covers(all.distinct, styles(side, choices))
    .map(((style, logo_entries)) => Start { style, logo_entries })
  Sheet { all, samples, starts }
}

// This is for a space that's too small without runs. The files that it tries don't depend on the
// space, so the size that a refusal gives is accepted, and so is every larger one.
fn small_file(artwork: [Artwork], sheets: [Sheet], space: Size, plain_size: Int) -> Candidate
    fails TooSmall {
  var needed = plain_size
  for sheet in sheets {
    for extra in extra_entries {
      starts = sheet.starts.filter(
        start => (start.logo_entries.size + extra) * start.style.entry_size() < needed
      )
      for found in parallel.map(starts, start => sheet.trained_file(artwork, start, extra)) {
        if found.file.size <= space { return found }
        needed = min(needed, found.file.size)
      }
    }

    for found in sheet.exact_files(artwork, needed) {
      if found.file.size <= space { return found }
      needed = min(needed, found.file.size)
    }
  }

  fail TooSmall { needed }
}

fn Sheet.try_exact(self, edit best: Candidate, artwork: [Artwork], space: Size) {
  for found in @exact_files(artwork, if best.error == 0 { best.file.size } else { space }) {
    best.improve(found, space)
  }
}

// Draws everything exactly, in each style whose entries for that take at most so many bytes.
fn Sheet.exact_files(self, artwork: [Artwork], bytes: Size) -> List<Candidate> {
  found = parallel.map(@starts, start => {
    exact
      .cover(@all.distinct, start.style, bytes / start.style.entry_size(), _ => true)
      .map(entries => @file_with(artwork, start.style, entries))
  })

  found.filter_map(candidate => candidate)
}

// Grows this many entries beyond the logo's, or one if there would be none.
fn Sheet.trained_file(self, artwork: [Artwork], start: Start, extra: Size) -> Candidate {
  limit = max(start.logo_entries.size + extra, 1)
  entries = match @samples {
    :small(samples) => start.train(samples, limit)
    :large(samples) => start.train(samples, limit)
  }

  @file_with(artwork, start.style, entries)
}

fn Start.train<rows>(self, samples: [training.Sample<rows>], limit: Size) -> List<List<u8>> {
  training.grow(samples, @logo_entries, limit, @style).entries
}

fn Sheet.file_with(self, artwork: [Artwork], style: Style, entries: [List<u8>]) -> Candidate {
  (coded, error) = if style.side == 4 {
    coding.assign<3>(@all, entries, style)
  } else {
    coding.assign<12>(@all, entries, style)
  }

  Draft { style, coding: coded, error }.encoded(artwork, may_use_runs: true)
}
