// Chooses a file when pictures may be stored as runs. Its size then depends on which code each
// block gets, and can't be planned, so each codebook is measured by encoding the pictures with it.

part of packer

// The artwork, cut into blocks of one side.
type Sheet { side: Side, all: blocks.Blocks, logo_covers: List<(Style, List<List<u8>>)> }

fn best_with_runs(artwork: [Artwork], space: Size, choices: Choices) -> Candidate fails TooSmall {
  sheets = sheets_of(artwork, choices)

  // This alone decides whether the space is accepted, and the rest only looks for a better file.
  // The smallest file doesn't depend on the space, so every space that holds it is accepted.
  var best = best_draft(artwork, space, choices).encoded(artwork, may_use_runs: true) catch plain {
    smallest = smallest_file(artwork, sheets)
    if smallest.file.size > space {
      fail TooSmall { needed: min(plain.needed, smallest.file.size) }
    }

    smallest
  }

  for sheet in sheets {
    most = if best.error == 0 { best.file.size } else { space }
    for found in parallel.map(
      sheet.logo_covers,
      cover => sheet.exact_file(artwork, cover.0, most),
    ) {
      if found is some(candidate) { best.improve(candidate, space) }
    }
  }

  best
}

fn Candidate.improve(edit self, other: Candidate, space: Size) {
  if other.file.size <= space and (other.error, other.file.size) < (@error, @file.size) {
    self = other
  }
}

fn sheets_of(artwork: [Artwork], choices: Choices) -> List<Sheet> {
  [Side(8), Side(4)].filter(side => side == (choices.side else side)).map(side => {
    all = blocks.cut(artwork, side)
    Sheet { side, logo_covers: logo_covers(all.distinct, styles(side, choices)), all }
  })
}

fn smallest_file(artwork: [Artwork], sheets: [Sheet]) -> Candidate {
  sheets
      .flat_map(
        sheet => parallel.map(
          sheet.logo_covers,
          cover => sheet.smallest_file(artwork, cover.0, cover.1),
        )
      )
      .min_by(candidate => candidate.file.size)
    else panic("there's at least one style")
}

fn Sheet.smallest_file(
  self,
  artwork: [Artwork],
  style: Style,
  logo_entries: [List<u8>],
) -> Candidate {
  entries = if logo_entries.is_empty() {
    [List.filled(style.entry_size(), u8(128))]
  } else {
    copy logo_entries
  }

  fewest = @measure(artwork, style, entries)
  lossless_file = @exact_file(artwork, style, fewest.file.size) else return fewest
  if lossless_file.file.size < fewest.file.size { lossless_file } else { fewest }
}

// Returns a file that draws everything exactly, unless its entries alone would pass `most` bytes.
fn Sheet.exact_file(self, artwork: [Artwork], style: Style, most: Size) -> Candidate? {
  @measure(
    artwork,
    style,
    try exact.cover(@all.distinct, style, most / style.entry_size(), _ => true),
  )
}

fn Sheet.measure(self, artwork: [Artwork], style: Style, entries: [List<u8>]) -> Candidate {
  (coded, error) = if @side == 4 {
    coding.assign<3>(@all, entries, style)
  } else {
    coding.assign<12>(@all, entries, style)
  }

  Draft { style, coding: coded, error }.encoded(artwork, may_use_runs: true)
}
