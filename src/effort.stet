// Says how many files there's time to make for a refusal with runs. Without runs, a refusal only
// cuts the pictures and covers the logo, but a file takes a search of the logo's entries for every
// block.
//
// Time is counted in comparisons of a block with an entry, so that every machine gives the same
// answer. No rule about the packed file rests on it.

import ./blocks { Blocks }
import ./either_side { Index }
import ./format { Style }

// This is about twice what it takes to cut out a block, or to cover it in one style.
const allowed_for_block = 300
const always_allowed = 10_000_000  // Nobody notices a few hundredths of a second.

// Apart from the searches, a file takes about this much for each distinct block and each entry.
const cost_of_block = 150
const cost_of_entry = 500

// A block at an edge meets every flip of every entry, and not a tile of them at a time.
const cost_at_edge = 4

const most_samples = 256

// `style_count` is how many styles the logo was covered in.
pub fn affordable_files(
  all: Blocks,
  style_count: Size,
  logo_entries: [List<u8>],
  style: Style,
) -> Size {
  logo_blocks = all.distinct.count(block => block.is_logo)
  allowed = always_allowed + allowed_for_block * (all.order.size + style_count * logo_blocks)
  edges = all.distinct.count(block => not block.is_whole(style.side))

  // Each block is searched for twice, to train the extra entries and to get its code.
  cost = 2 * comparisons(all, logo_entries, style)
    + cost_of_block * all.distinct.size
    + (cost_of_entry + cost_at_edge * edges * style.flip_count()) * logo_entries.size

  // The first file gains by far the most, so this rounds to the nearest.
  (allowed + cost / 2) / cost
}

// How many entries a search can skip depends on the pictures, so this tries some of the blocks.
fn comparisons(all: Blocks, entries: [List<u8>], style: Style) -> Int {
  if entries.is_empty() { return 0 }
  index = Index(entries, style)
  stride = all.distinct.size.ceil_div(most_samples)
  var sampled = 0
  for i in 0..all.distinct.size by stride { sampled += index.comparisons(all.distinct[i]) }

  stride * sampled
}
