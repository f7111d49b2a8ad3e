// Fits artwork into a given space: chooses a style, trains a codebook for it, and checks the
// result.

part end_to_end, padding, runs, proofs/packer

import parallel
import ./audit
import ./blocks { Artwork, Block, Rectangle }
import ./coding
import ./decoder
import ./drafts { Candidate, Draft }
import ./effort
import ./either_side { Samples }
import ./encoder
import ./exact
import ./format { Dimensions, EntryCount, EraseSize, Side, Style }
import ./meaning
import ./promises
import ./brackets
import ./styles { Choices }

pub data TooSmall { needed: Int }

pub data Packed {
  file: List<u8>,
  // This has each picture's sum of squared differences, as the decoder draws it.
  errors: List<Int>,
}

// A style, the entries that draw the logo in it, and how many entries there's room for in all.
type Plan { style: Style, logo_entries: List<List<u8>>, limit: EntryCount }

// The file is padded to a multiple of `erase_size`, and its filler has to fit in the space too.
pub fn pack(
  artwork: [Artwork],
  space: Size,
  choices: Choices = Choices {},
  erase_size: EraseSize = 1,
) -> Packed fails TooSmall uses nothing {
  require 1 <= artwork.size <= 65_535
  claim if succeeds { promises.are_kept(result.file, artwork, space) }
  claim if succeeds { promises.is_padded(result.file, erase_size) }

  // The filler changes no picture.
  claim if succeeds
      and file_to_pad(artwork, space, usable_space(space, erase_size), choices) returns bare {
    result.file.size == bare.file.size.round_up(erase_size)
      and promises.total_error(result.file, artwork) == bare.error
  }

  // A refusal asks for more space than was given, but no more than storing every block would take,
  // with its filler.
  claim if fails too_small {
    space < too_small.needed
      and too_small.needed % erase_size == 0
      and is_modest(too_small.needed - (erase_size - 1), artwork, choices)
  }

  best = file_to_pad(artwork, space, usable_space(space, erase_size), choices) catch too_small {
    fail TooSmall { needed: too_small.needed.round_up(erase_size) }
  }

  spec unpadded = best.file
  file = padded(best.file, erase_size)
  proof filler_keeps_promises(unpadded, file, artwork)

  audit.check(file, artwork, space)
  errors = audit.errors(file, artwork)
  Packed { file, errors }
}

spec fn is_modest(needed: Int, artwork: [Artwork], choices: Choices) -> Bool {
  is_within_plain_size(needed, artwork, choices, 4)
    and is_within_plain_size(needed, artwork, choices, 8)
}

// If this side is allowed, whether a file with an entry for every block has at least so many bytes.
spec fn is_within_plain_size(bytes: Int, artwork: [Artwork], choices: Choices, side: Side) -> Bool {
  pictures = artwork.map(art => art.dimensions())
  count = meaning.first_place(pictures, side, pictures.size)
  if (choices.side else side) != side or not 1 <= count <= 0xffff_ffff { return true }
  bytes <= encoder.planned_size(Style { side }, count, pictures)
}

fn best_unpadded(artwork: [Artwork], space: Size, choices: Choices) -> Candidate fails TooSmall {
  claim if succeeds { result.is_sound(artwork) and result.file.size <= space }
  claim if fails too_small {
    space < too_small.needed and is_modest(too_small.needed, artwork, choices)
  }

  if choices.may_use_runs { return best_with_runs(artwork, space, choices) }
  best_draft(artwork, space, choices).encoded(artwork, may_use_runs: false)
}

// Returns the best draft that fits without runs.
fn best_draft(artwork: [Artwork], space: Size, choices: Choices) -> Draft fails TooSmall {
  claim if succeeds { result.is_good(artwork, space) }
  claim if fails too_small {
    space < too_small.needed and is_modest(too_small.needed, artwork, choices)
  }

  pictures = artwork.map(art => art.dimensions())
  var drafts = List<Draft>(), needed = Int.max_value()
  for i, side in [Side(4), Side(8)] {
    invariant every each in drafts { each.is_good(artwork, space) }
    invariant if i >= 1 { is_within_plain_size(needed, artwork, choices, 4) }
    invariant if i >= 2 { is_within_plain_size(needed, artwork, choices, 8) }

    if choices.side is some(chosen) and chosen != side { continue }
    all = blocks.cut(artwork, side)
    var plans = List<Plan>()
    spec earlier = needed
    for tried, (style, logo_entries) in take logo_covers(
      all.distinct,
      styles.allowed(side, choices),
    ) {
      invariant needed <= earlier
        and (space < needed or not drafts.is_empty() or not plans.is_empty())
      invariant if tried > 0 { is_within_plain_size(needed, artwork, choices, side) }

      fewest = max(logo_entries.size, 1)
      needed = min(needed, encoder.file_size(style, fewest, pictures))
      proof if 1 <= all.order.size <= 0xffff_ffff {
        encoder.fewer_entries_are_smaller(style, fewest, all.order.size, pictures)
      }

      limit = encoder.most_entries(style, pictures, space) else continue
      if fewest <= limit { plans.push(Plan { style, logo_entries, limit }) }
    }

    if plans.is_empty() { continue }
    found = draft(all, side, plans, pictures)
    proof draft_is_good(found, all, plans, artwork, side, space)
    drafts.push(found)
  }

  drafts.min_by(
    each => (each.error, encoder.file_size(each.style, each.coding.entries.size, pictures))
  ) else fail TooSmall { needed }
}

fn logo_covers(all: [Block], tried: [Style]) -> List<(Style, List<List<u8>>)> {
  claim result.size == tried.size
  claim every i, cover in result {
    cover.0 == tried[i] and cover.1.size <= all.size and coding.can_draw_logo(cover.1, cover.0, all)
  }

  parallel.map(tried, style => {
    for_logo = exact.cover(all, style, all.size, block => block.is_logo)
      else panic("a block never needs more than one entry")

    // One block outside the logo may draw several of the logo's that hang over an edge.
    for_all = exact.cover(all, style, max(for_logo.size - 1, 0), _ => true)
    (style, for_all else for_logo)
  })
}

// Returns the best coding that's found for one size of block.
fn draft(all: blocks.Blocks, side: Side, plans: [Plan], pictures: [Dimensions]) -> Draft {
  proved require every plan in plans { plan.draws_logo(all.distinct) }
  claim result.coding.uses_every_entry() and result.coding.suits(all, result.style)
  claim result.error == result.coding.error_before(all, result.style, all.order.size)
  claim any plan in plans { plan.allows(result.style, result.coding.entries) }

  (style, entries) = lossless(all.distinct, plans, pictures) else trained(all.distinct, side, plans)
  (coded, error) = coding.assign(all, entries, style)
  Draft { style, coding: coded, error }
}

// If there's room to draw everything exactly, returns the smallest way to do that.
fn lossless(all: [Block], plans: [Plan], pictures: [Dimensions]) -> (Style, List<List<u8>>)? {
  claim if result is some((style, entries)) {
    coding.can_draw_logo(entries, style, all) and any plan in plans { plan.allows(style, entries) }
  }

  covers = parallel.map(plans, plan => {
    exact.cover(all, plan.style, plan.limit, _ => true).map(entries => (plan.style, entries))
  })

  covers
    .filter_map(cover => cover)
    .min_by(((style, entries)) => encoder.file_size(style, entries.size, pictures))
}

// Grows a codebook for each plan, and refines the one that does best.
fn trained(all: [Block], side: Side, plans: [Plan]) -> (Style, List<List<u8>>) {
  proved require every plan in plans { plan.draws_logo(all) }
  claim coding.can_draw_logo(result.1, result.0, all)
  claim any plan in plans { plan.allows(result.0, result.1) }

  samples = Samples(all, side)
  grown = parallel.map(plans, plan => samples.grow(plan.logo_entries, plan.limit, plan.style))
  best = grown.find_min_by(codebook => codebook.error) else panic("there's at least one plan")
  plan = plans[best]
  entries = samples.refine(grown[best], plan.limit, plan.style).entries
  prove plan.logo_entries.is_prefix_of(entries)
  (plan.style, entries)
}
