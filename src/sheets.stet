// A sheet is the artwork cut into blocks of one side, with the entries that its logo needs in each
// style. Every search for a file starts from one, with or without runs.

import parallel
import ./blocks { Artwork, Block, Blocks }
import ./brackets { Bracket }
import ./coding
import ./drafts { Draft }
import ./either_side { Samples }
import ./exact
import ./format { Dimensions, Side, Style }
import ./styles { Choices }

// Some entries, and the style that they're drawn in.
pub data Codebook { style: Style, entries: List<List<u8>> }

pub fn Codebook.bytes(self) -> Int { @entries.size * @style.entry_size() }

// Counts the entries once so many are added. A file has at least one, even if there's no logo.
pub fn Codebook.count_with(self, extra: Size) -> Size { max(@entries.size + extra, 1) }

// Keeps these entries, and trains more until there are at most `limit`.
pub fn Codebook.trained(self, samples: Samples, limit: Size, is_refined: Bool = false) -> Codebook {
  claim result.style == @style and @entries.is_prefix_of(result.entries)

  if limit == @entries.size { return self }
  var grown = samples.grow(@entries, limit, @style)
  if is_refined { grown = samples.refine(grown, limit, @style) }
  Codebook { style: @style, entries: grown.entries }
}

// Begins to look for how many entries this can grow to with runs, by trying `first`.
pub fn Codebook.bracket(self, space: Size, first: Size) -> Bracket? {
  brackets.begin(space, @style.entry_size(), @count_with(0), first)
}

pub type Sheet {
  pub readonly artwork: [Artwork],
  pub readonly pictures: List<Dimensions>,
  pub readonly side: Side,
  pub readonly all: Blocks,
  pub readonly logos: List<Codebook>,  // There's one for each style, with just the logo's entries.
}
  claim @pictures == @artwork.map(art => art.dimensions())
  claim @all.are_cut_from(@artwork, @side)
  claim @logos.first() is some(logo) and logo.style == Style { side: @side }
  claim every logo in @logos {
    logo.style.side == @side
      and logo.entries.size <= @all.order.size
      and coding.can_draw_logo(logo.entries, logo.style, @all.distinct)
  }

pub fn Sheet.new(artwork: [Artwork], side: Side, choices: Choices) -> Sheet {
  claim result.artwork == artwork and result.side == side

  all = blocks.cut(artwork, side)
  logos = logo_covers(all.distinct, styles.allowed(side, choices))
  Sheet { artwork, pictures: artwork.map(art => art.dimensions()), side, all, logos }
}

fn logo_covers(all: [Block], tried: [Style]) -> List<Codebook> {
  claim result.size == tried.size
  claim every i, cover in result {
    cover.style == tried[i]
      and cover.entries.size <= all.size
      and coding.can_draw_logo(cover.entries, cover.style, all)
  }

  parallel.map(tried, style => {
    for_logo = exact.cover(all, style, all.size, block => block.is_logo)
      else panic("a block never needs more than one entry")

    // One block outside the logo may draw several of the logo's that hang over an edge.
    for_all = exact.cover(all, style, max(for_logo.size - 1, 0), _ => true)
    Codebook { style, entries: for_all else for_logo }
  })
}

pub spec fn Sheet.can_draw_logo(self, codebook: Codebook) -> Bool {
  codebook.style.side == @side
    and coding.can_draw_logo(codebook.entries, codebook.style, @all.distinct)
}

// Returns a codebook that draws every block exactly, or none if that takes over `limit` entries.
pub fn Sheet.exact_codebook(self, style: Style, limit: Size) -> Codebook? {
  claim if result is some(codebook) {
    codebook.style == style
      and codebook.entries.size <= limit
      and coding.can_draw_logo(codebook.entries, style, @all.distinct)
  }

  Codebook { style, entries: try exact.cover(@all.distinct, style, limit, _ => true) }
}

// Guesses which codebook makes the smallest file with runs, as if only blocks that are the same
// could share one.
pub fn Sheet.likely_smallest(self, codebooks: [Codebook]) -> read Codebook? {
  runs = @all.order.chunks_by(number => number).size
  codebooks.min_by(codebook => {
    count = codebook.count_with(0)
    8 * count * codebook.style.entry_size() + runs * codebook.style.code_bits(count)
  })
}

// These take more memory than the blocks do, so they're only made for training.
pub fn Sheet.samples(self) -> Samples { Samples(@all.distinct, @side) }

// Gives each block its closest code, and drops the entries that none of them uses.
pub fn Sheet.draft(self, codebook: Codebook) -> Draft {
  proved require @can_draw_logo(codebook)
  claim result.suits(@artwork)
  claim result.style == codebook.style and result.coding.entries.size <= codebook.entries.size

  (coded, error) = coding.assign(@all, codebook.entries, codebook.style)
  found = Draft { style: codebook.style, coding: coded, error }
  proof drafts.draft_suits(found, @all, @artwork)
  found
}
