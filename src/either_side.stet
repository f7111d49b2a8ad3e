// Searches and trains on blocks of either side, so that callers needn't choose.
//
// That code is only fast because the lengths of its loops are known when it's built, so it's built
// twice: for the 3 rows of 16 values that a 4x4 block folds into, and the 12 of an 8x8 block. The
// side is only known at run time, and this is the one module that picks between the two.

import ./blocks { Block }
import ./closeness
import ./folded
import ./format { Side, Style }
import ./search { Match }
import ./training { Sample, Trained }

const small_rows = 3
const large_rows = 12

// A codebook that's ready to be searched.
pub type Index = small(search.Index<small_rows>) | large(search.Index<large_rows>)

pub fn Index.new(entries: [List<u8>], style: Style) -> Index {
  claim result.codebook() == entries and result.style() == style

  if style.side == 4 {
    :small(search.index(entries.map(entry => folded.fold<small_rows>(entry)), style))
  } else {
    :large(search.index(entries.map(entry => folded.fold<large_rows>(entry)), style))
  }
}

pub spec fn Index.codebook(self) -> [List<u8>] {
  match self {
    :small(index) => index.codebook()
    :large(index) => index.codebook()
  }
}

pub fn Index.style(self) -> Style {
  match self {
    :small(index) => index.style
    :large(index) => index.style
  }
}

// This counts all of the block's pixels, even any that hang over its picture's edge.
pub fn Index.closest(self, block: Block) -> Match {
  claim if block.is_whole(@style().side) {
    closeness.is_closest(block.patch(), @codebook(), @style(), result.code())
      and search.is_true_match(result, block.patch(), @codebook(), @style())
  }

  match self {
    :small(index) => index.closest(folded.fold<small_rows>(block.pixels))
    :large(index) => index.closest(folded.fold<large_rows>(block.pixels))
  }
}

// Returns how many entries `closest` would compare the block with.
pub fn Index.comparisons(self, block: Block) -> Int {
  match self {
    :small(index) => index.comparisons(folded.fold<small_rows>(block.pixels))
    :large(index) => index.comparisons(folded.fold<large_rows>(block.pixels))
  }
}

// Blocks that are ready to be trained on.
pub type Samples = small(List<Sample<small_rows>>) | large(List<Sample<large_rows>>)

pub fn Samples.new(all: [Block], side: Side) -> Samples {
  if side == 4 {
    :small(training.samples_of<small_rows>(all))
  } else {
    :large(training.samples_of<large_rows>(all))
  }
}

pub fn Samples.grow(self, fixed: [List<u8>], limit: Size, style: Style) -> Trained {
  match self {
    :small(samples) => training.grow(samples, fixed, limit, style)
    :large(samples) => training.grow(samples, fixed, limit, style)
  }
}

pub fn Samples.refine(self, take grown: Trained, limit: Size, style: Style) -> Trained {
  match self {
    :small(samples) => training.refine(samples, grown, limit, style)
    :large(samples) => training.refine(samples, grown, limit, style)
  }
}
