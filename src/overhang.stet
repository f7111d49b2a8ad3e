// Chooses the hidden pixels of blocks that hang over a picture's edge. Nobody sees them, so they're
// borrowed from an entry that matches the part that shows, and the block can then share that entry.

import ./blocks { Block }
import ./format { Flip, Style }

// The entries that hidden pixels can be borrowed from, filed under the outlines that are wanted.
type Donors {
  style: Style,
  extents: List<(Size, Size)>,
  by_outline: Map<List<u8>, List<List<u8>>>,  // Each donor is already flipped.
}

// Returns the same blocks, with only their hidden pixels changed. A block that no entry matches can
// lend its pixels to the others, so the blocks that show most go first.
pub fn fill(edges: [Block], entries: [List<u8>], style: Style) -> List<Block> {
  claim result.size == edges.size
  claim every i, block in edges { looks_like(result[i], block, style) }

  var donors = Donors {
    style,
    extents: Set.of(edges.map(block => (block.width, block.height))).keys(),
    by_outline: Map.of(edges, block => (outline_of(block, style), List<List<u8>>())),
  }

  for entry in entries { donors.add(entry) }

  var borrowed = edges.map(block => block.pixels)
  order = List.filled_by(edges.size, i => i).sorted_by(i => -edges[i].width * edges[i].height)
  for i in order {
    (pixels, is_in_reach) = donors.best_for(edges[i]) else (edges[i].pixels, false)
    if not is_in_reach { donors.add(pixels) }
    borrowed[i] = pixels
  }

  List.filled_by(edges.size, i => with_hidden(edges[i], borrowed[i], style))
}

pub spec fn looks_like(filled: Block, block: Block, style: Style) -> Bool {
  filled.width == block.width
    and filled.height == block.height
    and filled.pixels.size == block.pixels.size
    and every i, value in block.pixels {
      if block.patch().shows(style.side, i) { filled.pixels[i] == value }
    }
}

fn with_hidden(block: Block, hidden: [u8], style: Style) -> Block {
  claim looks_like(result, block, style)

  pixels = List.filled_by(block.pixels.size, i => {
    is_shown = i / 3 % style.side < block.width and i / 3 / style.side < block.height
    if is_shown { block.pixels[i] } else { hidden[i] }
  })

  Block { ..block, pixels }
}

fn Donors.add(edit self, entry: [u8]) {
  var outline = List<u8>()
  for flip in 0..@style.flip_count() {
    for (width, height) in @extents {
      set_outline(edit outline, entry, @style, flip, width, height)
      if edit @by_outline.get(outline) is some(matching) {
        matching.push(blocks.flipped(entry, @style.side, flip))
      }
    }
  }
}

// Returns a donor at the block's own brightness, and whether one of the style's shifts reaches
// that. One that's just out of reach is still worth having, since its entry may be moved to suit
// both.
fn Donors.best_for(self, block: Block) -> (List<u8>, Bool)? {
  var best: (Size, Int)? = none, least = Int.max_value()
  matching = @by_outline.get(outline_of(block, @style)) else panic("each block's outline is filed")
  for i, donor in matching {
    shift = Int(block.pixels[0]) - donor[0]
    steps = shift / @style.shift_step
    beyond = max(max(@style.lowest_steps() - steps, steps - @style.highest_steps()), 0)
    if beyond >= least or shift % @style.shift_step != 0 { continue }
    if donor.all(value => 0 <= value + shift <= 255) { (best, least) = ((i, shift), beyond) }
    if least == 0 { break }
  }

  (number, shift) = try best
  (matching[number].map(value => u8(value + shift)), least == 0)
}

fn outline_of(block: Block, style: Style) -> List<u8> {
  var outline = List<u8>()
  set_outline(edit outline, block.pixels, style, 0, block.width, block.height)
  outline
}

// An outline is the part of a block that shows, with its brightness set aside.
fn set_outline(
  edit outline: List<u8>,
  pixels: [u8],
  style: Style,
  flip: Flip,
  width: Size,
  height: Size,
) {
  outline.clear()
  outline.extend([u8(width), u8(height)])
  first = pixels[format.flipped_offset(style.side, flip, 0, 0)]
  for y in 0..height {
    for x in 0..width {
      at = format.flipped_offset(style.side, flip, x, y)
      for value in pixels[at..at + 3] { outline.push(value -% first) }
    }
  }
}
