// A slow and obvious account of what an entry can draw, for tests. It shares no code with the
// program, and only borrows its records.

import random
import ./blocks { Block }
import ./format { Style }

// Returns what a code draws, or none if its shift takes a value out of range.
pub fn drawn(entry: [u8], side: Int, flip: Int, shift: Int) -> List<u8>? {
  var rows = entry.chunks(3 * side).map(row => row.chunks(3).map(pixel => copy pixel))
  if flip == 1 or flip == 3 {
    for edit row in rows { row.reverse() }
  }

  if flip == 2 or flip == 3 { rows.reverse() }
  var out = List<u8>()
  for value in rows.flatten().flatten() { out.push(try u8.of(Int(value) + shift)) }
  out
}

// Returns every block that can be drawn from these entries.
pub fn drawable(entries: [List<u8>], style: Style) -> List<List<u8>> {
  var all = List<List<u8>>()
  choices = 1 << style.shift_bits
  for entry in entries {
    for flip in 0..(if style.has_flips { 4 } else { 1 }) {
      for choice in 0..choices {
        shift = (choice - choices / 2) * style.shift_step
        if drawn(entry, style.side, flip, shift) is some(pixels) { all.push(pixels) }
      }
    }
  }

  all
}

// Adds up the squared differences over the part of the block that's inside its picture.
pub fn error(block: Block, pixels: [u8], side: Int) -> Int {
  var total = 0
  for i, value in block.pixels {
    difference = Int(value) - Int(pixels[i])
    if i / 3 % side < block.width and i / 3 / side < block.height {
      total += difference * difference
    }
  }

  total
}

pub fn least_error(block: Block, choices: [List<u8>], side: Int) -> Int {
  choices.map(pixels => error(block, pixels, side)).min() else panic("there are no choices")
}

// A style with few enough shifts for the model to try them all quickly.
pub data SmallStyle {
  is_large: Bool,
  has_flips: Bool,
  shift_bits: Int where 0 <= it <= 3,
  shift_step: Int where 1 <= it <= 255,
}

pub fn SmallStyle.style(self) -> Style {
  Style {
    side: if @is_large { 8 } else { 4 },
    has_flips: @has_flips,
    shift_bits: @shift_bits,
    shift_step: @shift_step,
  }
}

// Returns pixels of any contrast from flat to full, which often touch 0 or 255.
pub fn random_pixels(edit rng: random.Rng, side: Int) -> List<u8> {
  contrast = [1, 3, 20, 90, 400][rng.below(5)]
  low = rng.below(300) - 22 - contrast / 2
  var pixels = List<u8>()
  for _ in 0..3 * side * side { pixels.push(u8((low + rng.below(contrast)).clamp(0, 255))) }
  pixels
}

pub fn whole_block(pixels: [u8], side: Size) -> Block {
  Block { pixels, width: side, height: side }
}
