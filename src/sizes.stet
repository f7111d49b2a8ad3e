// How the command line gives a size: `98304` in bytes, or `96K` and `1.5M` in powers of 1,024.

import settings
import ./format { EraseSize }

// The flash that's free. Any fraction of a byte is dropped, as in 1.1K.
pub type Space { pub readonly bytes: Size }

pub Space is Shown {
  fn text(self) -> Text { "{@bytes}" }
}

pub Space is FromText {
  misfit = "must be a size in bytes, such as 98304, 96K or 96KB. "
    + "A small b may mean bits: for a megabit, write 128K"

  fn read(text: Str) -> Space? {
    // A small b may stand for bits, as in Mb or Mbit, so no size that has one is taken as bytes.
    claim if result is not none { not text.has('b') }

    if text.ends_with("b") { return none }  // `parse_size` would read it as B.
    Space { bytes: try Size.of(try settings.SizeBase.binary.parse_size(text)) }
  }
}

// The size of an erase block. It's spelled as a space is, but may have no fraction to drop.
pub type Pad { pub readonly erase_size: EraseSize }

pub Pad is Shown {
  fn text(self) -> Text { "{@erase_size}" }
}

pub Pad is FromText {
  misfit = "must be a whole number of bytes from 1 to 16M, such as 256, 4K or 64KB. "
    + "A small b may mean bits"

  fn read(text: Str) -> Pad? {
    claim if result is not none { not text.has('b') }

    bytes = (try Space.read(text)).bytes
    if not comes_to_exactly(text, bytes) { return none }
    Pad { erase_size: try EraseSize.of(bytes) }
  }
}

// `parse_size` doesn't say whether it dropped a fraction, so this multiplies the size out to see.
// Each unit is a power of two, so the multiplication doesn't round.
fn comes_to_exactly(text: Str, bytes: Size) -> Bool {
  number = text.trim_chars(ascii_set(" KkMmIiB")).to_float() else return false
  number * F64(unit_of(text)) == F64(bytes)
}

// An erase block is given in bytes, K or M.
fn unit_of(text: Str) -> Size {
  letters = text.lower_ascii()
  if letters.has('m') { 1024 * 1024 } else if letters.has('k') { 1024 } else { 1 }
}
